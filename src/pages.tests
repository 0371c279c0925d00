import random
import ./edges { Edge }
import ./fixtures { ann, bob, middle, right }
import ./typist { Habits }

// Each page's number and text, as in "1: ANN/Hello. | 2: BOB/Yes."
fn summary(text: Str) -> Text {
  split(text).pages
    .map(page => "{page.number}: {page.body().map(row => row.text).join("/")}")
    .join(" | ")
}

test "form feeds end pages, but not at either end" {
  expect summary("\u{c}{ann}\u{c}\u{c}{bob}\u{c}\n") == "1: ANN/Hello. | 2:  | 3: BOB/Yes."
  expect summary(each("", "\n", "\u{c}")) == ""
}

test "numbers at the head, with or without form feeds" {
  number = each("7.", "7", "Page 7", "- 7 -", "[7]")
  start = each(right, middle, "THE LIGHT{right}")
  expect summary("{ann}{each("\u{c}", "\n")}{start}{number}\n\n{bob}")
    == "6: ANN/Hello. | 7: BOB/Yes."
}

test "numbers at the foot, with or without form feeds" {
  text = "{ann}\n{middle}- 4 -\n{each("\u{c}", "\n")}{bob}\n{middle}- 4A -\n"
  expect summary(text) == "4: ANN/Hello. | 4A: BOB/Yes."
  expect split(text).style.edge == :foot
  expect split(text).style.row(PageNumber { number: 5 }) == "{middle}- 5 -"
}

test "a spoken count isn't a series of page numbers" {
  count = "        ANN\n    1.\n\n    2.\n\n    3.\n"
  expect summary(count) == "1: ANN/1./2./3."
  expect summary("{count}{each("\u{c}", "\n")}{right}2.\n\n{bob}")
    == "1: ANN/1./2./3. | 2: BOB/Yes."
  expect summary("ANN\n    1.\n\u{c}BOB\n    2.\n") == "1: ANN/1. | 2: BOB/2."
}

test "a year and a scene's number aren't page numbers" {
  expect summary("THE LIGHT\n\n{middle}1984\n\u{c}{ann}") == "1: THE LIGHT/1984 | 2: ANN/Hello."
  expect split("{ann}\n7   INT. HALL{right}7\n\n{bob}").pages.size == 1
}

test "tabs, wide spaces, CR LF and a byte order mark" {
  book = split("\u{feff}  \tANN \r\n\r\n\u{a0}\u{a0}Hello.\r\n\u{c}BOB")
  expect book.pages[0].body() == [
    TextRow { line_number: 1, indent: 8, text: "ANN", gap: none },
    TextRow { line_number: 3, indent: 2, text: "Hello.", gap: 1 },
  ]
  expect book.pages[1].body() == [TextRow { line_number: 4, indent: 0, text: "BOB", gap: none }]
}

test "a number drifts with its page" {
  expect summary("{ann}\n{middle}4\n\u{c}{bob}\n{middle}            5\n")
    == "4: ANN/Hello. | 5: BOB/Yes."
}

test "a spoken count isn't a series of page numbers, though each number has a page to itself" {
  speech = " ".repeat(each(0, 4, 10, 25, 30))
  drift = " ".repeat(each(0, 1))
  (two, three) = each(("2.", "3."), ("2", "3"), ("Page 2", "Page 3"))
  opening = "{speech}        ANN\n{speech}Count with me.\n"
  expect summary("{opening}\u{c}{drift}{speech}{two}\n\u{c}{speech}{three}\n")
    == "1: ANN/Count with me. | 2: {two} | 3: {three}"
}

test "a spoken count isn't a series of page numbers, where its pages drift or the others show a number" {
  first = each("", "{right}1.\n\n")
  speech = " ".repeat(each(4, 7))
  expect summary("{first}{ann}\u{c}{speech}2.\n\u{c}{speech}3.\n")
    == "1: ANN/Hello. | 2: 2. | 3: 3."
}

test "a spoken count at the top of two pages doesn't number a long script" {
  book = split("{"{ann}\u{c}".repeat(6)}    2.\n\n{bob}\u{c}    3.\n\n{bob}")
  expect book.pages.all(page => page.number_row is none)
}

test "numbers in the dialogue's column are page numbers if most pages have one" {
  expect summary("THE LIGHT\n\u{c}{ann}\u{c}    2.\n\n{bob}\u{c}    3.\n\n{ann}\u{c}    4.\n")
    == "0: THE LIGHT | 1: ANN/Hello. | 2: BOB/Yes. | 3: ANN/Hello. | 4: "
}

test "a spoken number doesn't fill a gap after the one page that shows its own" {
  book = split("{right}1.\n\n{ann}\u{c}{bob}\u{c}    2.\n\n        ANN\n        (nods)\n")
  expect book.pages.map(page => "{page.number}") == ["1", "2", "3"]
}

test "a line of verse with a number in the right margin isn't a running title" {
  verse =
    "{ann}    Row,{right}5\n    row,\n{each("", "\u{c}")}    your boat,{right}10\n    gently.\n"
  book = split(verse + each(copy "", "\u{c}{right}3\n\n{bob}"))
  expect book.pages.sum(page => page.body().count(row => row.indent == 4 and row.text != "Yes."))
    == 5
}

test "a running title may stand in the dialogue's column, directly above a speech" {
  expect summary("{ann}\u{c}    THE LIGHT{right}2\n    Again.\n\u{c}    THE LIGHT{right}3\n{bob}")
    == "1: ANN/Hello. | 2: Again. | 3: BOB/Yes."
}

test "a number that has drifted under a heading's column still fills its gap" {
  first = "{ann}    STOP\n\n{middle}SCENE 2\n\n{bob}\n{middle}- 1 -\n"
  later = "{bob}\n{middle}            - 2 -\n\u{c}{ann}\n{middle}            - 3 -\n"
  expect split("{first}\u{c}{later}").pages.all(page => page.number_row is not none)
}

test "the only number may stand where another page's dialogue does, if it's written like one" {
  expect summary("{ann}\u{c}    {each("Page 2", "- 2 -")}\n\n            BOB\n        Yes.\n")
    == "1: ANN/Hello. | 2: BOB/Yes."
}

test "an age, a line's number or a date in the right margin isn't a page number" {
  rows = each(
    "ANN, a widow{right}62\nBOB, her son{right}35\n",
    "ANN, a widow{right}62\n\nBOB, her son{right}35\n",
    "        ANN{right}5\n    Row.\n",
    "THE LIGHT\n\n{right}{each("2027", "1-8-2027")}\n",
  )
  book = split("{rows}{each("\u{c}", "\n")}{ann}")
  expect book.pages.all(page => page.number_row is none)
}

test "a number that interrupts a series of page numbers is text" {
  expect summary("{right}- 1 -\n\n{ann}\n{right}- 21 -\n\n{bob}\n{right}- 2 -\n\n{ann}")
    == "1: ANN/Hello./- 21 -/BOB/Yes. | 2: ANN/Hello."
}

type Opening = bare | title | title_and_cast
type Closing = bare | the_end | last_number_missing | blank_page

test "with no form feeds, each row is on the page whose number the cast know it by" (
  habits: Habits,
  edge: Edge,
  opening: Opening,
  closing: Closing,
  seed: u32,
) {
  var rng = random.new(seed)
  var bodies = Habits { ..habits, numbers: :unshown }.type_pages(typist.invent(edit rng), edit rng)

  // With a title above it, that would be just like a script whose title page has a 1 at its foot.
  if closing is :blank_page and (edge is :foot or opening is :bare) { bodies.push("") }

  var text: Text = if opening is :bare { "" } else { "{middle}THE LIGHT\n\n{middle}  A play\n\n" }
  if opening is :title_and_cast {
    text.add("CHARACTERS\nANN\n    A widow.\nBOB\n    Her son.\n\n")
  }

  var expected = Map<Int, Int>()
  for at, body in bodies {
    is_shown = not (closing is :last_number_missing and edge is :foot and at == bodies.size - 1)
    number: Text = if is_shown { "\n{right}- {at + 1} -\n\n" } else { "" }
    if edge is :head { text.add(number) }
    for row in body.lines() {
      text.add("{row}\n")
      if not row.is_blank() { expected[text.count("\n")] = at + 1 }
    }

    if edge is :foot { text.add(number) }
  }

  if closing is :the_end { text.add("{middle}THE END\n") }

  // Page 1 may have no plain speech, and so pass for an act's title page. A warning has to say so.
  book = split(text)
  if edge is :foot and book.style.edge is :head and book.is_edge_a_guess { return }

  for page in book.pages {
    for row in page.body() {
      if expected.get(row.line_number) is some(number) { expect page.number.number == number }
    }
  }
}

test "a number may give the total, and one page's total may differ" {
  start = each(right, middle, "", "THE LIGHT{right}")
  form = each("# of 90", "Page # of 90.", "- # of 90 -", "PAGE # OF 90")
  (seven, eight) = (form.replace("#", "7"), form.replace("#", "8").replace("90", each("90", "91")))
  text = "{start}{seven}\n\n{ann}{each("\u{c}", "\n")}{start}{eight}\n\n{bob}"
  expect summary(text) == "7: ANN/Hello. | 8: BOB/Yes."
  expect split(text).style.row(PageNumber { number: 7 }).trim() == seven
}

test "a spoken count isn't a series of page numbers, though it gives a total" {
  expect summary("{ann}\n    1 of 3.\n\n    2 of 3.\n\n{bob}")
    == "1: ANN/Hello./1 of 3./2 of 3./BOB/Yes."
}

test "a title may be a number too, or be in the dialogue's column, at the head or the foot" {
  title = each("1984", "    THE LIGHT", "{right}1-8-2027", "ANN")
  (head, foot) = each(
    ("{title}\n{middle}#.\n\n", copy ""),
    ("#.      {title}\n\n", copy ""),
    (copy "", "\n{middle}#.\n{title}\n"),
    (copy "", "\n#.      {title}\n"),
  )
  text = (head + ann + foot).replace("#", "7") + "\u{c}" + (head + bob + foot).replace("#", "8")
  expect summary(text) == "7: ANN/Hello. | 8: BOB/Yes."
}

test "left and right pages may mirror their number and title" {
  heads = ["6{right}THE LIGHT", "THE LIGHT{right}7", "8{right}THE LIGHT"]
  expect summary(heads.map(head => "{head}\n\n{ann}She sits.\n").join("\u{c}"))
    == [6, 7, 8].map(page => "{page}: ANN/Hello./She sits.").join(" | ")
}

test "numbered scenes, lists and counts at the top of pages aren't numbers with titles" {
  (second, third) = each(
    ("2   INT. HALL\n", "3   INT. HALL\n"),
    ("2.   THE HALL\n", "3.   THE YARD\n"),
    ("2   CONTINUED:\n", "3   CONTINUED:\n"),
    ("    2.   Row.\n", "    3.   Rest.\n"),
    ("    Row.\n    2.\n", "    Rest.\n    3.\n"),
    ("        ANN\n    2.\n", "        ANN\n    3.\n"),
  )
  book = split("{ann}\u{c}{second}\n{bob}\u{c}{third}\n{bob}")
  expect book.pages.all(page => page.number_row is none)
}

test "a page's only line isn't a title, with the number below it" {
  expect summary("{ann}\u{c}    Again.\n\n{right}2\n") == "1: ANN/Hello. | 2: Again."
}

test "a title page's number isn't taken for a page's, with a title above it" {
  expect summary("{middle}EPISODE\n\n{middle}   3\n\nby Ann\n\u{c}{ann}")
    == "1: EPISODE/3/by Ann | 2: ANN/Hello."
}

test "replacement pages may have titles too" {
  book = split("{right}1.\n\n{ann}\u{c}{right}2.\n\n{bob}")
  head = each("THE LIGHT\n{right}2.", "2.{right}THE LIGHT")
  expect split_replacements("{head}\n\n{ann}", book).first()?.number == PageNumber { number: 2 }
  expect split_replacements("    Again.\n\n{right}2.\n", book) fails Unnumbered {}
}

const title_page = "THE LIGHT\n\nA play\n\u{c}"

test "numbers part pages, though none is beside a form feed" {
  later = each(copy "", "\n{right}3.\n\n{ann}")
  expect summary("{title_page}{ann}{ann}{ann}{ann}\n{right}2.\n\n{bob}{later}")
    .starts_with("0: THE LIGHT/A play | 1: {"ANN/Hello./".repeat(3)}ANN/Hello. | 2: BOB/Yes.")
  expect summary("{title_page}{ann}\n{right}1.\n\n{ann}\n{right}2.\n\n{middle}THE END\n")
    == "0: THE LIGHT/A play | 1: ANN/Hello. | 2: ANN/Hello. | 3: THE END"
}

test "lettered pages and a new act's carry the series on" {
  numbers = each(["12", "12A", "13"], ["I-8", "I-9", "II-1"], ["I-8", "II-9", "II-10"])
  book = split(title_page + numbers.map(number => "{right}{number}\n\n{ann}\n").join(""))
  expect book.pages[1..].map(page => "{page.number}") == numbers.map(number => copy number)
}

test "a number between form feeds is text unless it has the form and the column, and is missing" {
  (row, next) = each(
    ("{right}- 8 -", 9),
    ("{middle}8.", 9),
    ("    8.", 9),
    ("{right}9.", 10),
    ("{right}8.", 8),
    ("{right}7.", 9),
    ("    Row,{right}8.", 9),
  )
  book = split("{right}7.\n\n{ann}\n{row}\n{bob}\u{c}{right}{next}.\n\n{ann}")
  expect book.pages.map(page => page.number.number) == [7, next]
}

test "a spoken number doesn't part a page, though the page numbers stand close to it" {
  expect summary("7.\n\n{ann}\u{c}8.\n\n{bob}{"\n".repeat(10)}    9.\n\n{ann}")
    == "7: ANN/Hello. | 8: BOB/Yes./9./ANN/Hello."
}

test "numbered scenes don't part pages that show no numbers" {
  scenes = "ACT ONE\n\n{middle}1.\n\n{ann}\n{middle}2.\n\n{bob}"
  book = split("{scenes}\u{c}{ann}{bob}\n{middle}3.\n\n{ann}\u{c}{bob}")
  expect book.pages.map(page => page.number_row) == [none, none, none]
}

test "a first page with its number at the foot isn't parted, where the others' are at the head" {
  expect summary("{ann}\n{right}1\n\u{c}{right}2\n\n{bob}\u{c}{right}3\n\n{ann}")
    == "1: ANN/Hello./1 | 2: BOB/Yes. | 3: ANN/Hello."
}

test "a header that isn't read doesn't become a page, once another page has been replaced" {
  header = "THE LIGHT\nFirst draft\n{right}"
  book = split("{header}1.\n\n{ann}\u{c}{right}2.\n\n{header}2.\n\n{bob}")
  expect book.pages.map(page => page.number.number) == [1, 2]
}

test "numbers part pages, though those at form feeds are too few to show it by themselves" {
  page = "{ann.repeat(3)}\n\n\n\n"
  text = each(
    "{page}\n2.\n\n{bob}{page}\u{c}3.\n\n{page}",
    "{page}\n1.\n\n{bob}{page}\n2.\n\u{c}{page}\n3.\n",
  )
  expect split(text).pages.map(one => one.body().size) == [6, 8, 6]
}

test "a page only stands for a run that starts at its number, and is all that it says" {
  (body, run) = each(
    (copy "(PAGES 2 TO 4 OMITTED)\n", "2 to 4"),
    (copy "(PAGES 3 TO 4 OMITTED)\n", ""),
    (copy "(PAGES 2 TO 1 OMITTED)\n", ""),
    ("(PAGES 2 TO 4 OMITTED)\n{bob}", ""),
    ("{bob}(PAGES 2 TO 4 OMITTED)\n", ""),
  )
  page = split("{right}1.\n\n{ann}\u{c}{right}2.\n\n{body}").pages[1]
  expect (page.run().map(own => "{own}") else "") == run
}

test "pages that show no number are counted on from a run's last" {
  (first, last, next) = each(("2", "4", "5"), ("2", "2B", "3"), ("I-2", "II-3", "II-4"))
  book = split("{ann}\u{c}{right}{first}.\n\n(PAGES {first} TO {last} OMITTED)\n\u{c}{bob}")
  expect book.pages[1..].map(page => "{page.number}") == [copy first, copy next]
}
