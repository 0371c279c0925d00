import random
import server/scenarios { CommandResult, run_command }
import ./filing
import ./fixtures {
  boat, doctor, door, dusk, exchange, lamp, oil, omits, paged, right, rope, up_to, voyage, walk,
}
import ./helpers { parsed, revision_labels }
import ./main { inserted, refusal, with_samples }
import ./marking
import ./revise
import ./script { Script }
import ./typist { Habits }

const plain = exchange("Who is it?", "Only me.")

// Three full pages, each under a row in which # stands for its number.
fn book_with(head: Str, first: Str = plain) -> Book {
  bodies = ["SCENE 1\n\n{first}", copy plain, copy plain]
  pages.split(paged("1 2 3", bodies.map(body => "{body}\n{plain}"), head))
}

fn numbers(packet: Str, book: Book) -> Text {
  pages.split_replacements(packet, book).map(page => "{page.number}").join(" ")
}

test "a number that stands clear of the text parts short pages, whatever took the form feed's place" {
  head = each("{right}#.", "- # -", "{" ".repeat(24)}#", "THE LIGHT{right}#", "THE LIGHT\n{right}#")
  packet = paged("1 3", ["    So.\n", "    So.\n"], head, between: each("", "\n"))
  book = book_with(head)
  expect pages.split_replacements(packet, book).map(page => ("{page.number}", page.length()))
    == [(copy "1", 1), (copy "3", 1)]
}

test "a number among the text parts pages if it has a label, or they're too long to be one" {
  (head, between, line) = each(("#.", "\n", 9), ("    #.", "", 8))
  (book, first) = (book_with(head), paged("1", [plain], head) + between)
  expect numbers(first + paged("3", [plain.repeat(2)], head), book) == "1 3"
  expect numbers(first + paged("3", ["    So.\n"], "{head}   Revised: Blue"), book) == "1 3"
  found = numbers(first + paged("3", ["    So.\n"], head), book) catch Unclear(e) {
    "line {e.line_number}"
  }

  expect found == "line {line}"
}

test "a number in the directions' column parts short pages, unless it could end a direction" {
  (book, next) = (book_with("#."), paged("3", ["    So.\n"], "#."))
  expect numbers(paged("1", [each(copy plain, copy "She sits.\n")], "#.") + next, book) == "1 3"
  expect numbers(paged("1", ["She counts to\n"], "#.") + next, book) fails Unclear {
    line_number: 4,
  }
}

test "a spoken number is text if it's under a name, or where the script has it" {
  (was, now) = each(("Only me.", "3."), ("One,\n\n    3.", "One,\n\n    3."))
  book = book_with("    #.", exchange("Who is it?", was))
  expect numbers(paged("1", ["{exchange("Well?", now)}\n{plain}"], "    #."), book) == "1"
}

test "a name that's shouted at the foot of a page doesn't make the next one's number its speech" {
  shout = "                    ANN\n            Who is it?\n            BOB\n"
  expect numbers(
    paged("1", [shout], "    #.") + paged("3", [plain.repeat(2)], "    #."),
    book_with("    #."),
  ) == "1 3"
}

test "a number in the right margin stays text where the script has it, and is in doubt elsewhere" {
  (head, stray) = ("{right}#.", "\n{right}21.\n\n")
  book = book_with(head, plain + stray + plain)
  expect numbers(paged("1", [plain + stray + plain], head), book) == "1"
  expect numbers(paged("1", ["    So.\n{stray}{plain}"], head), book) fails Unclear {
    line_number: 5,
  }
}

test "a page's number isn't taken for text because the script has it under the same line" {
  book = book_with("    #.", exchange("Who is it?", "One,\n    3."))
  packet =
    paged("1", [exchange("Who is it?", "One,")], "    #.") + paged("3", ["    So.\n"], "    #.")
  expect numbers(packet, book) fails Unclear { line_number: 8 }
}

test "a page that ends in a name can't be printed where the next number would be its speech" {
  (margin, expected) = each(("", false), ("  ", true))
  body = "{plain}\n            ANN".lines().map(row => "{margin}{row}\n").join("")
  page = paged("1", [body], "    #.")
  expect is_one_page(page, book_with("    #.")) == expected
}

test "a title at the foot doesn't make the next page's number its speech" {
  typed = [1, 2, 3].map(page => paged("{page}", [plain], "    #.", title_row: "            LAMP"))

  // On the title page, the title only looks like a name over a speech.
  var book = pages.split(typed.join("\u{c}"))
  book.pages.insert(0, pages.split("            LAMP\n\n    a play.\n").pages[0])
  expect numbers(typed[0] + typed[2], book) == "1 3"
}

test "a label on a page's number doesn't change what's text directly under it" {
  book = book_with("    #.", exchange("Who is it?", "2.\n\n    2."))
  head = each("    #.", "    #.   Revised: Blue")
  expect numbers(paged("2", ["    2.\n\n{plain}"], head), book) == "2"
}

const six_pages = paged("1 2 3 4 5 6", voyage[..6])

test "pages that have lost the form feed between them still go in as two" with scenarios {
  cans = "SCENE 1\n\n{exchange("How many cans?", "2.")}"
  priest = exchange("To whom?", "The priest.")
  with_samples(() => {
    expect inserted(six_pages, paged("1", [cans]) + paged("3", [priest]))
      == CommandResult { stdout: paged("1 2 3 4 5 6", [cans, oil, priest, boat, walk, rope]) }
  })
}

test "a sheet that has lost the form feed after it still takes out its run" with scenarios {
  (rain, light) = (walk.replace("cold", "rain"), rope.replace("rope", "lamp"))
  with_samples(() => {
    expect inserted(six_pages, paged("2", [omits("2 TO 4")]) + paged("5 6", [rain, light]))
      == CommandResult { stdout: paged("1 2 5 6", [dusk, omits("2 TO 4"), rain, light]) }
  })
}

test "pages that are run together are refused just as they are with form feeds" with scenarios {
  (second, why) = each(
    ("3", "page 3 is repeated or out of order"),
    ("1", "page 1 is repeated or out of order"),
    ("9", "old has no place for page 9"),
  )
  with_samples(() => {
    expect inserted(six_pages, paged("3", [door]) + paged(second, [oil])) == refusal("-: {why}")
  })
}

test "insert refuses pages that it can't tell apart, and revise never prints such a page"
    with scenarios {
  original = six_pages.replace(" ".repeat(50), "    ")
  body = "            ANN\n    Count.\n    2.\n\n            BOB\n    No.\n"
  with_samples(() => {
    expect inserted(original, "    3.\n\n{body}") == refusal(
      "-: can't tell if line 5 is a page's number or text, so put a form feed between each two pages"
    )
    draft = voyage[..6].join("\n").replace(doctor, body)
    packet = run_command("revise old -", input: draft).stdout
    expect packet
      == "    3.\n\n              ANN\n      Count.\n      2.\n\n              BOB\n      No.\n"
    expect inserted(original, packet).exit_code == 0
  })
}

test "short pages that are run together are refused, if their numbers stand as speeches do"
    with scenarios {
  bodies = [
    [lamp, walk, rope],
    [oil, door, plain],
    [boat, doctor, exchange("Is it far?", "A mile.")],
  ].map(speeches => speeches.join("\n"))
  with_samples(() => {
    packet = paged("1 3", [lamp, boat], "    #.", between: "\n")
    result = inserted(paged("1 2 3", bodies, "    #."), packet)
    expect (result.exit_code, result.stdout[..]) == (1, "") and result.stderr.contains("can't tell")
  })
}

// A play whose pages show their numbers in this form and column, and are parted by form feeds.
fn type_numbered(
  habits: Habits,
  play: [typist.Block],
  number_row: Str,
  edit rng: random.Rng,
) -> Text {
  bodies = habits.type_bodies(play, edit rng).map(((_, body)) => body)
  paged(up_to(bodies.size), bodies, number_row, is_head: habits.numbers is not :foot | :foot_alone)
}

fn lose_form_feeds(packet: Str, edit rng: random.Rng) -> Text {
  var text = ""
  for page in packet.split_text("\u{c}") {
    if not text.is_empty() and rng.chance(0.3) { text.add("\u{c}") }
    text.add(page)
  }

  text
}

// The script with those pages in, or none if they're refused.
fn filed_text(original: Script, packet: Str) -> Text? {
  pages.join(try filing.filed(original, packet))
}

// Each play has speeches that end in a page's number, and its two revisions may clash.
test "pages give just what they give with their form feeds, or are refused if that's in doubt" {
  set_time_limit(300s)
  var rng = random.new(each(0..200))
  habits = typist.draw_habits(edit rng)
  form = ["#.", "#", "- # -", "Page # of 90"][rng.below(4)]
  column = [55, 55, 20, 0, habits.format.dialogue][rng.below(5)]
  var play = typist.invent(edit rng) + typist.invent(edit rng)
  original = parsed(type_numbered(habits, play, " ".repeat(column) + form, edit rng))
  var latest = copy original, packets = List<Text>()
  for label in revision_labels[..2] {
    typist.rewrite(edit play, edit rng)
    for edit block in play {
      if block.entries[0].sort is :name and rng.chance(0.03) {
        text = form.replace("#", "{1 + rng.below(9)}")
        block.entries.push(typist.Entry { sort: :dialogue, text })
      }
    }

    draft = parsed(type_numbered(habits, play, typist.number_row, edit rng))
    var packet = revise.replacement_pages(latest, draft, none).text
    if rng.chance(0.3) { packet = marking.marked(latest, draft, packet, label) }
    latest = filing.collated(latest, packet) else panic("unreadable")
    if not packet.is_empty() { packets.push(packet) }
  }

  for packet in [packets.first() else "", packets.join("\u{c}"), packets.reversed().join("\u{c}")] {
    result = filed_text(original, lose_form_feeds(packet, edit rng))
    expect result == filed_text(original, packet) or (result is none and column < 55)
  }
}
