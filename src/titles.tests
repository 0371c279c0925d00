import random
import server/scenarios { run_command, write_file }
import ./doubts
import ./fixtures {
  ann, boat, bob, doctor, dusk, exchange, lamp, oil, paged, rope, up_to, voyage, walk,
}
import ./helpers { parsed, reading, with_pages_in }
import ./labels
import ./main { with_samples }
import ./marking
import ./pages
import ./revise
import ./script { Script }
import ./typist

// With the title's row, unless that's empty, at the other edge from each page's number.
fn type_out(bodies: [(Text, Text)], title_row: Str, is_head: Bool) -> Text {
  paged(up_to(bodies.size), bodies.map(((_, body)) => body), typist.number_row, is_head, title_row)
}

fn revised(original: Script, draft: Script) -> (Script, Text) {
  plain = revise.replacement_pages(original, draft, none).text
  packet = marking.marked(original, draft, plain, "Blue")
  (with_pages_in(original, packet.replace("\u{c}", "")), packet)
}

fn without_title(text: Str) -> List<Text> {
  text.replace("\u{c}", "")
    .lines()
    .filter(row => not (row.is_blank() or row.contains("LIGHTHOUSE")))
    .map(row => copy row)
}

// One copy of the script has the title, and another hasn't. The last draft cuts nearly everything.
test "a running title changes neither the reading nor the pages, draft after draft" {
  set_time_limit(300s)
  var rng = random.new(each(0..60))
  (habits, is_head) = (typist.draw_habits(edit rng), rng.chance(0.5))
  format = habits.format
  title = " ".repeat([0, format.dialogue, format.cue, 45][rng.below(4)]) + "THE LIGHTHOUSE"
  var play = typist.invent(edit rng) + typist.invent(edit rng) + typist.invent(edit rng)
  first = habits.type_bodies(play, edit rng)
  var titled = parsed(type_out(first, title, is_head)), bare = parsed(type_out(first, "", is_head))
  for round in 0..4 {
    if round < 3 { typist.rewrite(edit play, edit rng) } else { play.truncate(8) }
    bodies = habits.type_bodies(play, edit rng)
    draft = parsed(type_out(bodies, if bodies.size >= 3 { title[..] } else { "" }, is_head))
    (next, packet) = revised(titled, draft)
    (next_bare, bare_packet) = revised(bare, parsed(type_out(bodies, "", is_head)))
    expect without_title(packet) == without_title(bare_packet)
    expect labels.checklist(pages.split(packet, :as_filed).pages)
      == labels.checklist(pages.split(bare_packet).pages)
    expect reading(next) == typist.reading(play)
    expect doubts.find(next).count(doubt => doubt.reason.contains("THE LIGHTHOUSE")) == 1
    titled = next
    bare = next_bare
  }
}

const greeting = "{ann}\n{bob}"

// A page for each of these, which are parted by slashes and stand as its last or its first rows.
fn with_ends(ends: Str, is_head: Bool = true, between: Str = "\u{c}") -> Text {
  bodies =
    ends.split('/').map(end => if is_head { "{greeting}\n{end}\n" } else { "{end}\n\n{greeting}" })
  paged(up_to(bodies.size), bodies, is_head: is_head, between: between)
}

fn title_of(text: Str) -> Text { pages.split(text).far_title?.text else "" }

test "a title is on at least three pages, and on over half of those with text" {
  (ends, expected) = each(
    ("LAMP/LAMP/LAMP", "LAMP"),
    ("LAMP/LAMP/", ""),
    ("/LAMP/LAMP/LAMP/", "LAMP"),
    ("/LAMP/LAMP/LAMP//", ""),
    ("THE  LAMP/  THE LAMP/  THE LAMP", "THE LAMP"),
    ("LAMP\nLIGHT/LAMP\nLIGHT/LAMP\nLIGHT", ""),
  )
  expect title_of(with_ends(ends, each(true, false))) == expected
}

test "a page that's blank or omitted doesn't count against a title" {
  later = [4, 5, 6].map(page => "\u{c}{" ".repeat(50)}{page}.\n\n{each("", "(PAGE OMITTED)")}\n")
  expect title_of(with_ends("LAMP/LAMP/LAMP") + later.join("")) == "LAMP"
}

test "a notice, a heading or a speaker's name is never a title" {
  end = each("(CONTINUED)", "CONTINUED:", "ACT ONE", "        BOB", "BOB (CONT'D)")
  expect title_of(with_ends("{end}/{end}/{end}", each(true, false))) == ""
}

test "nor is a name that opens a speech at the top of each page" {
  text = with_ends("//", false).replace("ANN\n", "ANN\n\n").replace("BOB\n", "BOB\n\n")
  expect title_of(text) == ""
}

test "nor is a refrain that's a whole speech at the foot of each page" {
  text = with_ends("//").replace("ANN\n", "ANN\n\n").replace("BOB\n", "BOB\n\n")
  expect title_of(text) == ""
}

test "a title page doesn't make the title a speaker" {
  title_page = "A play\n\n        LAMP\n\n              in one act, with songs.\n\u{c}"
  expect title_of(title_page + with_ends("LAMP/LAMP/LAMP", each(true, false))) == "LAMP"
}

test "a title is text in a script with no form feeds or no numbers, until it's revised" {
  text = each(with_ends("LAMP/LAMP/LAMP", between: "\n"), "{greeting}\nLAMP\n\u{c}".repeat(3))
  expect title_of(text) == "" and pages.split(text, :as_filed).far_title?.text == "LAMP"
}

test "a sheet shows the title by itself, if all the other pages that had it are cut" {
  is_head = each(true, false)
  (after, _) = revised(parsed(with_ends("/LAMP/LAMP/LAMP", is_head)), parsed(greeting))
  expect after.book.pages.size == 2 and after.book.far_title?.text == "LAMP"
}

test "a sentence on just one sheet is text" {
  sheet = "{" ".repeat(50)}2.\n\n(PAGES 2 TO 4 OMITTED)\n\nShe sits.\n"
  expect title_of("{with_ends("")}\u{c}{sheet}") == ""
}

test "a new page doesn't make a title of a line that's at the edge of some old ones" {
  is_head = each(true, false)
  body = if is_head { "{greeting}\nPause.\n" } else { "Pause.\n\n{greeting}" }
  original =
    with_ends(each("Pause./Pause./Rest.", "Pause./Pause./Pause./Rest./Rest./Wait."), is_head)
  draft = body.repeat(3)
  (after, _) = revised(parsed(original), parsed(draft))
  expect after.book.far_title is none and after.text() == parsed(draft).text()
}

test "a running title at the foot isn't part of the play, where the numbers are at the head"
    with scenarios {
  bodies: List<Text> = [
    "SCENE 1\n\n{exchange("Is the lamp lit?", "Since dusk, and I")}",
    "    trimmed the wick.\n\n            ANN\n    Who sold the oil?\n",
    "            BOB\n    Father did.\n\n            ANN\n    To whom?\n",
  ]
  expected = "== SCENE 1 ==\n\nANN\n    Is the lamp lit?\n\nBOB\n    Since dusk, and I\n"
    + "    trimmed the wick.\n\nANN\n    Who sold the oil?\n\nBOB\n    Father did.\n\nANN\n    To whom?\n"
  input = paged("1 2 3", bodies, title_row: "            THE LIGHTHOUSE")
  with_samples(() => {
    result = run_command("read -", input: input)
    expect (result.exit_code, result.stdout) == (0, expected)
    expect result.stderr.lines() is [warning] and warning.contains("THE LIGHTHOUSE")
  })
}

const header = "{" ".repeat(30)}THE LIGHTHOUSE"

test "a running title at the head changes no page, though the draft's pages break elsewhere"
    with scenarios {
  bodies = ["{dusk}\n{oil}", "{doctor}\n{boat}", "{walk}\n{rope}"]
  draft = paged("1 2 3", bodies, is_head: false, title_row: header)
  with_samples(() => {
    write_file("old", paged(up_to(6), voyage[..6], is_head: false, title_row: header))
    result = run_command("revise old -", input: draft)
    expect (result.exit_code, result.stdout[..]) == (0, "")
    expect result.stderr.contains("no page has changed")
  })
}

test "a new page has the title outside its length, though a file has lost its form feeds"
    with scenarios {
  original = paged("1 2 3", [oil, doctor, boat], is_head: false, title_row: header)
  draft = original.replace("too", "now")
  with_samples(() => {
    write_file("old", original.replace("\u{c}", each("\u{c}", "")))
    result = run_command("revise old - --lines 5", input: draft.replace("\u{c}", each("\u{c}", "")))
    expect (result.exit_code, result.stdout)
      == (0, paged("3", [boat.replace("too", "now")], is_head: false, title_row: header))
  })
}

test "revise takes a footer for a title, though only the script has it and it has no form feeds"
    with scenarios {
  (footer, mother) = ("{" ".repeat(24)}THE LIGHTHOUSE", oil.replace("Father", "Mother"))
  with_samples(() => {
    write_file("old", paged("1 2 3", [lamp, oil, boat], title_row: footer, between: "\n"))
    result = run_command("revise old -", input: [lamp, mother, boat].join("\n"))
    expect (result.exit_code, result.stdout) == (0, paged("2", [mother], title_row: footer))
    expect result.stderr.contains("THE LIGHTHOUSE")
  })
}
