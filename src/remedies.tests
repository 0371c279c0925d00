import random
import server/scenarios { run_command, write_file }
import ./binder
import ./filing
import ./fixtures { far_row, lamp_bodies, more, paged, up_to }
import ./helpers { lines_on, parsed, printed_numbers, reading }
import ./main { with_samples }
import ./marking
import ./revise
import ./typist

fn expect_reprint(original: Str, draft: Str, expected: Str, why: Str) {
  with_samples(() => {
    write_file("old", original)
    write_file("new", draft)
    revised = run_command("revise old new")
    expect (revised.exit_code, revised.stdout[..]) == (0, expected)
    expect revised.stderr.lines().filter(line => not line.contains(": warning: "))
      == ["promptbook: {why}"[..]]
  })
}

test "a page of directions is printed again, if the page that it went by is cut" with scenarios {
  first = lamp_bodies[0].replace("\n\n", "\n\nShe stands.\n\n")
  second =
    "                ANN\n        Was the lamp lit?\n\n                BOB\n        It was lit.\n"
  expect_reprint(
    paged("1 2 3", [first, second, "    She sits.\n"], far_row),
    "{first}\nShe sits.\n",
    paged("2 3", ["            (PAGE OMITTED)\n", "She sits.\n"], far_row),
    why: "page 3 is printed again, since it would otherwise be misread",
  )
}

test "a page is printed again, if its stray (MORE) would join two speeches" with scenarios {
  reply = "            BOB\n    It was lit.\n"
  expect_reprint(
    paged("1 2", [lamp_bodies[0] + more, lamp_bodies[1]], far_row),
    "{lamp_bodies[0]}\n{reply}",
    paged("1 2", [lamp_bodies[0], reply], far_row),
    why: "page 1 is printed again, since page 2 would otherwise be misread",
  )
}

test "a correction goes without its added (MORE), if that would get a later page misread" {
  rest = "\u{c}    two.\n\n        She sits.\n\nBOB\n    Three.\n\u{c}      Four.\n"
  original = parsed("ANN\n    One,\n{rest}")
  expect original.lines.last()?.content.speaker == "BOB"
  expect revise.replacement_pages(original, parsed("ANN\n    Won,\n{rest}"), none).text
    == "{" ".repeat(60)}1.\n\nANN\n    Won,\n"
}

test "a full page keeps its added (MORE) and overflows, if the next would be misread without it" {
  (name, speech) = (" ".repeat(20), " ".repeat(10))
  first = "{name}ANN\n{speech}One.\nShe sits.\n{name}BOB\n{speech}Two,\n"
  original = parsed("{first}\u{c}    Three.\n")
  expect original.lines.last()?.content.speaker == "BOB"
  expect printed_numbers(original, parsed("{first.replace("Two,", "Two.")}{speech}Three.\n"))
    == ["1", "1A"]
}

// Directions at 0, dialogue at 4, asides at 8 and names at 12, from each page's own left edge.
fn narrow(left: Int, rows: Str) -> Text {
  rows.split('/')
    .map(row => {
      column = if row is "ANN" | "BOB" { 12 } else if row.starts_with("She") { 0 } else { 4 }
      "{" ".repeat(left + column)}{row}\n"
    })
    .join("")
}

test "an overflow page that holds only a direction is moved until it's read as one" {
  left = each(0, 3, 10)
  speeches = "ANN/One./BOB/Two./ANN/Three."
  original = parsed("{narrow(left, speeches)}\u{c}{narrow(4, "BOB/Four./ANN/Five.")}")
  draft = parsed(narrow(0, "{speeches}/She sits./BOB/Four./ANN/Five."))
  expect printed_numbers(original, draft) == ["1A"]
}

test "a page is moved if the unchanged page after it goes by its margin" {
  (first, last) = ("ANN/One./She stands./BOB/Two.", "She sits.")
  original = parsed(
    "{narrow(0, first)}\u{c}{narrow(4, "ANN/Three./BOB/Four./ANN/Five.")}\u{c}{narrow(4, last)}"
  )
  draft = parsed(narrow(0, "{first.replace("One", "Won")}/{last}"))
  expect printed_numbers(original, draft) == ["1", "2"]
}

test "an unchanged page of directions is printed again, if the page that it goes by is cut" {
  (first, last) = ("ANN/One./She stands./BOB/Two.", "She sits.")
  original = parsed(
    "{narrow(0, first)}\u{c}{narrow(4, "ANN/Three./BOB/Four./ANN/Five.")}\u{c}{narrow(4, last)}"
  )
  third = PageNumber { number: 3 }
  expect revise.replacement_pages(original, parsed(narrow(0, "{first}/{last}")), none).reprints
    == [Reprint { page: third, misread: third }]
}

test "a page is printed again to take the name that a changed page would be misread with" {
  (first, last) = ("ANN/One./BOB/Two.", "She has 3./ANN")
  original = parsed("{narrow(0, "{first}/{last}")}\u{c}{narrow(0, "Three./BOB/Four.")}")
  draft = parsed(narrow(0, "{first}/ANN/Yes./{last}/Three./BOB/Four."))
  expect revise.replacement_pages(original, draft, none).reprints.map(reprint => "{reprint.page}")
    == ["2"]
}

test "a draft isn't refused because the first remedy for it was a dead end" {
  (name, speech) = (" ".repeat(20), " ".repeat(10))
  first = "She has 1.\n\n{name}ANN\n{speech}and one,\n{speech}Two.\n{speech}Three.\n"
  original = parsed(
    "{first}{name}(MORE)\n\u{c}    {name}ANN\n\u{c}    {name}ANN (CONT'D)\n"
      + "    {speech}Four.\n    {speech}Five.\n\u{c}    She has 2.\n"
  )
  added = "{name}BOB (V.O.)\n{speech}and so,\n{speech}Yes.\n{speech}NO\n\n"
    + "{name}CARL\n{speech}Well.\n{speech}and then,\n\n"
  draft = parsed("{added}{first}\n{name}ANN\n{speech}Four.\n{speech}Five.\n\nShe has 2.\n")
  expect filing.is_faithful(original, revise.replacement_pages(original, draft, none).text, draft)
}

test "a direction is moved out of the names' column, if it would be misread on its new page" {
  (gap, rows) = each(("\n", "    Two.\n\nHe reads it:\n"), ("", "\nShe sits.\n"))
  original = parsed("ANN\n{gap}    One.\n\nBOB\n{gap}    Two.\n")
  draft = parsed("{"ANN\n    One.\n\n".repeat(2)}BOB\n{rows}\n    Three.\n")
  expect draft.lines.last()?.content.speaker == "BOB"
  packet = revise.replacement_pages(original, draft, 40).text
  expect packet.contains("\n        {rows.trim().lines().last() else ""}\n")
}

// Short pages, some with no names and some with a stray (MORE), which drift by up to two levels.
fn type_carelessly(format: typist.Format, play: [typist.Block], edit rng: random.Rng) -> Text {
  var bodies = List<Text>(), margin = 0, rest = play
  while not rest.is_empty() {
    blocks = rest.first_items(1 + rng.below(4))
    rest = rest[blocks.size..]
    if blocks.count(block => block.entries[0].sort is :name) >= 2 { margin = 4 * rng.below(3) }

    var rows = List<Text>()
    for block in blocks {
      rows.append(block.entries.map(entry => format.row(entry.sort, entry.text)))
      rows.push("")
    }

    if rng.chance(0.3) { rows[rows.size - 1] = format.row(:name, "(MORE)") }
    bodies.push(rows.map(row => "{" ".repeat(margin)}{row}\n").join(""))
  }

  paged(up_to(bodies.size), bodies, typist.number_row)
}

test "a good draft always gets its pages, however carelessly the script was typed" {
  set_time_limit(300s)
  var rng = random.new(each(0..200))
  var play = typist.invent(edit rng)
  habits = typist.draw_habits(edit rng)
  original = parsed(type_carelessly(habits.format, play, edit rng))
  for _ in 0..4 {
    at = 1 + rng.below(play.size - 1)
    play.remove_range(at, min(at + 1 + rng.below(3), play.size))
  }

  draft = parsed(habits.type_out(play, edit rng))
  revision = revise.replacement_pages(original, draft, none)
  revised = filing.collated(original, revision.text) else panic("unreadable")
  expect reading(revised) == reading(draft)
  binder.expect_only_marks(
    marking.marked(original, draft, revision.text, "Blue"),
    revision.text,
    "Blue",
  )

  // A page that's printed with nothing changed is owned up to, and can't be done without.
  printed = pages.split_replacements(revision.text, original.book)
  for page in printed {
    was = original.book.pages.first_where(each => each.number == page.number) else continue
    if revision.reprints.any(reprint => reprint.page == page.number) {
      others = printed.filter(other => other.number != page.number)
      expect not filing.is_faithful(original, pages.join(others), draft)
    } else {
      lost_more = pages.join([was]).contains("(MORE)") and not pages.join([page]).contains("(MORE)")
      expect lines_on(revised, page.number) != lines_on(original, page.number) or lost_more
    }
  }
}
