import random
import ./binder { Binder }
import ./doubts
import ./explain
import ./fixtures { labeled, more, paged, right, scraps, starred, up_to }
import ./helpers {
  Lines, lines_on, pages_for_word, parsed, printed_numbers, reading, revision_labels,
}
import ./labels { Label }
import ./marking
import ./outline { Outline }
import ./page_number { PageNumber }
import ./pages { Page }
import ./typist { Habits }

// The page of each line that's long enough not to have been made up twice.
fn pages_of_long_lines(play: Script) -> Map<Text, PageNumber> {
  long = play.lines.filter(line => line.content.text.words().count() >= 7)
  Map.of(long, line => (line.content.text, play.book.pages[line.page].number))
}

fn is_taken_out(number: PageNumber, printed: [Page]) -> Bool {
  printed.any(
    sheet => sheet.run() is some(run)
      and run.first.is_before(number)
      and not run.last.is_before(number)
  )
}

fn check_pages(original: Script, packet: Str, revised: Script) {
  printed = pages.split_replacements(packet, original.book)
  expect page_number.first_out_of_order(revised.book.pages.map(page => page.number)) is none
  for page in original.book.pages {
    if is_taken_out(page.number, printed) {
      expect not revised.book.pages.any(each => each.number == page.number)
      continue
    }

    now = revised.book.pages.first_where(each => each.number == page.number) else panic("lost")
    if printed.any(each => each.number == page.number) {
      lost_more = pages.join([page]).contains("(MORE)") and not pages.join([now]).contains("(MORE)")
      expect lines_on(revised, page.number) != lines_on(original, page.number) or lost_more
    } else {
      expect pages.join([now]) == pages.join([page])
    }
  }

  // A line that survives is on its old page, or on one that's lettered after it.
  moved_to = pages_of_long_lines(revised)
  for text, was in pages_of_long_lines(original) {
    if moved_to.get(text) is some(now) { expect now.shares_stem(was) and not now.is_before(was) }
  }
}

fn revise_twice(first: Habits, later: Habits, seed: Int) {
  var rng = random.new(seed)
  var play = typist.invent(edit rng)
  first_pages = first.type_pages(play, edit rng)
  var original = parsed(first.join(first_pages)), binder = Binder(first.format, first_pages)
  for _ in 0..2 {
    typist.rewrite(edit play, edit rng)
    draft = parsed(later.type_out(play, edit rng))
    packet = replacement_pages(original, draft, none).text
    revised = filing.collated(original, packet) else panic("unreadable")
    expect reading(revised) == typist.reading(play)
    check_pages(original, packet, revised)

    binder.file(packet)
    binder.proofread(play)
    expect revised.book.pages.map(page => "{page.number}") == binder.numbers()
    original = revised
  }
}

test "two rounds of revisions give the draft's text, on the old pages" (
  first: Habits,
  later: Habits,
  seed: u32,
) {
  revise_twice(first, later, seed)
}

test "a play that's only typed again needs no pages" (first: Habits, later: Habits, seed: u32) {
  var rng = random.new(seed)
  play = typist.invent(edit rng)
  original = parsed(first.type_out(play, edit rng))
  expect replacement_pages(original, parsed(later.type_out(play, edit rng)), none).text == ""
}

table Scrap | text: Str {
  blank     | ""
  form_feed | "\u{c}"
  cue       | "ANN"
  continued | "ANN (CONT'D)"
  words     | "é so."
  aside     | "(low)"
  more      | "(MORE)"
  heading   | "ACT I"
  number    | "2."
  lettered  | "- 1A -"
  third     | "3."
  titled    | "3.   THE LIGHT"
  of_total  | "Page 2 of 9"
  labeled   | "3.   Revised: 2."
  starred   | "so.                   *"
}

fn jumble(scraps: [(u8, Scrap)]) -> Text {
  scraps.map(((level, scrap)) => "{"     ".repeat(level % 10)}{scrap.text}\n").join("")
}

test "a jumble is read or refused, but never crashes" (
  first: List<(u8, Scrap)>,
  later: List<(u8, Scrap)>,
) {
  original = script.parse(jumble(first)) else return
  _ = (Outline(original.text()).text(), explain.report(original), doubts.find(original))
  draft = script.parse(jumble(later)) else return
  revision = replacement_pages(original, draft, none) catch _ { return }
  _ = marking.marked(original, draft, revision.text, "2.")
}

test "a correction goes without its added (MORE), if that would get a later page misread" {
  rest = "\u{c}    two.\n\n        She sits.\n\nBOB\n    Three.\n\u{c}      Four.\n"
  original = parsed("ANN\n    One,\n{rest}")
  expect original.lines.last()?.content.speaker == "BOB"
  expect replacement_pages(original, parsed("ANN\n    Won,\n{rest}"), none).text
    == "{" ".repeat(60)}1.\n\nANN\n    Won,\n"
}

test "a full page keeps its added (MORE) and overflows, if the next would be misread without it" {
  (name, speech) = (" ".repeat(20), " ".repeat(10))
  first = "{name}ANN\n{speech}One.\nShe sits.\n{name}BOB\n{speech}Two,\n"
  original = parsed("{first}\u{c}    Three.\n")
  expect original.lines.last()?.content.speaker == "BOB"
  expect printed_numbers(original, parsed("{first.replace("Two,", "Two.")}{speech}Three.\n"))
    == ["1", "1A"]
}

// Directions at 0, dialogue at 4, asides at 8 and names at 12, from each page's own left edge.
fn narrow(left: Int, rows: Str) -> Text {
  rows.split('/')
    .map(row => {
      column = if row is "ANN" | "BOB" { 12 } else if row.starts_with("She") { 0 } else { 4 }
      "{" ".repeat(left + column)}{row}\n"
    })
    .join("")
}

test "an overflow page that holds only a direction is moved until it's read as one" {
  left = each(0, 3, 10)
  speeches = "ANN/One./BOB/Two./ANN/Three."
  original = parsed("{narrow(left, speeches)}\u{c}{narrow(4, "BOB/Four./ANN/Five.")}")
  draft = parsed(narrow(0, "{speeches}/She sits./BOB/Four./ANN/Five."))
  expect printed_numbers(original, draft) == ["1A"]
}

test "a page is moved if the unchanged page after it goes by its margin" {
  (first, last) = ("ANN/One./She stands./BOB/Two.", "She sits.")
  original = parsed(
    "{narrow(0, first)}\u{c}{narrow(4, "ANN/Three./BOB/Four./ANN/Five.")}\u{c}{narrow(4, last)}"
  )
  draft = parsed(narrow(0, "{first.replace("One", "Won")}/{last}"))
  expect printed_numbers(original, draft) == ["1", "2"]
}

test "an unchanged page of directions is printed again, if the page that it goes by is cut" {
  (first, last) = ("ANN/One./She stands./BOB/Two.", "She sits.")
  original = parsed(
    "{narrow(0, first)}\u{c}{narrow(4, "ANN/Three./BOB/Four./ANN/Five.")}\u{c}{narrow(4, last)}"
  )
  third = PageNumber { number: 3 }
  expect replacement_pages(original, parsed(narrow(0, "{first}/{last}")), none).reprints
    == [Reprint { page: third, misread: third }]
}

// Three pages with no form feeds, whose numbers are at the foot.
const footed =
  [1, 2, 3].map(page => "        ANN\n    Line {page}.\n\n{" ".repeat(30)}- {page} -\n\n").join("")

test "a word after the last page's number doesn't move every page to the number before" {
  expect pages_for_word("{footed}            THE END\n", "Line 2", "Verse 2") == ["2"]
}

test "a last page that's blank doesn't move every page to the number after" {
  headed = "{" ".repeat(30)}- 0 -\n\n{footed}"
  expect pages_for_word(headed, "Line 2", "Verse 2") == ["1"]
}

test "an act's first page is replaced under its own number, though it doesn't show it" {
  text = "{right}I-9\n\nANN\n    One.\n\u{c}BOB\n    Two.\n\u{c}{right}II-2\n\nANN\n    Three.\n"
  expect pages_for_word(text, "Two", "Too") == ["II-1"]
}

test "a draft's directions are set at the old script's level, though its names already are" {
  text = "She waits.\n\n                    ANN\n          One.\n\nShe sits.\n"
  draft = parsed(text.replace("She", "{" ".repeat(40)}She").replace("sits", "stands"))
  expect replacement_pages(parsed(text), draft, none).text
    == "{" ".repeat(60)}1.\n\n{text.replace("sits", "stands")}"
}

test "no page break falls beside a sung echo, which would then pass for a notice" {
  var lines: List<Text> = List.filled_by(12, at => "    Line {at},\n")
  original = parsed("ANN\n{lines[..4].join("")}\u{c}{lines[4..8].join("")}")
  lines.insert(each(1..12), "    (more)\n")
  expect replacement_pages(original, parsed("ANN\n{lines.join("")}"), none).text.contains("(more)")
}

// Short pages, some with no names and some with a stray (MORE), which drift by up to two levels.
fn type_carelessly(format: typist.Format, play: [typist.Block], edit rng: random.Rng) -> Text {
  var bodies = List<Text>(), margin = 0, rest = play
  while not rest.is_empty() {
    blocks = rest.first_items(1 + rng.below(4))
    rest = rest[blocks.size..]
    if blocks.count(block => block.entries[0].sort is :name) >= 2 { margin = 4 * rng.below(3) }

    var rows = List<Text>()
    for block in blocks {
      rows.append(block.entries.map(entry => format.row(entry.sort, entry.text)))
      rows.push("")
    }

    if rng.chance(0.3) { rows[rows.size - 1] = format.row(:name, "(MORE)") }
    bodies.push(rows.map(row => "{" ".repeat(margin)}{row}\n").join(""))
  }

  paged(up_to(bodies.size), bodies, typist.number_row)
}

test "a good draft always gets its pages, however carelessly the script was typed" {
  set_time_limit(300s)
  var rng = random.new(each(0..200))
  var play = typist.invent(edit rng)
  habits = typist.draw_habits(edit rng)
  original = parsed(type_carelessly(habits.format, play, edit rng))
  for _ in 0..4 {
    at = 1 + rng.below(play.size - 1)
    play.remove_range(at, min(at + 1 + rng.below(3), play.size))
  }

  draft = parsed(habits.type_out(play, edit rng))
  revision = replacement_pages(original, draft, none)
  revised = filing.collated(original, revision.text) else panic("unreadable")
  expect reading(revised) == reading(draft)
  binder.expect_only_marks(
    marking.marked(original, draft, revision.text, "Blue"),
    revision.text,
    "Blue",
  )

  // A page that's printed with nothing changed is owned up to, and can't be done without.
  printed = pages.split_replacements(revision.text, original.book)
  for page in printed {
    was = original.book.pages.first_where(each => each.number == page.number) else continue
    if revision.reprints.any(reprint => reprint.page == page.number) {
      others = printed.filter(other => other.number != page.number)
      expect not filing.is_faithful(original, pages.join(others), draft)
    } else {
      lost_more = pages.join([was]).contains("(MORE)") and not pages.join([page]).contains("(MORE)")
      expect lines_on(revised, page.number) != lines_on(original, page.number) or lost_more
    }
  }
}

test "a page is printed again to take the name that a changed page would be misread with" {
  (first, last) = ("ANN/One./BOB/Two.", "She has 3./ANN")
  original = parsed("{narrow(0, "{first}/{last}")}\u{c}{narrow(0, "Three./BOB/Four.")}")
  draft = parsed(narrow(0, "{first}/ANN/Yes./{last}/Three./BOB/Four."))
  expect replacement_pages(original, draft, none).reprints.map(reprint => "{reprint.page}") == ["2"]
}

test "a draft isn't refused because the first remedy for it was a dead end" {
  (name, speech) = (" ".repeat(20), " ".repeat(10))
  first = "She has 1.\n\n{name}ANN\n{speech}and one,\n{speech}Two.\n{speech}Three.\n"
  original = parsed(
    "{first}{name}(MORE)\n\u{c}    {name}ANN\n\u{c}    {name}ANN (CONT'D)\n"
      + "    {speech}Four.\n    {speech}Five.\n\u{c}    She has 2.\n"
  )
  added = "{name}BOB (V.O.)\n{speech}and so,\n{speech}Yes.\n{speech}NO\n\n"
    + "{name}CARL\n{speech}Well.\n{speech}and then,\n\n"
  draft = parsed("{added}{first}\n{name}ANN\n{speech}Four.\n{speech}Five.\n\nShe has 2.\n")
  expect filing.is_faithful(original, replacement_pages(original, draft, none).text, draft)
}

fn scatter_stars(text: Str, edit rng: random.Rng) -> Text {
  var rows: List<Text> = text.split('\n').map(row => copy row)
  for edit row in rows {
    if rng.chance(0.4) { row = "{row.pad_end(57 + rng.below(20))}   *" }
  }

  rows.join("\n")
}

test "stars in a script or a draft change no page" (first: Habits, later: Habits, seed: u32) {
  var rng = random.new(seed)
  var play = typist.invent(edit rng)
  original = first.type_out(play, edit rng)
  typist.rewrite(edit play, edit rng)
  draft = later.type_out(play, edit rng)
  with_stars = parsed(scatter_stars(original, edit rng))
  expect replacement_pages(with_stars, parsed(scatter_stars(draft, edit rng)), none)
    == replacement_pages(parsed(original), parsed(draft), none)
}

test "a page is moved if a star in its text would come to stand in the margin" {
  line = "{"See the note.".pad_end(48)}*"
  original = parsed("{" ".repeat(24)}ANN\n{" ".repeat(14)}One.\n")
  packet = replacement_pages(original, parsed("          ANN\n{line}\n"), none).text
  expect packet.ends_with("\n{" ".repeat(10)}{line}\n")
}

// One copy of the script gets the marked pages, and another the plain ones.
test "no change goes unmarked, and marks change nothing else, draft after draft" (
  first: Habits,
  later: Habits,
  lines: Lines?,
  seed: u32,
) {
  var rng = random.new(seed)
  var play = typist.invent(edit rng)
  first_pages = first.type_pages(play, edit rng)
  var plain = parsed(first.join(first_pages)), original = parsed(first.join(first_pages))
  var copy_of_plain = Binder(first.format, first_pages), latest = Map<PageNumber, Text>()
  for label in revision_labels {
    typist.rewrite(edit play, edit rng)
    draft = parsed(later.type_out(play, edit rng))
    packet = replacement_pages(plain, draft, lines).text
    with_marks =
      marking.marked(original, draft, replacement_pages(original, draft, lines).text, label)
    binder.expect_only_marks(with_marks, packet, label)
    copy_of_plain.expect_changes_starred(with_marks, label)
    copy_of_plain.file(packet)

    printed = pages.split_replacements(packet, plain.book)
    for page in printed { latest[page.number] = label }
    listed = printed.map(page => page.run().map(run => "{run}") else "{page.number}")
    expect labels.checklist(pages.split(with_marks).pages)
      == if printed.is_empty() { "" } else { "{label}: {listed.join(", ")}\n" }

    plain = filing.collated(plain, packet) else panic("unreadable")
    original = filing.collated(original, with_marks) else panic("unreadable")
    expect reading(original) == typist.reading(play)
    expect original.book.pages.map(page => "{page.number}") == copy_of_plain.numbers()
    expect doubts.find(original) == doubts.find(plain)
    expect original.book.pages.all(page => page.unlabeled_row()?.label == latest.get(page.number))
  }
}

// The first and last of each stretch of old pages that had lines, and now have none or are gone.
fn cut_stretches(original: Script, revised: Script) -> List<(PageNumber, PageNumber)> {
  numbers = original.book.pages.map(page => page.number)
  cut = Set.of(numbers.filter(number => {
    not lines_on(original, number).is_empty() and lines_on(revised, number).is_empty()
  }))

  numbers
    .chunks_by(number => cut.has(number))
    .filter(stretch => cut.has(stretch[0]))
    .map(stretch => (stretch[0], stretch[stretch.size - 1]))
}

// Each draft cuts a long scene, and the later ones add lines where the one before made its cut.
test "each run of cut pages gets one sheet, and only once, draft after draft" {
  set_time_limit(300s)
  var rng = random.new(each(0..60))
  (first, later) = (typist.draw_habits(edit rng), typist.draw_habits(edit rng))
  var play = List<typist.Block>(), at = 0
  for _ in 0..5 { play.append(typist.invent(edit rng)) }
  first_pages = first.type_pages(play, edit rng)
  var original = parsed(first.join(first_pages)), own_copy = Binder(first.format, first_pages)
  for round, label in revision_labels[..3] {
    if round > 0 {
      for block in typist.invent(edit rng)[1..][..1 + rng.below(6)] { play.insert(at, block) }
    }

    size = 10 + rng.below(20)
    at = rng.below(play.size - size + 1)
    play.remove_range(at, at + size)
    draft = parsed(later.type_out(play, edit rng))
    packet = replacement_pages(original, draft, none).text
    with_marks = marking.marked(original, draft, packet, label)
    binder.expect_only_marks(with_marks, packet, label)
    own_copy.expect_changes_starred(with_marks, label)
    own_copy.file(packet)
    own_copy.proofread(play)

    revised = filing.collated(original, with_marks) else panic("unreadable")
    expect reading(revised) == typist.reading(play)
    expect revised.book.pages.map(page => "{page.number}") == own_copy.numbers()
    expect not doubts.find(revised).any(doubt => doubt.reason.contains("number"))
    expect packet.lines().filter(row => row.contains("OMITTED")).map(row => copy row.trim())
      == cut_stretches(original, revised).map(((start, end)) => {
        if start == end { copy "(PAGE OMITTED)" } else { "(PAGES {start} TO {end} OMITTED)" }
      })

    for page in original.book.pages.filter(page => page.run() is not none) {
      expect pages.join(revised.book.pages).contains(pages.join([page]))
    }

    original = revised
  }
}

// A play whose pages show their numbers in this form and column, and are parted by form feeds.
fn type_numbered(
  habits: Habits,
  play: [typist.Block],
  number_row: Str,
  edit rng: random.Rng,
) -> Text {
  bodies = habits.type_bodies(play, edit rng).map(((_, body)) => body)
  paged(up_to(bodies.size), bodies, number_row, is_head: habits.numbers is not :foot | :foot_alone)
}

fn lose_form_feeds(packet: Str, edit rng: random.Rng) -> Text {
  var text = ""
  for page in packet.split_text("\u{c}") {
    if not text.is_empty() and rng.chance(0.3) { text.add("\u{c}") }
    text.add(page)
  }

  text
}

// The script with those pages in, or none if they're refused.
fn filed_text(original: Script, packet: Str) -> Text? {
  pages.join(try filing.filed(original, packet))
}

// Each play has speeches that end in a page's number, and its two revisions may clash.
test "pages give just what they give with their form feeds, or are refused if that's in doubt" {
  set_time_limit(300s)
  var rng = random.new(each(0..200))
  habits = typist.draw_habits(edit rng)
  form = ["#.", "#", "- # -", "Page # of 90"][rng.below(4)]
  column = [55, 55, 20, 0, habits.format.dialogue][rng.below(5)]
  var play = typist.invent(edit rng) + typist.invent(edit rng)
  original = parsed(type_numbered(habits, play, " ".repeat(column) + form, edit rng))
  var latest = copy original, packets = List<Text>()
  for label in revision_labels[..2] {
    typist.rewrite(edit play, edit rng)
    for edit block in play {
      if block.entries[0].sort is :name and rng.chance(0.03) {
        text = form.replace("#", "{1 + rng.below(9)}")
        block.entries.push(typist.Entry { sort: :dialogue, text })
      }
    }

    draft = parsed(type_numbered(habits, play, typist.number_row, edit rng))
    var packet = replacement_pages(latest, draft, none).text
    if rng.chance(0.3) { packet = marking.marked(latest, draft, packet, label) }
    latest = filing.collated(latest, packet) else panic("unreadable")
    if not packet.is_empty() { packets.push(packet) }
  }

  for packet in [packets.first() else "", packets.join("\u{c}"), packets.reversed().join("\u{c}")] {
    result = filed_text(original, lose_form_feeds(packet, edit rng))
    expect result == filed_text(original, packet) or (result is none and column < 55)
  }
}

test "a direction is moved out of the names' column, if it would be misread on its new page" {
  (gap, rows) = each(("\n", "    Two.\n\nHe reads it:\n"), ("", "\nShe sits.\n"))
  original = parsed("ANN\n{gap}    One.\n\nBOB\n{gap}    Two.\n")
  draft = parsed("{"ANN\n    One.\n\n".repeat(2)}BOB\n{rows}\n    Three.\n")
  expect draft.lines.last()?.content.speaker == "BOB"
  packet = replacement_pages(original, draft, 40).text
  expect packet.contains("\n        {rows.trim().lines().last() else ""}\n")
}

test "a direction that a draft's page break splits is set as one block, if it reads like a heading" {
  opening = "ACT I\n\n        ANN\n    One.\n\n        BOB\n    Two.\n\n"
  draft = parsed("{opening}(as in\n\u{c}        BOB (CONT'D)\nAct One.)\n\n    Three.\n")
  expect replacement_pages(parsed(opening), draft, 40).text.contains("\n(as in\nAct One.)\n")
}

test "a line that reads like a labeled number stays text on a marked page" {
  original = parsed("ANN\n     So.\n")
  draft = parsed("(low)\n3.   Revised: 2.\n\n2.\n     3.   THE LIGHT\n")
  packet = marking.marked(original, draft, replacement_pages(original, draft, none).text, "2.")
  expect labels.checklist(pages.split(packet).pages) == "2.: 1\n"
}
