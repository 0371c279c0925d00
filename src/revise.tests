import random
import ./binder { Binder }
import ./doubts
import ./explain
import ./fixtures { labeled, more, paged, scraps, starred, up_to }
import ./helpers { Lines, lines_on, parsed, reading, revision_labels }
import ./labels { Label }
import ./marking
import ./outline { Outline }
import ./page_number { PageNumber }
import ./pages { Page }
import ./typist { Habits }

// The page of each line that's long enough not to have been made up twice.
fn pages_of_long_lines(play: Script) -> Map<Text, PageNumber> {
  long = play.lines.filter(line => line.content.text.words().count() >= 7)
  Map.of(long, line => (line.content.text, play.book.pages[line.page].number))
}

fn is_taken_out(number: PageNumber, printed: [Page]) -> Bool {
  printed.any(
    sheet => sheet.run() is some(run)
      and run.first.is_before(number)
      and not run.last.is_before(number)
  )
}

fn check_pages(original: Script, packet: Str, revised: Script) {
  printed = pages.split_replacements(packet, original.book)
  expect page_number.first_out_of_order(revised.book.pages.map(page => page.number)) is none
  for page in original.book.pages {
    if is_taken_out(page.number, printed) {
      expect not revised.book.pages.any(each => each.number == page.number)
      continue
    }

    now = revised.book.pages.first_where(each => each.number == page.number) else panic("lost")
    if printed.any(each => each.number == page.number) {
      lost_more = pages.join([page]).contains("(MORE)") and not pages.join([now]).contains("(MORE)")
      expect lines_on(revised, page.number) != lines_on(original, page.number) or lost_more
    } else {
      expect pages.join([now]) == pages.join([page])
    }
  }

  // A line that survives is on its old page, or on one that's lettered after it.
  moved_to = pages_of_long_lines(revised)
  for text, was in pages_of_long_lines(original) {
    if moved_to.get(text) is some(now) { expect now.shares_stem(was) and not now.is_before(was) }
  }
}

fn revise_twice(first: Habits, later: Habits, seed: Int) {
  var rng = random.new(seed)
  var play = typist.invent(edit rng)
  first_pages = first.type_pages(play, edit rng)
  var original = parsed(first.join(first_pages)), binder = Binder(first.format, first_pages)
  for _ in 0..2 {
    typist.rewrite(edit play, edit rng)
    draft = parsed(later.type_out(play, edit rng))
    packet = replacement_pages(original, draft, none).text
    revised = filing.collated(original, packet) else panic("unreadable")
    expect reading(revised) == typist.reading(play)
    check_pages(original, packet, revised)

    binder.file(packet)
    binder.proofread(play)
    expect revised.book.pages.map(page => "{page.number}") == binder.numbers()
    original = revised
  }
}

test "two rounds of revisions give the draft's text, on the old pages" (
  first: Habits,
  later: Habits,
  seed: u32,
) {
  revise_twice(first, later, seed)
}

test "a play that's only typed again needs no pages" (first: Habits, later: Habits, seed: u32) {
  var rng = random.new(seed)
  play = typist.invent(edit rng)
  original = parsed(first.type_out(play, edit rng))
  expect replacement_pages(original, parsed(later.type_out(play, edit rng)), none).text == ""
}

table Scrap | text: Str {
  blank     | ""
  form_feed | "\u{c}"
  cue       | "ANN"
  continued | "ANN (CONT'D)"
  words     | "é so."
  aside     | "(low)"
  more      | "(MORE)"
  heading   | "ACT I"
  number    | "2."
  lettered  | "- 1A -"
  third     | "3."
  titled    | "3.   THE LIGHT"
  of_total  | "Page 2 of 9"
  labeled   | "3.   Revised: 2."
  starred   | "so.                   *"
}

fn jumble(scraps: [(u8, Scrap)]) -> Text {
  scraps.map(((level, scrap)) => "{"     ".repeat(level % 10)}{scrap.text}\n").join("")
}

test "a jumble is read or refused, but never crashes" (
  first: List<(u8, Scrap)>,
  later: List<(u8, Scrap)>,
) {
  original = script.parse(jumble(first)) else return
  _ = (Outline(original.text()).text(), explain.report(original), doubts.find(original))
  draft = script.parse(jumble(later)) else return
  revision = replacement_pages(original, draft, none) catch _ { return }
  _ = marking.marked(original, draft, revision.text, "2.")
}

test "a draft's directions are set at the old script's level, though its names already are" {
  text = "She waits.\n\n                    ANN\n          One.\n\nShe sits.\n"
  draft = parsed(text.replace("She", "{" ".repeat(40)}She").replace("sits", "stands"))
  expect replacement_pages(parsed(text), draft, none).text
    == "{" ".repeat(60)}1.\n\n{text.replace("sits", "stands")}"
}

test "no page break falls beside a sung echo, which would then pass for a notice" {
  var lines: List<Text> = List.filled_by(12, at => "    Line {at},\n")
  original = parsed("ANN\n{lines[..4].join("")}\u{c}{lines[4..8].join("")}")
  lines.insert(each(1..12), "    (more)\n")
  expect replacement_pages(original, parsed("ANN\n{lines.join("")}"), none).text.contains("(more)")
}

fn scatter_stars(text: Str, edit rng: random.Rng) -> Text {
  var rows: List<Text> = text.split('\n').map(row => copy row)
  for edit row in rows {
    if rng.chance(0.4) { row = "{row.pad_end(57 + rng.below(20))}   *" }
  }

  rows.join("\n")
}

test "stars in a script or a draft change no page" (first: Habits, later: Habits, seed: u32) {
  var rng = random.new(seed)
  var play = typist.invent(edit rng)
  original = first.type_out(play, edit rng)
  typist.rewrite(edit play, edit rng)
  draft = later.type_out(play, edit rng)
  with_stars = parsed(scatter_stars(original, edit rng))
  expect replacement_pages(with_stars, parsed(scatter_stars(draft, edit rng)), none)
    == replacement_pages(parsed(original), parsed(draft), none)
}

test "a page is moved if a star in its text would come to stand in the margin" {
  line = "{"See the note.".pad_end(48)}*"
  original = parsed("{" ".repeat(24)}ANN\n{" ".repeat(14)}One.\n")
  packet = replacement_pages(original, parsed("          ANN\n{line}\n"), none).text
  expect packet.ends_with("\n{" ".repeat(10)}{line}\n")
}

// One copy of the script gets the marked pages, and another the plain ones.
test "no change goes unmarked, and marks change nothing else, draft after draft" (
  first: Habits,
  later: Habits,
  lines: Lines?,
  seed: u32,
) {
  var rng = random.new(seed)
  var play = typist.invent(edit rng)
  first_pages = first.type_pages(play, edit rng)
  var plain = parsed(first.join(first_pages)), original = parsed(first.join(first_pages))
  var copy_of_plain = Binder(first.format, first_pages), latest = Map<PageNumber, Text>()
  for label in revision_labels {
    typist.rewrite(edit play, edit rng)
    draft = parsed(later.type_out(play, edit rng))
    packet = replacement_pages(plain, draft, lines).text
    with_marks =
      marking.marked(original, draft, replacement_pages(original, draft, lines).text, label)
    binder.expect_only_marks(with_marks, packet, label)
    copy_of_plain.expect_changes_starred(with_marks, label)
    copy_of_plain.file(packet)

    printed = pages.split_replacements(packet, plain.book)
    for page in printed { latest[page.number] = label }
    listed = printed.map(page => page.run().map(run => "{run}") else "{page.number}")
    expect labels.checklist(pages.split(with_marks).pages)
      == if printed.is_empty() { "" } else { "{label}: {listed.join(", ")}\n" }

    plain = filing.collated(plain, packet) else panic("unreadable")
    original = filing.collated(original, with_marks) else panic("unreadable")
    expect reading(original) == typist.reading(play)
    expect original.book.pages.map(page => "{page.number}") == copy_of_plain.numbers()
    expect doubts.find(original) == doubts.find(plain)
    expect original.book.pages.all(page => page.unlabeled_row()?.label == latest.get(page.number))
  }
}

// The first and last of each stretch of old pages that had lines, and now have none or are gone.
fn cut_stretches(original: Script, revised: Script) -> List<(PageNumber, PageNumber)> {
  numbers = original.book.pages.map(page => page.number)
  cut = Set.of(numbers.filter(number => {
    not lines_on(original, number).is_empty() and lines_on(revised, number).is_empty()
  }))

  numbers
    .chunks_by(number => cut.has(number))
    .filter(stretch => cut.has(stretch[0]))
    .map(stretch => (stretch[0], stretch[stretch.size - 1]))
}

// Each draft cuts a long scene, and the later ones add lines where the one before made its cut.
test "each run of cut pages gets one sheet, and only once, draft after draft" {
  set_time_limit(300s)
  var rng = random.new(each(0..60))
  (first, later) = (typist.draw_habits(edit rng), typist.draw_habits(edit rng))
  var play = List<typist.Block>(), at = 0
  for _ in 0..5 { play.append(typist.invent(edit rng)) }
  first_pages = first.type_pages(play, edit rng)
  var original = parsed(first.join(first_pages)), own_copy = Binder(first.format, first_pages)
  for round, label in revision_labels[..3] {
    if round > 0 {
      for block in typist.invent(edit rng)[1..][..1 + rng.below(6)] { play.insert(at, block) }
    }

    size = 10 + rng.below(20)
    at = rng.below(play.size - size + 1)
    play.remove_range(at, at + size)
    draft = parsed(later.type_out(play, edit rng))
    packet = replacement_pages(original, draft, none).text
    with_marks = marking.marked(original, draft, packet, label)
    binder.expect_only_marks(with_marks, packet, label)
    own_copy.expect_changes_starred(with_marks, label)
    own_copy.file(packet)
    own_copy.proofread(play)

    revised = filing.collated(original, with_marks) else panic("unreadable")
    expect reading(revised) == typist.reading(play)
    expect revised.book.pages.map(page => "{page.number}") == own_copy.numbers()
    expect not doubts.find(revised).any(doubt => doubt.reason.contains("number"))
    expect packet.lines().filter(row => row.contains("OMITTED")).map(row => copy row.trim())
      == cut_stretches(original, revised).map(((start, end)) => {
        if start == end { copy "(PAGE OMITTED)" } else { "(PAGES {start} TO {end} OMITTED)" }
      })

    for page in original.book.pages.filter(page => page.run() is not none) {
      expect pages.join(revised.book.pages).contains(pages.join([page]))
    }

    original = revised
  }
}

// A play whose pages show their numbers in this form and column, and are parted by form feeds.
fn type_numbered(
  habits: Habits,
  play: [typist.Block],
  number_row: Str,
  edit rng: random.Rng,
) -> Text {
  bodies = habits.type_bodies(play, edit rng).map(((_, body)) => body)
  paged(up_to(bodies.size), bodies, number_row, is_head: habits.numbers is not :foot | :foot_alone)
}

fn lose_form_feeds(packet: Str, edit rng: random.Rng) -> Text {
  var text = ""
  for page in packet.split_text("\u{c}") {
    if not text.is_empty() and rng.chance(0.3) { text.add("\u{c}") }
    text.add(page)
  }

  text
}

// The script with those pages in, or none if they're refused.
fn filed_text(original: Script, packet: Str) -> Text? {
  pages.join(try filing.filed(original, packet))
}

// Each play has speeches that end in a page's number, and its two revisions may clash.
test "pages give just what they give with their form feeds, or are refused if that's in doubt" {
  set_time_limit(300s)
  var rng = random.new(each(0..200))
  habits = typist.draw_habits(edit rng)
  form = ["#.", "#", "- # -", "Page # of 90"][rng.below(4)]
  column = [55, 55, 20, 0, habits.format.dialogue][rng.below(5)]
  var play = typist.invent(edit rng) + typist.invent(edit rng)
  original = parsed(type_numbered(habits, play, " ".repeat(column) + form, edit rng))
  var latest = copy original, packets = List<Text>()
  for label in revision_labels[..2] {
    typist.rewrite(edit play, edit rng)
    for edit block in play {
      if block.entries[0].sort is :name and rng.chance(0.03) {
        text = form.replace("#", "{1 + rng.below(9)}")
        block.entries.push(typist.Entry { sort: :dialogue, text })
      }
    }

    draft = parsed(type_numbered(habits, play, typist.number_row, edit rng))
    var packet = replacement_pages(latest, draft, none).text
    if rng.chance(0.3) { packet = marking.marked(latest, draft, packet, label) }
    latest = filing.collated(latest, packet) else panic("unreadable")
    if not packet.is_empty() { packets.push(packet) }
  }

  for packet in [packets.first() else "", packets.join("\u{c}"), packets.reversed().join("\u{c}")] {
    result = filed_text(original, lose_form_feeds(packet, edit rng))
    expect result == filed_text(original, packet) or (result is none and column < 55)
  }
}

test "a line that reads like a labeled number stays text on a marked page" {
  original = parsed("ANN\n     So.\n")
  draft = parsed("(low)\n3.   Revised: 2.\n\n2.\n     3.   THE LIGHT\n")
  packet = marking.marked(original, draft, replacement_pages(original, draft, none).text, "2.")
  expect labels.checklist(pages.split(packet).pages) == "2.: 1\n"
}
