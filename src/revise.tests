import random
import ./binder { Binder }
import ./doubts
import ./explain
import ./helpers { lines_on, parsed, reading }
import ./marking
import ./outline { Outline }
import ./page_number { PageNumber }
import ./pages { Page }
import ./typist { Habits }

// The page of each line that's long enough not to have been made up twice.
fn pages_of_long_lines(play: Script) -> Map<Text, PageNumber> {
  long = play.lines.filter(line => line.content.text.words().count() >= 7)
  Map.of(long, line => (line.content.text, play.book.pages[line.page].number))
}

fn is_taken_out(number: PageNumber, printed: [Page]) -> Bool {
  printed.any(
    sheet => sheet.run() is some(run)
      and run.first.is_before(number)
      and not run.last.is_before(number)
  )
}

fn check_pages(original: Script, packet: Str, revised: Script) {
  printed = pages.split_replacements(packet, original.book)
  expect page_number.first_out_of_order(revised.book.pages.map(page => page.number)) is none
  for page in original.book.pages {
    if is_taken_out(page.number, printed) {
      expect not revised.book.pages.any(each => each.number == page.number)
      continue
    }

    now = revised.book.pages.first_where(each => each.number == page.number) else panic("lost")
    if printed.any(each => each.number == page.number) {
      lost_more = pages.join([page]).contains("(MORE)") and not pages.join([now]).contains("(MORE)")
      expect lines_on(revised, page.number) != lines_on(original, page.number) or lost_more
    } else {
      expect pages.join([now]) == pages.join([page])
    }
  }

  // A line that survives is on its old page, or on one that's lettered after it.
  moved_to = pages_of_long_lines(revised)
  for text, was in pages_of_long_lines(original) {
    if moved_to.get(text) is some(now) { expect now.shares_stem(was) and not now.is_before(was) }
  }
}

fn revise_twice(first: Habits, later: Habits, seed: Int) {
  var rng = random.new(seed)
  var play = typist.invent(edit rng)
  first_pages = first.type_pages(play, edit rng)
  var original = parsed(first.join(first_pages)), binder = Binder(first.format, first_pages)
  for _ in 0..2 {
    typist.rewrite(edit play, edit rng)
    draft = parsed(later.type_out(play, edit rng))
    packet = replacement_pages(original, draft, none).text
    revised = filing.collated(original, packet) else panic("unreadable")
    expect reading(revised) == typist.reading(play)
    check_pages(original, packet, revised)

    binder.file(packet)
    binder.proofread(play)
    expect revised.book.pages.map(page => "{page.number}") == binder.numbers()
    original = revised
  }
}

test "two rounds of revisions give the draft's text, on the old pages" (
  first: Habits,
  later: Habits,
  seed: u32,
) {
  revise_twice(first, later, seed)
}

test "a play that's only typed again needs no pages" (first: Habits, later: Habits, seed: u32) {
  var rng = random.new(seed)
  play = typist.invent(edit rng)
  original = parsed(first.type_out(play, edit rng))
  expect replacement_pages(original, parsed(later.type_out(play, edit rng)), none).text == ""
}

table Scrap | text: Str {
  blank     | ""
  form_feed | "\u{c}"
  cue       | "ANN"
  continued | "ANN (CONT'D)"
  words     | "é so."
  aside     | "(low)"
  more      | "(MORE)"
  heading   | "ACT I"
  number    | "2."
  lettered  | "- 1A -"
  third     | "3."
  titled    | "3.   THE LIGHT"
  of_total  | "Page 2 of 9"
  labeled   | "3.   Revised: 2."
  starred   | "so.                   *"
}

fn jumble(scraps: [(u8, Scrap)]) -> Text {
  scraps.map(((level, scrap)) => "{"     ".repeat(level % 10)}{scrap.text}\n").join("")
}

test "a jumble is read or refused, but never crashes" (
  first: List<(u8, Scrap)>,
  later: List<(u8, Scrap)>,
) {
  original = script.parse(jumble(first)) else return
  _ = (Outline(original.text()).text(), explain.report(original), doubts.find(original))
  draft = script.parse(jumble(later)) else return
  revision = replacement_pages(original, draft, none) catch _ { return }
  _ = marking.marked(original, draft, revision.text, "2.")
}

test "a draft's directions are set at the old script's level, though its names already are" {
  text = "She waits.\n\n                    ANN\n          One.\n\nShe sits.\n"
  draft = parsed(text.replace("She", "{" ".repeat(40)}She").replace("sits", "stands"))
  expect replacement_pages(parsed(text), draft, none).text
    == "{" ".repeat(60)}1.\n\n{text.replace("sits", "stands")}"
}

test "no page break falls beside a sung echo, which would then pass for a notice" {
  var lines: List<Text> = List.filled_by(12, at => "    Line {at},\n")
  original = parsed("ANN\n{lines[..4].join("")}\u{c}{lines[4..8].join("")}")
  lines.insert(each(1..12), "    (more)\n")
  expect replacement_pages(original, parsed("ANN\n{lines.join("")}"), none).text.contains("(more)")
}
