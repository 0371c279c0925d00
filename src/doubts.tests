// A script may be too odd to read for sure. It must then be read rightly, or else get a warning.
import random
import server/scenarios { run_command }
import ./edges { Edge }
import ./fixtures { ann, paged, right }
import ./helpers { parsed, warnings }
import ./main { with_samples }
import ./typist { Habits }

fn warned_lines(play: Script) -> List<Int> { find(play).map(doubt => doubt.line_number) }

test "no row of a play is left out without a warning, whatever numbers stand at its right" (
  habits: Habits,
  seed: u32,
) {
  var rng = random.new(seed)
  var rows: List<Text> =
    habits.type_out(typist.invent(edit rng), edit rng).split('\n').map(row => copy row)
  page_numbers = Set.of(rows.filter(row => typist.is_number_row(row.trim_prefix("\u{c}"))))
  for count in 1..=1 + rng.below(3) {
    edit row = rows[rng.below(rows.size)]
    if page_numbers.has(row) { continue }

    // A number that's by itself, and could be its page's, can't be told from a page number.
    number = 30 * count + (if row.is_blank() { 30 } else { -28 }) + 2000 * rng.below(2)
    row = "{row.pad_end(52)}   {number}{if rng.chance(0.5) { "." } else { "" }}"
  }

  play = parsed(rows.join("\n"))
  accounted_for = Set.of(play.rows.map(row => row.placed.row.line_number) + warned_lines(play))
  for at, row in rows {
    expect row.is_blank() or page_numbers.has(row) or accounted_for.has(at + 1)
  }
}

test "a page number's row gets a warning, unless the other pages bear it out" {
  expect warnings("{ann}\u{c}ACT TWO{right}2.\n\n{ann}\u{c}{right}3.\n\n{ann}")
    == ["3: ACT TWO was left out as a running title, though it's on no other page"]
  expect warnings("{ann}\n{right}21\n\n{ann}")
    == ["4: 21 was taken for a page number, though it's in no sequence"]
  start = each(copy right, "THE LIGHT{right}")
  expect warnings("{start}21\n\n{ann}\u{c}{start}22\n\n{ann}") == []
}

test "a script that's typed plainly gets no warning about its page numbers" (
  habits: Habits,
  seed: u32,
) {
  var rng = random.new(seed)
  play = parsed(habits.type_out(typist.invent(edit rng), edit rng))
  expect doubts_of_number_rows(play.book.pages) == [] and unread_page_number(play) is none
  expect not play.book.is_edge_a_guess
}

test "with text at both ends and no form feeds, numbers at the foot get a warning" {
  expect warnings("{ann}\n{right}- 1 -\n\n{ann}\n{right}- 2 -\n\n{ann}")
    == ["4: the page numbers were taken to be at the foot, so check which page each line is on"]
}

const odd_names: List<Text> = [
  "McCOY JR.", "Bob jr.", "Josef K.", "???", "PROLOGUE", "Old man.", "Exit.", "Ann (to Bob).", "—",
  "2) ANN", "Both, together.",
]

// Whether one of the usual cast was typed as a name on this one's page, however it was read.
fn has_other_name(play: Script, cue: Classified, format: typist.Format) -> Bool {
  margin = cue.placed.row.indent - format.column(:name, cue.placed.row.text)
  play.rows.any(other => {
    row = other.placed.row
    other.placed.page == cue.placed.page
      and typist.cast.has(row.text.trim_suffix(" (CONT'D)"))
      and row.indent == margin + format.column(:name, row.text)
  })
}

fn check_odd_name(habits: Habits, seed: Int) {
  var rng = random.new(seed)
  var blocks = typist.invent(edit rng)
  name = odd_names[rng.below(odd_names.size)]
  speech: List<typist.Entry> = [
    typist.Entry { sort: :name, text: name },
    typist.Entry { sort: :dialogue, text: "So I have the one line." },
  ]
  blocks.insert(1 + rng.below(blocks.size), typist.Block { entries: speech })

  play = parsed(habits.type_out(blocks, edit rng))
  cue = play.rows.first_where(row => row.placed.row.text == name) else panic("the name was lost")
  line =
    play.text().first_where(each => each.text == speech[1].text) else panic("the line was lost")
  guess =
    play.rows.first_where(row => row.placed.page == cue.placed.page and row.placed.starts_guess)
  expect (cue.role is :text(:cue) and line.speaker == wording.name_in(name))
    or warned_lines(play).has(cue.placed.row.line_number)
    or (not has_other_name(play, cue, habits.format)
      and guess is some(top)
      and warned_lines(play).has(top.placed.row.line_number))
}

test "whatever a speaker is called, their speech is theirs or their name gets a warning" (
  habits: Habits,
  seed: u32,
) {
  check_odd_name(habits, seed)
}

test "an odd name that's alone on its page gets a warning, though the margin seemed clear" {
  seed = each(4149, 10583, 11072, 14660, 46568, 65486, 66825, 98415)
  var rng = random.new(seed + 7_777_777)
  check_odd_name(typist.draw_habits(edit rng), seed)
}

test "a page whose only name reads like a sentence gets a warning about its margin" {
  (name, speech) = (" ".repeat(20), " ".repeat(10))
  opening = "She waits.\n\n{"{name}ANN\n{speech}Hello.\n\n".repeat(3)}"
  expect warnings("{opening}\u{c}{speech}So it is.\n\n{name}Old man.\n{speech}So I say.\n")
    == ["12: this page's margin is a guess, so check which of its lines are spoken"]
}

test "a direction that stands as a name does gets a warning, the first time" {
  expect warnings(
    "{ann.repeat(3)}{"        Pause.\n    Well?\n".repeat(2)}        (She sits)\n    So.\n"
  ) == ["7: Pause. stands as a name does, but was read as a direction"]
}

table Division | word: Str {
  act          | "Act"
  scene        | "Scene"
}

table Numeral | word: Str {
  small       | "one"
  capital     | "Two"
  digit       | "3"
  roman       | "IV"
  ordinal     | "first"
}

table Remark | text: Str {
  plain      | " is a disaster."
  wrapped    | " was what we"
  aside      | ", I think, is long."
  stopped    | ". That's the trouble."
  bare       | "."
}

test "a spoken line about an act or a scene stays spoken, or gets a warning" (
  habits: Habits,
  words: (Division, Numeral, Remark),
  is_shouted: Bool,
  seed: u32,
) {
  var rng = random.new(seed)
  var blocks = typist.invent(edit rng), text = "{words.0.word} {words.1.word}{words.2.text}"
  if is_shouted { text = text.upper_ascii() }

  // It starts a paragraph of its own.
  lines: List<Text> = ["So I read it.", "", text, "Burn it."]
  speech = [typist.Entry { sort: :name, text: "ANN" }]
    + lines.map(line => typist.Entry { sort: :dialogue, text: line })
  blocks.insert(1 + rng.below(blocks.size), typist.Block { entries: speech })

  play = parsed(habits.type_out(blocks, edit rng))
  at = play.rows.find_where(row => row.placed.row.text == "Burn it.")
    else panic("the line was lost")
  row = play.rows[..at].last_where(each => each.placed.row.text == text)
    else panic("the line was lost")
  expect row.role is :text(:dialogue) or warned_lines(play).has(row.placed.row.line_number)
}

test "a heading in the dialogue's column gets a warning, unless the script opens with one" {
  scenes = "        ANN\nHello.\n\nSCENE 2\n\n        ANN\nAgain.\n"
  expect warnings(scenes)
    == ["4: SCENE 2 stands in the dialogue's column, but was read as a heading"]
  expect warnings("SCENE 1\n\n{scenes}") == []
}

test "a (more) that ends a speech in the middle of a page gets a warning" {
  expect warnings("{ann}    (more)\n\n        BOB\n    No.\n")
    == ["3: (more) was left out as a notice, though its speech doesn't go on"]
  expect warnings("{ann}    (more)\n\n{ann}") == []
}

type Header = below_title | left_of_title | of_total | in_brackets | after_only_form_feed

fn Header.row(self, page: Int) -> Text {
  match self {
    :below_title => "{right}THE LIGHT\n{right}{page}."
    :left_of_title => "{page}{right}THE LIGHT"
    :of_total => "{right}Page {page} of 99"
    :in_brackets => "{right}({page})"
    :after_only_form_feed => "{right}{page}."
  }
}

test "however pages show their numbers, they're filed under them or there's a warning" (
  habits: Habits,
  header: Header,
  seed: u32,
) {
  var rng = random.new(seed)
  var typed = Habits { ..habits, numbers: :unshown }.type_pages(typist.invent(edit rng), edit rng)
  typed.append(copy typed)
  for at, edit page in typed { page = "{header.row(at + 12)}\n\n{page}" }

  play = parsed(
    "THE LIGHT\n\u{c}{typed.join(if header is :after_only_form_feed { "\n" } else { "\u{c}" })}"
  )
  expect play.book.pages.map(page => page.number.number)
      == List.filled_by(typed.size + 1, at => at + 11)
    or find(play).any(doubt => doubt.reason.contains("how the pages are numbered"))
}

test "two who speak at once get a warning, since the words go to one of them" {
  opening = "{ann}        BOB\n    Yes.\n".repeat(2)
  (rows, names) = each(
    ("        ANN\n        BOB\n    Together.\n", "ANN and BOB"),
    ("    ANN                 BOB\n    I never did.        You did so.\n", "ANN and BOB"),
    ("        BOB             ANN\n    I never did.        You did so.\n", "BOB and ANN"),
  )
  expect warnings("{opening}\n{rows}")
    == ["10: {names} seem to speak at once, which can't be read, so check who has their words"]
}

test "a page number that was read as a speaker gets a warning" {
  text = [2, 3].map(page => "{page}/9{right}THE LIGHT\n    Again.\nANN\n    No.\n").join("\u{c}")
  expect warnings("ANN\n    Hello.\n\u{c}{text}").any(warning => warning.starts_with("3: 2/9 "))
}

test "numbers in a form that isn't read get a warning, even with no form feeds" {
  expect warnings([12, 13, 14].map(page => "{right}{page}/90\n\n{ann}{ann}\n").join("")) == [
    "1: 12/90 looks like a page number, but was read as text, so check how the pages are numbered",
  ]
}

table Lookalike | rows: Str {
  listed        | "#.   Row, row."
  worded        | "Page #   Row, row."
  below_line    | "Row, row./#."
  apart         | "Row, row.//#."
  above_line    | "#.//Row, row."
  of_total      | "Row, row.//# of 9//"
}

test "no spoken row is left out as a title or a page number without a warning" (
  habits: Habits,
  lookalike: Lookalike,
  edge: Edge,
  seed: u32,
) {
  var rng = random.new(seed)
  var text = "", spoken = List<Int>()
  is_numbered = rng.chance(0.5)
  for at, (margin, body) in habits.type_bodies(typist.invent(edit rng), edit rng) {
    if at > 0 { text.add("\u{c}") }
    if edge is :foot { text.add("{body}\n") }
    if is_numbered and rng.chance(0.5) {
      text.add("{margin}{" ".repeat(habits.format.dialogue)}{at + 1}.\n")
    } else if at > 0 {
      for row in lookalike.rows.replace("#", "{at + 1}").split('/') {
        text.add("{margin}{" ".repeat(habits.format.dialogue)}{row}\n")
        if not row.is_empty() { spoken.push(text.count("\n")) }
      }
    }

    if edge is :head { text.add("\n{body}") }
  }

  play = parsed(text)
  kept = Set.of(play.rows.map(row => row.placed.row.line_number))
  expect spoken.all(line => kept.has(line))
    or find(play).any(doubt => doubt.reason.contains("none is spoken"))
}

test "a title that only one page has gets a warning, wherever it stands" {
  head = each("ACT TWO\n{right}2.", "2.{right}ACT TWO")
  expect warnings("{ann}\u{c}{head}\n\n{ann}\u{c}{right}3.\n\n{ann}")
    == ["3: ACT TWO was left out as a running title, though it's on no other page"]
}

test "with no form feeds, a number to the left of a title is text, and gets a warning" {
  expect warnings([12, 13, 14].map(page => "{page}.{right}THE LIGHT\n\n{ann}{ann}\n").join(""))
    .any(warning => warning.starts_with("1: 12. ") and warning.contains("was read as text"))
}

test "a refrain above the number gets a warning, though it's on several pages" {
  warning =
    "3: running titles like this one stand in the dialogue's column, so check that none is spoken"
  (top, expected) = each(("Row, row,", warning), ("THE LIGHT", copy ""), ("The Light", copy ""))
  text = [2, 3].map(page => "\u{c}    {top}\n{right}{page}.\n\n{ann}").join("")
  expect warnings(ann + text).join("") == expected
}

test "words that one page has twice aren't a title that several pages have" {
  last = "        BOB{right}2\n    BOB\n"
  expect parsed("{ann}\u{c}{ann}\n{last}").lines.last()?.content.text == "BOB"
  expect warnings("{ann}\n{right}1\n\u{c}{ann}\n{last}")
    .any(warning => warning.starts_with("9: BOB was left out"))
}

test "the numbers go on after a run with no warning, however they're shown" {
  start = each(1, 12, 1200)
  form = each("{" ".repeat(50)}#.", "#.", "{" ".repeat(20)}- # -", "{" ".repeat(20)}Page # of 9")
  (is_head, feeds) = (each(true, false), each(["\u{c}", "\u{c}"], ["\n", "\n"], ["\u{c}", "\n"]))
  speeches = "            ANN\n    Hello.\n\n            BOB\n    Yes.\n\n".repeat(2)
  notice = "            (PAGES {start + 1} TO {start + 3} OMITTED)\n{"\n".repeat(if is_head { 0 } else { 50 })}"
  typed = [(start, speeches), (start + 1, notice), (start + 4, speeches)].map(((number, body)) => {
    paged("{number}", [body], form, is_head)
  })

  play = parsed(typed[0] + feeds[0] + typed[1] + feeds[1] + typed[2])
  expect play.book.pages.map(page => page.number.number - start) == [0, 1, 4]
  expect play.lines.size == 16 and find(play) == []
}

test "a run's pages count towards a later number, but don't excuse a longer gap" {
  (number, warned) = each((6, false), (9, true))
  play = parsed(
    "{ann}\u{c}{right}2.\n\n(PAGES 2 TO 4 OMITTED)\n\u{c}{ann}\u{c}{right}{number}.\n\n{ann}"
  )
  expect find(play).any(doubt => doubt.reason.contains("in no sequence")) == warned
}

test "a run's notice bears out the only number that's shown" {
  (start, first) = (" ".repeat(each(0, 50)), each(2, 1200))
  play = parsed(
    "            ANN\n    Hello.\n\u{c}{start}{first}.\n\n(PAGES {first} TO {first + 2} OMITTED)\n"
  )
  expect play.book.pages[1].run()?.first.number == first and find(play) == []
}

test "a name gets a warning if a direction directly under it costs it its speech" {
  opening = "{ann.repeat(3)}\n        ANN\n"
  expect warnings("{opening}        She sits.\n\n    So.\n")
    == ["8: ANN stands as a name does, but was read as a direction"]
  expect warnings("{opening}        sits down.\n\n    So.\n") == []
}

test "a doubtful reading gets a warning" with scenarios {
  opening = "ANN\n    Come in.\n        He does.\nBOB\n    Thanks.\nANN\n    Sit.\n"
  with_samples(() => {
    expect run_command("read -", input: "{opening}\u{c}      Silence.\n").stderr
      == "promptbook: -:8: warning: this page's margin is a guess, "
        + "so check which of its lines are spoken\n"
    expect run_command("read -", input: "{opening}            BOB\n                No.\n").stderr
      == "promptbook: -:8: warning: BOB is away from this page's other names, "
        + "so it was read as a direction\n"
  })
}

test "page numbers get a warning if they could as well be spoken" with scenarios {
  warning = "promptbook: -:3: warning: page numbers like this one stand in the dialogue's column, "
    + "so check that none is spoken\n"
  (start, expected) = each(
    (copy "    ", copy warning),
    (" ".repeat(50), copy ""),
    ("    THE LIGHT".pad_end(50), copy ""),
  )
  input = "ANN\n    Count.\n\u{c}{start}2.\n\nBOB\n    No.\n\u{c}{start}3.\n\nANN\n    Yes.\n"
  with_samples(() => {
    expect run_command("read -", input: input).stderr == expected
  })
}
