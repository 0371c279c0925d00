// A changed word, name or extension prints only the pages that show it.
import random
import server/scenarios
import ./fixtures { far_row, gate_bodies, gate_draft, gate_script, paged }
import ./helpers { fullest, pages_for_word, parsed, printed_numbers, reading }
import ./main { expect_pages }
import ./pages
import ./revise
import ./script { Script }
import ./typist { Habits }

test "a corrected word costs one page, however the draft is spaced" {
  original = parsed("ANN\n    One.\nBOB\n        (low)\n    Two.\n\u{c}ANN\n    Three.\n")
  middle = each("\nBOB\n        (low)\n", "BOB\n        (low)\n\u{c}BOB (CONT'D)\n")
  draft = parsed("ANN\n    Won.\n{middle}    Two.\nANN\n    Three.\n")
  expect printed_numbers(original, draft) == ["1"]
}

test "a corrected word costs one page, though that page was typed tighter than the rest" {
  airy = "ANN\n\n    One.\n\u{c}BOB\n\n    Two.\n\u{c}".repeat(2)
  tight = each("ANN\n    Three,\n", "(CONTINUED)\n    Three,\n")
  expect pages_for_word("{airy}{tight}    four,\n    five,\n    six.\n", "five", "jive") == ["5"]
}

test "a corrected word costs one page, in a heading at the foot or in a chorus" {
  stranded = "ANN\n    One.\n\n        SCENE 2\n\u{c}BOB\n    Two.\n"
  expect pages_for_word(stranded, "SCENE 2", "SCENE 3") == ["1"]

  chorus = "ANN\n    Row, row.\nBOB\n    Your boat.\n\u{c}"
  draft = parsed(chorus.replace("boat", "goat") + chorus)
  expect printed_numbers(parsed(chorus + chorus), draft) == ["1"]
}

// With no habits, the play is typed by hand. That can leave a page with hardly any names, which has
// two readings, and it's none if the other one was taken.
fn typed(play: [typist.Block], habits: Habits?, edit rng: random.Rng) -> Script? {
  if habits is some(usual) { return parsed(usual.type_out(play, edit rng)) }

  read = parsed(typist.type_unevenly(play, edit rng))
  if reading(read) == typist.reading(play) { read } else { none }
}

// Returns false if a script was misread, so that the correction couldn't be tried.
fn correct_one_word(first: Habits?, later: Habits?, is_song: Bool, seed: Int) -> Bool {
  var rng = random.new(seed)
  var play = if is_song { typist.invent_song(edit rng) } else { typist.invent(edit rng) }
  original = typed(play, first, edit rng) else return false
  line = typist.correct(edit play, edit rng)
  draft = typed(play, later, edit rng) else return false
  page = original.book.pages[original.lines[line].page]
  expect printed_numbers(original, draft) == ["{page.number}"]
  expect typist.page_lengths(revise.replacement_pages(original, draft, none).text)[0]
    <= max(fullest(original), 5)
  true
}

test "changing any one word prints just its page, within the limit" (
  first: Habits?,
  later: Habits?,
  is_song: Bool,
  seed: u32,
) {
  _ = correct_one_word(first, later, is_song, seed)
}

// The test above has to pass over a rare misreading. These plays never change, so none can creep
// in.
test "none of 150 corrections to hand-typed plays is passed over" {
  seed = each(0..150)
  expect correct_one_word(none, none, seed % 2 == 0, seed)
}

test "a blank row in the draft doesn't turn a shout into a heading, and stop a correction" {
  (name, speech) = (" ".repeat(20), " ".repeat(10))
  original = parsed("{name}ACT ONE\n\n\n{name}ANN\nWhat's next?\nACT TWO\n")
  draft = parsed("ACT ONE\n\n{name}ANN\n{speech}What's left?\n\n{speech}ACT TWO\n")
  expect printed_numbers(original, draft) == ["1"]
}

test "a cue's new extension reaches each page of its speech" {
  original = parsed("ANN\n    One,\n(MORE)\n\u{c}ANN (CONT'D)\n    two.\n")
  packet = revise.replacement_pages(original, parsed("ANN (OFF)\n    One,\n    two.\n"), none).text
  expect packet.contains("ANN (OFF)\n") and packet.contains("ANN (OFF) (CONT'D)\n")
}

type Recasting = new_name | new_extension

// Returns false if a hand-typed script was misread.
fn recast_one_speech(first: Habits?, recasting: Recasting, adds_scene: Bool, seed: Int) -> Bool {
  var rng = random.new(seed)
  var play = typist.invent(edit rng)
  var speech: List<typist.Entry> = [typist.Entry { sort: :name, text: "EVE" }]
  for line in 0..1 + rng.below(60) {
    speech.push(typist.Entry { sort: :dialogue, text: "So I say it {line} times." })
  }

  at = 1 + rng.below(play.size - 10)
  play.insert(at, typist.Block { entries: speech })
  original = typed(play, first, edit rng) else return false
  play[at].entries[0].text = if recasting is :new_name { "IDA" } else { "EVE (V.O.)" }
  if adds_scene {
    play.push(typist.Block { entries: [typist.Entry { sort: :heading, text: "SCENE 100" }] })
  }

  // The last page may have to take the new scene.
  book = original.book.pages
  last = book[book.size - 1].number.number
  draft = parsed(typist.draw_habits(edit rng).type_out(play, edit rng))
  printed = printed_numbers(original, draft)
  for page in book[..book.size - (if adds_scene { 1 } else { 0 })] {
    expect printed.has("{page.number}") == pages.join([page]).contains("EVE")
  }

  expect printed.all(number => number.to_int() is not none or number == "{last}A")
  true
}

test "a new name or extension prints just the pages that show that name" (
  first: Habits?,
  recasting: Recasting,
  adds_scene: Bool,
  seed: u32,
) {
  _ = recast_one_speech(first, recasting, adds_scene, seed)
}

// The drawn test has to pass over a rare misreading. These plays never change, so none can creep
// in.
test "none of 60 new names in hand-typed plays is passed over" {
  seed = each(0..60)
  expect recast_one_speech(none, :new_name, seed % 2 == 0, seed)
}

test "an extension that's dropped doesn't change a page that never repeated it" {
  text = "ANN (OFF)\n    One,\n(MORE)\n\u{c}ANN (CONT'D)\n    two.\n"
  expect pages_for_word(text, " (OFF)", "") == ["1"]
}

test "a new name in a chorus costs one page" {
  chorus = "ANN\n    Row, row.\nBOB\n    Your boat.\n\u{c}"
  draft = parsed(chorus.replace("ANN", "EVE") + chorus)
  expect printed_numbers(parsed(chorus + chorus), draft) == ["1"]
}

test "a new speaker or extension prints only the page that has the name" with scenarios {
  name = each("CARL", "BOB (V.O.)")
  expect_pages(
    gate_script,
    gate_draft.replace("BOB", name),
    paged("1", [gate_bodies[0].replace("BOB", name)], far_row),
  )
}
