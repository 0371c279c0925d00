import random

// A word in capitals is a name, one in brackets is a direction, and any other is spoken.
fn lines(outline: Str) -> List<Content> {
  outline.words().map(word => {
    kind: Kind = if word.starts_with("(") {
      :direction
    } else if word == word.upper_ascii() {
      :cue
    } else {
      :dialogue
    }

    Content { kind, text: word.trim_chars(ascii_set("()")), speaker: "" }
  })
}

fn expect_stars(before: Str, expected: Str) {
  after = expected.replace("*", "")
  was = lines(before)
  starred = stars(origins(was, lines(after)), was.size)
  words = after.words().list()
  expect List
      .filled_by(words.size, at => "{words[at]}{if starred[at] { "*" } else { "" }}")
      .join(" ")
    == expected
}

test "a new or changed line is starred, and so is one of another kind" {
  expect_stars(
    "ANN a b c",
    each("ANN a b c", "ANN a x* c", "ANN a b x* c", "ANN a (b)* c", "ANN x*"),
  )
  expect_stars("", "ANN* a*")
}

test "a cut stars the line after it, or the one before if it ended the page" {
  expect_stars(
    "ANN a b BOB c",
    each("ANN b* BOB c", "BOB* c", "ANN a b*", "ANN b*", "ANN a c*", ""),
  )
}

test "where there's a choice, the earlier lines are starred" {
  expect_stars("ANN a BOB b", each("ANN a BOB* x* ANN* y* BOB b", "ANN a* a BOB b"))
  expect_stars("ANN a BOB b ANN c BOB d", each("ANN* c BOB d", "ANN a BOB* d"))
  expect_stars("ANN a a a b", "ANN a* a b")
  expect_stars("ANN a b c", "ANN b* a c*")
}

test "new speakers star their names, though as few lines could be counted another way" {
  expect_stars("ANN a BOB b", "BOB* a ANN* b")
  expect_stars("ANN a BOB b ANN c BOB d", "BOB* a ANN* b BOB* c ANN* d")
}

test "a line that's reworded isn't taken for a cut above it" {
  expect_stars("ANN a a a", each("ANN x* a a", "ANN a x* a", "ANN a a x*"))
  expect_stars("ANN a BOB b ANN c BOB d", "ANN x* BOB d")
}

fn is_within(part: [Content], whole: [Content]) -> Bool {
  var found = 0
  for line in whole {
    if part.get(found) == line { found += 1 }
  }

  found == part.size
}

// Tries every set of lines as the new ones, and returns the places of the best.
fn fewest_new(was: [Content], now: [Content]) -> List<Int> {
  var choices = List<(Int, Int, List<Int>)>()
  for choice in 0..1 << now.size {
    var kept = List<Content>(), added = List<Int>()
    for at, line in now {
      if ((choice >> at) & 1) == 0 { kept.push(line) } else { added.push(at) }
    }

    spoken = added.count(at => now[at].kind is :dialogue)
    if is_within(kept, was) { choices.push((added.size, spoken, added)) }
  }

  choices.sorted()[0].2
}

test "as few lines as possible are new, then as few spoken ones, and then the earliest" {
  var rng = random.new(each(0..20))
  words = ["a", "ANN", "b", "BOB", "(a)"]
  for _ in 0..100 {
    variety = 2 + rng.below(4)
    was = lines(List.filled_by(rng.below(10), _ => words[rng.below(variety)]).join(" "))
    now = lines(List.filled_by(rng.below(10), _ => words[rng.below(variety)]).join(" "))
    found = origins(was, now)
    added: List<Int> = List.filled_by(now.size, at => at).filter(at => found[at] is none)
    expect added == fewest_new(was, now)
    expect stars(found, was.size).has(true) == (now != was and not now.is_empty())
  }
}
