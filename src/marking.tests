import ./helpers { sketched }
import ./revise

// The printed pages in the same shorthand as the scripts, with their numbers and stars.
fn marked(before: Str, after: Str) -> Text {
  (original, draft) = (sketched(before), sketched(after))
  packet = revise.marked(original, draft, revise.replacement_pages(original, draft, 5).text, "Blue")
  packet.lines()
    .filter(row => not row.is_blank())
    .map(row => {
      words = row.replace(" (V.O.)", "@").replace(" (CONT'D)", "+").replace("(MORE)", ".")
      if row.contains("Revised: Blue") { return "|{row.cut_last(' ').1 else ""}" }
      "{words.trim().cut(' ').0}{if row.ends_with("   *") { "*" } else { "" }}"
    })
    .join(" ")
}

test "overflow from a page that stays is all new, but not a name that goes on with its speech" {
  book = "ANN a b BOB c | ANN d"
  expect marked(book, "ANN a b BOB c ANN a ANN d") == "|1A. ANN* a*"
  expect marked(book, "ANN a b BOB c x y ANN d") == "|1A. BOB+ x* y*"
}

test "a repeated name is starred if its speech is new" {
  expect marked("ANN a BOB b", "ANN a EVE x y z BOB b")
    == "|1. ANN a EVE* x* . |1A. EVE+* y* z* BOB b"
  expect marked("ANN a", "ANN a EVE x (low) EVE+ y") == "|1A. EVE* x* (low)* EVE+* y*"
  expect marked("ANN a b", "ANN a (low) ANN+ b") == "|1. ANN a (low)* ANN+ b"
}

const broken = "ANN a BOB b . | BOB+ c d"

test "a repeated name is starred if its speech has another name or mark" {
  expect marked(broken, "ANN a BOB@ b c d") == "|1. ANN a BOB@* b . |2. BOB@+* c d"
  expect marked(broken, "ANN a EVE b x y") == "|1. ANN a EVE* b . |2. EVE+* x* y*"
  expect marked(broken, "ANN a BOB b x d") == "|2. BOB+ x* d"
}

test "a repeated name is starred if its own was cut, so that the speech has changed hands" {
  expect marked(broken, "ANN a b c d") == "|1. ANN a b* . |2. ANN+* c d"
  expect marked(broken, "ANN a x d") == "|1. ANN a* . |2. ANN+* x* d"
}

test "a repeated name isn't starred because an interruption has given its old lines a new cue" {
  expect marked("BOB a b . | BOB+ c d", "BOB a ANN x BOB b c y")
    == "|1. BOB a ANN* x* |1A. BOB* b . |2. BOB+ c y*"
}

test "a page that's only printed to lose its (MORE) has no star" {
  expect marked("BOB a ANN b . | ANN+ c BOB d", "BOB a ANN b BOB d") == "|1. BOB a ANN b |2. BOB* d"
}

test "stars stand clear of the number's row too" {
  expect marked_rows(
    pages.split("{" ".repeat(62)}Page 2 of 90\n\nANN\n    Zoë.\n").pages[0],
    "Blue",
    [false, false, false, true],
  )[3] == "{"    Zoë.".pad_end(77)}*"
}
