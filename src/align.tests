// Lines are parted by slashes, a name is in capitals, and a bar starts a page.
fn lines_of(shorthand: Str) -> List<Content> {
  shorthand.replace("|", "").split('/').map(text => {
    Content { kind: if text == text.upper_ascii() { :cue } else { :dialogue }, text, speaker: "" }
  })
}

fn breaks_of(shorthand: Str) -> List<Size> {
  var breaks = List<Size>()
  for at, line in shorthand.split('/').list() { breaks.grow_by(line.count("|"), at) }
  breaks
}

fn check(before: Str, after: Str) {
  expect carry_over(breaks_of(before), lines_of(before), lines_of(after)) == breaks_of(after)
}

test "a break follows its words when lines are wrapped differently" {
  check("ANN/a b c d/|e f g h/|BOB/i j k l", "ANN/a b/c d/|e f/g h/|BOB/i j/k l")
}

test "what's added at a break goes to the earlier page" {
  check("ANN/a b c/|BOB/d e f", "ANN/a b c/BOB/d x y/ANN/z/|BOB/d e f")
}

test "a page that's cut is left empty" {
  check("ANN/a b c/|BOB/d e f/|ANN/g h i", "ANN/a b c/||ANN/g h i")
}

test "a speech that grew at its start stays on its page" {
  check("ANN/a b c/|BOB/d e f", "ANN/a b c/|BOB/x y/z/d e f")
}

test "a rewrite is shared among the pages that it replaces" {
  check("a b/c d/|e f/g h", "w/x/|y/z")
}

test "a line stays on its page though it ends like one that was cut" {
  check("ANN/a b c/d e f/|BOB/x y f", "ANN/a b c/d e f/|")
}
