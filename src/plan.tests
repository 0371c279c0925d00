import ./helpers { sketched }

fn planned(before: Str, after: Str) -> Text {
  (original, draft) = (sketched(before), sketched(after))
  planner = Planner(original, draft)
  described = planner.pages(typeset.usual_length(original)).map(page => {
    words = draft.lines[page.span.start..page.span.end].map(line => line.content.text.cut(' ').0)
    "{page.number}: {words.join(" ")}"
  })

  described.join(" | ")
}

const book = "ANN a BOB b ANN c | BOB d ANN e | BOB f ANN g BOB h"

test "a draft that's only paged differently needs no pages" {
  expect planned(book, "ANN a BOB b | ANN c BOB d ANN e BOB f | ANN g BOB h") == ""
}

test "only the page that changed is printed" {
  expect planned(book, "ANN a BOB b ANN c BOB x ANN e BOB f ANN g BOB h") == "2: BOB x ANN e"
}

test "what doesn't fit goes on lettered pages" {
  expect planned(book, "ANN a BOB x ANN y BOB b ANN c BOB d ANN e BOB f ANN g BOB h")
    == "1: ANN a BOB x ANN y | 1A: BOB b ANN c"
}

test "a speech that's added between two pages takes one page" {
  expect planned(book, "ANN a BOB b ANN c BOB x BOB d ANN e BOB f ANN g BOB h") == "1A: BOB x"
  expect planned(book, "ANN a BOB b ANN c BOB d ANN e BOB x BOB f ANN g BOB h")
    == "2: BOB d ANN e BOB x"
  expect planned(book, "ANN a BOB b ANN c BOB x BOB d ANN y BOB f ANN g BOB h")
    == "2: BOB x BOB d ANN y"
}

test "a page that's cut keeps its number" {
  expect planned(book, "ANN a BOB b ANN c BOB f ANN g BOB h") == "2: "
}

const broken = "BOB a ANN b . | ANN c BOB d"

test "a name that was only repeated may come to open a speech, and its page stays" {
  expect planned(broken, "BOB a EVE b ANN c BOB d") == "1: BOB a EVE b"
}

test "a speech that changes hands changes each page that repeats its name" {
  expect planned(broken, "BOB a EVE b c BOB d") == "1: BOB a EVE b | 2: c BOB d"
}

test "a (MORE) that's no longer true is taken off" {
  expect planned(broken, "BOB a ANN b BOB d") == "1: BOB a ANN b | 2: BOB d"
}

test "a name moves to the page that has what's left of its speech" {
  expect planned("BOB a ANN b . | c BOB d", "BOB a ANN c BOB d") == "1: BOB a | 2: ANN c BOB d"
  expect planned(broken, "BOB a ANN c BOB d") == "1: BOB a"
}

test "a page that's cut isn't found again in another speaker's words" {
  expect planned("BOB a | no | ANN no b BOB c", "BOB a ANN no b BOB c") == "2: "
}

test "a new name isn't left at a page's foot, if the next page is printed anyway" {
  expect planned("ANN a BOB | b ANN c", "ANN a EVE c") == "1: ANN a | 2: EVE c"
}
