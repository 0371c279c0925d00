import ./pages

// Each row of `annotated` starts with a letter for the role that it should get, and a space:
// heading, direction, cue, spoken or notice.
fn check(annotated: Str) {
  rows = annotated.lines()
  text = rows.map(row => row[min(row.size, 2)..]).join("\n")
  bodies = pages.split(text).pages.map(page => page.body())
  levels = layout.learn(bodies) else panic("no layout")
  letters = roles(margins.place(bodies, levels), levels).map(role => match role {
    :text(:heading) => "h"
    :text(:direction) => "d"
    :text(:cue) => "c"
    :text(:dialogue) => "s"
    :notice(_) => "n"
  })

  expect letters.join("") == rows.map(row => row.first_bytes(1)).join("")
}

test "a shout stays dialogue, even if it's a name, a heading or a notice's word" {
  check("""
    h INT. LAMP ROOM - NIGHT

    c                     ANN
    s           BOB

    d He turns.

    c                     BOB
    d                (roaring)
    s           MORE

    s           ACT ONE

    s           ANN
    d She runs.
    n                     (MORE)
    """)
}

test "a name needs a speech below it, and a speech needs a name above it" {
  check("""
    h                     ACT ONE
    d A bare stage.

    d                     THUNDER

    c                     ANN
    s Who's there?

    d                     BLACKOUT

    h SCENE 2

    d The same, later.

    c                     BOB
    s SCENE TWO
    """)
}

test "directions may share the names' column" {
  check("""
    c           Ann
    s Who's there?
    d           (She crosses to
    d           the window and
    d           looks out)
    s Nobody.
    d           Pause.
    s Nobody at all.
    c           Bob
    s Only me.
    """)
}

test "indentation alone is enough" {
  check("""
    d         A BELL RINGS
    c ANN
    s     WHO IS IT
    s     SPEAK
    c BOB
    s     ANN
    d         HE WAITS
    s     LET ME IN
    c ANN
    s     NO
    """)
}

test "a name may stand directly under a heading, in its column" {
  check("""
    h ACT ONE
    c ANN
    s       BOB
    """)
}
