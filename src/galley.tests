import ./helpers { parsed }

const screenplay = """
  EXT. PIER

                      ANN
                 (low)
            Look at
            that.

  She points.

                      ANN (CONT'D)
            There.

                      BOB
            Where?
  \u{c}                       ANN
               There!
  """

test "a draft in the same levels keeps them, and gets back the gap that a page break hid" {
  lines = set(parsed(screenplay), parsed(screenplay))
  expect lines.map(line => line.offset) == [-10, 10, 5, 0, 0, -10, 0, 10, 0, 10, 0]
  expect lines.map(line => line.gap) == [0, 1, 0, 0, 0, 1, 1, 1, 0, 1, 0]
}

test "a draft in other levels takes the target's, or a spare one" {
  target = parsed("            SCENE 1\n          A pier.\nANN\n    Look.\nBOB\n    No.")
  expect set(parsed(screenplay), target).map(line => line.offset)
    == [8, -4, 4, 0, 0, 6, 0, -4, 0, -4, 0]
}

test "where a break would interrupt a speech, or strand a name" {
  lines = set(parsed(screenplay), parsed(screenplay))
  expect lines.filter(line => line.runs_on).map(line => line.content.text)
    == ["(low)", "Look at", "that.", "Where?", "There!"]
  expect lines.filter(line => line.needs_next).map(line => line.content.text)
    == ["EXT. PIER", "ANN", "(low)", "BOB", "ANN"]
}

// A heading, a direction and an aside, each in a column of its own, with dialogue at 10.
fn typed(names: Int, heading: Int, action: Int, aside: Int) -> Script {
  rows: List<(Int, Str)> = [
    (heading, "SCENE 1"),
    (action, "She waits."),
    (names, "ANN"),
    (aside, "(low)"),
    (10, "Look at that."),
    (names, "BOB"),
    (10, "I see it."),
  ]
  parsed(rows.map(((column, text)) => "{" ".repeat(column)}{text}\n\n").join(""))
}

test "whichever of its levels differ, a draft is set in the target's" {
  target = typed(20, 0, 3, 15)
  draft = typed(each(20, 24), each(0, 30), each(0, 3, 40), each(15, 30))
  expect set(draft, target).map(line => line.offset) == target.lines.map(line => line.offset)
}
