fn parsed(text: Str) -> Script { script.parse(text) else panic("no layout") }

const screenplay = """
  EXT. PIER

                      ANN
                 (low)
            Look at
            that.

  She points.

                      ANN (CONT'D)
            There.

                      BOB
            Where?
  \u{c}                       ANN
               There!
  """

test "a draft in the same levels keeps them, and gets back the gap that a page break hid" {
  lines = set(parsed(screenplay), parsed(screenplay))
  expect lines.map(line => line.offset) == [-10, 10, 5, 0, 0, -10, 0, 10, 0, 10, 0]
  expect lines.map(line => line.gap) == [0, 1, 0, 0, 0, 1, 1, 1, 0, 1, 0]
}

test "a draft in other levels takes the target's, or a spare one" {
  target = parsed("            SCENE 1\n          A pier.\nANN\n    Look.\nBOB\n    No.")
  expect set(parsed(screenplay), target).map(line => line.offset)
    == [8, -4, 4, 0, 0, 6, 0, -4, 0, -4, 0]
}

test "where a break would interrupt a speech, or strand a name" {
  lines = set(parsed(screenplay), parsed(screenplay))
  expect lines.filter(line => line.runs_on).map(line => line.content.text)
    == ["(low)", "Look at", "that.", "Where?", "There!"]
  expect lines.filter(line => line.needs_next).map(line => line.content.text)
    == ["EXT. PIER", "ANN", "(low)", "BOB", "ANN"]
}
