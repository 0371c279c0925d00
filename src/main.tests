// These tests run the real main on a simulated machine. The tests of other subjects do so too, by
// the pub helpers here.
import server/scenarios { CommandResult, run_command, write_file }
import ./fixtures { boat, door, exchange, lamp, more, oil, paged, rope, scraps, walk }

const old_script: [u8] = embed "../samples/old.txt"
const new_draft: [u8] = embed "../samples/new.txt"

// Runs a scene on a machine that has the sample script in "old", and its draft in "new".
pub fn with_samples(scene: fn()) {
  scenarios.run(main, autostart: false, () => {
    write_file("old", old_script)
    write_file("new", new_draft)
    scene()
  })
}

pub fn refusal(message: Str) -> CommandResult {
  CommandResult { exit_code: 1, stderr: "promptbook: {message}\n" }
}

// Expects `revise` to print just these pages, with no warning.
pub fn expect_pages(original: Str, draft: Str, expected: Str, options: Str = "") {
  with_samples(() => {
    write_file("old", original)
    write_file("new", draft)
    expect run_command("revise old new{options}") == CommandResult { stdout: expected }
  })
}

// Runs `insert`, within `with_samples`.
pub fn inserted(original: Str, packet: Str) -> CommandResult {
  write_file("old", original)
  run_command("insert old -", input: packet)
}

test "read recovers the scenes, with their speeches rejoined" with scenarios {
  expected = """
    == SCENE 1 ==

    [The lamp room of a lighthouse. Night.
     Wind worries at the glass.]

    MARTA
        Is there oil enough?

    TOMAS
        (not looking)
        There is oil.

    MARTA
        That isn't what I asked. My father
        kept this light for thirty years
        and never once let it go out.
        [The flame gutters.]
        TOMAS

    TOMAS
        I see it.

    == SCENE 2 ==

    [The rocks below. Dawn.]

    TOMAS
        No wreckage.

    MARTA
        Not on this side.

    [She walks on. He follows.]

    """
  with_samples(() => {
    expect run_command("read old") == CommandResult { stdout: expected }
  })
}

test "read prints JSON" with scenarios {
  expected = `{"speakers":["ANN"],"scenes":[{"elements":[{"type":"direction","lines":["Dusk."]}]},`
    + `{"heading":"ACT I","elements":[{"type":"speech","speaker":"ANN","cue":"ANN (OFF)","parts":[`
    + `{"type":"direction","lines":["(low)"]},{"type":"dialogue","lines":["Come","in."]}]}]}]}`
  input = "        Dusk.\n\nACT I\n\nANN (OFF)\n        (low)\n    Come\n    in.\n"
  with_samples(() => {
    expect run_command("read - --json", input: input)
      == CommandResult { stdout: "{json.pretty(expected)}\n" }
  })
}

test "input that isn't a script is refused" with scenarios {
  with_samples(() => {
    expect run_command("read -", input: "ANN\nHello.\n")
      == refusal("-: found no name with a speech below it at another indentation")
    write_file("binary", [u8(0xff)])
    expect run_command("read binary") == refusal("binary: it isn't UTF-8 text")
    expect run_command("read x")
      == CommandResult { exit_code: 2, stderr: "promptbook: \"x\": no such file or folder\n" }
  })
}

test "explain shows the levels, the margins and the roles" with scenarios {
  input = "ANN\n        (low)\n    Come\n(MORE)\n\u{c}  ANN (CONT'D)\n      in.\n"
  expected = """
    names: 4 left of the dialogue
    bracketed directions: 4 right of the dialogue

    page 1: dialogue is indented by 4
        1 cue       |ANN
        2 direction |        (low)
        3 dialogue  |    Come
        4 notice    |(MORE)

    page 2: dialogue is indented by 6
        5 cue       |  ANN (CONT'D)
        6 dialogue  |      in.

    """
  with_samples(() => {
    expect run_command("explain -", input: input) == CommandResult { stdout: expected }
  })
}

test "insert replaces pages, adds lettered ones and leaves the rest as they were" with scenarios {
  with_samples(() => {
    write_file("book", paged("1 2 2A 3", scraps("a b c d")))
    expect run_command("insert book -", input: paged("2 2aA 2B 3A", scraps("B X Y Z")))
      == CommandResult { stdout: paged("1 2 2aA 2A 2B 3 3A", scraps("a B X c Y d Z")) }
    expect run_command("insert old -", input: "").stdout.bytes == old_script
  })
}

test "insert refuses pages that have no single place" with scenarios {
  with_samples(() => {
    expect run_command("insert old -", input: paged("7A", scraps("x")))
      == refusal("-: old has no place for page 7A")
    expect run_command("insert old -", input: paged("2 2", scraps("x y")))
      == refusal("-: page 2 is repeated or out of order")
    expect run_command("insert old -", input: "Hello.")
      == refusal("-: each page needs its number at the head")
    write_file("book", paged("1 2 1", scraps("a b c")))
    expect run_command("insert book -", input: paged("1", scraps("x")))
      == refusal("book: page 1 is repeated or out of order")
  })
}

test "revise prints only the pages that bring the script up to the draft" with scenarios {
  with_samples(() => {
    revised = run_command("revise old new")
    expect revised.exit_code == 0 and revised.stderr == ""

    // README.md shows this page.
    expect revised.stdout == """
                                                             2A.

                                 MARTA
                       Then why are you standing there?

                                 TOMAS
                       Because I sold the oil. All but
                       the one can, and that is in the
                       lamp. It paid for the doctor.

             The flame goes out.

      """

    write_file("both", run_command("insert old -", input: revised.stdout).stdout)
    expect run_command("read both") == run_command("read new")
    expect run_command("revise both new")
      == CommandResult { stderr: "promptbook: no page has changed\n" }
  })
}

test "revise prints nothing if its pages couldn't be trusted" with scenarios {
  with_samples(() => {
    // The script's headings stand as its names do, so a speaking PROLOGUE would be read as one.
    opening = "ACT I\n\n        ANN\n    One.\n"
    write_file("acts", "        {opening}\u{c}        BOB\n    Two.\n")
    expect run_command("revise acts -", input: "{opening}        PROLOGUE\n    Two.\n")
      == refusal("-: page 2 would be misread in acts, so no pages were printed")
    write_file("twice", concat([old_script, "\u{c}", old_script]))
    expect run_command("revise twice new") == refusal("twice: page 2 is repeated or out of order")
  })
}

const drifting_pages = paged("1 2", [
  "SCENE 1\n\nA lamp room.\n\n{exchange("Who is there?\n    BOB", "Only me, and")}{more}",
  "               BOB (CONT'D)\n       the dog.\n\n               ANN (V.O.)\n       Come in.\n",
])

test "a shouted name stays spoken, and a speech is whole, though the margin drifts" with scenarios {
  expected = `{"speakers":["ANN","BOB"],"scenes":[{"heading":"SCENE 1","elements":[`
    + `{"type":"direction","lines":["A lamp room."]},`
    + `{"type":"speech","speaker":"ANN","cue":"ANN","parts":[`
    + `{"type":"dialogue","lines":["Who is there?","BOB"]}]},`
    + `{"type":"speech","speaker":"BOB","cue":"BOB","parts":[`
    + `{"type":"dialogue","lines":["Only me, and","the dog."]}]},`
    + `{"type":"speech","speaker":"ANN","cue":"ANN (V.O.)","parts":[`
    + `{"type":"dialogue","lines":["Come in."]}]}]}]}`
  with_samples(() => {
    expect run_command("read - --json", input: drifting_pages)
      == CommandResult { stdout: "{json.pretty(expected)}\n" }
  })
}

test "explain gives the file's own line numbers, and leaves out the pages' numbers" with scenarios {
  expected = """
    names: 8 right of the dialogue
    headings: 4 left of the dialogue
    directions: 4 left of the dialogue

    page 1: dialogue is indented by 4
        3 heading   |SCENE 1
        5 direction |A lamp room.
        7 cue       |            ANN
        8 dialogue  |    Who is there?
        9 dialogue  |    BOB
       11 cue       |            BOB
       12 dialogue  |    Only me, and
       13 notice    |            (MORE)

    page 2: dialogue is indented by 7
       16 cue       |               BOB (CONT'D)
       17 dialogue  |       the dog.
       19 cue       |               ANN (V.O.)
       20 dialogue  |       Come in.

    """
  with_samples(() => {
    expect run_command("explain -", input: drifting_pages) == CommandResult { stdout: expected }
  })
}

test "overflow is lettered to fit between the pages of an earlier revision" with scenarios {
  expect_pages(
    paged("1 1A 1B 2", [lamp, oil, boat, door]),
    [lamp, walk, oil, rope, boat, door].join("\n"),
    paged("1aA 1AA", [walk, rope]),
  )
}
