// These tests run the real main on a simulated machine. The tests of other subjects do so too, by
// the pub helpers here.
import server/scenarios { CommandResult, run_command, write_file }
import ./fixtures {
  bob_continues, far_row, gate_bodies, gate_draft, gate_script, labeled, lamp_bodies, more, paged,
  right, starred,
}

const old_script: [u8] = embed "../samples/old.txt"
const new_draft: [u8] = embed "../samples/new.txt"

// Runs a scene on a machine that has the sample script in "old", and its draft in "new".
pub fn with_samples(scene: fn()) {
  scenarios.run(main, autostart: false, () => {
    write_file("old", old_script)
    write_file("new", new_draft)
    scene()
  })
}

pub fn refusal(message: Str) -> CommandResult {
  CommandResult { exit_code: 1, stderr: "promptbook: {message}\n" }
}

// Expects `revise` to print just these pages, with no warning.
pub fn expect_pages(original: Str, draft: Str, expected: Str, options: Str = "") {
  with_samples(() => {
    write_file("old", original)
    write_file("new", draft)
    expect run_command("revise old new{options}") == CommandResult { stdout: expected }
  })
}

// Runs `insert`, within `with_samples`.
pub fn inserted(original: Str, packet: Str) -> CommandResult {
  write_file("old", original)
  run_command("insert old -", input: packet)
}

test "read recovers the scenes, with their speeches rejoined" with scenarios {
  expected = """
    == SCENE 1 ==

    [The lamp room of a lighthouse. Night.
     Wind worries at the glass.]

    MARTA
        Is there oil enough?

    TOMAS
        (not looking)
        There is oil.

    MARTA
        That isn't what I asked. My father
        kept this light for thirty years
        and never once let it go out.
        [The flame gutters.]
        TOMAS

    TOMAS
        I see it.

    == SCENE 2 ==

    [The rocks below. Dawn.]

    TOMAS
        No wreckage.

    MARTA
        Not on this side.

    [She walks on. He follows.]

    """
  with_samples(() => {
    expect run_command("read old") == CommandResult { stdout: expected }
  })
}

test "read prints JSON" with scenarios {
  expected = `{"speakers":["ANN"],"scenes":[{"elements":[{"type":"direction","lines":["Dusk."]}]},`
    + `{"heading":"ACT I","elements":[{"type":"speech","speaker":"ANN","cue":"ANN (OFF)","parts":[`
    + `{"type":"direction","lines":["(low)"]},{"type":"dialogue","lines":["Come","in."]}]}]}]}`
  input = "        Dusk.\n\nACT I\n\nANN (OFF)\n        (low)\n    Come\n    in.\n"
  with_samples(() => {
    expect run_command("read - --json", input: input)
      == CommandResult { stdout: "{json.pretty(expected)}\n" }
  })
}

test "input that isn't a script is refused" with scenarios {
  with_samples(() => {
    expect run_command("read -", input: "ANN\nHello.\n")
      == refusal("-: found no name with a speech below it at another indentation")
    write_file("binary", [u8(0xff)])
    expect run_command("read binary") == refusal("binary: it isn't UTF-8 text")
    expect run_command("read x")
      == CommandResult { exit_code: 2, stderr: "promptbook: \"x\": no such file or folder\n" }
  })
}

test "explain shows the levels, the margins and the roles" with scenarios {
  input = "ANN\n        (low)\n    Come\n(MORE)\n\u{c}  ANN (CONT'D)\n      in.\n"
  expected = """
    names: 4 left of the dialogue
    bracketed directions: 4 right of the dialogue

    page 1: dialogue is indented by 4
        1 cue       |ANN
        2 direction |        (low)
        3 dialogue  |    Come
        4 notice    |(MORE)

    page 2: dialogue is indented by 6
        5 cue       |  ANN (CONT'D)
        6 dialogue  |      in.

    """
  with_samples(() => {
    expect run_command("explain -", input: input) == CommandResult { stdout: expected }
  })
}

// A page's body for each word, with a space and a CR after it that `insert` has to keep.
fn scraps(words: Str) -> List<Text> { words.words().map(word => "{word} \r\n") }

test "insert replaces pages, adds lettered ones and leaves the rest as they were" with scenarios {
  with_samples(() => {
    write_file("book", paged("1 2 2A 3", scraps("a b c d")))
    expect run_command("insert book -", input: paged("2 2aA 2B 3A", scraps("B X Y Z")))
      == CommandResult { stdout: paged("1 2 2aA 2A 2B 3 3A", scraps("a B X c Y d Z")) }
    expect run_command("insert old -", input: "").stdout.bytes == old_script
  })
}

test "insert refuses pages that have no single place" with scenarios {
  with_samples(() => {
    expect run_command("insert old -", input: paged("7A", scraps("x")))
      == refusal("-: old has no place for page 7A")
    expect run_command("insert old -", input: paged("2 2", scraps("x y")))
      == refusal("-: page 2 is repeated or out of order")
    expect run_command("insert old -", input: "Hello.")
      == refusal("-: each page needs its number at the head")
    write_file("book", paged("1 2 1", scraps("a b c")))
    expect run_command("insert book -", input: paged("1", scraps("x")))
      == refusal("book: page 1 is repeated or out of order")
  })
}

test "revise prints only the pages that bring the script up to the draft" with scenarios {
  with_samples(() => {
    revised = run_command("revise old new")
    expect revised.exit_code == 0 and revised.stderr == ""
    expect revised.stdout.split_text("\u{c}").map(page => page.lines()[0].trim()) == ["2A."]

    write_file("both", run_command("insert old -", input: revised.stdout).stdout)
    expect run_command("read both") == run_command("read new")
    expect run_command("revise both new")
      == CommandResult { stderr: "promptbook: no page has changed\n" }
  })
}

test "revise prints nothing if its pages couldn't be trusted" with scenarios {
  with_samples(() => {
    // The script's headings stand as its names do, so a speaking PROLOGUE would be read as one.
    opening = "ACT I\n\n        ANN\n    One.\n"
    write_file("acts", "        {opening}\u{c}        BOB\n    Two.\n")
    expect run_command("revise acts -", input: "{opening}        PROLOGUE\n    Two.\n")
      == refusal("-: page 2 would be misread in acts, so no pages were printed")
    write_file("twice", concat([old_script, "\u{c}", old_script]))
    expect run_command("revise twice new") == refusal("twice: page 2 is repeated or out of order")
  })
}

test "a new speaker or mark prints only the page that has the name" with scenarios {
  name = each("CARL", "BOB (V.O.)")
  expect_pages(
    gate_script,
    gate_draft.replace("BOB", name),
    paged("1", [gate_bodies[0].replace("BOB", name)], far_row),
  )
}

test "read leaves out stars in the margin and labels, but no other star" with scenarios {
  input = """
                                                      1.

    SCENE 1                                                                *

                ANN
        Is there oil enough?

                BOB                                                        *
        There is *some* oil.                                               *
                                                                           *
    * * *

    Revised: Blue 8 Jan                               2.

                ANN
        That is not what I asked.                              *
        My father kept this light.   *

                BOB
        I know who kept it.

    """
  expected = """
    == SCENE 1 ==

    ANN
        Is there oil enough?

    BOB
        There is *some* oil.

    [* * *]

    ANN
        That is not what I asked.
        My father kept this light.   *

    BOB
        I know who kept it.

    """
  with_samples(() => {
    expect run_command("read -", input: input) == CommandResult { stdout: expected }
  })
}

test "insert keeps each page's marks as they were written" with scenarios {
  marked = ["Blue", "2 of 3"].map(label => {
    "{"Revised: {label}".pad_end(50)}#.\n\n{"    {label}".pad_end(71)}*\n{" ".repeat(71)}*\n"
  })

  (first, second) = (marked[0].replace("#", "1"), marked[1].replace("#", "2"))
  with_samples(() => {
    write_file("book", "{first}\u{c}{paged("2 3", scraps("b c"))}")
    expect run_command("insert book -", input: second)
      == CommandResult { stdout: "{first}\u{c}{second}\u{c}{paged("3", scraps("c"))}" }
  })
}

test "revisions lists each label's pages, in the order of their first" with scenarios {
  (pink, blue) = (labeled("Pink 15 Jan", "Page # of 4"), labeled("Blue 8 Jan", "Page # of 4"))
  binder = [
    paged("1", ["SCENE 1\n\n{lamp_bodies[0]}"], "{right}Page # of 4"),
    paged("2", [lamp_bodies[1].replace("    It was lit.", starred("    It was lit."))], pink),
    paged("2A", ["{starred("            ANN")}\n{starred("    Say that again.")}\n"], blue),
    paged("3", ["{starred("            (PAGE OMITTED)")}\n"], pink),
    paged("4", [lamp_bodies[2]], blue),
  ]
  with_samples(() => {
    expect run_command("revisions -", input: binder.join(each("\u{c}", "\n")))
      == CommandResult { stdout: "Pink 15 Jan: 2, 3\nBlue 8 Jan: 2A, 4\n" }
    expect run_command("revisions -", input: binder[3])
      == CommandResult { stdout: "Pink 15 Jan: 3\n" }
  })
}

test "revisions says so if no page is marked" with scenarios {
  with_samples(() => {
    expect run_command(each("revisions old", "revisions -"), input: "")
      == CommandResult { stderr: "promptbook: no page is marked\n" }
  })
}

fn mark_pages(original: Str, draft: Str, label: Str) -> CommandResult {
  write_file("old", original)
  write_file("new", draft)
  run_command("revise old new --mark '{label}'")
}

test "a label that's empty, too long, unprintable, starred or oddly spaced exits with 2"
    with scenarios {
  label =
    each("", "é".repeat(31), "Blue*", " Blue", "Blue ", "Blue  8 Jan", "A\tB", "A\nB", "A\u{a0}B")
  with_samples(() => {
    refused = mark_pages(gate_script, gate_draft, label)
    expect refused.exit_code == 2 and refused.stdout == ""
    expect refused.stderr.contains("1 to 30 printable characters")
  })
}

test "each printed page gets the label, which revisions then lists" with scenarios {
  label = each("x", "é".repeat(30), "12.", "2 of 3", "-3-")
  with_samples(() => {
    packet = mark_pages(gate_script, gate_draft.replace("bag", "bag,\n    the box"), label).stdout
    expect run_command("revisions -", input: packet) == CommandResult { stdout: "{label}: 2, 2A\n" }
    expect mark_pages(gate_script, gate_draft, label)
      == CommandResult { stderr: "promptbook: no page has changed\n" }
  })
}

const oil_bodies: List<Text> = [
  """
    SCENE 1

                ANN
        Is there oil enough?

                BOB
        There is oil.

                ANN
        That is not what I asked.
        My father kept this light.

                BOB
        I know who kept it.

    """,
  """
                ANN
        Then why stand there?

                BOB
        Because I sold the oil,
        all but the one can.

    The flame gutters.

    """,
  """
                ANN
        Who bought it?

                BOB
        The doctor did.

                ANN
        For how much?

                BOB
        For his fee.

    """,
  """
    SCENE 2

                ANN
        No wreckage here.

                BOB
        None on this side.

    They walk on.

    """,
]

test "new and changed lines are starred, and the earlier of two names is the new one"
    with scenarios {
  added = "    Do not ask me.\n\n            ANN\n    I am asking.\n\n            BOB\n"
  draft = oil_bodies[..3].join("\n")
    .replace("    Because", "{added}    Because")
    .replace("one can", "last can")
  expected = """
    Revised: Blue 8 Jan                               2.

                ANN
        Then why stand there?

                BOB                                                        *
        Do not ask me.                                                     *

                ANN                                                        *
        I am asking.                                                       *

                BOB
        Because I sold the oil,
        all but the last can.                                              *

    The flame gutters.

    """
  expect_pages(paged("1 2 3", oil_bodies[..3]), draft, expected, " --mark 'Blue 8 Jan'")
}

test "a cut is starred below, or above at a page's end, and so is an omitted page" with scenarios {
  draft = [oil_bodies[0], oil_bodies[2], oil_bodies[3]].join("\n")
    .replace("    That is not what I asked.\n", "")
    .replace("\nThey walk on.\n", "")
  expected = """
    Revised: 2 of 3                                   1.

    SCENE 1

                ANN
        Is there oil enough?

                BOB
        There is oil.

                ANN
        My father kept this light.                                         *

                BOB
        I know who kept it.
    \u{c}Revised: 2 of 3                                   2.

                (PAGE OMITTED)                                             *
    \u{c}Revised: 2 of 3                                   4.

    SCENE 2

                ANN
        No wreckage here.

                BOB
        None on this side.                                                 *

    """
  expect_pages(paged("1 2 3 4", oil_bodies), draft, expected, " --mark '2 of 3'")
}

const harbor_opening = "            ANN\n    Is there oil enough?\n\n"

const harbor_start =
  "            BOB\n    I walked down to the harbor,\n    and I asked at every door,\n"

const harbor_end = "    and nobody there would lend,\n    so I went up to the doctor,\n    and he named me his price.\n"

test "lines that are only pushed onto overflow aren't starred, and nor are notices" with scenarios {
  (speech, last) = (
    harbor_start + harbor_end,
    "            ANN\n    Who bought it?\n\n            BOB\n    The doctor did.\n",
  )
  original = paged("1 2", [harbor_opening + speech, last], "{right}Page # of 2")
  draft = "{harbor_opening}            ZOË\n    Tell her, Bob.\n\n{speech}\n{last}"
  expected = """
    Revised: Pink                                     Page 1 of 2

                ANN
        Is there oil enough?

                ZOË                                                        *
        Tell her, Bob.                                                     *

                BOB
        I walked down to the harbor,
                (MORE)
    \u{c}Revised: Pink                                     Page 1A of 2

                BOB (CONT'D)
        and I asked at every door,
        and nobody there would lend,
        so I went up to the doctor,
        and he named me his price.

    """
  expect_pages(original, draft, expected, " --mark 'Pink'")
}

test "a new speaker stars each of their names, clear of that page's longest row" with scenarios {
  wind = "The wind worries at the glass, and the flame leans over, and then it stands.\n\n"
  first = wind + harbor_opening + harbor_start
  second = "{harbor_end}\n            ANN\n    Who bought it?\n"
  third = "            BOB\n    The doctor did.\n\n            ANN\n    For how much?\n"
  bodies = [first + more, "{bob_continues}{second}\n\n", "{third}\n\n\n\n"]
  original = paged("1 2 3", bodies, "{" ".repeat(20)}- # -", is_head: false)
  draft = "{first.replace("BOB", "CARL")}{second}\n{third}"
  expected = """
    The wind worries at the glass, and the flame leans over, and then it stands.

                ANN
        Is there oil enough?

                CARL                                                               *
        I walked down to the harbor,
        and I asked at every door,
                (MORE)

                        - 1 -   Revised: Green 12.
    \u{c}            CARL (CONT'D)                                              *
        and nobody there would lend,
        so I went up to the doctor,
        and he named me his price.

                ANN
        Who bought it?



                        - 2 -   Revised: Green 12.

    """
  expect_pages(original, draft, expected, " --mark 'Green 12.'")
}

test "a new page has neither the old page's marks nor the draft's" with scenarios {
  var original = paged("1 2 3", oil_bodies[..3])
  var draft = oil_bodies[..3].join("\n").replace("gutters", "goes out")
  for number in ["1.", "2."] {
    original = original.replace(right + number, labeled("Blue 8 Jan", number))
  }

  for row in ["    There is oil.", "    all but the one can."] {
    original = original.replace(row, starred(row))
  }

  for row in ["    Then why stand there?", "    The doctor did."] {
    draft = draft.replace(row, starred(row, 66))
  }

  expected = """
    Revised: Pink 15 Jan                              2.

                ANN
        Then why stand there?

                BOB
        Because I sold the oil,
        all but the one can.

    The flame goes out.                                                    *

    """
  expect_pages(original, draft, expected, " --mark 'Pink 15 Jan'")
}
