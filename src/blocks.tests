// Directions that read like names or headings, in the midst of the speeches of made-up plays.
import random
import server/scenarios { CommandResult, run_command }
import ./fixtures { exchange }
import ./helpers { parsed, reading, with_pages_in }
import ./main { with_samples }
import ./revise
import ./typist { Block, Entry, Format }

// The lines of each are parted by slashes.
const name_like: List<Text> = [
  "ANN hands the can to BOB.",
  "He reads the label:",
  "He gives the key to/BOB.",
  "BOB (rising) takes the can.",
  "She looks at/ANN/and at/THE HARBOR MASTER",
  "He turns./ZOË",
  "She sits.",
]

const bracketed: List<Text> = [
  "(He has the can from/Act One.)",
  "(They stand as in/Scene 2, in the rain,/and wait.)",
  "[A sign says/INT. HALL - DAY]",
  "(She looks at/BOB/and sits.)",
  "He sits (as he (once) did in/ACT II). He grins.",
  "(Enter, as in the/PROLOGUE/THE HARBOR MASTER/and his dog.)",
]

// A play in which some speeches are interrupted by one of these directions.
fn invent(directions: [Text], edit rng: random.Rng) -> List<Block> {
  var play = typist.invent(edit rng)
  for edit block in play {
    if block.entries[0].sort is not :name or rng.chance(0.7) { continue }
    for text in directions[rng.below(directions.size)].split('/') {
      block.entries.push(Entry { sort: :aside, text })
    }

    block.entries.push(Entry { sort: :dialogue, text: "So I go on." })
  }

  play
}

// With no page breaks. Those directions stand in `column`, with a blank row above and below.
fn type_out(play: [Block], format: Format, column: Int) -> Text {
  var text = ""
  for block in play {
    var was_direction = false
    for entry in block.entries {
      is_direction = entry.sort is :aside and entry.text != "(softly)"
      if is_direction != was_direction { text.add("\n") }
      row = if is_direction {
        " ".repeat(column) + entry.text
      } else {
        format.row(entry.sort, entry.text)
      }

      text.add("{row}\n")
      was_direction = is_direction
    }

    text.add("\n".repeat(format.gap))
  }

  text
}

// Each of two drafts is set on short pages, so that page breaks fall in and around the directions.
fn read_and_revise(directions: [Text], is_in_names_column: Bool, edit rng: random.Rng) {
  format = Format.all[rng.below(Format.all.size)]
  column = if is_in_names_column { format.column(:name, "BOB.") } else { format.aside }
  var play = invent(directions, edit rng)
  var original = parsed(type_out(play, format, column))
  expect reading(original) == typist.reading(play)

  for _ in 0..2 {
    play.extend(invent(directions, edit rng)[1..])
    _ = play.remove(1 + rng.below(play.size - 1))
    draft = parsed(type_out(play, format, column))
    packet = revise.replacement_pages(original, draft, 7 + rng.below(14)).text
    original = with_pages_in(original, packet)
    expect reading(original) == typist.reading(play)
  }
}

test "a speech keeps its speaker after any direction in the names' column, draft after draft" {
  set_time_limit(300s)
  var rng = random.new(each(0..100))
  read_and_revise(name_like, true, edit rng)
}

test "no line within a direction's brackets starts a scene or a speech, draft after draft" {
  set_time_limit(300s)
  seed = each(0..100)
  var rng = random.new(seed)
  read_and_revise(bracketed, seed % 2 == 0, edit rng)
}

test "a direction in the names' column doesn't take the rest of a speech" with scenarios {
  input = """
    MARTA
        Is there oil?

    TOMAS
        There is oil.

    TOMAS hands the can to MARTA.

        But not enough.

    MARTA
        Whose is it?

    TOMAS
        Wait.

    He reads the label:

        The doctor's.

    He gives the key to
    MARTA.

        Lock the door.

    MARTA
        I will.

    """
  expected = """
    MARTA
        Is there oil?

    TOMAS
        There is oil.
        [TOMAS hands the can to MARTA.]
        But not enough.

    MARTA
        Whose is it?

    TOMAS
        Wait.
        [He reads the label:]
        The doctor's.
        [He gives the key to
         MARTA.]
        Lock the door.

    MARTA
        I will.

    """
  with_samples(() => {
    expect run_command("read -", input: input) == CommandResult { stdout: expected }
  })
}

test "a direction that wraps onto an act or a scene doesn't start one" with scenarios {
  (aside, ending) = ("(He has the can from\n        Act One.)", "Scene 1, in the rain.)")
  input = "SCENE 1\n\n            ANN\n    Is there oil?\n\n            BOB\n        {aside}\n"
    + "    There is oil.\n\n(They go out, as in\n{ending}\n\nSCENE 2\n\n            ANN\n    No wreckage.\n"
  expected = """
    == SCENE 1 ==

    ANN
        Is there oil?

    BOB
        (He has the can from
         Act One.)
        There is oil.

    (They go out, as in
     Scene 1, in the rain.)

    == SCENE 2 ==

    ANN
        No wreckage.

    """
  with_samples(() => {
    expect run_command("read -", input: input) == CommandResult { stdout: expected }
  })
}

test "a name with only an aside under it keeps its speech, though a blank row follows"
    with scenarios {
  input = "{exchange("Is there oil?", "There is oil.")}\n            ANN\n            (rising)\n\n"
    + "    Then light it.\n\n            BOB\n    I will.\n"
  expected = "ANN\n    Is there oil?\n\nBOB\n    There is oil.\n\n"
    + "ANN\n    (rising)\n    Then light it.\n\nBOB\n    I will.\n"
  with_samples(() => {
    expect run_command("read -", input: input) == CommandResult { stdout: expected }
  })
}

test "a direction that a draft's page break splits is set as one block, if it reads like a heading" {
  opening = "ACT I\n\n        ANN\n    One.\n\n        BOB\n    Two.\n\n"
  draft = parsed("{opening}(as in\n\u{c}        BOB (CONT'D)\nAct One.)\n\n    Three.\n")
  expect revise.replacement_pages(parsed(opening), draft, 40).text.contains("\n(as in\nAct One.)\n")
}
