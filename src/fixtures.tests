// Scraps of text that many tests use. Like the typist, it uses nothing of the program's.

// Indents for a page's number.
pub const right = " ".repeat(50)
pub const middle = " ".repeat(25)

// Two speeches, with their names at 8 and their dialogue at 4.
pub const ann = "        ANN\n    Hello.\n"
pub const bob = "        BOB\n    Yes.\n"

// Two speeches, with their names at 12 and their dialogue at 4.
pub fn exchange(line: Str, reply: Str) -> Text {
  "            ANN\n    {line}\n\n            BOB\n    {reply}\n"
}

// The row with a revision's star in this column, counting from 1.
pub fn starred(row: Str, column: Int = 72) -> Text { "{row.pad_end(column - 1)}*" }

// Types a page for each of these numbers, as in `paged("1 2A", [ann, bob])`. One that's given as _
// isn't shown. A blank row sets off the number, and any title.
pub fn paged(
  numbers: Str,
  bodies: [Text],
  number_row: Str = "{right}#.",  // # stands for the number
  is_head: Bool = true,
  title_row: Str? = none,  // at the other edge
  between: Str = "\u{c}",
) -> Text {
  require numbers.words().count() == bodies.size

  var typed = List<Text>()
  for at, number in numbers.words().list() {
    var parts: List<Text> = [bodies[at]]
    if number != "_" { parts.insert(0, "{number_row.replace("#", number)}\n") }
    if title_row is some(title) { parts.push("{title}\n") }
    if not is_head { parts.reverse() }
    typed.push(parts.join("\n"))
  }

  typed.join(between)
}

// The numbers from 1 to this one, for `paged`.
pub fn up_to(last: Size) -> Text { List.filled_by(last, at => "{at + 1}").join(" ") }

// A number's row with a revision's label, for `paged`.
pub fn labeled(label: Str, form: Str = "#.") -> Text { "Revised: {label}".pad_end(50) + form }

// The bodies of some short pages.
pub const lamp = exchange("Is the lamp lit?", "Since dusk.")
pub const dusk = "SCENE 1\n\n{lamp}"
pub const oil = exchange("Who sold the oil?", "Father did.")
pub const doctor = exchange("To whom?", "The doctor.")
pub const boat = exchange("And the boat?", "Gone too.")
pub const walk = exchange("Then we walk.", "In this cold?")
pub const rope = exchange("Bring the rope.", "I have it.")
pub const door = exchange("Shut the door.", "Good night.")

pub const voyage: List<Text> = [dusk, oil, doctor, boat, walk, rope, door]

// The notice for a run of cut pages, as in `omits("2 TO 4")`.
pub fn omits(run: Str) -> Text { "            (PAGES {run} OMITTED)\n" }

// This is as far left as a number can stand and still be sure not to be spoken.
pub const far = " ".repeat(40)

pub const far_row = "{far}#."

// Notices, in the column of the names in `exchange`.
pub const bob_continues = "            BOB (CONT'D)\n"

pub const more = "            (MORE)\n"

// The fullest page has six rows, and a speech runs over both page breaks with no notice.
pub const gate_bodies: List<Text> = [
  """
                ANN
        Who left the gate open?

                BOB
        I came home by the river,
        and I saw the lamp lit,

    """,
  """
        and I thought of the boat,
        and the rope we never mended,
        and the salt on the stairs,
        and the letter you hid,
        and the black bag,
        and the bread going stale,

    """,
  """
        and I forgot the gate.

                ANN
        You always do.

    """,
]

pub const gate_draft = gate_bodies.join("")

pub const gate_script = paged("1 2 3", gate_bodies, far_row)

// The bodies of three short pages.
pub const lamp_bodies: List<Text> = [
  "            ANN\n    Who left the gate open?\n\n            BOB\n    I came by the river.\n",
  "            ANN\n    Was the lamp lit?\n\n            BOB\n    It was lit.\n",
  "            ANN\n    Then come in.\n\n            BOB\n    I will.\n",
]

// A page's body for each word, with a space and a CR after it that `insert` has to keep.
pub fn scraps(words: Str) -> List<Text> { words.words().map(word => "{word} \r\n") }
