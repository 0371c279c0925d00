// Scraps of text that many tests use. Like the typist, it uses nothing of the program's.

// Indents for a page's number.
pub const right = " ".repeat(50)
pub const middle = " ".repeat(25)

// Two speeches, with their names at 8 and their dialogue at 4.
pub const ann = "        ANN\n    Hello.\n"
pub const bob = "        BOB\n    Yes.\n"

// Two speeches, with their names at 12 and their dialogue at 4.
pub fn exchange(line: Str, reply: Str) -> Text {
  "            ANN\n    {line}\n\n            BOB\n    {reply}\n"
}

// The row with a revision's star in this column, counting from 1.
pub fn starred(row: Str, column: Int = 72) -> Text { "{row.pad_end(column - 1)}*" }
