// A script may be too odd to read for sure. It must then be read rightly, or else get a warning.
import random
import ./typist { Habits }

fn parsed(text: Str) -> Script { script.parse(text) else panic("no layout") }

fn warned_lines(play: Script) -> List<Int> { doubts(play).map(doubt => doubt.line_number) }

test "no row of a play is left out without a warning, whatever numbers stand at its right" (
  habits: Habits,
  seed: u32,
) {
  var rng = random.new(seed)
  var rows: List<Text> =
    habits.type_out(typist.invent(edit rng), edit rng).split('\n').map(row => copy row)
  page_numbers = Set.of(rows.filter(row => typist.is_number_row(row.trim_prefix("\u{c}"))))
  for count in 1..=1 + rng.below(3) {
    edit row = rows[rng.below(rows.size)]
    if page_numbers.has(row) { continue }

    // A number that's by itself, and could be its page's, can't be told from a page number.
    number = 30 * count + (if row.is_blank() { 30 } else { -28 }) + 2000 * rng.below(2)
    row = "{row.pad_end(52)}   {number}{if rng.chance(0.5) { "." } else { "" }}"
  }

  play = parsed(rows.join("\n"))
  accounted_for = Set.of(play.rows.map(row => row.placed.row.line_number) + warned_lines(play))
  for at, row in rows {
    expect row.is_blank() or page_numbers.has(row) or accounted_for.has(at + 1)
  }
}
