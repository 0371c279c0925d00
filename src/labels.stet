// A revision's label, which stands on the row of a page's number.
import unicode
import ./pages { Page }
import ./rows { Row, mark_gap }

const prefix = "Revised: "

fn is_label(text: Str) -> Bool {
  1 <= text.char_count() <= 30
    and text.char_list().all(char => unicode.is_printable(char) and char != '*')
    and text.trim() == text
    and not text.contains("  ")
}

pub type Label = Text
  where is_label(it),
    "needs 1 to 30 printable characters, with no star, no space at either end and no two together"

// The number stays where it is, so the label goes after it if there's no room at the left edge.
pub fn put_beside(number_row: Str, label: Label) -> Text {
  (words, number) = ("{prefix}{label}", number_row.trim_start())
  column = number_row.size - number.size
  if words.char_count() + mark_gap.size <= column {
    words.pad_end(column) + number
  } else {
    number_row + mark_gap + words
  }
}

fn label_in(part: Str) -> Str? {
  label = try part.strip_prefix(prefix)
  if is_label(label) { label } else { none }
}

pub fn may_have_label(row: Row) -> Bool { row.text.contains(prefix) }

// The row as it would be without a label at the left edge, or after three spaces at its end.
pub fn take_off(row: Row) -> Row? {
  claim if result is some(bare) { bare.label is not none }

  if not may_have_label(row) { return none }
  if row.source.cut_text(mark_gap) is (start, some(_)) and label_in(start) is some(label) {
    blanked = " ".repeat(start.char_count()) + row.source[start.size..]
    return Row { ..Row(blanked, row.line_number), label }
  }

  (_, some(end)) = row.text.cut_last_text(mark_gap) else return none
  label = try label_in(end)
  Row { ..Row(row.source.cut_last_text(end).0, row.line_number), label }
}

// A line for each label, in the order of their first pages, such as "Blue 8 Jan: 2, 2A, 5 to 7".
pub fn checklist(book: [Page]) -> Text {
  var numbers = Map<Text, List<Text>>()
  for page in book {
    label = page.unlabeled_row()?.label else continue
    numbers.get_or_insert(label, [])
      .push(if page.run() is some(run) { "{run}" } else { "{page.number}" })
  }

  numbers.map((label, own) => "{label}: {own.join(", ")}\n").join("")
}
