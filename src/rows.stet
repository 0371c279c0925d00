// The rows of a text, each with its indentation measured.
import unicode

pub data Row {
  source: Text,  // as it was written, without its line feed
  line_number: Int,
  indent: Int,
  text: Text,           // without any star in the margin, and empty in a blank row
  label: Text? = none,  // a revision's label, once it has been taken off the row
}

pub fn Row.is_blank(self) -> Bool { @text.is_empty() }

pub const form_feed = "\u{c}"
const byte_order_mark = "\u{feff}"
const tab_stop = 8

// The column that follows `text`, if that starts a row.
pub fn column_after(text: Str) -> Int {
  var column = 0
  for char in text.chars {
    column += if char == '\t' { tab_stop - column % tab_stop } else { unicode.char_width(char) }
  }

  column
}

// What sets a revision's star or label apart from the rest of its row.
pub const mark_gap = "   "

// This counts characters from 1, however wide they are.
const first_star_column = 60

fn is_in_margin(before_star: Str) -> Bool {
  var taken = 0
  for char in before_star.chars {
    taken += if char == '\t' { tab_stop - taken % tab_stop } else { 1 }
  }

  before_star.ends_with(mark_gap) and taken + 1 >= first_star_column
}

// A row's text, without the star that a revision may have put in its margin.
fn text_of(source: Str) -> Str {
  // Nothing else is ever left out.
  claim result == unicode.trim(source)
    or (source.cut_last('*') is (before, some(after))
      and result == unicode.trim(before)
      and before.ends_with("   ")
      and unicode.trim(after) == "")

  (before, some(after)) = source.cut_last('*') else return unicode.trim(source)
  unicode.trim(
    if unicode.trim(after).is_empty() and is_in_margin(before) { before } else { source }
  )
}

pub fn Row.new(source: Str, line_number: Int) -> Row {
  claim result.text == text_of(source)

  (margin, _) = unicode.split_prefix_where(source, char => char.is_space())
  Row { source, line_number, indent: column_after(margin), text: text_of(source) }
}

// The text of each row that has any.
pub spec fn texts(rows: [Row]) -> [Str] {
  rows.filter(row => row.text.size > 0).map(row => row.text[..])
}

spec fn trimmed(line: Str) -> Str { text_of(line.trim_suffix("\n")) }

spec fn texts_on_segment(segment: Str) -> [Str] {
  segment.split_inclusive('\n').map(trimmed).filter(text => text.size > 0)
}

// The same of a file, whose rows end at line feeds and form feeds.
pub spec fn texts_in_file(file: Str) -> [Str] {
  file.trim_prefix(byte_order_mark).split_text(form_feed).flat_map(texts_on_segment)
}

fn rows_on(segment: Str, first_line: Int) -> List<Row> {
  claim texts(result) == texts_on_segment(segment)

  sources = segment.split_inclusive('\n')
  var found = List<Row>()
  for at, source in sources { found.push(Row(source.trim_suffix("\n"), first_line + at)) }
  found
}

fn without_blank_ends(take found: List<List<Row>>) -> List<List<Row>> {
  claim result.flat_map(segment => texts(segment)) == found.flat_map(segment => texts(segment))

  spec all = found
  first = found.find_where(has_text) else return []
  last = found.find_last_where(has_text) else return []
  prove all[..first].flat_map(segment => texts(segment)) == []
  prove all[last + 1..].flat_map(segment => texts(segment)) == []
  found.truncate(last + 1)
  found.split_off(first)
}

// A segment is the rows between one form feed and the next, which may be one page or several. A
// form feed at either end of the text starts none.
pub fn segments(text: Str) -> List<List<Row>> {
  claim result.flat_map(segment => texts(segment)) == texts_in_file(text)

  var found = List<List<Row>>(), first_line = 1
  parts = text.trim_prefix(byte_order_mark).split_text(form_feed)
  for part in parts {
    found.push(rows_on(part, first_line))
    first_line += part.count("\n")
  }

  without_blank_ends(found)
}

pub fn has_text(rows: [Row]) -> Bool {
  claim result == (texts(rows).size > 0)

  rows.any(row => not row.is_blank())
}
