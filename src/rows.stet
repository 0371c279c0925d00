// The rows of a text, each with its indentation measured.
import unicode

pub data Row {
  source: Text,  // as it was written, without its line feed
  line_number: Int,
  indent: Int,
  text: Text,  // empty in a blank row
}

pub fn Row.is_blank(self) -> Bool { @text.is_empty() }

pub const form_feed = "\u{c}"
const byte_order_mark = "\u{feff}"
const tab_stop = 8

// The column that follows `text`, if that starts a row.
pub fn column_after(text: Str) -> Int {
  var column = 0
  for char in text.chars {
    column += if char == '\t' { tab_stop - column % tab_stop } else { unicode.char_width(char) }
  }

  column
}

fn Row.new(source: Str, line_number: Int) -> Row {
  claim result.text == unicode.trim(source)

  (margin, _) = unicode.split_prefix_where(source, char => char.is_space())
  Row { source, line_number, indent: column_after(margin), text: unicode.trim(source) }
}

// The text of each row that has any.
pub spec fn texts(rows: [Row]) -> [Str] {
  rows.filter(row => row.text.size > 0).map(row => row.text[..])
}

spec fn trimmed(line: Str) -> Str { unicode.trim(line.trim_suffix("\n")) }

spec fn texts_on_sheet(sheet: Str) -> [Str] {
  sheet.split_inclusive('\n').map(trimmed).filter(text => text.size > 0)
}

// The same of a file, whose rows end at line feeds and form feeds.
pub spec fn texts_in_file(file: Str) -> [Str] {
  file.trim_prefix(byte_order_mark).split_text(form_feed).flat_map(texts_on_sheet)
}

fn rows_on(sheet: Str, first_line: Int) -> List<Row> {
  claim texts(result) == texts_on_sheet(sheet)

  sources = sheet.split_inclusive('\n')
  var found = List<Row>()
  for at, source in sources { found.push(Row(source.trim_suffix("\n"), first_line + at)) }
  found
}

fn without_blank_ends(take found: List<List<Row>>) -> List<List<Row>> {
  claim result.flat_map(sheet => texts(sheet)) == found.flat_map(sheet => texts(sheet))

  spec all = found
  first = found.find_where(has_text) else return []
  last = found.find_last_where(has_text) else return []
  prove all[..first].flat_map(sheet => texts(sheet)) == []
  prove all[last + 1..].flat_map(sheet => texts(sheet)) == []
  found.truncate(last + 1)
  found.split_off(first)
}

// The rows between each form feed and the next. A form feed at either end starts no sheet.
pub fn sheets(text: Str) -> List<List<Row>> {
  claim result.flat_map(sheet => texts(sheet)) == texts_in_file(text)

  var found = List<List<Row>>(), first_line = 1
  parts = text.trim_prefix(byte_order_mark).split_text(form_feed)
  for part in parts {
    found.push(rows_on(part, first_line))
    first_line += part.count("\n")
  }

  without_blank_ends(found)
}

pub fn has_text(rows: [Row]) -> Bool {
  claim result == (texts(rows).size > 0)

  rows.any(row => not row.is_blank())
}
