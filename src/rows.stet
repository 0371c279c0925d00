// The rows of a text, each with its indentation measured.
import unicode

pub data Row {
  source: Text,  // as it was written, without its line feed
  line_number: Int,
  indent: Int,
  text: Text,  // empty in a blank row
}

pub fn Row.is_blank(self) -> Bool { @text.is_empty() }

pub const form_feed = "\u{c}"
const byte_order_mark = "\u{feff}"
const tab_stop = 8

// The column that follows `text`, if that starts a row.
pub fn column_after(text: Str) -> Int {
  var column = 0
  for char in text.chars {
    column += if char == '\t' { tab_stop - column % tab_stop } else { unicode.char_width(char) }
  }

  column
}

fn Row.new(source: Str, line_number: Int) -> Row {
  (margin, text) = unicode.split_prefix_where(source, char => char.is_space())
  Row { source, line_number, indent: column_after(margin), text: unicode.trim(text) }
}

// The rows between each form feed and the next. A form feed at either end starts no sheet.
pub fn sheets(text: Str) -> List<List<Row>> {
  var found = List<List<Row>>(), first_line = 1
  for sheet in text.trim_prefix(byte_order_mark).split_text(form_feed) {
    sources = sheet.split_inclusive('\n')
    found.push(
      List.filled_by(sources.size, at => Row(sources[at].trim_suffix("\n"), first_line + at))
    )
    first_line += sheet.count("\n")
  }

  first = found.find_where(has_text) else return []
  while not has_text(found[found.size - 1]) { _ = found.pop() }
  found.split_off(first)
}

pub fn has_text(rows: [Row]) -> Bool { rows.any(row => not row.is_blank()) }
