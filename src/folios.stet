// Reads and writes folios. A folio is a page number as it's typed on a row, with whatever stands
// around it. Whether one really numbers a page is for numbering.stet to say.
import unicode
import ./edges { Edge, Place }
import ./labels
import ./page_number { PageNumber }
import ./rows { Row }
import ./wording

// What's written around a number, as in "12.", "- 12 -" or "Page 12 of 90".
pub data Ornament { before: Text, after: Text }

const digits = ascii_set("0123456789")

pub fn Ornament.has_total(self) -> Bool { @after.find_in(digits) is not none }

// The same without its total, which may differ on a page from another printing.
pub fn Ornament.form(self) -> Ornament {
  Ornament { before: @before, after: @after.split_in(digits).join("") }
}

// How a script shows its page numbers.
pub data Style {
  edge: Edge = :head,
  ornament: Ornament = Ornament { before: "", after: "." },
  column: Int = 60,
  // of all its numbers, any of which may come to be the usual one
  columns: Set<Int> = Set.of([60]),
}

pub fn Style.row(self, number: PageNumber) -> Text {
  "{" ".repeat(@column)}{@ornament.before}{number}{@ornament.after}"
}

// Anything on a row that reads like a page number.
pub data Folio {
  number: PageNumber,
  ornament: Ornament,
  column: Int,
  title: Text? = none,      // what else is on its row
  is_run_in: Bool = false,  // that follows so closely that they could be one line, as in a list
}

// Speeches never start this far right.
pub const far_column = 40

fn is_flourish(char: Char) -> Bool { char is ' ' | '.' | '-' | '–' | '—' | '=' | '[' | ']' }

// Turns "12 of 90" into "12".
fn before_total(text: Str) -> Str {
  start = text.trim_end_chars(digits)
  start.strip_suffix(" of ") else start.strip_suffix(" OF ") else text
}

fn parse(text: Str, column: Int) -> Folio? {
  (_, worded) = unicode.split_prefix_where(text, char => is_flourish(char) and char != '.')
  rest = worded.trim_prefix("Page ").trim_prefix("PAGE ").trim_prefix("page ").trim_prefix("p. ")
  bare = before_total(unicode.split_suffix_where(rest, is_flourish).0)
  number = try page_number.parse(bare)
  ornament = Ornament { before: text[..text.size - rest.size], after: rest[bare.size..] }
  Folio { number, ornament, column }
}

// Reads a number that has its row to itself, or that stands far to the right of a running title.
pub fn at_end_of(row: Row) -> Folio? {
  (title, some(last)) = row.text.cut_last_text("   ") else return parse(row.text, row.indent)
  folio = try parse(last, rows.column_after(row.source.cut_last_text(last).0))
  is_scene_number = folio.ornament == Ornament { before: "", after: "" }
    and (wording.is_heading(row.text) or row.text.starts_with("{last} "))
  if folio.column < far_column or is_scene_number { return none }
  Folio { ..folio, title: title.trim_end() }
}

// Reads a number that stands to the left of a running title.
fn before_title(row: Row) -> Folio? {
  (first, some(rest)) = row.text.cut_text("   ") else return none
  folio = try parse(first, row.indent)
  title = rest.trim_start()
  is_scene_number = wording.is_heading(row.text)
    or wording.notice(title) is not none
    or rest.ends_with("  {first}")
    or title == first
  if is_scene_number { return none }

  title_column = rows.column_after(row.source.cut_last_text(title).0)
  Folio { ..folio, title, is_run_in: title_column < far_column }
}

// Each way to read the row in a script with form feeds. A title such as 1984 gives it two.
pub fn all_in(row: Row) -> List<Folio> {
  var folios = List<Folio>()
  if at_end_of(row) is some(folio) { folios.push(folio) }
  if before_title(row) is some(folio) { folios.push(folio) }
  folios
}

// The row without any label beside what reads as a number.
pub fn unlabeled(row: Row) -> Row {
  claim result == row or (result.label is not none and result.text.size > 0)
  claim row.label is none or result == row

  if row.label is not none { return row }
  bare = labels.take_off(row) else return row
  if bare.is_blank() or all_in(bare).is_empty() { row } else { bare }
}

spec fn reads_as(row: Row, number: PageNumber) -> Bool {
  any folio in all_in(row) { folio.number == number }
}

pub spec fn shows(row: Row, number: PageNumber) -> Bool {
  opaque

  reads_as(row, number) or (row.label is none and reads_as(unlabeled(row), number))
}

// Where a replacement page shows its number. Only the script's own form can be told from a title.
pub fn Style.number_on(self, segment: [Row]) -> (Place, Folio)? {
  claim if result is some((place, folio)) {
    place.is_in(segment) and shows(segment[place.row], folio.number)
  }

  for place in @edge.places_in(segment) {
    if place.title_row is not none and segment.count(row => not row.is_blank()) == 2 { continue }
    for folio in all_in(unlabeled(segment[place.row])) {
      if folio.ornament.form() == @ornament.form() { return (place, folio) }
    }
  }

  row = try @edge.row_in(segment)
  bare = unlabeled(segment[row])
  folio = try all_in(bare).first()
  if at_end_of(bare) == folio { (Place { row }, folio) } else { none }
}
