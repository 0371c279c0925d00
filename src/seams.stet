// Finds where replacement pages part, if the form feeds between them have been lost. Their numbers
// needn't run on, so those are only known by standing just as the script's own do.
import ./folios { Folio, Style }
import ./pages { Book }
import ./rows { Row }
import ./speech_starts
import ./wording

// This row could be a page's number, or else a line of the play.
pub data Unclear { line_number: Int }

// A row in the midst of a segment that may be a page's number, and where the segment would be
// parted.
data Seam {
  row: Size,
  cut: Size,
  folio: Folio,
  is_labeled: Bool,
  is_apart: Bool,   // it has a blank row on its outer side too, as no printed page's number has
  is_jammed: Bool,  // it touches a row that it can't be in one direction with
}

fn seams_in(segment: [Row], style: Style) -> List<Seam> {
  (own, own_folio) = style.number_on(segment) else return []
  var found = List<Seam>()
  for at, row in segment {
    if at == own.row or row.is_blank() or not style.edge.sets_off(segment, at) { continue }

    bare = folios.unlabeled(row)
    folio = folios.all_in(bare).first_where(each => {
      [style.ornament, own_folio.ornament].any(known => known.form() == each.ornament.form())
        and (style.columns.has(each.column) or each.column == own_folio.column)
        and (each.title is none or each.title == own_folio.title)
    }) else continue

    var outer = at
    if own.title_row is some(title) and style.edge.row_beyond(segment, at) is some(beyond) {
      if segment[beyond].text == segment[title].text { outer = beyond }
    }

    cut = if style.edge is :head { outer } else { outer + 1 }
    next = segment.get(if style.edge is :head { at - 1 } else { at + 1 }) else continue
    found.push(Seam {
      row: at,
      cut,
      folio,
      is_labeled: bare.label is not none,
      is_apart: next.is_blank(),
      is_jammed: not next.is_blank()
        and (next.indent != row.indent or wording.ends_sentence(next.text)),
    })
  }

  found
}

// What the old script shows of the text that its pages may have.
data Precedent {
  columns: Set<Int>,
  lines: Set<Text>,          // those that stand in a page number's column
  pairs: Set<(Text, Text)>,  // each of those, after the line above it
  cues: Set<(Text, Int)>,    // each speaker, with the step from their name to their speech
  fullest: Int,
}

fn Precedent.new(book: Book) -> Precedent {
  var known = Precedent { columns: Set(), lines: Set(), pairs: Set(), cues: Set(), fullest: 0 }
  var last_rows = Set<Text>()
  for page in book.pages {
    var above = ""
    for row in page.body() {
      known.columns.add(row.indent)
      if book.style.columns.has(row.indent) {
        known.lines.add(row.text)
        known.pairs.add((above, row.text))
      }

      above = row.text
    }

    last_rows.add(wording.name_in(above))
    known.fullest = max(known.fullest, page.length())
    for start in speech_starts.find(page.rows) {
      known.cues.add((wording.name_in(start.name.text), start.step()))
    }
  }

  // A title at the foot stands directly over the next page's number.
  if book.far_title is some(title) {
    known.cues.retain(((name, _)) => name != wording.name_in(title.text))
  }

  // If an old page ends with a name, so may a new one, and the next page's number is then under it.
  if known.cues.any(((name, _)) => last_rows.has(name)) { known.cues.clear() }
  known
}

// Whether the row follows the line that it does in the script, or a name as that name's speech.
fn Precedent.shows_as_text(self, seam: Seam, row: Row, rows_above: [Row]) -> Bool {
  // That may be the page's own number, whose label mustn't change the answer.
  above = folios.unlabeled(rows_above.last_where(each => not each.is_blank()) else return false)
  if seam.is_apart and @pairs.has((above.text, row.text)) { return true }
  if not @cues.has((wording.name_in(above.text), row.indent - above.indent)) { return false }

  // A name that's shouted stands in the dialogue's column, and the page's own number isn't a name.
  starts = speech_starts.find(rows_above)
    .filter(start => folios.all_in(folios.unlabeled(start.name)).is_empty())
  starts.last()?.column == row.indent and starts.all(start => start.column != above.indent)
}

// Whether a line of the play could stand and read as this number does, on the pages around it.
fn Precedent.could_be_text(self, seam: Seam, row: Row, around: [Row]) -> Bool {
  column = seam.folio.column
  if seam.is_labeled { return false }
  if @lines.has(row.text) { return true }
  if column >= folios.far_column { return false }

  // "Page 2" or "- 2 -" might be spoken, but is hardly a direction.
  speech_starts.find(around).any(start => (start.column - column).abs() <= 1)
    or (seam.folio.ornament.before.is_empty()
      and not seam.is_jammed
      and [-1, 0, 1].any(miss => @columns.has(column + miss)))
}

// Whether the rows before the cut and those after it make two pages, but are too many for one.
fn Precedent.needs_cut(self, around: [Row], cut: Size, book: Book) -> Bool {
  lengths = [around[..cut], around[cut..], around].map(part => {
    pages.replacement(part, book).map(page => page.length()) else 0
  })

  lengths[0] > 0 and lengths[1] > 0 and lengths[2] > @fullest
}

fn Precedent.cuts_in(self, segment: [Row], found: [Seam], book: Book) -> List<Size> {
  var seams = List<Seam>()
  for seam in found {
    above = segment[(seams.last()?.cut else 0)..seam.row]
    if seam.is_labeled or not @shows_as_text(seam, segment[seam.row], above) { seams.push(seam) }
  }

  for at, seam in seams {
    start = seams.get(at - 1)?.cut else 0
    around = segment[start..(seams.get(at + 1)?.cut else segment.size)]
    if @could_be_text(seam, segment[seam.row], around)
        and not @needs_cut(around, seam.cut - start, book) {
      fail Unclear { line_number: segment[seam.row].line_number }
    }
  }

  seams.map(seam => seam.cut)
}

// The rows of each page, with the segments parted wherever a form feed is missing.
pub fn parted(take segments: List<List<Row>>, book: Book) -> List<List<Row>> {
  found = segments.map(segment => seams_in(segment, book.style))
  if found.all(own => own.is_empty()) { return segments }

  known = Precedent(book)
  var parts = List<List<Row>>()
  for at, segment in segments {
    var start = 0
    for cut in known.cuts_in(segment, found[at], book) + [segment.size] {
      parts.push(segment[start..cut])
      start = cut
    }
  }

  parts
}

fn count_pages(text: Str, book: Book) -> Size? {
  (parted(rows.segments(text), book) catch _ { return none }).size
}

// Whether a page's last line might be taken for a name, with a page's number for its speech.
fn may_end_in_name(text: Str, book: Book) -> Bool {
  page = pages.replacement(rows.segments(text)[0], book) else return false
  page.body().last() is some(last)
    and last.indent != book.style.column
    and wording.could_be_name(last.text)
    and speech_starts.find(page.rows).any(start => start.column == book.style.column)
}

// Whether none of a printed page's lines would be taken for a page's number, or be in doubt, and no
// number would be taken for one of its lines if another page were run on to it.
pub fn is_one_page(text: Str, book: Book) -> Bool {
  count_pages(text, book) == 1
    and not (may_end_in_name(text, book) and count_pages(text.repeat(2), book) == 1)
}
