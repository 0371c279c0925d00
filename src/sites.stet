// What the rows around a folio show. They can rule it out as a page's number, but otherwise only
// give signs, which count for more or less once the script's other folios are known.
import ./edges { Edge, Place }
import ./folios { Folio }
import ./page_number { PageRun }
import ./rows { Row }
import ./speech_starts { Speeches }
import ./wording

// A folio, and where it stands among the rows of its segment.
pub data Site { rows: [Row], place: Place, folio: read Folio, speeches: read Speeches }

// About half of a typed page. A segment may be the whole script, and rows that are much further off
// are on other pages, whose text may have drifted into any column.
const near_rows = 25

fn Site.near_above(self) -> [Row] { @rows[..@place.top()].last_items(near_rows) }
fn Site.near_below(self) -> [Row] { @rows[@place.bottom() + 1..].first_items(near_rows) }

fn Site.touches_text_above(self) -> Bool { rows.has_text(@near_above().last_items(1)) }
fn Site.touches_text_below(self) -> Bool { rows.has_text(@near_below().first_items(1)) }
fn Site.touches_text(self) -> Bool { @touches_text_above() or @touches_text_below() }

fn Site.is_far(self) -> Bool { @folio.column >= folios.far_column }

fn uses_column(near: [Row], column: Int) -> Bool {
  near.any(row => not row.is_blank() and (row.indent - column).abs() <= 1)
}

fn Site.is_clear_of_text(self) -> Bool {
  @is_far()
    or not (uses_column(@near_above(), @folio.column) or uses_column(@near_below(), @folio.column))
}

// This goes by where its row starts, which is with the title if that comes first.
fn Site.starts_as_speech(self) -> Bool {
  [-1, 0, 1].any(miss => @speeches.columns.has(@rows[@place.row].indent + miss))
}

fn Site.is_in_speech_column(self) -> Bool { not @is_far() and @starts_as_speech() }

// A number by itself is most likely spoken if it's directly under other text, or directly over
// some and in a column that text uses.
fn Site.is_in_paragraph(self) -> Bool {
  not @is_far()
    and @folio.title is none
    and (@touches_text_above() or (@touches_text_below() and not @is_clear_of_text()))
}

// What would be its title is a speaker's name, and it stands as their speech would.
fn Site.is_beside_speaker(self) -> Bool {
  @place.title_row is some(at)
    and @is_in_speech_column()
    and @speeches.names.has(wording.name_in(@rows[at].text))
}

pub fn Site.is_ruled_out(self) -> Bool { @is_in_paragraph() or @is_beside_speaker() }

// The running titles that it would have, on its own row and on the one beside it.
pub fn Site.titles(self) -> List<Text> {
  var titles = List<Text>()
  if @folio.title is some(title) { titles.push(title) }
  if @place.title_row is some(at) { titles.push(@rows[at].text) }
  titles
}

fn Site.run_beyond(self, row: Size, edge: Edge) -> PageRun? {
  wording.run_starting_at(@rows[try edge.row_beyond(@rows, row)].text, @folio.number)
}

// The cut pages that its page would stand for. There's no Page to ask yet, and nothing to say where
// that ends, so this goes by the next row of text on either side.
pub fn Site.run(self) -> PageRun? {
  @run_beyond(@place.bottom(), :foot) else @run_beyond(@place.top(), :head)
}

pub data Signs {
  // These bear on whether it could be spoken.
  is_clear_of_text: Bool,  // no text near it starts in its column
  is_in_speech_column: Bool,
  is_alone: Bool,               // its segment has no other text
  ends_line: Bool,              // its row could be a line of a speech, and not a running title
  // These bear on whether the rest of its row is a line of the play.
  is_among_lines: Bool,         // it touches other text, or the nearest row ends in a number too
  could_label_be_spoken: Bool,  // it's between two lines, and speeches start at the left edge too
}

fn Site.is_alone(self) -> Bool {
  not (rows.has_text(@rows[..@place.top()]) or rows.has_text(@rows[@place.bottom() + 1..]))
}

fn Site.ends_line(self) -> Bool {
  @folio.title is not none and @touches_text() and @starts_as_speech()
}

fn Site.is_among_lines(self) -> Bool {
  nearest = [
    @near_above().last_where(row => not row.is_blank()),
    @near_below().first_where(row => not row.is_blank()),
  ]
  @touches_text() or nearest.any(near => near is some(row) and folios.at_end_of(row) is not none)
}

fn Site.could_label_be_spoken(self) -> Bool {
  @rows[@place.row].label is not none
    and [0, 1].any(column => @speeches.columns.has(column))
    and @touches_text_above()
    and @touches_text_below()
}

pub fn Site.signs(self) -> Signs {
  Signs {
    is_clear_of_text: @is_clear_of_text(),
    is_in_speech_column: @is_in_speech_column(),
    is_alone: @is_alone(),
    ends_line: @ends_line(),
    is_among_lines: @is_among_lines(),
    could_label_be_spoken: @could_label_be_spoken(),
  }
}
