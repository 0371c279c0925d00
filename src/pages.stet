// Splits a script into its numbered pages.
import ./candidates { Candidate }
import ./edges { Edge }
import ./folios { Folio, Style }
import ./numbering { Numbering }
import ./page_number { PageNumber, PageRun }
import ./rows { Row }
import ./seams
import ./titles { Title }
import ./wording

pub data Page {
  number: PageNumber,
  rows: List<Row>,
  number_row: Size?,     // none if the page doesn't show its number
  title_row: Size?,      // a running title that has a row to itself
  named_run: PageRun?,   // if its only text says that these pages are omitted
  far_title_row: Size?,  // a running title at the other edge from the number
}

// The pages that it stands for, if it's the sheet for a run.
pub fn Page.run(self) -> PageRun? {
  if @named_run is some(run) and run.starts_at(@number) { run } else { none }
}

// The same, if it would be that sheet but for its other text. That's for a page whose title hasn't
// been found yet, or that another may have been joined to.
pub fn Page.run_despite_text(self) -> PageRun? {
  for row in @rows {
    if wording.run_starting_at(row.text, @number) is some(run) { return run }
  }

  none
}

// The last of the pages that it stands for, which is usually just itself.
pub fn Page.last_number(self) -> PageNumber { @number.through(@named_run) }

// The run in the notice that's these rows' only text, apart from those that are set aside.
fn run_named_by(all_rows: [Row], set_aside: [Size?]) -> PageRun? {
  var run: PageRun? = none
  for at, row in all_rows {
    if row.is_blank() or set_aside.has(at) { continue }
    if run is not none { return none }
    run = try wording.omitted_run(row.text)
  }

  run
}

pub data Book {
  pages: List<Page>,
  style: Style,
  is_edge_a_guess: Bool,
  has_form_feeds: Bool,
  far_title: Title?,
}

// A row with text in it, and how many blank rows are above it. At the top of a page, nobody knows.
pub data TextRow {
  line_number: Int,
  indent: Int,
  text: Text,
  gap: Size?,
  is_in_brackets: Bool = false,  // it starts within some that open and close in its block
}

pub fn TextRow.reads_as_heading(self) -> Bool { not @is_in_brackets and wording.is_heading(@text) }

// The text of each row that has any, but for those that show the page's number and its titles.
pub spec fn Page.texts(self) -> [Str] {
  range_list(0, @rows.size).filter(at => @has_text_at(at)).map(at => @rows[at].text[..])
}

// Whether the rows that are set aside are one that reads as this number, and at most one beside it.
spec fn are_number_rows(
  all_rows: [Row],
  number_row: Size?,
  title_row: Size?,
  number: PageNumber?,
) -> Bool {
  at = number_row else return title_row is none
  at < all_rows.size
    and number is some(shown)
    and folios.shows(all_rows[at], shown)
    and (if title_row is some(title) { edges.is_beside(all_rows, title, at) } else { true })
}

pub spec fn Page.sets_aside_only_its_number(self) -> Bool {
  are_number_rows(@rows, @number_row, @title_row, @number)
}

// Whether any row that's set aside at the other edge has this title's words.
pub spec fn Page.sets_aside_only(self, title: Title?) -> Bool {
  at = @far_title_row else return true
  at < @rows.size
    and title is some(known)
    and titles.words_of(@rows[at].text) == titles.words_of(known.text)
}

// The row that shows its number, with any label taken off.
pub fn Page.unlabeled_row(self) -> Row? { folios.unlabeled(@rows[try @number_row]) }

// How its number's row was read.
pub fn Page.folio(self) -> Folio? {
  folios.all_in(try @unlabeled_row()).first_where(folio => folio.number == @number)
}

fn Page.sets_aside(self, at: Size) -> Bool {
  @number_row == at or @title_row == at or @far_title_row == at
}

pub fn Page.body(self) -> List<TextRow> {
  claim result.map(row => row.text[..]) == @texts()

  var body = List<TextRow>(), previous: Size? = none
  for at, row in @rows {
    if row.is_blank() or @sets_aside(at) { continue }
    gap: Size? = if previous is some(above) { at - above - 1 } else { none }
    body.push(TextRow { line_number: row.line_number, indent: row.indent, text: row.text, gap })
    previous = at
  }

  body
}

spec fn Page.has_text_at(self, at: Int) -> Bool {
  0 <= at < @rows.size
    and @rows[at].text.size > 0
    and not (@number_row is some(row) and row == at)
    and not (@title_row is some(row) and row == at)
    and not (@far_title_row is some(row) and row == at)
}

// Its rows as typed, from the first with text to the last. A notice is text, but not the number or
// a running title.
pub fn Page.length(self) -> Int {
  claim every last in 0..@rows.size {
    every first in 0..=last {
      if @has_text_at(first) and @has_text_at(last) { result >= last - first + 1 }
    }
  }

  claim result == 0
    or any first in 0..@rows.size { @has_text_at(first) and @has_text_at(first + result - 1) }

  var top: Size? = none, length = 0
  for at, row in @rows {
    invariant if top is some(start) {
      @has_text_at(start)
        and @has_text_at(start + length - 1)
        and start + length <= at
        and length > 0
    } else {
      length == 0
    }

    if row.is_blank() or @sets_aside(at) { continue }
    first = top else at
    top = first
    length = at - first + 1
  }

  length
}

// A page whose number may have to be worked out from its neighbors'.
data Leaf {
  rows: List<Row> = [],
  shown: PageNumber? = none,
  number_row: Size? = none,
  title_row: Size? = none,
}

spec fn Leaf.sets_aside_only_its_number(self) -> Bool {
  are_number_rows(@rows, @number_row, @title_row, @shown)
}

// The row on which it has this title.
fn Leaf.row_of(self, far_title: Title?) -> Size? {
  title = try far_title
  at = try titles.outer_row(@rows, title.edge, [@number_row, @title_row])
  if titles.words_of(@rows[at].text) == titles.words_of(title.text) { at } else { none }
}

// The segment's rows from `start` up to `end`, which have this number among them.
fn Leaf.new(segment: [Row], start: Size, end: Size, candidate: Candidate) -> Leaf {
  require start <= candidate.place.top() and candidate.place.bottom() < end <= segment.size
  proved require candidate.is_on(segment)
  claim result.sets_aside_only_its_number() and result.rows == segment[start..end]

  title_row: Size? = if candidate.place.title_row is some(row) { row - start } else { none }
  Leaf {
    rows: segment[start..end],
    shown: candidate.folio.number,
    number_row: candidate.place.row - start,
    title_row,
  }
}

fn leaves_between_numbers(segment: [Row], numbers: [Candidate], edge: Edge) -> List<Leaf> {
  proved require every candidate in numbers { candidate.is_on(segment) }
  claim every leaf in result { leaf.sets_aside_only_its_number() }
  claim result.flat_map(leaf => rows.texts(leaf.rows)) == rows.texts(segment)

  var done: Size = if edge is :head { numbers.first()?.place.top() else 0 } else { 0 }
  var leaves: List<Leaf> = [Leaf { rows: segment[..done] }]
  for at, candidate in numbers {
    invariant every each in leaves { each.sets_aside_only_its_number() }
    invariant done <= segment.size
    invariant leaves.flat_map(each => rows.texts(each.rows)) == rows.texts(segment[..done])

    end = if edge is :head {
      numbers.get(at + 1)?.place.top() else segment.size
    } else {
      candidate.place.bottom() + 1
    }

    leaves.push(Leaf(segment, done, end, candidate))
    done = end
  }

  leaves.push(Leaf { rows: segment[done..] })
  proof filter_flat_map(leaves, each => rows.has_text(each.rows), each => rows.texts(each.rows))
  leaves.retain(each => rows.has_text(each.rows))
  leaves
}

// Pages end at form feeds, and at any numbers between them.
fn leaves_of(take segments: List<List<Row>>, numbers: Numbering) -> List<Leaf> {
  proved require every candidate in numbers.found { candidate.is_in(segments) }
  claim every leaf in result { leaf.sets_aside_only_its_number() }
  claim result.flat_map(leaf => rows.texts(leaf.rows))
    == segments.flat_map(segment => rows.texts(segment))

  edge = numbers.style.edge
  if segments is [only] { return leaves_between_numbers(only, numbers.found, edge) }

  by_segment = numbers.found.group_by(candidate => candidate.segment)
  var leaves = List<Leaf>()
  for at, segment in segments {
    own = by_segment.get(at) else {
      leaves.push(Leaf { rows: segment })
      continue
    }

    if own is [candidate] and candidate.is_at(edge, segments) {
      leaves.push(Leaf(segment, 0, segment.size, candidate))
    } else {
      leaves.append(leaves_between_numbers(segment, own, edge))
    }
  }

  leaves
}

// Makes pages of leaves. It sets aside any title at the other edge first, since without that a page
// may be a run's sheet, from whose last number the next pages are counted.
fn numbered(take leaves: List<Leaf>, far_title: Title?) -> List<Page> {
  proved require every leaf in leaves { leaf.sets_aside_only_its_number() }
  claim every page in result {
    page.sets_aside_only_its_number() and page.sets_aside_only(far_title)
  }

  claim result.flat_map(page => rows.texts(page.rows))
    == leaves.flat_map(leaf => rows.texts(leaf.rows))

  far_rows = leaves.map(leaf => leaf.row_of(far_title))
  named_runs = List.filled_by(leaves.size, at => {
    run_named_by(leaves[at].rows, [leaves[at].number_row, leaves[at].title_row, far_rows[at]])
  })

  numbers = page_number.fill_in(leaves.map(leaf => leaf.shown), named_runs)
  var pages = List<Page>()
  for at, leaf in take leaves {
    pages.push(Page {
      number: numbers[at],
      number_row: leaf.number_row,
      title_row: leaf.title_row,
      rows: leaf.rows,
      named_run: named_runs[at],
      far_title_row: far_rows[at],
    })
  }

  pages
}

// The leaves that these pages were made of.
fn unnumbered(take book: List<Page>) -> List<Leaf> {
  proved require every page in book { page.sets_aside_only_its_number() }
  claim every leaf in result { leaf.sets_aside_only_its_number() }
  claim result.flat_map(leaf => rows.texts(leaf.rows))
    == book.flat_map(page => rows.texts(page.rows))

  var leaves = List<Leaf>()
  for page in take book {
    leaves.push(Leaf {
      shown: if page.number_row is none { none } else { page.number },
      number_row: page.number_row,
      title_row: page.title_row,
      rows: page.rows,
    })
  }

  leaves
}

// A title at the other edge from the number needs form feeds and numbers. A script that lacks them
// gets both once new pages are filed in it, so it's revised as it will then be read.
pub type Reading = as_typed | as_filed

pub fn split(text: Str, reading: Reading = :as_typed) -> Book {
  claim every page in result.pages { page.sets_aside_only_its_number() }
  claim every page in result.pages { page.sets_aside_only(result.far_title) }
  claim result.pages.flat_map(page => rows.texts(page.rows)) == rows.texts_in_file(text)

  segments = rows.segments(text)
  numbers = numbering.learn(segments)
  (has_form_feeds, far_edge) = (segments.size > 1, numbers.style.edge.opposite())
  var pages = numbered(leaves_of(segments, numbers), none)

  // It takes numbered pages to find a title, since a run's sheet counts for many.
  may_have_title = reading is :as_filed or (has_form_feeds and not numbers.found.is_empty())
  far_title: Title? = if may_have_title { titles.find(pages, far_edge) } else { none }
  if far_title is not none { pages = numbered(unnumbered(pages), far_title) }
  Book {
    pages,
    style: numbers.style,
    is_edge_a_guess: numbers.is_edge_a_guess,
    has_form_feeds,
    far_title,
  }
}

// Reads one replacement for a page of this book. It's none if that shows no number.
pub fn replacement(segment: [Row], book: Book) -> Page? {
  (place, folio) = try book.style.number_on(segment)
  leaf = Leaf {
    rows: segment,
    shown: folio.number,
    number_row: place.row,
    title_row: place.title_row,
  }

  var pages = numbered([leaf], book.far_title)
  pages.pop()
}

pub data Unnumbered {}

// Reads replacements for this book's pages. Their numbers needn't run on.
pub fn split_replacements(text: Str, book: Book) -> List<Page> {
  var pages = List<Page>()
  for segment in seams.parted(rows.segments(text), book) {
    pages.push(replacement(segment, book) else fail Unnumbered {})
  }

  pages
}

// The pages as they were written, with a form feed between each and the next.
pub fn join(pages: [Page]) -> Text {
  pages.map(page => page.rows.map(row => "{row.source}\n").join("")).join(rows.form_feed)
}
