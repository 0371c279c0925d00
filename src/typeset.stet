// Cuts a galley into pages, and writes them with their numbers and continuation notices.
import ./galley { SetLine }
import ./page_number { PageNumber, PageRun }
import ./script { Script }
import ./wording

// Rows to a page, with its notices but not its number. Fewer couldn't hold a name, a line and the
// notices.
pub type PageLength = Int where it >= 5

// Whether this is the length of the script's fullest page, or 5 if that's more.
pub spec fn is_fullest(length: Int, play: Script) -> Bool {
  (every page in play.book.pages { page.length() <= length })
    and (length == 5 or any page in play.book.pages { page.length() == length })
}

pub fn usual_length(play: Script) -> PageLength {
  claim is_fullest(result, play)

  var length: PageLength = 5
  for page in play.book.pages { length = max(length, page.length()) }
  length
}

// The galley's lines from `start`, up to but not including `end`.
pub data Span { start: Size, end: Size } where start <= end

pub fn Span.is_empty(self) -> Bool { @start == @end }

pub data Typesetter { lines: List<SetLine>, target: read Script }

pub fn Typesetter.new(draft: Script, target: Script) -> Typesetter {
  Typesetter { lines: galley.set(draft, target), target }
}

// Whether a page that ends above this line interrupts a speech.
pub fn Typesetter.runs_on(self, at: Size) -> Bool { @lines.get(at) is some(line) and line.runs_on }

// Whether a page that ends above this line leaves a name or a heading at its foot.
pub fn Typesetter.strands(self, at: Size) -> Bool {
  0 < at < @lines.size and @lines[at - 1].needs_next
}

// A row of text, and the blank rows above it.
pub data Printed { gap: Size, offset: Int, text: Text, is_direction: Bool = false }

fn Typesetter.in_name_column(self, gap: Size, text: Str) -> Printed {
  Printed { gap, offset: @target.levels.names.start_of(text), text }
}

// The ends of a page that go without a notice, even in the middle of a speech.
pub data Bare { head: Bool = false, foot: Bool = false }

fn Typesetter.print_line(self, at: Size, is_first: Bool, bare: Bare = Bare {}) -> List<Printed> {
  line = @lines[at]
  gap = if is_first { 0 } else { line.gap }
  own = Printed {
    gap,
    offset: line.offset,
    text: line.content.text,
    is_direction: line.content.kind is :direction,
  }

  needs_cue = line.restates_cue or (is_first and line.runs_on)
  if not needs_cue or (is_first and bare.head) { return [own] }

  cue = @in_name_column(gap, "{line.cue} {wording.continued_suffix}")
  [cue, Printed { ..own, gap: line.gap_below_cue }]
}

pub fn Typesetter.print(self, span: Span, bare: Bare = Bare {}) -> List<Printed> {
  if span.is_empty() { return [@in_name_column(0, wording.omitted_notice)] }

  var rows = List<Printed>()
  for at in span.start..span.end { rows.append(@print_line(at, at == span.start, bare)) }
  if @runs_on(span.end) and not bare.foot { rows.push(@in_name_column(0, wording.more_notice)) }
  rows
}

pub fn Typesetter.print_run(self, run: PageRun) -> List<Printed> {
  [@in_name_column(0, wording.run_notice(run))]
}

// The same rows, with their directions moved out of the names' column.
pub fn Typesetter.set_apart(self, rows: [Printed]) -> List<Printed> {
  shared =
    rows.filter(row => row.is_direction and galley.stands_as_name(row.text, row.offset, @target))

  // A long name that's centered reaches far to the left.
  var spare = galley.spare_offset(@target.levels.names)
  while spare > 2 and shared.any(row => galley.stands_as_name(row.text, spare, @target)) {
    spare -= 1
  }

  rows.map(row => {
    moves = row.is_direction and shared.any(other => other.offset == row.offset)
    Printed { ..row, offset: if moves { spare } else { row.offset } }
  })
}

// The same rows, with no blank ones to set this line off as a title at the edge opposite the
// number.
pub fn Typesetter.closed_up(self, take rows: List<Printed>, line: Str) -> List<Printed> {
  is_at_foot = @target.book.style.edge is :head
  if rows.size < 2 or rows[if is_at_foot { rows.size - 1 } else { 0 }].text != line { return rows }
  rows[if is_at_foot { rows.size - 1 } else { 1 }].gap = 0

  // That blank row may have been what told a direction from a name.
  @set_apart(rows)
}

pub fn height_of(rows: [Printed]) -> Int { rows.sum(row => row.gap + 1) }

// These lines as one page, with the first choice of bare ends that lets them fit.
pub fn Typesetter.fit(self, span: Span, choices: [Bare], length: PageLength) -> List<Printed>? {
  claim if span.is_empty() and not choices.is_empty() { result is not none }
  claim if result is some(rows) { height_of(rows) <= length }

  for bare in choices {
    rows = @print(span, bare)
    if height_of(rows) <= length { return rows }
  }

  none
}

// Where the first page of these lines ends. It strands a name only if nothing else would fit.
fn Typesetter.first_break(self, span: Span, length: PageLength) -> Size {
  require not span.is_empty()
  claim span.start < result <= span.end

  var used = 0, last_fit: Size = span.start + 1, last_good: Size? = none
  for at in span.start..span.end {
    used += height_of(@print_line(at, at == span.start))
    if used + (if @runs_on(at + 1) { 1 } else { 0 }) > length { break }
    last_fit = at + 1
    if last_fit == span.end or not @strands(last_fit) { last_good = last_fit }
  }

  last_good else last_fit
}

// Shares lines among as few pages as will hold them.
pub fn Typesetter.paginate(self, span: Span, length: PageLength) -> List<(Span, List<Printed>)> {
  claim every page in result { height_of(page.1) <= length }
  claim result.is_empty() == span.is_empty()
  claim span.is_empty()
    or (result[0].0.start == span.start and result[result.size - 1].0.end == span.end)
  claim every at in 1..result.size { result[at].0.start == result[at - 1].0.end }

  var pages = List<(Span, List<Printed>)>(), start = span.start
  while start < span.end {
    end = @first_break(Span { start, end: span.end }, length)
    var rows = @print(Span { start, end })

    // Only a page with one line can be too long, when there are many blank rows under its name.
    excess = height_of(rows) - length
    if excess > 0 { rows[1].gap -= excess }
    pages.push((Span { start, end }, rows))
    start = end
  }

  pages
}

pub spec fn row_count(text: [u8]) -> Int { text.count(byte => byte == '\n') }

// A printed page has two rows that don't count: its number, and a blank one beside that. It has two
// more if the script has a running title at the other edge.
pub spec fn is_within(page: [u8], length: Int, target: Script) -> Bool {
  row_count(page) <= length + (if target.book.far_title is none { 2 } else { 4 })
}

fn blank_rows(count: Size) -> Text {
  claim result.size == count and every byte in result.bytes { byte == '\n' }
  claim row_count(result) == count and not result.has('\u{c}')

  "\n".repeat(count)
}

fn one_row(indent: Int, text: Str) -> Text {
  require not text.has('\n') and not text.has('\u{c}')
  claim if indent == 0 { result == text + "\n" }
  claim row_count(result) == 1 and not result.has('\u{c}')

  "{" ".repeat(indent)}{text}\n"
}

fn written(rows: [Printed], margin: Int) -> Text {
  claim rows.is_empty() or result.ends_with("\n")
  claim row_count(result) == rows.sum(row => row.gap + 1) and not result.has('\u{c}')

  var left = margin, body = ""
  for row in rows { left = max(left, -row.offset) }
  for row in rows {
    body.add(blank_rows(row.gap))
    body.add(one_row(left + row.offset, row.text))
  }

  body
}

// Writes one page. A number at the foot goes below `length` rows, in line with the other pages'.
// It repeats a title at the other edge, which would be text once too few pages had it.
pub fn Typesetter.page(
  self,
  number: PageNumber,
  rows: [Printed],
  margin: Int,
  length: PageLength,
) -> Text {
  require height_of(rows) <= length
  claim is_within(result, length, @target) and not result.has('\u{c}')
  claim match @target.book.style.edge {
    :head => result.starts_with(@target.book.style.row(number) + "\n\n")
    :foot => result.ends_with("\n\n" + @target.book.style.row(number) + "\n")
  }

  style = @target.book.style
  var body = written(rows, margin)
  if @target.book.far_title is some(title) {
    title_row = one_row(title.indent, title.text)
    body = match style.edge {
      :head => body + blank_rows(1) + title_row
      :foot => title_row + blank_rows(1) + body
    }
  }

  number_row = one_row(0, style.row(number))
  match style.edge {
    :head => number_row + blank_rows(1) + body
    :foot => body + blank_rows(length - height_of(rows) + 1) + number_row
  }
}
