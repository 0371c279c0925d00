// Makes the replacement pages that bring an old script up to a new draft.
import ./collate
import ./page_number
import ./pages { Page }
import ./plan { AddedNotices, Planner, Sheet }
import ./rows
import ./script { Script }
import ./typeset { PageLength, Typesetter }

// The pages wouldn't read as the draft does, once they were put in.
pub data Unfaithful {}

fn is_in_order(book: [Page]) -> Bool {
  claim result == collate.in_order(book)

  page_number.first_out_of_order(book.map(page => page.number)) is none
}

// Does what the cast will do: puts the printed pages into the old script, and reads that. It's none
// unless each page is then read as having the number that it was filed under.
fn collated(original: Script, packet: Str) -> Script? {
  replacements = try pages.split_replacements(packet, original.book.style)
  if not (is_in_order(original.book.pages) and is_in_order(replacements)) { return none }

  book = collate.insert(original.book.pages, replacements) catch _ { return none }
  revised = try script.parse(pages.join(book))
  if revised.book.pages.map(page => page.number) != book.map(page => page.number) { return none }
  revised
}

fn is_faithful(original: Script, packet: Str, draft: Script) -> Bool {
  revised = collated(original, packet) else return false
  numbers = Set.of(revised.book.pages.map(page => page.number))
  revised.text() == draft.text() and original.book.pages.all(page => numbers.has(page.number))
}

// The margin that an old page starts with. A blank page takes that of the next page with text.
fn margin_of(original: Script, page: Size) -> Int {
  first = original.rows.partition_point(row => row.placed.page < page)
  original.rows[min(first, original.rows.size - 1)].placed.margin
}

// A page with hardly any names is read by the margin of the page before. So it's safest with that
// margin, unless the page after it is one of the same sort that depends on its old margin.
type SparsePage = follows_previous | keeps_margin

fn usual_margins(planner: Planner, sheets: [Sheet], sparse: SparsePage) -> List<Int> {
  original = planner.before.target
  var margins = List<Int>(), margin = 0
  for at, sheet in sheets {
    is_overflow = sheet.number != original.book.pages[sheet.parent].number
    old_lines_above = planner.old_breaks[if is_overflow { sheet.parent + 1 } else { sheet.parent }]
    above = original.lines[..old_lines_above].last()?.page else 0
    if at == 0 or sheets[at - 1].parent < above { margin = margin_of(original, above) }

    lines = planner.after.lines[sheet.span.start..sheet.span.end]
    if sparse is :keeps_margin or lines.count(line => line.content.kind is :cue) >= 2 {
      margin = margin_of(original, sheet.parent)
    }

    margins.push(margin)
  }

  margins
}

// The planned pages, with a margin for each.
data Packet { setter: read Typesetter, sheets: List<Sheet>, margins: List<Int>, length: PageLength }

fn Packet.new(planner: Planner, length: PageLength, sparse: SparsePage) -> Packet {
  claim result.length == length

  sheets = planner.sheets(length)
  Packet { setter: planner.after, margins: usual_margins(planner, sheets, sparse), sheets, length }
}

// Whether no page of this text, between one form feed and the next, is longer than the limit.
spec fn all_within(text: [u8], length: Int) -> Bool {
  every page in text.parts('\u{c}') { typeset.is_within(page, length) }
}

fn Packet.text(self) -> Text {
  claim all_within(result, @length)

  var text = ""
  for at, sheet in @sheets {
    invariant all_within(text, @length) and (at > 0 or text == "")

    page = @setter.page(sheet.number, sheet.rows, @margins[at], @length)
    if at > 0 { text.add(rows.form_feed) }
    text.add(page)
  }

  text
}

// How many of the draft's lines would be read rightly, before the first that wouldn't.
fn Packet.lines_read_rightly(self, draft: Script) -> Size {
  revised = collated(@setter.target, @text()) else return 0
  for at, line in draft.lines {
    if revised.lines.get(at)?.content != line.content { return at }
  }

  draft.lines.size
}

// Each try reads the whole script again, so there are few, and the smallest come first.
const shifts = [2, -2, 4, -4, 6, -6, 8, -8, 12, -12, 16, 24]

// Moves the page that has this line, or one just before it, so that the line is read rightly.
// Returns the next line that isn't, or none if no move helps.
fn Packet.mend(edit self, misread: Size, draft: Script) -> Size? {
  claim @length == old @length

  var suspects = List<Size>()
  for at, sheet in @sheets {
    if not sheet.span.is_empty() and sheet.span.start <= misread { suspects.push(at) }
  }

  for at in reverse suspects.last_items(2) {
    usual = @margins[at]
    for shift in shifts {
      @margins[at] = usual + shift
      next = @lines_read_rightly(draft)
      if next > misread { return next }
    }

    @margins[at] = usual
  }

  none
}

// The pages are parted by form feeds. With no `length`, they're as long as the fullest old page.
pub fn replacement_pages(original: Script, draft: Script, length: PageLength?) -> Text {
  // Putting the pages in gives exactly the draft's text, and loses no page number.
  claim if succeeds { is_faithful(original, result, draft) }

  // No page of the text that's printed is longer than `length`, or else the fullest old page.
  claim if succeeds {
    all_within(result, length else typeset.usual_length(original))
  }

  var planner = Planner(original, draft)
  limit = length else typeset.usual_length(original)

  // Adding a notice, or leaving it off, can change how a later page is read.
  for added_notices in AddedNotices.all {
    planner.added_notices = added_notices
    for sparse in SparsePage.all {
      text = Packet(planner, limit, sparse).text()
      if is_faithful(original, text, draft) { return text }
    }
  }

  // No one rule for margins suits all of these pages, so those that are misread move one by one.
  planner.added_notices = :if_room
  var packet = Packet(planner, limit, :follows_previous)
  var misread = packet.lines_read_rightly(draft)
  while misread < draft.lines.size {
    misread = packet.mend(misread, draft) else fail Unfaithful {}
  }

  text = packet.text()
  if not is_faithful(original, text, draft) { fail Unfaithful {} }
  text
}
