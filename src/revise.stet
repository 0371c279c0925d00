// Makes the replacement pages that bring an old script up to a new draft.
import ./collate
import ./pages
import ./plan { AddedNotices, Planner }
import ./rows
import ./script { Script }
import ./typeset { PageLength }

// The pages wouldn't read as the draft does, once they were put in.
pub data Unfaithful {}

// Does what the cast will do: puts the printed pages into the old script, and reads that.
fn collated(original: Script, packet: Str) -> Script? {
  replacements = try pages.split_replacements(packet, original.book.style)
  book = collate.insert(original.book.pages, replacements) catch _ { return none }
  script.parse(pages.join(book))
}

fn is_faithful(original: Script, packet: Str, draft: Script) -> Bool {
  revised = collated(original, packet) else return false
  numbers = Set.of(revised.book.pages.map(page => page.number))
  revised.text() == draft.text() and original.book.pages.all(page => numbers.has(page.number))
}

// The margin that an old page starts with. A blank page takes that of the next page with text.
fn margin_of(original: Script, page: Size) -> Int {
  first = original.rows.partition_point(row => row.placed.page < page)
  original.rows[min(first, original.rows.size - 1)].placed.margin
}

// A page with hardly any names is read by the margin of the page before. So it's safest with that
// margin, unless the page after it is one of the same sort that depends on its old margin.
type SparsePage = follows_previous | keeps_margin

fn print_sheets(
  planner: Planner,
  original: Script,
  length: PageLength,
  sparse: SparsePage,
) -> Text {
  sheets = planner.sheets(length)
  var printed = List<Text>(), margin = 0
  for at, sheet in sheets {
    is_overflow = sheet.number != original.book.pages[sheet.parent].number
    old_lines_above = planner.old_breaks[if is_overflow { sheet.parent + 1 } else { sheet.parent }]
    above = original.lines[..old_lines_above].last()?.page else 0
    if at == 0 or sheets[at - 1].parent < above { margin = margin_of(original, above) }

    lines = planner.after.lines[sheet.span.start..sheet.span.end]
    if sparse is :keeps_margin or lines.count(line => line.content.kind is :cue) >= 2 {
      margin = margin_of(original, sheet.parent)
    }

    printed.push(planner.after.page(sheet.number, sheet.rows, margin, length))
  }

  printed.join(rows.form_feed)
}

// The pages are parted by form feeds. With no `length`, they're as long as the fullest old page.
pub fn replacement_pages(original: Script, draft: Script, length: PageLength?) -> Text {
  // Putting the pages in gives exactly the draft's text, and loses no page number.
  claim if succeeds { is_faithful(original, result, draft) }

  var planner = Planner(original, draft)
  limit = length else planner.usual_length()

  // Adding a notice, or leaving it off, can change how a later page is read.
  for added_notices in AddedNotices.all {
    planner.added_notices = added_notices
    for sparse in SparsePage.all {
      packet = print_sheets(planner, original, limit, sparse)
      if is_faithful(original, packet, draft) { return packet }
    }
  }

  fail Unfaithful {}
}
