// Makes the replacement pages that bring an old script up to a new draft.
import ./filing
import ./misreadings { Misreading }
import ./page_number { PageNumber, PageRun }
import ./pages { Page }
import ./plan { AddedNotices, Planner, PlannedPage }
import ./rows
import ./script { Script }
import ./seams
import ./typeset { PageLength, Printed, Typesetter }

// This page wouldn't read as the draft does, once the new ones were put in.
pub data Unfaithful { page: PageNumber }

// An unchanged page that's printed again, and the page that would be misread if it weren't.
pub data Reprint { page: PageNumber, misread: PageNumber }

// The pages are parted by form feeds.
pub data Revision { text: Text, reprints: List<Reprint> = [] }

// The margin that an old page starts with. A blank page takes that of the next page with text.
fn margin_of(original: Script, page: Size) -> Int {
  first = original.rows.partition_point(row => row.placed.page < page)
  original.rows[min(first, original.rows.size - 1)].placed.margin
}

// A page with hardly any names is read by the margin of the page before. So it's safest with that
// margin, unless the page after it is one of the same sort that depends on its old margin.
type SparsePage = follows_previous | keeps_margin

fn usual_margins(planner: Planner, planned: [PlannedPage], sparse: SparsePage) -> List<Int> {
  original = planner.original()
  var margins = List<Int>(), margin = 0
  for at, page in planned {
    is_overflow = page.number != original.book.pages[page.parent].number
    old_lines_above = planner.old_breaks[if is_overflow { page.parent + 1 } else { page.parent }]
    above = original.lines[..old_lines_above].last()?.page else 0
    if at == 0 or planned[at - 1].parent < above { margin = margin_of(original, above) }

    lines = planner.after.lines[page.span.start..page.span.end]
    if sparse is :keeps_margin or lines.count(line => line.content.kind is :cue) >= 2 {
      margin = margin_of(original, page.parent)
    }

    margins.push(margin)
  }

  margins
}

// The choices in setting a draft that can change how it's read.
data Setting {
  added_notices: AddedNotices = :if_room,
  sparse: SparsePage = :follows_previous,
  shifts: Map<PageNumber, Int> = Map(),  // how far a page is moved from its usual margin
  apart: Set<PageNumber> = Set(),  // the pages whose directions keep out of the names' column
  closed_up: Text? = none,  // a line that no blank row may set off, where a title would stand
  reprints: Set<Size> = Set(),
}

// Adding a notice, or leaving it off, can change how a later page is read.
fn Setting.with_each_rule(self) -> List<Setting> {
  AddedNotices.all.flat_map(added_notices => {
    SparsePage.all.map(sparse => Setting { ..self, added_notices, sparse })
  })
}

// Each try reads the whole script again, so there are few, and the smallest come first.
const shifts = [2, -2, 4, -4, 6, -6, 8, -8, 12, -12, 16, 24]

fn Setting.with_each_shift(self, page: PageNumber) -> List<Setting> {
  shifts.map(shift => {
    var moved = copy self
    moved.shifts.get_or_insert(page, 0) += shift
    moved
  })
}

fn Setting.with_directions_apart(self, page: PageNumber) -> Setting {
  Setting { ..self, apart: @apart.union(Set.of([page])) }
}

fn Setting.with_reprints(self, parents: [Size]) -> Setting {
  Setting { ..self, reprints: @reprints.union(Set.of(parents)) }
}

// A planned page's rows, with whatever this setting changes among them.
fn Setting.rows_of(self, page: PlannedPage, setter: Typesetter) -> List<Printed> {
  printed = if @apart.has(page.number) { setter.set_apart(page.rows) } else { copy page.rows }
  if @closed_up is some(line) { setter.closed_up(printed, line) } else { printed }
}

// Whether no page of this text, between one form feed and the next, is longer than the limit.
spec fn all_within(text: [u8], length: Int, original: Script) -> Bool {
  every page in text.parts('\u{c}') { typeset.is_within(page, length, original) }
}

// The planned pages, and their text, which has one sheet for each run of cut pages.
data Packet { planned: List<PlannedPage>, text: Text }

// Sets one draft's pages, in as many ways as it takes.
data Press { planner: Planner, draft: read Script, length: PageLength }

// Writes one page, moved to the right until no line of it stands as a page's number does.
fn Press.page(self, number: PageNumber, printed: [Printed], margin: Int) -> Text {
  claim typeset.is_within(result, @length, @planner.original()) and not result.has('\u{c}')

  var moved = margin
  loop {
    page = @planner.after.page(number, printed, moved, @length)
    if seams.is_one_page(page, @planner.original().book) { return page }
    moved += 2
  }
}

fn Press.packet(edit self, setting: Setting) -> Packet {
  claim all_within(result.text, @length, @planner.original()) and @length == old @length

  @planner.added_notices = setting.added_notices
  @planner.reprints = setting.reprints
  planned = @planner.pages(@length)
  margins = usual_margins(@planner, planned, setting.sparse)
  var text = "", at = 0
  while planned.get(at) is some(page) {
    invariant all_within(text, @length, @planner.original()) and (at > 0 or text == "")

    size = @planner.run_size(planned[at..])
    printed = if size > 1 {
      @planner.after.print_run(PageRun { first: page.number, last: planned[at + size - 1].number })
    } else {
      setting.rows_of(page, @planner.after)
    }

    margin = margins[at] + (setting.shifts.get(page.number) else 0)
    written = @page(page.number, printed, margin)
    if at > 0 { text.add(rows.form_feed) }
    text.add(written)
    at += size
  }

  Packet { planned, text }
}

fn Press.misreading(self, packet: Packet) -> Misreading? {
  misreadings.first(@planner.original(), packet.text, @draft)
}

// The unchanged pages that may be to blame: the misread one, a few before it, and the next.
fn Press.suspects(self, packet: Packet, misread: PageNumber) -> List<Size> {
  book = @planner.original().book.pages
  parent = book.find_last_where(
    page => page.number.shares_stem(misread) and not misread.is_before(page.number)
  ) else panic("each page is an old one, or overflows from one")
  printed = Set.of(packet.planned.map(page => page.number))
  var kept = List<Size>()
  for at, page in book {
    if not printed.has(page.number) and page.run() is none { kept.push(at) }
  }

  after = kept.partition_point(page => page <= parent)
  kept[..after].last_items(3).reversed() + kept[after..].first_items(1)
}

// Moves one of the last two new pages up to this line of the draft, or only its directions.
fn moves(setting: Setting, packet: Packet, line: Size) -> List<Setting> {
  above = packet.planned.filter(page => not page.span.is_empty() and page.span.start <= line)
  movable = above.last_items(2).map(page => page.number).reversed()
  movable.map(page => setting.with_directions_apart(page))
    + movable.flat_map(page => setting.with_each_shift(page))
}

// Prints one of the suspects again, as it is or moved, or else all of them.
fn reprintings(setting: Setting, suspects: [Size], book: [Page]) -> List<Setting> {
  suspects.map(page => setting.with_reprints([page]))
    + suspects.flat_map(page => setting.with_reprints([page]).with_each_shift(book[page].number))
    + [setting.with_reprints(suspects)]
}

// What might get past a misreading. Printing a page again comes last, since it costs paper.
fn Press.remedies(self, setting: Setting, packet: Packet, misread: Misreading) -> List<Setting> {
  (suspects, book) = (@suspects(packet, misread.page), @planner.original().book.pages)
  match misread.cause {
    :position => moves(setting, packet, misread.line)
      + setting.with_each_rule()
      + reprintings(setting, suspects, book)
    :joined_speeches => setting.with_each_rule() + reprintings(setting, suspects, book)
    :false_title(line) => {
      closed = Setting { ..setting, closed_up: line }
      [closed] + suspects.map(page => closed.with_reprints([page]))
    }
  }
}

// The first remedy that gets any further is the least, but it can lead to a dead end.
type Pick = first | furthest

// Mends one misreading after another, from the top of the script down.
fn Press.mended(edit self, pick: Pick) -> Setting {
  claim @length == old @length

  var setting = Setting {}
  loop {
    packet = @packet(setting)
    misread = @misreading(packet) else return setting
    var reached = misread.line
    for remedy in @remedies(setting, packet, misread) {
      tried = @packet(remedy)
      if tried.text == packet.text { continue }
      next = @misreading(tried) else return remedy
      if next.line <= reached { continue }
      reached = next.line
      setting = remedy
      if pick is :first { break }
    }

    if reached == misread.line { fail Unfaithful { page: misread.page } }
  }
}

// Takes back each reprint that a later remedy has made needless, and says why the rest are needed.
fn Press.justify(edit self, edit setting: Setting) -> List<Reprint> {
  claim @length == old @length

  var needed = List<Reprint>(), parents = setting.reprints.keys().sorted()
  while parents.get(needed.size) is some(parent) {
    var without = copy setting
    without.reprints.retain(page => page != parent)
    packet = @packet(without)
    if @misreading(packet) is some(misread) {
      page = @planner.original().book.pages[parent].number
      needed.push(Reprint { page, misread: misread.page })
    } else {
      setting = without
      _ = parents.remove(needed.size)
      needed.clear()
    }
  }

  needed
}

// With no `length`, the pages are as long as the fullest old page.
pub fn replacement_pages(original: Script, draft: Script, length: PageLength?) -> Revision {
  // Putting the pages in gives exactly the draft's text, and loses no page number.
  claim if succeeds { filing.is_faithful(original, result.text, draft) }

  // No page of the text that's printed is longer than `length`, or else the fullest old page.
  claim if succeeds {
    all_within(result.text, length else typeset.usual_length(original), original)
  }

  limit = length else typeset.usual_length(original)
  var press = Press { planner: Planner(original, draft), draft, length: limit }
  for setting in Setting {}.with_each_rule() {
    text = press.packet(setting).text
    if filing.is_faithful(original, text, draft) { return Revision { text } }
  }

  // No one rule suits all of these pages, so those that are misread are dealt with one by one.
  var setting = press.mended(:first) catch _ { press.mended(:furthest) }
  reprints = press.justify(edit setting)
  text = press.packet(setting).text
  if not filing.is_faithful(original, text, draft) { panic("no misreading was left") }
  Revision { text, reprints }
}
