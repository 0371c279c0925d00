// Writes a draft's planned pages out, in whichever of several ways it's asked to.
import ./new_margins { SparsePage }
import ./page_number { PageNumber, PageRun }
import ./plan { AddedNotices, PlannedPage, Planner }
import ./rows
import ./script { Script }
import ./seams
import ./typeset { PageLength, Printed, Typesetter }

// The choices in setting a draft that can change how it's read.
pub data Setting {
  added_notices: AddedNotices = :if_room,
  sparse: SparsePage = :follows_previous,
  shifts: Map<PageNumber, Int> = Map(),  // how far a page is moved from its usual margin
  apart: Set<PageNumber> = Set(),  // the pages whose directions keep out of the names' column
  closed_up: Text? = none,  // a line that no blank row may set off, where a title would stand
  reprints: Set<Size> = Set(),
}

// Adding a notice, or leaving it off, can change how a later page is read.
pub fn Setting.with_each_rule(self) -> List<Setting> {
  AddedNotices.all.flat_map(added_notices => {
    SparsePage.all.map(sparse => Setting { ..self, added_notices, sparse })
  })
}

// Each try reads the whole script again, so there are few, and the smallest come first.
const shifts = [2, -2, 4, -4, 6, -6, 8, -8, 12, -12, 16, 24]

pub fn Setting.with_each_shift(self, page: PageNumber) -> List<Setting> {
  shifts.map(shift => {
    var moved = copy self
    moved.shifts.get_or_insert(page, 0) += shift
    moved
  })
}

pub fn Setting.with_directions_apart(self, page: PageNumber) -> Setting {
  Setting { ..self, apart: @apart.union(Set.of([page])) }
}

pub fn Setting.with_reprints(self, parents: [Size]) -> Setting {
  Setting { ..self, reprints: @reprints.union(Set.of(parents)) }
}

// A planned page's rows, with whatever this setting changes among them.
fn Setting.rows_of(self, page: PlannedPage, setter: Typesetter) -> List<Printed> {
  printed = if @apart.has(page.number) { setter.set_apart(page.rows) } else { copy page.rows }
  if @closed_up is some(line) { setter.closed_up(printed, line) } else { printed }
}

// Whether no page of this text, between one form feed and the next, is longer than the limit.
pub spec fn all_within(text: [u8], length: Int, original: Script) -> Bool {
  every page in text.parts('\u{c}') { typeset.is_within(page, length, original) }
}

// The planned pages, and their text, which has one sheet for each run of cut pages.
pub data Packet { planned: List<PlannedPage>, text: Text }

// Sets one draft's pages, in as many ways as it takes.
pub data Press { planner: Planner, length: PageLength }

// Writes one page, moved to the right until no line of it stands as a page's number does.
fn Press.page(self, number: PageNumber, printed: [Printed], margin: Int) -> Text {
  claim typeset.is_within(result, @length, @planner.original()) and not result.has('\u{c}')

  // This ends because the lines move and the number doesn't. The script has numbers in only so many
  // columns, and speeches at only so many steps from their names, so in the end every line is too
  // far to the right to pass for a number, or for the name or the speech beside one.
  var moved = margin
  loop {
    page = @planner.after.page(number, printed, moved, @length)
    if seams.is_one_page(page, @planner.original().book) { return page }
    moved += 2
  }
}

pub fn Press.packet(edit self, setting: Setting) -> Packet {
  claim all_within(result.text, @length, @planner.original()) and @length == old @length

  @planner.added_notices = setting.added_notices
  @planner.reprints = setting.reprints
  planned = @planner.pages(@length)
  margins = new_margins.choose(@planner, planned, setting.sparse)
  var text = "", at = 0
  while planned.get(at) is some(page) {
    invariant all_within(text, @length, @planner.original()) and (at > 0 or text == "")

    size = @planner.run_size(planned[at..])
    printed = if size > 1 {
      @planner.after.print_run(PageRun { first: page.number, last: planned[at + size - 1].number })
    } else {
      setting.rows_of(page, @planner.after)
    }

    margin = margins[at] + (setting.shifts.get(page.number) else 0)
    written = @page(page.number, printed, margin)
    if at > 0 { text.add(rows.form_feed) }
    text.add(written)
    at += size
  }

  Packet { planned, text }
}
