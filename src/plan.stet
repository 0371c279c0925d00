// Decides which of a draft's lines each of the old pages gets, and which pages have to be printed.
import ./align
import ./galley { SetLine }
import ./page_number { PageNumber }
import ./script { Script }
import ./typeset { Bare, PageLength, Printed, Span, Typesetter }
import ./wording

// A page to print, in place of old page `parent` or as overflow from it.
pub data PlannedPage { number: PageNumber, parent: Size, span: Span, rows: List<Printed> }

// Whether a replacement gets notices where the old page broke a speech without them.
pub type AddedNotices = if_room | left_off | always

pub data Planner {
  before: Typesetter,      // has the old script's lines
  after: Typesetter,       // has the draft's
  old_breaks: List<Size>,  // each page's first line, and then the end
  estimates: List<Size>,   // where those breaks seem to fall in the draft
  says_more: Set<Size>,    // the old pages that have a (MORE)
  added_notices: AddedNotices = :if_room,
  reprints: Set<Size> = Set(),  // the old pages to print even if they haven't changed
}

pub fn Planner.new(original: Script, draft: Script) -> Planner {
  old_breaks: List<Size> =
    List.filled_by(original.book.pages.size + 1, page => original.first_line_of(page))

  Planner {
    before: Typesetter(original, original),
    after: Typesetter(draft, original),
    estimates: align.carry_over(old_breaks, original.text(), draft.text()),
    old_breaks,
    says_more: Set.of(original.rows.filter_map(row => if row.role is :notice(:more) {
      row.placed.page
    } else {
      none
    })),
  }
}

// The old script. Both its own lines and the draft's are set in its levels.
pub fn Planner.original(self) -> read Script { @after.target }

fn Planner.page_count(self) -> Size { @old_breaks.size - 1 }

// The sheet for a run gets no lines, since the run's other numbers would be lost with its notice.
fn Planner.takes_lines(self, page: Size) -> Bool { @original().book.pages[page].run() is none }

fn Planner.previous_taker(self, page: Size) -> Size? {
  for earlier in reverse 0..page {
    if @takes_lines(earlier) { return earlier }
  }

  none
}

fn Planner.old_span(self, page: Size) -> Span {
  Span { start: @old_breaks[page], end: @old_breaks[page + 1] }
}

// Where an old page began or ended in the middle of a speech, with no notice there.
fn Planner.bare_ends(self, page: Size) -> Bare {
  original = @original()
  span = @old_span(page)
  if span.is_empty() { return Bare {} }

  above = original.rows.get(original.lines[span.start].row - 1)
  below = original.rows.get(original.lines[span.end - 1].row + 1)
  Bare {
    head: above?.placed.page != page and goes_on(@before, span.start),
    foot: below?.placed.page != page and goes_on(@before, span.end),
  }
}

// If the draft answers an old page line for line, those lines with the spacing that it was typed
// in, so that they take no more rows than it did.
fn Planner.respaced(self, page: Size, share: Span) -> Typesetter? {
  original = @original()
  was = original.lines[@old_breaks[page]..@old_breaks[page + 1]]
  if was.size != share.end - share.start { return none }

  // The line after them says whether the page ends in the middle of a speech.
  var lines = copy @after.lines[share.start..].first_items(was.size + 1)
  for at, line in was {
    edit now = lines[at]
    if now.content.kind != line.content.kind { return none }

    // Where the gap isn't known, there was a notice, which has left a row free.
    now.gap = line.gap else min(now.gap, 1)
    now.restates_cue = line.restates_cue
    now.gap_below_cue = original.rows[line.row].placed.row.gap else now.gap_below_cue
  }

  Typesetter { lines, target: original }
}

// The page that replaces an old one with all of these lines, if they can be made to fit.
fn Planner.fit(self, page: Size, share: Span, length: PageLength) -> List<Printed>? {
  claim if share.is_empty() { result is not none }
  claim if result is some(rows) { typeset.height_of(rows) <= length }

  bare = @bare_ends(page)
  choices: List<Bare> = match @added_notices {
    :if_room => [Bare {}, bare]
    :left_off => [bare]
    :always => [Bare {}]
  }

  whole = Span { start: 0, end: share.end - share.start }
  @after.fit(share, choices, length) else (try @respaced(page, share)).fit(whole, choices, length)
}

// Whether a name that's repeated above the old line, if there is one, would do for the new line.
fn keeps_cue(was: SetLine, now: SetLine) -> Bool {
  shown = was.repeated_cue else return true
  now.cue == was.cue or now.cue == wording.without_continued(shown)
}

// Whether the draft's lines from `start` up to `end` have this old page's words and kinds.
spec fn Planner.has_same_text(self, page: Int, start: Int, end: Int) -> Bool {
  0 <= page < @old_breaks.size - 1
    and end - start == @old_breaks[page + 1] - @old_breaks[page]
    and @old_breaks[page + 1] <= @before.lines.size
    and 0 <= start <= end <= @after.lines.size
    and every at in 0..end - start {
      (was, now) = (@before.lines[@old_breaks[page] + at].content, @after.lines[start + at].content)
      now.kind == was.kind and now.text == was.text
    }
}

// The same, with no new name or extension for a speech whose name the page repeats.
spec fn Planner.is_unchanged(self, page: Int, share: Span) -> Bool {
  @has_same_text(page, share.start, share.end) and every at in 0..share.end - share.start {
    (was, cue) = (@before.lines[@old_breaks[page] + at], @after.lines[share.start + at].cue[..])
    not (was.repeated_cue is some(shown)
      and cue != was.cue
      and cue != wording.without_continued(shown))
  }
}

// The draft's lines from `start`, if they're just what this old page has.
fn Planner.copy_at(self, page: Size, start: Size) -> Span? {
  claim if result is some(span) { span.start == start and @is_unchanged(page, span) }
  claim every span: Span {
    if span.start == start and @is_unchanged(page, span) { result == span }
  }

  was = @before.lines[@old_breaks[page]..@old_breaks[page + 1]]
  if was.size > @after.lines.size - start { return none }
  for at, line in was {
    now = @after.lines[start + at]
    if not (line.content.reads_like(now.content) and keeps_cue(line, now)) { return none }
  }

  Span { start, end: start + was.size }
}

// A page's words may be another speaker's too, by chance. So if its speech has a new cue, they have
// to be just where the page is expected.
fn Planner.is_likely_copy(self, page: Size, span: Span) -> Bool {
  was = @before.lines[@old_breaks[page]..@old_breaks[page + 1]]
  at = was.find_where(line => line.content.kind is :dialogue) else return true
  was[at].cue == @after.lines[span.start + at].cue
    or (span.start == @estimates[page]
      and @after.strands(span.start) == @before.strands(@old_breaks[page]))
}

// Looks for each old page whole, near its estimate. Finding one settles both of its breaks.
fn Planner.find_copies(self) -> List<Span?> {
  var copies = List<Span?>(), taken: Size = 0
  for page in 0..@page_count() {
    size = @old_breaks[page + 1] - @old_breaks[page]
    var found: Span? = none
    for start in max(taken, @estimates[page] - size)..=@estimates[page + 1] {
      if size > 0 and @copy_at(page, start) is some(span) and @is_likely_copy(page, span) {
        found = span
        taken = span.end
        break
      }
    }

    copies.push(found)
  }

  copies
}

// Moves a break up if it would strand a name or a heading, unless it always did and the page below
// may be spared.
fn Planner.unstranded(self, page: Size, estimate: Size, is_copy: Bool) -> Size {
  old_break = @old_breaks[page]
  if not @reprints.has(page) and @before.strands(old_break) and @after.strands(estimate) {
    (was, now) = (@before.lines[old_break - 1], @after.lines[estimate - 1])
    is_new_name = is_copy and was.content.kind is :cue and now.content.kind is :cue
    if is_new_name or was.content.reads_like(now.content) { return estimate }
  }

  var at = estimate
  while @after.strands(at) { at -= 1 }
  at
}

// Whether the draft differs from the old script only in its names, and in the words of one other
// line at most.
spec fn Planner.differs_in_one_line(self) -> Bool {
  @after.lines.size == @before.lines.size
    and (every at, line in @before.lines { @after.lines[at].content.kind == line.content.kind })
    and range_list(0, @before.lines.size).count(at => {
      was = @before.lines[at].content
      was.kind is not :cue and @after.lines[at].content.text != was.text
    }) <= 1
}

fn Planner.is_correction(self) -> Bool {
  claim result == @differs_in_one_line()

  if @after.lines.size != @before.lines.size { return false }

  var changes = 0
  for at, line in @before.lines {
    now = @after.lines[at].content
    if now.kind != line.content.kind { return false }
    if now.kind is not :cue and now.text != line.content.text { changes += 1 }
  }

  changes <= 1
}

// Where each page starts in the draft, and then where the draft ends.
fn Planner.new_breaks(self, length: PageLength) -> List<Size> {
  require @old_breaks.size >= 2 and @old_breaks.is_sorted()
  require @old_breaks[0] == 0 and @old_breaks.last() == @before.lines.size

  // The pages' shares cover the whole draft, with no overlap.
  claim result.size == @old_breaks.size and result[0] == 0 and result.last() == @after.lines.size
  claim every at in 1..result.size { result[at - 1] <= result[at] }

  // A draft that only changes names, or rewords one line, moves no break.
  claim if @differs_in_one_line() { result == @old_breaks }

  if @is_correction() { return @old_breaks }

  copies = @find_copies()
  var floors = List<Size>(), floor: Size = 0
  for found in copies {
    floors.push(floor)
    floor = found?.end else floor
  }

  var breaks: List<Size> = List.filled(@page_count() + 1, @after.lines.size)
  breaks[0] = 0
  for page in reverse 1..@page_count() {
    end = breaks[page + 1]
    if not @takes_lines(page) {
      breaks[page] = end
      continue
    }

    previous = @previous_taker(page) else {
      breaks[page] = 0
      continue
    }

    var start = copies[page]?.start else max(@estimates[page], floors[page])

    // A page that's printed anyway takes any new lines above it, if that spares the page before.
    if copies[page] is none
        and copies[previous] is some(kept)
        and kept.end <= end
        and @fit(page, Span { start: kept.end, end }, length) is not none {
      start = kept.end
    }

    breaks[page] = min(@unstranded(page, start, is_copy: copies[page] is not none), end)
  }

  breaks
}

fn goes_on(setter: Typesetter, at: Size) -> Bool {
  setter.lines[at..].first_where(line => line.content.kind is not :direction)?.content.kind
    == :dialogue
}

// Where the old page's own lines would start in this share. The name that it repeats at its top may
// now open a speech, and so be the share's first line.
fn Planner.own_start(self, page: Size, share: Span) -> Size {
  was = @old_span(page)
  if was.is_empty() or share.is_empty() { return share.start }
  first = @after.lines[share.start].content
  is_shown = first.kind is :cue
    and @before.lines[was.start].content.kind is not :cue
    and @before.lines[was.start].repeated_cue == first.text
  if is_shown { share.start + 1 } else { share.start }
}

// If the old page can stay, returns the lines of its share that come after it.
fn Planner.lines_after_kept(self, page: Size, share: Span, length: PageLength) -> Span? {
  if @reprints.has(page) { return none }

  kept = try @copy_at(page, @own_start(page, share))
  says_more = @says_more.has(page) and goes_on(@before, @old_breaks[page + 1])
  if kept.end > share.end or (says_more and not goes_on(@after, kept.end)) { return none }

  // It takes one page either way, so new lines go on the page itself if they fit.
  added = Span { start: kept.end, end: share.end }
  if added.is_empty() { return added }

  // At the top of a lettered page, a spoken (more) would be read as a notice.
  if wording.notice(@after.lines[added.start].content.text) is not none { return none }
  if kept.is_empty() or @fit(page, share, length) is not none { none } else { added }
}

// The pages to print so that an old page, with its overflow, has this share of the draft.
fn Planner.pages_for(self, parent: Size, share: Span, length: PageLength) -> List<PlannedPage> {
  spec own = @original().book.pages[parent].number

  // With the old page if it stays, they hold each line of the share, once and in order.
  claim match result.first() {
    none => @has_same_text(parent, @own_start(parent, share), share.end)
    some(first) if first.number == own => first.span.start == share.start
    some(first) => @has_same_text(parent, @own_start(parent, share), first.span.start)
  }

  claim every at in 1..result.size { result[at].span.start == result[at - 1].span.end }
  claim if result.last() is some(last) { last.span.end == share.end }

  // Their numbers go up from the old page's, and stop short of the next page's.
  claim every page in result {
    own.shares_stem(page.number) and not page.number.is_before(own)
  }

  claim every at in 1..result.size { result[at - 1].number.is_before(result[at].number) }
  claim if @original().book.pages.get(parent + 1) is some(next) and own.is_before(next.number) {
    every page in result { page.number.is_before(next.number) }
  }

  // A page that hasn't changed isn't printed again, unless that was asked for, or it has a (MORE)
  // that's no longer true.
  claim if @is_unchanged(parent, share)
      and not @reprints.has(parent)
      and (not @says_more.has(parent) or goes_on(@after, share.end)) {
    result.is_empty()
  }

  // Lines that fit on the page never cost a lettered one.
  claim if @fit(parent, share, length) is not none {
    result.size <= 1 and every page in result { page.number == own }
  }

  claim every page in result { typeset.height_of(page.rows) <= length }

  old_pages = @original().book.pages
  added = @lines_after_kept(parent, share, length)
  var number = copy old_pages[parent].number, planned = List<PlannedPage>()
  if added is none and @fit(parent, share, length) is some(rows) {
    return [PlannedPage { number, parent, span: share, rows }]
  }

  parts = @after.paginate(added else share, length)
  for at, (span, rows) in parts {
    invariant planned.size == at
    invariant every i in 0..at {
      planned[i].span == parts[i].0 and planned[i].rows == parts[i].1
    }

    invariant own.shares_stem(number) and not number.is_before(own)
    invariant number == if at == 0 { own } else { planned[at - 1].number }
    invariant at == 0 or (planned[0].number == own) == (added is none)

    is_overflow = at > 0 or added is not none
    if is_overflow { number = number.overflow(old_pages.get(parent + 1)?.number) }
    planned.push(PlannedPage { number: copy number, parent, span, rows })
  }

  planned
}

pub fn Planner.pages(self, length: PageLength) -> List<PlannedPage> {
  // No page is longer than the limit, with its blank rows and its notices.
  claim every page in result { typeset.height_of(page.rows) <= length }

  breaks = @new_breaks(length)
  var planned = List<PlannedPage>()
  for parent in 0..@page_count() {
    share = Span { start: breaks[parent], end: breaks[parent + 1] }
    planned.append(@pages_for(parent, share, length))
  }

  planned
}

// Whether the old page had text, and has lost it all.
spec fn Planner.has_lost_all(self, page: PlannedPage) -> Bool {
  page.span.start == page.span.end
    and page.parent + 1 < @old_breaks.size
    and @old_breaks[page.parent] < @old_breaks[page.parent + 1]
}

fn Planner.is_cut(self, page: PlannedPage) -> Bool {
  claim result == @has_lost_all(page)

  page.span.is_empty() and not @old_span(page.parent).is_empty()
}

// How many of these pages the first is printed for: itself, or a run of cut pages in a row.
pub fn Planner.run_size(self, planned: [PlannedPage]) -> Size {
  require not planned.is_empty()
  claim 1 <= result <= planned.size

  // No page with lines is left out for a run, and a run takes in no page that isn't printed.
  claim result == 1 or every at in 0..result {
    @has_lost_all(planned[at]) and planned[at].parent == planned[0].parent + at
  }

  // It goes on for as long as the cut does.
  claim if planned.get(result) is some(next) and @has_lost_all(planned[0]) and @has_lost_all(next) {
    next.parent != planned[result - 1].parent + 1
  }

  var size = 0
  while planned.get(size) is some(next)
      and @is_cut(next)
      and next.parent == planned[0].parent + size {
    size += 1
  }

  max(size, 1)
}
