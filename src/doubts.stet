// Finds where a script could have been read another way, so that the reader can be warned.
import unicode
import ./classify
import ./explain { name_of }
import ./folios { Folio }
import ./layout { Layout }
import ./pages { Book, Page, TextRow }
import ./rejoin { Classified }
import ./rows { Row }
import ./script { Script }
import ./skips
import ./wording

pub data Doubt { line_number: Int, reason: Text }

// Whether a speaker's name was read as a direction, though it seems to have a speech below it. That
// happens if the margin moves in the middle of a page.
fn is_missed_cue(name: Classified, below: Classified, levels: Layout) -> Bool {
  row = name.placed.row
  name.role is :text(:direction)
    and below.role is :text(:direction)
    and levels.cue_count(row.text) > 0
    and wording.looks_like_name(row.text)
    and below.placed.row.gap == levels.gap_below_name
    and levels.position(row, below.placed.row.indent) is :name
}

// Whether only its words kept this row from being the name over the speech below it.
fn may_be_odd_name(play: Script, at: Size) -> Bool {
  (placed, role) = (play.rows[at].placed, play.rows[at].role)
  text = placed.row.text
  is_in_paragraph = at > 0
    and placed.row.gap == 0
    and play.rows[at - 1].placed.position is :name
    and play.rows[at - 1].role is :text(:direction)
  (role is :text(:direction) or (role is :text(:heading) and wording.is_unnumbered_division(text)))
    and not (is_in_paragraph or wording.opens_bracket(text) or wording.is_too_long_for_name(text))
    and classify.stands_as_cue(
      placed,
      layout.under_name(play.rows, at).map(row => row.placed),
      play.levels,
    )
}

// Whether a speaker's name lost its speech only for a direction directly under it, in its column.
fn is_name_over_direction(play: Script, at: Size) -> Bool {
  [name, below, ..] = play.rows[at..] else return false
  text = name.placed.row.text
  [name, below].all(row => row.role is :text(:direction) and row.placed.position is :name)
    and below.placed.row.gap == 0
    and not wording.starts_in_lower_case(below.placed.row.text)
    and not (name.placed.row.gap == 0 and play.rows[at - 1].role is :text(:direction))
    and wording.looks_like_name(text)
    and play.levels.cue_count(text) > 0
    and play.rows[at..].first_where(row => row.role is not :text(:direction))?.role
      == :text(:dialogue)
}

// An odd name can't show where its page's margin is. So if it's the only one there, the margin may
// be misjudged, and its speech read as a direction.
fn may_be_only_name(play: Script, at: Size) -> Bool {
  (name, role) = (play.rows[at].placed, play.rows[at].role)
  below = play.rows.get(at + 1) else return false
  speech = below.placed.row
  if below.role is not :text(:direction)
      or speech.gap != play.levels.gap_below_name
      or name.row.indent - speech.indent != play.levels.names.start_of(name.row.text)
      or [name.row, speech].any(row => wording.opens_bracket(row.text))
      or wording.is_too_long_for_name(name.row.text) {
    return false
  }

  if role is :text(:heading) { return wording.is_unnumbered_division(name.row.text) }
  (start, end) = (play.first_row_of(name.page), play.first_row_of(name.page + 1))
  role is :text(_) and not play.rows[start..end].any(row => row.role is :text(:cue))
}

// Two of the cast whose names are side by side in this row, or stacked from it.
fn simultaneous_speakers(play: Script, at: Size) -> (Str, Str)? {
  from play

  row = play.rows[at].placed.row
  (first, beside) = row.text.cut_text("   ")
  second = beside else {
    below = try play.rows.get(at + 1)
    is_stacked = play.rows[at].placed.position is :name
      and play.rows[at].role is :text(:direction)
      and below.role is :text(:cue)
      and below.placed.row.gap == 0
    if not is_stacked { return none }
    below.placed.row.text[..]
  }

  if play.levels.cue_count(first) == 0 or play.levels.cue_count(second.trim()) == 0 { return none }
  (first, second.trim())
}

// Whether a (MORE) in the dialogue's column has another speaker below it on the same page.
fn may_be_spoken_more(rows: [Classified], at: Size) -> Bool {
  if rows[at].role is not :notice(:more) or rows[at].placed.position is not :dialogue {
    return false
  }

  next = rows.get(at + 1) else return false
  speaker = rows[..at].last_where(row => row.role is :text(:cue)) else return false
  next.role is :text(:cue)
    and next.placed.page == rows[at].placed.page
    and wording.name_in(next.placed.row.text) != wording.name_in(speaker.placed.row.text)
}

// A script that has its headings in the dialogue's column shows that before anyone speaks.
fn headings_that_may_be_spoken(play: Script) -> List<Doubt> {
  var found = List<Doubt>(), has_speaker = false
  for classified in play.rows {
    if classified.role is :text(:cue) { has_speaker = true }
    if classified.role is not :text(:heading) or classified.placed.position is not :dialogue {
      continue
    }

    if not has_speaker { return [] }

    row = classified.placed.row
    reason = "{row.text} stands in the dialogue's column, but was read as a heading"
    found.push(Doubt { line_number: row.line_number, reason })
  }

  found
}

fn doubts_of_roles(play: Script) -> List<Doubt> {
  var found = List<Doubt>(), has_speaker = false, odd_names = Set<Str>()
  var guessed_page: Size? = none
  for at, classified in play.rows {
    row = classified.placed.row

    // Front matter is all directions, wherever its margin is.
    if classified.placed.starts_guess and has_speaker {
      reason = "this page's margin is a guess, so check which of its lines are spoken"
      found.push(Doubt { line_number: row.line_number, reason })
      guessed_page = classified.placed.page
    }

    if play.rows.get(at + 1) is some(below) and is_missed_cue(classified, below, play.levels) {
      reason = "{row.text} is away from this page's other names, so it was read as a direction"
      found.push(Doubt { line_number: row.line_number, reason })
    }

    may_be_name = may_be_odd_name(play, at)
      or is_name_over_direction(play, at)
      or (guessed_page != classified.placed.page and may_be_only_name(play, at))
    if may_be_name and odd_names.add(row.text) {
      role = if classified.role is :text(:dialogue) {
        "spoken line"
      } else {
        name_of(classified.role)
      }

      reason = "{row.text} stands as a name does, but was read as a {role}"
      found.push(Doubt { line_number: row.line_number, reason })
    }

    if simultaneous_speakers(play, at) is some((first, second)) {
      reason = "{first} and {second} seem to speak at once, which can't be read, so check who has their words"
      found.push(Doubt { line_number: row.line_number, reason })
    }

    if may_be_spoken_more(play.rows, at) {
      reason = "{row.text} was left out as a notice, though its speech doesn't go on"
      found.push(Doubt { line_number: row.line_number, reason })
    }

    if classified.role is :text(:cue) { has_speaker = true }
  }

  found
}

// Whether a row that was left out of this page starts in the dialogue's column.
fn is_placed_as_dialogue(play: Script, page: Size, row: Row) -> Bool {
  // A page with nothing else on it goes by the margin of the one before.
  end = play.first_row_of(page + 1)
  (row.indent - play.rows[max(end - 1, 0)].placed.margin).abs() <= play.levels.slack()
}

// The first title that stands and reads as a spoken line does. A refrain may be on several pages.
fn title_that_may_be_spoken(play: Script) -> Row? {
  for at, page in play.book.pages {
    row = page.rows[page.title_row else continue]
    reads_as_line = wording.ends_sentence(row.text)
      or row.text.ends_with(",")
      or wording.starts_in_lower_case(row.text)
    if reads_as_line and is_placed_as_dialogue(play, at, row) { return row }
  }

  none
}

// The rows that were taken for page numbers, though they start in the dialogue's column.
fn numbers_placed_as_dialogue(play: Script) -> List<(Row, Folio)> {
  var found = List<(Row, Folio)>()
  for at, page in play.book.pages {
    (row, folio) = (page.unlabeled_row() else continue, page.folio() else continue)
    if is_placed_as_dialogue(play, at, row) { found.push((row, folio)) }
  }

  found
}

// The first of those that may be a spoken line. A running title isn't, if it's on several pages and
// well apart from the number.
fn number_that_may_be_spoken(play: Script) -> Row? {
  suspects = numbers_placed_as_dialogue(play)
  var titles = Map<Text, Int>()
  for (_, folio) in suspects { titles.increment(folio.title else continue) }
  suspects.first_where(((_, folio)) => {
    folio.is_run_in or not (folio.title is some(title) and titles[title] > 1)
  })?.0
}

// Whether the pages so far count up to this one's number, or a neighbor's is next to it.
fn is_borne_out(book: [Page], at: Size, count: Int) -> Bool {
  own = book[at].number.number
  own <= count or [at - 1, at + 1].any(near => {
    book.get(near) is some(page)
      and page.number_row is not none
      and (page.number.number - own).abs() <= 1
  })
}

// Each running title that was left out of a page, with its line's number.
fn titles_of(page: Page) -> List<(Text, Int)> {
  var titles = List<(Text, Int)>()
  if page.title_row is some(at) { titles.push((page.rows[at].text, page.rows[at].line_number)) }
  if page.number_row is some(at) and page.folio() is some(folio) and folio.title is some(title) {
    titles.push((title, page.rows[at].line_number))
  }

  titles
}

// A page's number and title are left out, so they're in doubt if the other pages don't bear them
// out.
fn doubts_of_number_rows(book: [Page]) -> List<Doubt> {
  var tally = Map<Text, Int>(), found = List<Doubt>()
  for page in book {
    for title in Set.of(titles_of(page).map(each => each.0)) { tally.increment(title) }
  }

  var count = 0
  for at, page in book {
    count += 1
    if page.run() is some(run) { count = max(count, max(run.first.number, run.last.number)) }

    row = page.rows[page.number_row else continue]
    lone = titles_of(page).filter(((title, _)) => tally[title] == 1)
    for (title, line_number) in lone {
      reason = "{title} was left out as a running title, though it's on no other page"
      found.push(Doubt { line_number, reason })
    }

    if lone.is_empty() and not is_borne_out(book, at, count) {
      reason = "{page.number} was taken for a page number, though it's in no sequence"
      found.push(Doubt { line_number: row.line_number, reason })
    }
  }

  found
}

// Whether a row that was read as text stands where a page number might, on a page that may lack
// one.
fn could_number_page(play: Script, at: Size) -> Bool {
  (placed, role) = (play.rows[at].placed, play.rows[at].role)
  is_spaced_out = placed.row.text.contains("   ")
  if not (role is :text(:direction) or (role is :text(:dialogue | :cue) and is_spaced_out)) {
    return false
  }

  page = play.book.pages[placed.page]
  readings = folios.all_in(page.rows[placed.row.line_number - page.rows[0].line_number])
  if page.number_row is not none {
    return readings.any(folio => folio.ornament.form() == play.book.style.ornament.form())
  }

  // Where nothing else shows a page's edge, only its column sets a number apart.
  not readings.is_empty()
    or (placed.row.indent >= folios.far_column and role is :text(:direction))
    or [at - 2, at + 2].any(near => play.rows.get(near)?.placed.page != placed.page)
}

// The first of two such rows that differ only in a number, which goes up as pages' numbers do.
fn unread_page_number(play: Script) -> TextRow? {
  var latest = Map<(Text, Text), (Int, TextRow)>()
  for at, classified in play.rows {
    row = classified.placed.row
    (before, rest) = unicode.split_prefix_where(row.text, char => not char.is_digit())
    (digits, after) = unicode.split_prefix_where(rest, char => char.is_digit())
    number = digits.to_int() else continue
    if not could_number_page(play, at) { continue }

    // Left and right pages may each have their own form.
    form: (Text, Text) = (before.trim(), after.trim())
    if latest.get(form) is some((earlier, first)) and number - earlier is 1 | 2 { return first }
    latest[form] = (number, row)
  }

  none
}

pub fn of_skipped_numbers(book: Book) -> List<Doubt> {
  skips.find(book).map(skip => {
    page = book.pages[skip.holder]
    row = page.rows[page.number_row else panic("a skip is next to a number that's shown")]
    reason = "{skip.name()} is missing, or has no number and was read as part of page {page.number}"
    Doubt { line_number: row.line_number, reason }
  })
}

fn doubts_of_numbering(play: Script) -> List<Doubt> {
  var found = doubts_of_number_rows(play.book.pages) + of_skipped_numbers(play.book)
  if play.book.is_edge_a_guess {
    number_lines =
      play.book.pages.filter_map(page => page.number_row.map(at => page.rows[at].line_number))
    reason = "the page numbers were taken to be at the {play.book.style.edge.name}, so check which page each line is on"
    found.push(Doubt { line_number: number_lines[0], reason })
  }

  if unread_page_number(play) is some(row) {
    reason = "{row.text} looks like a page number, but was read as text, so check how the pages are numbered"
    found.push(Doubt { line_number: row.line_number, reason })
  }

  if play.book.pages.filter_map(page => page.far_title_row.map(at => page.rows[at])) is [row, ..] {
    reason = "{row.text} was left out as a running title, so check that it isn't part of the play"
    found.push(Doubt { line_number: row.line_number, reason })
  }

  if title_that_may_be_spoken(play) is some(row) {
    reason =
      "running titles like this one stand in the dialogue's column, so check that none is spoken"
    found.push(Doubt { line_number: row.line_number, reason })
  }

  if number_that_may_be_spoken(play) is some(row) {
    reason =
      "page numbers like this one stand in the dialogue's column, so check that none is spoken"
    found.push(Doubt { line_number: row.line_number, reason })
  }

  found
}

// In the order of their lines.
pub fn find(play: Script) -> List<Doubt> {
  found = doubts_of_roles(play) + headings_that_may_be_spoken(play) + doubts_of_numbering(play)
  found.sorted_by(doubt => doubt.line_number)
}
