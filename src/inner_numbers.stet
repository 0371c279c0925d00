// Finds the page numbers that have no form feed beside them, in a script that has some.
part of numbering

// The furthest that a number is expected to drift with its page.
const widest_drift = 12

// The words between a number and this edge of its segment, if they're few enough to be a header.
fn words_to(candidate: Candidate, edge: Edge, segments: [List<Row>]) -> Text? {
  outer = candidate.rows_to(edge, segments)
  if outer.size > 2 * candidates.min_page_rows or not rows.has_text(outer) { return none }

  // The notice for a run is a whole page by itself.
  if outer.any(row => wording.omitted_run(row.text) is not none) { return none }
  outer
    .filter(row => folios.at_end_of(row) is none and wording.notice(row.text) is none)
    .map(row => row.text)
    .join("")
}

// Leaves out those that number a line, and those that would make a page of a header or of nothing.
fn fit_to_part(
  gathered: [Candidate],
  at_feeds: Numbering,
  segments: [List<Row>],
) -> List<Candidate> {
  claim every candidate in result { gathered.has(candidate) }

  edge = at_feeds.style.edge
  var headers = Map<Text, Int>()
  for candidate in gathered {
    headers.increment(words_to(candidate, edge, segments) else continue)
  }

  lone = candidates.lone_titles(gathered)
  gathered.filter(candidate => {
    is_in_line = (candidate.signs.is_among_lines or candidate.folio.is_run_in)
      and candidate.folio.title is some(title)
      and lone.has(title)
    is_in_header = words_to(candidate, edge, segments) is some(words)
      and (words.is_empty() or headers[words] > 1)
    is_at_wrong_edge = not at_feeds.found.is_empty()
      and candidate.is_at(edge.opposite(), segments)
      and candidate.segment < segments.size - 1
    not (is_in_line or is_in_header or is_at_wrong_edge)
  })
}

// What says whether one number carries on from another.
data Succession { segments: [List<Row>], drift: Int }

fn Succession.new(segments: [List<Row>], speeches: Speeches) -> Succession {
  columns = speeches.columns.keys()
  spread = (columns.max() else 0) - (columns.min() else 0)
  Succession { segments, drift: spread.clamp(weighing.usual_drift, widest_drift) }
}

// Whether `later` has the form and column of `earlier`, and the next number. Form feeds between
// them may set off pages that show none.
fn Succession.goes_on(self, earlier: Candidate, later: Candidate) -> Bool {
  (was, now) = (earlier.last_number(), later.folio.number)
  is_at_feed = earlier.is_at(:foot, @segments) or later.is_at(:head, @segments)
  most_pages = later.segment - earlier.segment + (if is_at_feed { 0 } else { 1 })
  is_next = if was.section == now.section {
    was.is_before(now) and now.number - was.number <= most_pages
  } else {
    not (was.section.is_empty() or now.section.is_empty())
      and (now.number <= most_pages or 0 < now.number - was.number <= most_pages)
  }

  drift = if earlier.signs.is_in_speech_column == later.signs.is_in_speech_column {
    @drift
  } else {
    1
  }

  is_next
    and earlier.is_above(later)
    and earlier.folio.ornament.form() == later.folio.ornament.form()
    and (earlier.folio.column - later.folio.column).abs() <= drift
    and not (later.signs.is_in_speech_column
      and later.titles.is_empty()
      and later.could_count_on_from(earlier))
}

// The known numbers, with each of the others that's the next one missing from their series.
fn Succession.fill_in(self, known: [Candidate], others: [Candidate]) -> List<Candidate> {
  require not known.is_empty()
  claim every candidate in result { known.has(candidate) or others.has(candidate) }

  var series: List<Candidate> = [known[0]], ahead = known[1..]
  for candidate in reverse others {
    if @goes_on(candidate, series[series.size - 1]) { series.push(candidate) }
  }

  series.reverse()
  for candidate in others {
    while ahead.first() is some(next) and next.is_above(candidate) {
      series.push(next)
      ahead = ahead[1..]
    }

    is_missing = ahead.first_items(1).all(next => {
      (own, shown) = (candidate.folio.number, next.folio.number)
      candidate.is_above(next) and (own.is_before(shown) or own.section != shown.section)
    })

    if is_missing and @goes_on(series[series.size - 1], candidate) { series.push(candidate) }
  }

  series.extend(ahead)
  series
}

fn numbers_per_segment(series: [Candidate], segment_count: Size) -> List<Int> {
  var counts: List<Int> = List.filled(segment_count, 0)
  for candidate in series { counts[candidate.segment] += 1 }
  counts
}

// If the numbers at form feeds show nothing by themselves, a series may be the scenes', unless it
// covers nearly the whole play.
fn parts_the_play(series: [Candidate], segments: [List<Row>]) -> Bool {
  if series is [only] and only.folio.number.number != 2 { return false }

  // So may numbers that come one to a segment, if all of them are in the midst of the text.
  lone = candidates.lone_titles(series)
  touches_feed = series.any(candidate => {
    not candidate.has_title_among(lone) and Edge.all.any(edge => candidate.is_at(edge, segments))
  })

  enough = if touches_feed { 1 } else { min(series.size, 2) }
  var inside = 0, outside = 0
  for at, count in numbers_per_segment(series, segments.size) {
    speeches = speech_starts.find(speech_starts.after_cast_list(segments[at])).size
    if count >= enough { inside += speeches } else { outside += speeches }
  }

  inside > 3 * outside
}

// Where numbers part a segment, a row beyond one is text unless other pages have it too.
fn settle_edge(series: [Candidate], segments: [List<Row>]) -> Numbering {
  proved require every candidate in series { candidate.is_in(segments) }
  claim every candidate in result.found { candidate.is_in(segments) }

  (lone, counts) = (candidates.lone_titles(series), numbers_per_segment(series, segments.size))
  var settled = copy series
  for edit candidate in settled {
    title = segments[candidate.segment][candidate.place.title_row else continue]
    if counts[candidate.segment] > 1 and lone.has(title.text) { candidate.place.title_row = none }
  }

  lead = settled.count(candidate => candidate.is_at(:head, segments))
    - settled.count(candidate => candidate.is_at(:foot, segments))
  var numbers = if lead == 0 {
    by_ends(segments, settled)
  } else {
    Numbering(if lead > 0 { :head } else { :foot }, settled)
  }

  is_head = numbers.style.edge is :head
  for edit candidate in numbers.found {
    if candidate.place.title_row is some(title) and (title < candidate.place.row) != is_head {
      candidate.place.title_row = none
    }
  }

  numbers
}

fn with_inner_numbers(
  take at_feeds: Numbering,
  segments: [List<Row>],
  speeches: Speeches,
) -> Numbering {
  proved require every candidate in at_feeds.found { candidate.is_in(segments) }
  claim every candidate in result.found { candidate.is_in(segments) }

  others = fit_to_part(candidates.anywhere(segments, speeches), at_feeds, segments)
  if not at_feeds.found.is_empty() {
    series = Succession(segments, speeches).fill_in(at_feeds.found, others)
    return if series.size > at_feeds.found.size { settle_edge(series, segments) } else { at_feeds }
  }

  likeliest = weighing.likeliest_series(others, 1)
  if likeliest.is_empty() { return at_feeds }
  start =
    List.filled_by(likeliest.size, at => weighing.is_in_sequence(likeliest, at)).find(true) else 0
  series = Succession(segments, speeches).fill_in(likeliest[start..=start], others)
  if parts_the_play(series, segments) { settle_edge(series, segments) } else { at_feeds }
}
