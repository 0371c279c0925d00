// Learns how a script shows its page numbers, so that a spoken "12." isn't taken for one.
part inner_numbers

import ./edges { Edge, Place }
import ./folios { Folio, Ornament, Style }
import ./labels
import ./page_number { PageNumber, PageRun }
import ./rows { Row }
import ./sites { Signs, Site }
import ./speech_starts { Speeches }
import ./wording

// Speeches seldom start this far right.
const middle_column = 25

// Two plain numbers with fewer rows than this between them are more likely a count than pages.
const min_page_rows = 10

// How far a number may be from the others' column, with nothing else to show that it's one of them.
const usual_drift = 8

// A number this high is more likely a year, unless the pages have counted up to it.
const earliest_year = 1000

// A title page, a cast list and page 1 often show no number.
const usual_unnumbered_pages = 3

// A folio that could be a page's number.
pub data Found {
  segment: Size,
  place: Place,
  folio: Folio,
  titles: List<Text>,
  run: PageRun?,  // the cut pages that its page would stand for
  signs: Signs,
}

fn Found.last_number(self) -> PageNumber { @folio.number.through(@run) }

// Whether the row that it points to reads as its number, with any title's row beside it.
pub spec fn Found.is_on(self, segment: [Row]) -> Bool {
  @place.is_in(segment) and folios.shows(segment[@place.row], @folio.number)
}

pub spec fn Found.is_in(self, segments: [List<Row>]) -> Bool {
  @segment < segments.size and @is_on(segments[@segment])
}

fn Found.new(segment: Size, site: Site) -> Found {
  proved require site.place.is_in(site.rows)
  proved require folios.all_in(site.rows[site.place.row]).has(site.folio)
  claim result.segment == segment and result.is_on(site.rows)

  Found {
    segment,
    place: site.place,
    folio: site.folio,
    titles: site.titles(),
    run: site.run(),
    signs: site.signs(),
  }
}

// A segment has at most one in each form, which is the nearest to the edge.
fn candidates_at(edge: Edge, segments: [List<Row>], speeches: Speeches) -> List<Found> {
  claim every found in result { found.is_in(segments) }

  var found = List<Found>()
  for at, segment in segments {
    var forms = Set<Ornament>()
    for place in edge.places_in(segment) {
      for folio in folios.all_in(segment[place.row]) {
        site = Site { rows: segment, place, folio, speeches }
        if not site.is_ruled_out() and forms.add(folio.ornament.form()) {
          found.push(Found(at, site))
        }
      }
    }
  }

  found
}

// The titles that are on only one of these pages.
fn lone_titles(series: [Found]) -> Set<Text> {
  var tally = Map<Text, Int>()
  for found in series {
    for title in Set.of(found.titles) { tally.increment(title) }
  }

  tally.retain((_, count) => count == 1)
  Set.of(tally.keys())
}

fn Found.has_title_among(self, titles: Set<Text>) -> Bool {
  @titles.any(title => titles.has(title))
}

fn Found.could_count_on_from(self, earlier: Found) -> Bool {
  is_close = @segment == earlier.segment and @place.row - earlier.place.row < min_page_rows
  is_plain = @folio.ornament.before.is_empty()
    and (@signs.is_in_speech_column or not @folio.ornament.has_total())
  is_close and is_plain and earlier.run is none
}

fn Found.follows(self, earlier: Found) -> Bool {
  last = earlier.last_number()
  not @could_count_on_from(earlier)
    and last.is_before(@folio.number)
    and @folio.number.number - last.number <= 1
}

fn Found.could_be_spoken(self) -> Bool {
  if @signs.ends_line { return true }

  // "Page 2" or "- 2 -" is seldom spoken, but a page seldom has nothing but its number either.
  if not @folio.ornament.before.is_empty() { return @signs.is_in_speech_column and @signs.is_alone }

  // A page that has drifted may have a speech where no other page does.
  @signs.is_in_speech_column or @folio.column < middle_column
}

// Whether it could number an item of a list, with words of its own close by.
fn Found.could_be_item(self, lone_titles: Set<Text>) -> Bool {
  (@folio.is_run_in or @place.title_row is not none) and @has_title_among(lone_titles)
}

fn Found.is_unlike_speech(self) -> Bool { @signs.is_clear_of_text and not @could_be_spoken() }

// Numbers that could be spoken may be a count that a page break split, unless most pages have one.
fn evidence(series: [Found], segment_count: Int) -> Int {
  is_on_most_pages = 2 * series.size + usual_unnumbered_pages >= segment_count
  lone = lone_titles(series)
  var total = series.count(found => found.is_unlike_speech() or found.run is not none)
  for at in 1..series.size {
    (earlier, later) = (series[at - 1], series[at])
    is_list = earlier.could_be_item(lone) and later.could_be_item(lone)
    is_count = earlier.could_be_spoken()
      and later.could_be_spoken()
      and (earlier.signs.is_alone or later.signs.is_alone or is_list or not is_on_most_pages)
    if later.follows(earlier) and not is_count { total += 1 }
  }

  total
}

fn usual_column(series: [Found]) -> Int {
  require not series.is_empty()

  has_sure = series.any(found => found.is_unlike_speech())
  trusted = series.filter(found => found.is_unlike_speech() or not has_sure)
  trusted.map(found => found.folio.column).sorted()[trusted.size / 2]
}

fn is_in_sequence(series: [Found], at: Size) -> Bool {
  (at > 0 and series[at].follows(series[at - 1]))
    or (series.get(at + 1) is some(next) and next.follows(series[at]))
}

// A number that's out of sequence may be a line's number, an age, a score or a date.
fn without_other_numbers(series: [Found]) -> List<Found> {
  claim every found in result { series.has(found) }

  lone = lone_titles(series)
  var kept = List<Found>()
  for at, found in series {
    // A scene that has only one page may have a number such as II-3-1, which is in no sequence.
    may_be_alone = if series.size > 1 {
      not found.folio.number.section.is_empty()
    } else {
      found.folio.column >= folios.far_column and found.titles.size == 1
    }

    has_own_words = (found.has_title_among(lone) and not may_be_alone)
      or (found.signs.is_among_lines
        and not found.titles.is_empty()
        and found.folio.number.section.is_empty())
    interrupts_sequence =
      at > 0 and series.get(at + 1) is some(next) and next.follows(series[at - 1])
    is_suspect = found.signs.ends_line
      or found.signs.could_label_be_spoken
      or has_own_words
      or interrupts_sequence
      or found.folio.number.number >= earliest_year
    if not is_suspect or is_in_sequence(series, at) or found.run is not none { kept.push(found) }
  }

  kept
}

// The candidates that share the likeliest ornament, less any that are in a speech's column.
fn likeliest_series(candidates: [Found], segment_count: Int) -> List<Found> {
  claim every found in result { candidates.has(found) }

  groups = candidates.group_by(found => found.folio.ornament.form()).values()
  likeliest =
    groups.max_by(group => evidence(without_other_numbers(group), segment_count)) else return []
  series = without_other_numbers(likeliest)
  if evidence(series, segment_count) == 0 { return [] }
  without_strays(series)
}

// A number that's far from the others' column only counts if it fills a gap in their sequence.
fn without_strays(series: [Found]) -> List<Found> {
  claim every found in result { series.has(found) }

  column = usual_column(series)
  taken = Set.of(series.filter(found => found.is_near(column)).map(found => found.folio.number))
  var kept = List<Found>()
  for at, found in series {
    fills_gap = is_in_sequence(series, at)
      and not taken.has(found.folio.number)
      and not (found.signs.is_alone and found.could_be_spoken())
      and ((found.signs.is_clear_of_text and not found.signs.is_in_speech_column)
        or not found.folio.ornament.before.is_empty()
        or (found.folio.title is not none and not found.folio.is_run_in))
    if found.is_near(column) or fills_gap { kept.push(found) }
  }

  kept
}

fn Found.is_near(self, column: Int) -> Bool {
  @folio.column >= folios.far_column or (@folio.column - column).abs() <= usual_drift
}

pub data Numbering {
  style: Style = Style {},
  found: List<Found> = [],
  is_edge_a_guess: Bool = false,
}

fn Numbering.new(edge: Edge, take found: List<Found>) -> Numbering {
  if found.is_empty() { return Numbering {} }
  style = Style {
    edge,
    ornament: found[0].folio.ornament,
    column: usual_column(found),
    columns: Set.of(found.map(each => each.folio.column)),
  }

  Numbering { style, found }
}

// Without form feeds, only the two ends of the series show whether each number closes a page or
// opens the next.
fn by_ends(segments: [List<Row>], take series: List<Found>) -> Numbering {
  claim every found in result.found { series.has(found) }

  first = series.first() else return Numbering {}
  if first.is_at(:head, segments) { return Numbering(:head, series) }
  if series[series.size - 1].is_at(:foot, segments) { return Numbering(:foot, series) }
  if first.folio.number.number != 1 { return Numbering(:head, series) }

  // What's above a 1 is either front matter or page 1 itself.
  segment = segments[first.segment]
  opening = speech_starts.after_cast_list(segment[..first.place.row])
  later = speech_starts.find(segment[first.place.row..])
  alike =
    speech_starts.find(opening).filter(start => later.any(next => next.step() == start.step()))
  has_heading = opening.any(row => wording.is_heading(row.text))
  has_begun =
    alike.any(start => has_heading or later.any(next => next.name.text == start.name.text))
  Numbering {
    ..Numbering(if has_begun { :foot } else { :head }, series),
    is_edge_a_guess: has_heading or not alike.is_empty(),
  }
}

// The numbers at form feeds say what the others look like. With no form feeds, one may be any row.
fn by_sequence(segments: [List<Row>], speeches: Speeches) -> Numbering {
  claim every found in result.found { found.is_in(segments) }

  if segments is [only] {
    var anywhere = List<Found>()
    for row in 0..only.size {
      for folio in folios.all_in(only[row]) {
        // A title to the right needs form feeds.
        if folios.at_end_of(only[row]) != folio { continue }
        site = Site { rows: only, place: Place { row }, folio, speeches }
        if not site.is_ruled_out() { anywhere.push(Found(0, site)) }
      }
    }

    return by_ends(segments, likeliest_series(anywhere, 1))
  }

  heads = likeliest_series(candidates_at(:head, segments, speeches), segments.size)
  feet = likeliest_series(candidates_at(:foot, segments, speeches), segments.size)
  at_feeds = if merit(feet, segments.size) > merit(heads, segments.size) {
    Numbering(:foot, feet)
  } else {
    Numbering(:head, heads)
  }

  with_inner_numbers(at_feeds, segments, speeches)
}

// A page's only line can pass for a title at the wrong edge, so titles lose a tie.
fn merit(series: [Found], segment_count: Int) -> (Int, Int) {
  (evidence(series, segment_count), -series.count(found => found.place.title_row is not none))
}

// Pages that were printed with a label each have one at the same edge. That shows their numbers,
// however few or far apart those are, and even if some of their form feeds have been lost.
fn by_labels(edge: Edge, segments: [List<Row>], speeches: Speeches) -> List<Found>? {
  claim if result is some(all) {
    every found in all { found.is_in(segments) }
  }

  var found = List<Found>()
  for at, segment in segments {
    outer = try edge.row_in(segment)
    if segment[outer].label is none { return none }
    own = try folios.all_in(segment[outer]).first()
    for row in 0..segment.size {
      if segment[row].label is none { continue }
      folio = try folios.all_in(segment[row]).first()
      is_alike = folio.ornament.form() == own.ornament.form()
        and folio.column == own.column
        and folio.title is none
      if row != outer and not (is_alike and edge.sets_off(segment, row)) { continue }

      // Where a form feed has been lost, a number may well touch the text of the next page.
      site = Site { rows: segment, place: Place { row }, folio, speeches }
      if row == outer and site.is_ruled_out() { return none }
      found.push(Found(at, site))
    }
  }

  found
}

fn numbers_in(segments: [List<Row>]) -> Numbering {
  claim every found in result.found { found.is_in(segments) }

  speeches = Speeches(segments)
  numbers = by_sequence(segments, speeches)
  for edge in Edge.all {
    labeled = by_labels(edge, segments, speeches) else continue
    if labeled.size >= numbers.found.size
        and labeled.map(found => found.place.row) != numbers.found.map(found => found.place.row) {
      return Numbering(edge, labeled)
    }
  }

  numbers
}

// The numbers are found with their labels off, so that a label can't change which they are.
pub fn learn(typed: [List<Row>]) -> Numbering {
  claim every found in result.found { found.is_in(typed) }

  if not typed.any(segment => segment.any(labels.may_have_label)) { return numbers_in(typed) }
  numbers_in(typed.map(segment => segment.map(folios.unlabeled)))
}
