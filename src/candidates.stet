// Gathers the folios that could be page numbers, and says what can be told of one or two of them.
import ./edges { Edge, Place }
import ./folios { Folio, Ornament }
import ./page_number { PageNumber, PageRun }
import ./rows { Row }
import ./sites { Signs, Site }
import ./speech_starts { Speeches }

// Speeches seldom start this far right.
const middle_column = 25

// Two plain numbers with fewer rows than this between them are more likely a count than pages.
pub const min_page_rows = 10

// A folio that could be a page's number.
pub data Candidate {
  segment: Size,
  place: Place,
  folio: Folio,
  titles: List<Text>,
  run: PageRun?,  // the cut pages that its page would stand for
  signs: Signs,
}

// Whether the row that it points to reads as its number, with any title's row beside it.
pub spec fn Candidate.is_on(self, segment: [Row]) -> Bool {
  @place.is_in(segment) and folios.shows(segment[@place.row], @folio.number)
}

pub spec fn Candidate.is_in(self, segments: [List<Row>]) -> Bool {
  @segment < segments.size and @is_on(segments[@segment])
}

fn Candidate.new(segment: Size, site: Site) -> Candidate {
  proved require site.place.is_in(site.rows)
  proved require folios.all_in(site.rows[site.place.row]).has(site.folio)
  claim result.segment == segment and result.is_on(site.rows)

  Candidate {
    segment,
    place: site.place,
    folio: site.folio,
    titles: site.titles(),
    run: site.run(),
    signs: site.signs(),
  }
}

// The candidates at this edge of each segment. A segment has at most one in each form, which is the
// nearest to the edge.
pub fn at_edge(edge: Edge, segments: [List<Row>], speeches: Speeches) -> List<Candidate> {
  claim every candidate in result { candidate.is_in(segments) }

  var found = List<Candidate>()
  for at, segment in segments {
    var forms = Set<Ornament>()
    for place in edge.places_in(segment) {
      for folio in folios.all_in(segment[place.row]) {
        site = Site { rows: segment, place, folio, speeches }
        if not site.is_ruled_out() and forms.add(folio.ornament.form()) {
          found.push(Candidate(at, site))
        }
      }
    }
  }

  found
}

// The candidates on any row of a script that has no form feeds.
pub fn without_feeds(only: [Row], speeches: Speeches) -> List<Candidate> {
  claim every candidate in result { candidate.segment == 0 and candidate.is_on(only) }

  var found = List<Candidate>()
  for row in 0..only.size {
    for folio in folios.all_in(only[row]) {
      // A title to the right needs form feeds.
      if folios.at_end_of(only[row]) != folio { continue }
      site = Site { rows: only, place: Place { row }, folio, speeches }
      if not site.is_ruled_out() { found.push(Candidate(0, site)) }
    }
  }

  found
}

// The same of one that has some. The row beside a number is a title only if it's one at a form feed
// too.
pub fn anywhere(segments: [List<Row>], speeches: Speeches) -> List<Candidate> {
  claim every candidate in result { candidate.is_in(segments) }

  var titles = Set<(Edge, Text)>(), found = List<Candidate>()
  for edge in Edge.all {
    for outer in at_edge(edge, segments, speeches) {
      titles.add((edge, segments[outer.segment][outer.place.title_row else continue].text))
    }
  }

  for at, segment in segments {
    for row in 0..segment.size {
      for folio in folios.all_in(segment[row]) {
        var place = Place { row }
        for edge in Edge.all {
          beyond = edge.row_beyond(segment, row) else continue
          if titles.has((edge, segment[beyond].text)) { place.title_row = beyond }
        }

        site = Site { rows: segment, place, folio, speeches }
        if not site.is_ruled_out() { found.push(Candidate(at, site)) }
      }
    }
  }

  found
}

// Pages that were printed with a label each have one at the same edge. That shows their numbers,
// however few or far apart those are, and even if some of their form feeds have been lost.
pub fn labeled(edge: Edge, segments: [List<Row>], speeches: Speeches) -> List<Candidate>? {
  claim if result is some(all) {
    every candidate in all { candidate.is_in(segments) }
  }

  var found = List<Candidate>()
  for at, segment in segments {
    outer = try edge.row_in(segment)
    if segment[outer].label is none { return none }
    own = try folios.all_in(segment[outer]).first()
    for row in 0..segment.size {
      if segment[row].label is none { continue }
      folio = try folios.all_in(segment[row]).first()
      is_alike = folio.ornament.form() == own.ornament.form()
        and folio.column == own.column
        and folio.title is none
      if row != outer and not (is_alike and edge.sets_off(segment, row)) { continue }

      // Where a form feed has been lost, a number may well touch the text of the next page.
      site = Site { rows: segment, place: Place { row }, folio, speeches }
      if row == outer and site.is_ruled_out() { return none }
      found.push(Candidate(at, site))
    }
  }

  found
}

pub fn Candidate.is_above(self, other: Candidate) -> Bool {
  (@segment, @place.bottom()) < (other.segment, other.place.top())
}

// The rows between it, or its title, and this edge of its segment.
pub fn Candidate.rows_to(self, edge: Edge, segments: [List<Row>]) -> [Row] {
  from segments

  if edge is :head {
    segments[@segment][..@place.top()]
  } else {
    segments[@segment][@place.bottom() + 1..]
  }
}

pub fn Candidate.is_at(self, edge: Edge, segments: [List<Row>]) -> Bool {
  not rows.has_text(@rows_to(edge, segments))
}

pub fn Candidate.last_number(self) -> PageNumber { @folio.number.through(@run) }

pub fn Candidate.could_count_on_from(self, earlier: Candidate) -> Bool {
  is_close = @segment == earlier.segment and @place.row - earlier.place.row < min_page_rows
  is_plain = @folio.ornament.before.is_empty()
    and (@signs.is_in_speech_column or not @folio.ornament.has_total())
  is_close and is_plain and earlier.run is none
}

pub fn Candidate.follows(self, earlier: Candidate) -> Bool {
  last = earlier.last_number()
  not @could_count_on_from(earlier)
    and last.is_before(@folio.number)
    and @folio.number.number - last.number <= 1
}

pub fn Candidate.could_be_spoken(self) -> Bool {
  if @signs.ends_line { return true }

  // "Page 2" or "- 2 -" is seldom spoken, but a page seldom has nothing but its number either.
  if not @folio.ornament.before.is_empty() { return @signs.is_in_speech_column and @signs.is_alone }

  // A page that has drifted may have a speech where no other page does.
  @signs.is_in_speech_column or @folio.column < middle_column
}

pub fn Candidate.is_unlike_speech(self) -> Bool {
  @signs.is_clear_of_text and not @could_be_spoken()
}

// The titles that are on only one of these pages.
pub fn lone_titles(series: [Candidate]) -> Set<Text> {
  var tally = Map<Text, Int>()
  for candidate in series {
    for title in Set.of(candidate.titles) { tally.increment(title) }
  }

  tally.retain((_, count) => count == 1)
  Set.of(tally.keys())
}

pub fn Candidate.has_title_among(self, titles: Set<Text>) -> Bool {
  @titles.any(title => titles.has(title))
}

// Whether it could number an item of a list, with words of its own close by.
pub fn Candidate.could_be_item(self, lone_titles: Set<Text>) -> Bool {
  (@folio.is_run_in or @place.title_row is not none) and @has_title_among(lone_titles)
}
