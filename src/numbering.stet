// Learns how a script shows its page numbers, so that a spoken "12." isn't taken for one.
part inner_numbers

import ./candidates { Candidate }
import ./edges { Edge }
import ./folios { Style }
import ./labels
import ./rows { Row }
import ./speech_starts { Speeches }
import ./wording

// How far a number may be from the others' column, with nothing else to show that it's one of them.
const usual_drift = 8

// A number this high is more likely a year, unless the pages have counted up to it.
const earliest_year = 1000

// A title page, a cast list and page 1 often show no number.
const usual_unnumbered_pages = 3

// Numbers that could be spoken may be a count that a page break split, unless most pages have one.
fn evidence(series: [Candidate], segment_count: Int) -> Int {
  is_on_most_pages = 2 * series.size + usual_unnumbered_pages >= segment_count
  lone = candidates.lone_titles(series)
  var total = series.count(candidate => candidate.is_unlike_speech() or candidate.run is not none)
  for at in 1..series.size {
    (earlier, later) = (series[at - 1], series[at])
    is_list = earlier.could_be_item(lone) and later.could_be_item(lone)
    is_count = earlier.could_be_spoken()
      and later.could_be_spoken()
      and (earlier.signs.is_alone or later.signs.is_alone or is_list or not is_on_most_pages)
    if later.follows(earlier) and not is_count { total += 1 }
  }

  total
}

fn usual_column(series: [Candidate]) -> Int {
  require not series.is_empty()

  has_sure = series.any(candidate => candidate.is_unlike_speech())
  trusted = series.filter(candidate => candidate.is_unlike_speech() or not has_sure)
  trusted.map(candidate => candidate.folio.column).sorted()[trusted.size / 2]
}

fn is_in_sequence(series: [Candidate], at: Size) -> Bool {
  (at > 0 and series[at].follows(series[at - 1]))
    or (series.get(at + 1) is some(next) and next.follows(series[at]))
}

// A number that's out of sequence may be a line's number, an age, a score or a date.
fn without_other_numbers(series: [Candidate]) -> List<Candidate> {
  claim every candidate in result { series.has(candidate) }

  lone = candidates.lone_titles(series)
  var kept = List<Candidate>()
  for at, candidate in series {
    // A scene that has only one page may have a number such as II-3-1, which is in no sequence.
    may_be_alone = if series.size > 1 {
      not candidate.folio.number.section.is_empty()
    } else {
      candidate.folio.column >= folios.far_column and candidate.titles.size == 1
    }

    has_own_words = (candidate.has_title_among(lone) and not may_be_alone)
      or (candidate.signs.is_among_lines
        and not candidate.titles.is_empty()
        and candidate.folio.number.section.is_empty())
    interrupts_sequence =
      at > 0 and series.get(at + 1) is some(next) and next.follows(series[at - 1])
    is_suspect = candidate.signs.ends_line
      or candidate.signs.could_label_be_spoken
      or has_own_words
      or interrupts_sequence
      or candidate.folio.number.number >= earliest_year
    if not is_suspect or is_in_sequence(series, at) or candidate.run is not none {
      kept.push(candidate)
    }
  }

  kept
}

// The candidates that share the likeliest ornament, less any that are in a speech's column.
fn likeliest_series(gathered: [Candidate], segment_count: Int) -> List<Candidate> {
  claim every candidate in result { gathered.has(candidate) }

  groups = gathered.group_by(candidate => candidate.folio.ornament.form()).values()
  likeliest =
    groups.max_by(group => evidence(without_other_numbers(group), segment_count)) else return []
  series = without_other_numbers(likeliest)
  if evidence(series, segment_count) == 0 { return [] }
  without_strays(series)
}

// A number that's far from the others' column only counts if it fills a gap in their sequence.
fn without_strays(series: [Candidate]) -> List<Candidate> {
  claim every candidate in result { series.has(candidate) }

  column = usual_column(series)
  taken = Set.of(
    series.filter(candidate => is_near(candidate, column)).map(candidate => candidate.folio.number)
  )
  var kept = List<Candidate>()
  for at, candidate in series {
    fills_gap = is_in_sequence(series, at)
      and not taken.has(candidate.folio.number)
      and not (candidate.signs.is_alone and candidate.could_be_spoken())
      and ((candidate.signs.is_clear_of_text and not candidate.signs.is_in_speech_column)
        or not candidate.folio.ornament.before.is_empty()
        or (candidate.folio.title is not none and not candidate.folio.is_run_in))
    if is_near(candidate, column) or fills_gap { kept.push(candidate) }
  }

  kept
}

fn is_near(candidate: Candidate, column: Int) -> Bool {
  candidate.folio.column >= folios.far_column
    or (candidate.folio.column - column).abs() <= usual_drift
}

pub data Numbering {
  style: Style = Style {},
  found: List<Candidate> = [],
  is_edge_a_guess: Bool = false,
}

fn Numbering.new(edge: Edge, take found: List<Candidate>) -> Numbering {
  if found.is_empty() { return Numbering {} }
  style = Style {
    edge,
    ornament: found[0].folio.ornament,
    column: usual_column(found),
    columns: Set.of(found.map(each => each.folio.column)),
  }

  Numbering { style, found }
}

// Without form feeds, only the two ends of the series show whether each number closes a page or
// opens the next.
fn by_ends(segments: [List<Row>], take series: List<Candidate>) -> Numbering {
  claim every candidate in result.found { series.has(candidate) }

  first = series.first() else return Numbering {}
  if first.is_at(:head, segments) { return Numbering(:head, series) }
  if series[series.size - 1].is_at(:foot, segments) { return Numbering(:foot, series) }
  if first.folio.number.number != 1 { return Numbering(:head, series) }

  // What's above a 1 is either front matter or page 1 itself.
  segment = segments[first.segment]
  opening = speech_starts.after_cast_list(segment[..first.place.row])
  later = speech_starts.find(segment[first.place.row..])
  alike =
    speech_starts.find(opening).filter(start => later.any(next => next.step() == start.step()))
  has_heading = opening.any(row => wording.is_heading(row.text))
  has_begun =
    alike.any(start => has_heading or later.any(next => next.name.text == start.name.text))
  Numbering {
    ..Numbering(if has_begun { :foot } else { :head }, series),
    is_edge_a_guess: has_heading or not alike.is_empty(),
  }
}

// The numbers at form feeds say what the others look like. With no form feeds, one may be any row.
fn by_sequence(segments: [List<Row>], speeches: Speeches) -> Numbering {
  claim every candidate in result.found { candidate.is_in(segments) }

  if segments is [only] {
    return by_ends(segments, likeliest_series(candidates.without_feeds(only, speeches), 1))
  }

  heads = likeliest_series(candidates.at_edge(:head, segments, speeches), segments.size)
  feet = likeliest_series(candidates.at_edge(:foot, segments, speeches), segments.size)
  at_feeds = if merit(feet, segments.size) > merit(heads, segments.size) {
    Numbering(:foot, feet)
  } else {
    Numbering(:head, heads)
  }

  with_inner_numbers(at_feeds, segments, speeches)
}

// A page's only line can pass for a title at the wrong edge, so titles lose a tie.
fn merit(series: [Candidate], segment_count: Int) -> (Int, Int) {
  (
    evidence(series, segment_count),
    -series.count(candidate => candidate.place.title_row is not none),
  )
}

fn numbers_in(segments: [List<Row>]) -> Numbering {
  claim every candidate in result.found { candidate.is_in(segments) }

  speeches = Speeches(segments)
  numbers = by_sequence(segments, speeches)
  for edge in Edge.all {
    labeled = candidates.labeled(edge, segments, speeches) else continue
    if labeled.size >= numbers.found.size
        and labeled.map(candidate => candidate.place.row)
          != numbers.found.map(candidate => candidate.place.row) {
      return Numbering(edge, labeled)
    }
  }

  numbers
}

// The numbers are found with their labels off, so that a label can't change which they are.
pub fn learn(typed: [List<Row>]) -> Numbering {
  claim every candidate in result.found { candidate.is_in(typed) }

  if not typed.any(segment => segment.any(labels.may_have_label)) { return numbers_in(typed) }
  numbers_in(typed.map(segment => segment.map(folios.unlabeled)))
}
