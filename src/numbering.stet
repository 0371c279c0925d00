// Learns how a script shows its page numbers, so that a spoken "12." isn't taken for one. This
// module chooses their edge, and between the series that are found by sequence and by labels.
part inner_numbers

import ./candidates { Candidate }
import ./edges { Edge }
import ./folios { Style }
import ./labels
import ./rows { Row }
import ./speech_starts { Speeches }
import ./weighing
import ./wording

pub data Numbering {
  style: Style = Style {},
  found: List<Candidate> = [],
  is_edge_a_guess: Bool = false,
}

fn Numbering.new(edge: Edge, take found: List<Candidate>) -> Numbering {
  if found.is_empty() { return Numbering {} }
  style = Style {
    edge,
    ornament: found[0].folio.ornament,
    column: weighing.usual_column(found),
    columns: Set.of(found.map(each => each.folio.column)),
  }

  Numbering { style, found }
}

// Without form feeds, only the two ends of the series show whether each number closes a page or
// opens the next.
fn by_ends(segments: [List<Row>], take series: List<Candidate>) -> Numbering {
  claim every candidate in result.found { series.has(candidate) }

  first = series.first() else return Numbering {}
  if first.is_at(:head, segments) { return Numbering(:head, series) }
  if series[series.size - 1].is_at(:foot, segments) { return Numbering(:foot, series) }
  if first.folio.number.number != 1 { return Numbering(:head, series) }

  // What's above a 1 is either front matter or page 1 itself.
  segment = segments[first.segment]
  opening = speech_starts.after_cast_list(segment[..first.place.row])
  later = speech_starts.find(segment[first.place.row..])
  alike =
    speech_starts.find(opening).filter(start => later.any(next => next.step() == start.step()))
  has_heading = opening.any(row => wording.is_heading(row.text))
  has_begun =
    alike.any(start => has_heading or later.any(next => next.name.text == start.name.text))
  Numbering {
    ..Numbering(if has_begun { :foot } else { :head }, series),
    is_edge_a_guess: has_heading or not alike.is_empty(),
  }
}

// The numbers at form feeds say what the others look like. With no form feeds, one may be any row.
fn by_sequence(segments: [List<Row>], speeches: Speeches) -> Numbering {
  claim every candidate in result.found { candidate.is_in(segments) }

  if segments is [only] {
    return by_ends(segments, weighing.likeliest_series(candidates.without_feeds(only, speeches), 1))
  }

  heads = weighing.likeliest_series(candidates.at_edge(:head, segments, speeches), segments.size)
  feet = weighing.likeliest_series(candidates.at_edge(:foot, segments, speeches), segments.size)
  at_feeds = if merit(feet, segments.size) > merit(heads, segments.size) {
    Numbering(:foot, feet)
  } else {
    Numbering(:head, heads)
  }

  with_inner_numbers(at_feeds, segments, speeches)
}

// A page's only line can pass for a title at the wrong edge, so titles lose a tie.
fn merit(series: [Candidate], segment_count: Int) -> (Int, Int) {
  (
    weighing.evidence(series, segment_count),
    -series.count(candidate => candidate.place.title_row is not none),
  )
}

fn numbers_in(segments: [List<Row>]) -> Numbering {
  claim every candidate in result.found { candidate.is_in(segments) }

  speeches = Speeches(segments)
  numbers = by_sequence(segments, speeches)
  for edge in Edge.all {
    labeled = candidates.labeled(edge, segments, speeches) else continue
    if labeled.size >= numbers.found.size
        and labeled.map(candidate => candidate.place.row)
          != numbers.found.map(candidate => candidate.place.row) {
      return Numbering(edge, labeled)
    }
  }

  numbers
}

// The numbers are found with their labels off, so that a label can't change which they are.
pub fn learn(typed: [List<Row>]) -> Numbering {
  claim every candidate in result.found { candidate.is_in(typed) }

  if not typed.any(segment => segment.any(labels.may_have_label)) { return numbers_in(typed) }
  numbers_in(typed.map(segment => segment.map(folios.unlabeled)))
}
