// Weighs candidates against one another, to find the series that numbers a script's pages.
import ./candidates { Candidate }
import ./folios

// How far a number may be from the others' column, with nothing else to show that it's one of them.
pub const usual_drift = 8

// A number this high is more likely a year, unless the pages have counted up to it.
const earliest_year = 1000

// A title page, a cast list and page 1 often show no number.
const usual_unnumbered_pages = 3

// A series gets a point for each number that's unlike speech or has a run's notice, and for each
// that follows the one before. But numbers that could be spoken may be a count that a page break
// split, unless most pages have one.
pub fn evidence(series: [Candidate], segment_count: Int) -> Int {
  is_on_most_pages = 2 * series.size + usual_unnumbered_pages >= segment_count
  lone = candidates.lone_titles(series)
  var total = series.count(candidate => candidate.is_unlike_speech() or candidate.run is not none)
  for at in 1..series.size {
    (earlier, later) = (series[at - 1], series[at])
    is_list = earlier.could_be_item(lone) and later.could_be_item(lone)
    is_count = earlier.could_be_spoken()
      and later.could_be_spoken()
      and (earlier.signs.is_alone or later.signs.is_alone or is_list or not is_on_most_pages)
    if later.follows(earlier) and not is_count { total += 1 }
  }

  total
}

pub fn usual_column(series: [Candidate]) -> Int {
  require not series.is_empty()

  has_sure = series.any(candidate => candidate.is_unlike_speech())
  trusted = series.filter(candidate => candidate.is_unlike_speech() or not has_sure)
  trusted.map(candidate => candidate.folio.column).sorted()[trusted.size / 2]
}

pub fn is_in_sequence(series: [Candidate], at: Size) -> Bool {
  (at > 0 and series[at].follows(series[at - 1]))
    or (series.get(at + 1) is some(next) and next.follows(series[at]))
}

// A number that's out of sequence may be a line's number, an age, a score or a date.
fn without_other_numbers(series: [Candidate]) -> List<Candidate> {
  claim every candidate in result { series.has(candidate) }

  lone = candidates.lone_titles(series)
  var kept = List<Candidate>()
  for at, candidate in series {
    // A scene that has only one page may have a number such as II-3-1, which is in no sequence.
    may_be_alone = if series.size > 1 {
      not candidate.folio.number.section.is_empty()
    } else {
      candidate.folio.column >= folios.far_column and candidate.titles.size == 1
    }

    has_own_words = (candidate.has_title_among(lone) and not may_be_alone)
      or (candidate.signs.is_among_lines
        and not candidate.titles.is_empty()
        and candidate.folio.number.section.is_empty())
    interrupts_sequence =
      at > 0 and series.get(at + 1) is some(next) and next.follows(series[at - 1])
    is_suspect = candidate.signs.ends_line
      or candidate.signs.could_label_be_spoken
      or has_own_words
      or interrupts_sequence
      or candidate.folio.number.number >= earliest_year
    if not is_suspect or is_in_sequence(series, at) or candidate.run is not none {
      kept.push(candidate)
    }
  }

  kept
}

fn is_near(candidate: Candidate, column: Int) -> Bool {
  candidate.folio.column >= folios.far_column
    or (candidate.folio.column - column).abs() <= usual_drift
}

// A number that's far from the others' column only counts if it fills a gap in their sequence.
fn without_strays(series: [Candidate]) -> List<Candidate> {
  claim every candidate in result { series.has(candidate) }

  column = usual_column(series)
  taken = Set.of(
    series.filter(candidate => is_near(candidate, column)).map(candidate => candidate.folio.number)
  )
  var kept = List<Candidate>()
  for at, candidate in series {
    fills_gap = is_in_sequence(series, at)
      and not taken.has(candidate.folio.number)
      and not (candidate.signs.is_alone and candidate.could_be_spoken())
      and ((candidate.signs.is_clear_of_text and not candidate.signs.is_in_speech_column)
        or not candidate.folio.ornament.before.is_empty()
        or (candidate.folio.title is not none and not candidate.folio.is_run_in))
    if is_near(candidate, column) or fills_gap { kept.push(candidate) }
  }

  kept
}

// The candidates that share the ornament with the most evidence, less any that number something
// else or have strayed from the rest. It's empty if there's no evidence at all.
pub fn likeliest_series(gathered: [Candidate], segment_count: Int) -> List<Candidate> {
  claim every candidate in result { gathered.has(candidate) }

  groups = gathered.group_by(candidate => candidate.folio.ornament.form()).values()
  likeliest =
    groups.max_by(group => evidence(without_other_numbers(group), segment_count)) else return []
  series = without_other_numbers(likeliest)
  if evidence(series, segment_count) == 0 { return [] }
  without_strays(series)
}
