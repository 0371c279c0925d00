// Finds each page's margin, by sliding the learned levels across it until they fit best.
import ./layout { Layout, Pair, Position }
import ./pages { TextRow }
import ./wording

pub data Placed {
  page: Size,
  row: TextRow,
  margin: Int,
  position: Position,
  starts_guess: Bool = false,  // another margin would fit the rows from here nearly as well
}

// A margin's score is in points, where drifting by the step from dialogue to names costs 100. One
// name is worth less than that, so its capitals alone can't pull the margin over.
const step_cost = 100
const new_name_worth = 30
const known_name_worth = 80
const continued_name_worth = 300
const unknown_level_cost = 120
const misplaced_row_cost = 200
const broken_sentence_cost = 80
const interruption_cost = 50
const sudden_shout_cost = 40
const close_call = 30

// How the previous page ended.
type Ending = in_speech | mid_sentence | mid_direction | at_rest

fn ending_of(above: [Placed], levels: Layout) -> Ending {
  for placed in reverse above.last_items(3) {
    text = placed.row.text
    if wording.notice(text) is some(notice) {
      if notice is :more { return :in_speech }
      continue
    }

    if placed.position is :name and levels.cue_count(text) > 0 { return :in_speech }
    if wording.ends_sentence(text) { return :at_rest }
    return if placed.position is :dialogue { :mid_sentence } else { :mid_direction }
  }

  :at_rest
}

// Rows that share a margin, and what's known from above them.
data Stretch {
  rows: List<TextRow>,  // without notices
  cues: List<Pair>,
  levels: read Layout,
  previous_margin: Int,
  ending: Ending,
}

// Beyond two steps, one drift is hardly less likely than another.
fn Stretch.drift_cost(self, margin: Int) -> Int {
  drift = (margin - @previous_margin).abs()
  min(drift * step_cost / max(@levels.names.offset.abs(), 4), 2 * step_cost + drift)
}

fn Stretch.cue_worth(self, cue: Pair, margin: Int) -> Int {
  text = cue.name.text
  is_typical = cue.gap == @levels.gap_below_name and wording.name_likeness(text) >= 3
  match @levels.position(cue.name, margin) {
    :dialogue => 0
    :elsewhere => if is_typical { -misplaced_row_cost } else { 0 }
    :name if (cue.margin - margin).abs() > @levels.slack() => if is_typical {
      -misplaced_row_cost
    } else {
      0
    }
    :name if wording.unmarked(text) != text => continued_name_worth
    :name if cue.gap != @levels.gap_below_name => 0
    :name if @levels.cue_count(text) > 1 and not text.has('!') => known_name_worth
    :name => if is_typical { new_name_worth } else { 0 }
  }
}

fn Stretch.misfit_cost(self, margin: Int) -> Int {
  var unknown_levels = Set<Int>()
  for row in @rows {
    fits = match @levels.position(row, margin) {
      :dialogue => not wording.is_bracketed(row.text) or not @cues.is_empty()
      :name => wording.could_be_name(row.text) or @levels.has_direction_level(row, margin)
      :elsewhere => @levels.has_direction_level(row, margin)
    }

    if not fits { unknown_levels.add(row.indent) }
  }

  unknown_level_cost * unknown_levels.size
}

// The cost of a first row that doesn't follow from how the previous page ended.
fn Stretch.opening_cost(self, margin: Int) -> Int {
  first = @rows.first() else return 0
  match (@ending, @levels.position(first, margin)) {
    (_, :elsewhere) if wording.opens_bracket(first.text) => 0
    (:in_speech, :elsewhere) => misplaced_row_cost
    (:mid_sentence, :elsewhere) | (:mid_direction, :dialogue) => broken_sentence_cost
    (:mid_sentence, :name) => interruption_cost
    (:at_rest, :dialogue) if @levels.cue_count(first.text) > 0 => sudden_shout_cost
    else => 0
  }
}

fn Stretch.score(self, margin: Int) -> Int {
  @cues.sum(cue => @cue_worth(cue, margin))
    - @drift_cost(margin)
    - @misfit_cost(margin)
    - @opening_cost(margin)
}

// The previous margin, and each one that would put some row on one of the commonest levels.
fn Stretch.candidates(self) -> List<Int> {
  directions = layout.ranked(@levels.directions)
  var margins = Set.of([@previous_margin])
  for row in @rows {
    margins.extend([row.indent, row.indent - @levels.slack(), row.indent + @levels.slack()])
    margins.add(row.indent - @levels.names.start_of(row.text))
    for level in directions.first_items(6) { margins.add(row.indent - level.offset) }
  }

  margins.keys()
}

fn Stretch.dialogue_columns(self, margin: Int) -> Set<Int> {
  Set.of(@rows.filter_map(row => if @levels.position(row, margin) is :dialogue {
    row.indent
  } else {
    none
  }))
}

data Choice { margin: Int, is_guess: Bool }

fn Stretch.choose(self) -> Choice {
  scores = Map.of(@candidates(), margin => (margin, @score(margin)))
  best = layout.ranked(scores)[0]
  columns = @dialogue_columns(best)
  is_guess = scores.any(
    (rival, score) => scores[best] - score <= close_call and @dialogue_columns(rival) != columns
  )

  // Slack lets a margin that's a column off score as well as the true one.
  Choice { margin: if columns.keys() is [only] { only } else { best }, is_guess }
}

// (MORE) ends a page even where nothing else shows it, so the margin may change there.
fn stretch_size(body: [TextRow]) -> Size {
  last = body.find_where(row => wording.notice(row.text) == :more) else return body.size
  last + 1
}

// The margin of the first page that has a speech, which stands in for any pages before it.
fn first_margin(bodies: [List<TextRow>], levels: Layout) -> Int {
  for body in bodies {
    cues = levels.likely_cues(body).filter(cue => cue.gap == levels.gap_below_name)
    if layout.voted_margin(cues) is some(margin) { return margin }
  }

  panic("the layout was learned from a cue on one of these pages")
}

pub fn place(bodies: [List<TextRow>], levels: Layout) -> List<Placed> {
  var placed = List<Placed>(), margin = first_margin(bodies, levels)
  for page, body in bodies {
    var rest = body[..]
    while not rest.is_empty() {
      rows = rest[..stretch_size(rest)]
      rest = rest[rows.size..]
      choice = Stretch {
        rows: rows.filter(row => wording.notice(row.text) is none),
        cues: levels.likely_cues(rows),
        levels,
        previous_margin: margin,
        ending: ending_of(placed, levels),
      }.choose()

      margin = choice.margin
      for at, row in rows {
        position = levels.position(row, margin)
        placed.push(Placed {
          page,
          row,
          margin,
          position,
          starts_guess: at == 0 and choice.is_guess,
        })
      }
    }
  }

  placed
}
