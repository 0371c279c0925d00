// Finds each page's margin, by sliding the learned levels across it until they fit best.
import ./layout { Layout, Pair, Position }
import ./pages { TextRow }
import ./wording

pub data Placed {
  page: Size,
  row: TextRow,
  margin: Int,
  position: Position,
  starts_guess: Bool = false,  // another margin would fit the rows from here nearly as well
}

// Whether a row is placed as dialogue just when its indentation says so.
pub spec fn Placed.goes_by_indent(self, levels: Layout) -> Bool {
  (@position is :dialogue) == ((@row.indent - @margin).abs() <= levels.slack())
}

// A margin's score is in points, where drifting by a step, from one level to the next, costs 100.
// One name is worth less than that, so its capitals alone can't pull the margin over.
const step_cost = 100
const new_name_worth = 30
const known_name_worth = 80
const continued_name_worth = 300
const unknown_level_cost = 120
const first_level_cost = 70
const shared_level_cost = 30  // Directions often stand where headings do.
const misplaced_row_cost = 200
const broken_sentence_cost = 80
const interruption_cost = 50
const spoken_heading_cost = 50
const sudden_speech_cost = 40
const close_call = 30

// How the previous page ended.
type Ending = nothing | in_speech | mid_sentence | mid_direction | at_rest

fn ending_of(above: [Placed], levels: Layout) -> Ending {
  if above.is_empty() { return :nothing }
  for placed in reverse above.last_items(3) {
    text = placed.row.text
    if wording.notice(text) is some(notice) {
      if notice is :more { return :in_speech }
      continue
    }

    if placed.position is :name and levels.cue_count(text) > 0 { return :in_speech }
    is_shout = wording.is_in_capitals(text) and text.words().count() <= 2
    if wording.ends_sentence(text) or is_shout { return :at_rest }
    return if placed.position is :dialogue { :mid_sentence } else { :mid_direction }
  }

  :at_rest
}

// Rows that share a margin, and what's known from above them.
data Stretch {
  rows: List<TextRow>,  // without notices
  cues: List<Pair>,
  levels: read Layout,
  step: Int,
  previous_margin: Int,
  widest_drift: Int,
  has_said_more: Bool,  // an earlier speech was broken with a (MORE)
  ending: Ending,
}

// Beyond two steps, one drift is hardly less likely than another.
fn Stretch.drift_cost(self, margin: Int) -> Int {
  drift = (margin - @previous_margin).abs()
  min(drift * step_cost / @step, 2 * step_cost + drift)
}

// Whether the page's only name stands where dialogue did, in a script that hasn't drifted yet.
fn Stretch.is_likely_shout(self, cue: Pair) -> Bool {
  @cues.size == 1
    and @widest_drift <= @levels.slack()
    and @levels.position(cue.name, @previous_margin) is :dialogue
}

fn Stretch.cue_worth(self, cue: Pair, margin: Int) -> Int {
  text = cue.name.text
  is_typical = cue.gap == @levels.gap_below_name and wording.looks_like_name(text)
  match @levels.position(cue.name, margin) {
    :dialogue => 0
    :elsewhere => if is_typical { -misplaced_row_cost } else { 0 }
    :name if (cue.margin - margin).abs() > @levels.slack() => if is_typical {
      -misplaced_row_cost
    } else {
      0
    }
    :name if wording.has_continued(text) => continued_name_worth
    :name if cue.gap != @levels.gap_below_name => 0
    :name if @levels.cue_count(text) > 1 and not text.has('!') and not @is_likely_shout(cue) =>
      known_name_worth
    :name => if is_typical { new_name_worth } else { 0 }
  }
}

fn Stretch.row_cost(self, row: TextRow, margin: Int) -> Int {
  match @levels.position(row, margin) {
    :dialogue if row.reads_as_heading() => spoken_heading_cost
    :dialogue => if @cues.is_empty() and wording.is_bracketed(row.text) {
      unknown_level_cost
    } else {
      0
    }
    :name if wording.could_be_name(row.text) => 0
    _ if @levels.has_unspoken_level(row, margin) => 0
    _ if @levels.has_any_level_for(row) => unknown_level_cost
    _ if @levels.is_on_heading_level(row, margin) => shared_level_cost
    :name | :elsewhere => first_level_cost
  }
}

// A column is charged once, for its worst row, since a long direction is no odder than a short one.
fn Stretch.misfit_cost(self, margin: Int) -> Int {
  var costs = Map<Int, Int>()
  for row in @rows {
    edit cost = costs.get_or_insert(row.indent, 0)
    cost = max(cost, @row_cost(row, margin))
  }

  costs.values().sum()
}

// The cost of a first row that doesn't follow from how the previous page ended.
fn Stretch.opening_cost(self, margin: Int) -> Int {
  first = @rows.first() else return 0
  starts_mid_sentence =
    wording.starts_in_lower_case(first.text) and @levels.cue_count(first.text) == 0
  match (@ending, @levels.position(first, margin)) {
    (_, :elsewhere) if wording.opens_bracket(first.text) => 0
    (:in_speech, :elsewhere) | (:nothing, :dialogue) => misplaced_row_cost
    (:mid_sentence, :elsewhere | :name) | (:mid_direction, :dialogue) if starts_mid_sentence =>
      misplaced_row_cost
    (:mid_sentence, :elsewhere) | (:mid_direction, :dialogue) => broken_sentence_cost
    (:mid_sentence, :name) => interruption_cost
    (:at_rest, :dialogue) if @has_said_more or @levels.cue_count(first.text) > 0 =>
      sudden_speech_cost
    else => 0
  }
}

fn Stretch.score(self, margin: Int) -> Int {
  @cues.sum(cue => @cue_worth(cue, margin))
    - @drift_cost(margin)
    - @misfit_cost(margin)
    - @opening_cost(margin)
}

// The previous margin, and each one that would put some row on one of the commonest levels.
fn Stretch.candidates(self) -> List<Int> {
  directions = layout.ranked(@levels.unspoken)
  var margins = Set.of([@previous_margin])
  for row in @rows {
    margins.extend([row.indent, row.indent - @levels.slack(), row.indent + @levels.slack()])
    margins.add(row.indent - @levels.names.start_of(row.text))
    for level in directions.first_items(6) { margins.add(row.indent - level.offset) }
  }

  margins.keys()
}

fn Stretch.dialogue_columns(self, margin: Int) -> Set<Int> {
  Set.of(@rows.filter_map(row => if @levels.position(row, margin) is :dialogue {
    row.indent
  } else {
    none
  }))
}

data Choice { margin: Int, is_guess: Bool }

fn Stretch.choose(self) -> Choice {
  scores = Map.of(@candidates(), margin => (margin, @score(margin)))
  best = layout.ranked(scores)[0]
  columns = @dialogue_columns(best)
  is_guess = scores.any((rival, score) => {
    // A drift that the script has shown before is no reason to rule a rival out.
    is_usual_drift = (rival - @previous_margin).abs() <= @widest_drift
    allowance = if is_usual_drift { max(@drift_cost(rival) - @drift_cost(best), 0) } else { 0 }
    scores[best] - score <= close_call + allowance and @dialogue_columns(rival) != columns
  })

  // Slack lets a margin that's a column off score as well as the true one.
  Choice { margin: if columns.keys() is [only] { only } else { best }, is_guess }
}

// (MORE) ends a page even where nothing else shows it, so the margin may change there.
fn stretch_size(body: [TextRow]) -> Size {
  last = body.find_where(row => wording.notice(row.text) == :more) else return body.size
  last + 1
}

// The margin of the first page that has a speech, which stands in for any pages before it.
fn first_margin(bodies: [List<TextRow>], levels: Layout) -> Int {
  for body in bodies {
    cues = levels.likely_cues(body).filter(cue => cue.gap == levels.gap_below_name)
    if layout.voted_margin(cues) is some(margin) { return margin }
  }

  panic("the layout was learned from a cue on one of these pages")
}

pub fn place(bodies: [List<TextRow>], levels: Layout) -> List<Placed> {
  claim every each in result { each.goes_by_indent(levels) }
  claim result.map(each => each.row) == bodies.flat_map(body => body)

  // Pages drift by a few columns, however close together or far apart their levels are.
  step = levels.step().clamp(4, 10)
  var placed = List<Placed>(), margin = first_margin(bodies, levels)
  var widest_drift = 0, has_said_more = false
  for page, body in bodies {
    spec above = placed.map(each => each.row)
    var rest = body[..]
    while not rest.is_empty() {
      invariant every each in placed { each.goes_by_indent(levels) }
      invariant placed.map(each => each.row) + rest == above + body

      rows = rest[..stretch_size(rest)]
      rest = rest[rows.size..]
      choice = Stretch {
        rows: rows.filter(row => wording.notice(row.text) is none),
        cues: levels.likely_cues(rows),
        levels,
        step,
        previous_margin: margin,
        widest_drift,
        has_said_more,
        ending: ending_of(placed, levels),
      }.choose()

      widest_drift = max(widest_drift, (choice.margin - margin).abs())
      has_said_more = has_said_more or wording.notice(rows[rows.size - 1].text) == :more
      margin = choice.margin
      spec before = placed.map(each => each.row)
      for at, row in rows {
        invariant every each in placed { each.goes_by_indent(levels) }
        invariant placed.map(each => each.row) == before + rows[..at]

        position = levels.position(row, margin)
        placed.push(Placed {
          page,
          row,
          margin,
          position,
          starts_guess: at == 0 and choice.is_guess,
        })
      }
    }
  }

  placed
}
