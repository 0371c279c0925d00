// Learns a script's indentation levels. Each is measured from the dialogue's column, which is
// called the margin, so the levels hold however far a page drifts.
import unicode
import ./pages { TextRow }
import ./wording

pub type Position = name | dialogue | elsewhere

// Where names stand: by their left ends, or by their middles.
pub data NameLevel { offset: Int, is_centered: Bool } where offset != 0

// What's neither a name nor spoken. Each of these often has a level to itself.
pub table Unspoken    | plural: Str {
  heading             | "headings"
  bracketed_direction | "bracketed directions"
  plain_direction     | "directions"
}

fn Unspoken.new(row: TextRow) -> Unspoken {
  if row.reads_as_heading() { return :heading }
  if wording.opens_bracket(row.text) { :bracketed_direction } else { :plain_direction }
}

pub data UnspokenLevel { offset: Int, sort: Unspoken }

pub data Layout {
  names: NameLevel,
  gap_below_name: Int = 0,
  names_end_in_stops: Bool = false,  // as in "Ham."
  has_edge_heading: Bool = false,  // one stands below a blank row, in the dialogue's column
  has_outer_heading: Bool = false,  // one stands well to the left of every speech
  cast: Map<Text, Int> = Map(),  // how many cues each name has
  unspoken: Map<UnspokenLevel, Int> = Map(),  // how many rows stand at each level
}

// How far a row is from where a name would stand. A name may be centered with or without its
// extensions.
fn NameLevel.distance(self, row: TextRow, margin: Int) -> Int {
  whole = (row.indent - margin - @start_of(row.text)).abs()
  if not @is_centered { return whole }
  min(whole, (row.indent - margin - @start_of(wording.name_in(row.text))).abs())
}

pub fn NameLevel.start_of(self, cue: Str) -> Int {
  if @is_centered { @offset - unicode.display_width(cue) / 2 } else { @offset }
}

// A row may miss its level by a column, unless the levels are too close for that.
pub fn Layout.slack(self) -> Int {
  if @names.offset.abs() >= 3 { 1 } else { 0 }
}

// How far a page has to drift before its dialogue could pass for names or for plain directions.
pub fn Layout.step(self) -> Int {
  plain = ranked(@unspoken).first_where(level => level.sort is :plain_direction)?.offset
  min(@names.offset.abs(), (plain else @names.offset).abs())
}

pub fn Layout.cue_count(self, cue: Str) -> Int { @cast.get(wording.name_in(cue)) else 0 }

pub fn Layout.position(self, row: TextRow, margin: Int) -> Position {
  // Only its indentation says whether a row stands as dialogue, and never its wording.
  claim (result is :dialogue) == (margin - @slack() <= row.indent <= margin + @slack())
  claim if row.indent == margin { result is :dialogue }

  from_dialogue = (row.indent - margin).abs()
  if from_dialogue <= @slack() { return :dialogue }

  // A name from the cast may stray further, while it's nearer to the names than to the dialogue.
  from_names = @names.distance(row, margin)
  is_stray = 2 * from_names < @names.offset.abs() and @cue_count(row.text) > 0
  if from_names <= @slack() or is_stray { :name } else { :elsewhere }
}

pub fn Layout.has_unspoken_level(self, row: TextRow, margin: Int) -> Bool {
  sort = Unspoken(row)
  for miss in -@slack()..=@slack() {
    if @unspoken.has(UnspokenLevel { offset: row.indent - margin + miss, sort }) { return true }
  }

  false
}

pub fn Layout.is_on_heading_level(self, row: TextRow, margin: Int) -> Bool {
  @unspoken.has(UnspokenLevel { offset: row.indent - margin, sort: :heading })
}

// Whether the script has shown where any row of this sort stands.
pub fn Layout.has_any_level_for(self, row: TextRow) -> Bool {
  sort = Unspoken(row)
  @unspoken.any((level, _) => level.sort == sort)
}

pub fn Layout.is_dialogue_at_edge(self) -> Bool {
  @names.offset > 0 and not @has_outer_heading and @unspoken.all((level, _) => level.offset > 0)
}

// In the usual stage format, speeches start at the page's left edge, and so may headings.
pub fn Layout.allows_edge_headings(self) -> Bool {
  @is_dialogue_at_edge()
    and (@has_edge_heading or not @unspoken.any((level, _) => level.sort is :heading))
}

// A row that may be a name, with the column of the row that would start its speech.
pub data Pair { name: read TextRow, margin: Int, gap: Int, weight: Int }

// An aside may stand between a name and its speech. A longer one than this is rare, and without a
// limit any line above a long direction would pair up with whatever came after that.
const most_aside_rows = 3

// The rows among which a name's speech has to start, if the name is the one at `at`.
pub fn under_name<T>(rows: [T], at: Size) -> [T] { rows[at + 1..].first_items(most_aside_rows + 1) }

// No column is known to be the dialogue's yet, so the speech is the first row that doesn't read as
// part of an aside.
fn pair_at(body: [TextRow], at: Size) -> Pair? {
  name = body[at]
  likeness = wording.name_likeness(name.text)
  continues_paragraph = at > 0
    and name.gap == 0
    and body[at - 1].indent == name.indent
    and not body[at - 1].reads_as_heading()
  if likeness == 0 or continues_paragraph or name.is_in_brackets { return none }

  below = under_name(body, at)
  speech = try below.first_where(
    row => not (wording.opens_bracket(row.text) or row.is_in_brackets or row.text.ends_with(")"))
  )
  if speech.indent == name.indent or (speech.gap != 0 and wording.is_heading(speech.text)) {
    return none
  }

  gap = below[0].gap else 0
  Pair { name, margin: speech.indent, gap, weight: if gap == 0 { 2 * likeness } else { likeness } }
}

fn pairs_in(body: [TextRow]) -> List<Pair> {
  var pairs = List<Pair>()
  for at in 0..body.size { pairs.push(pair_at(body, at) else continue) }
  pairs
}

fn Layout.fits(self, pair: Pair) -> Bool { @names.distance(pair.name, pair.margin) <= @slack() }

// The pairs whose two rows are the right distance apart, wherever the margin may be.
pub fn Layout.likely_cues(self, body: [TextRow]) -> List<Pair> {
  from body

  pairs_in(body).filter(pair => @fits(pair))
}

// The margin that most of a page's cues agree on.
pub fn voted_margin(cues: [Pair]) -> Int? {
  var votes = Map<Int, Int>()
  for cue in cues { votes.get_or_insert(cue.margin, 0) += cue.weight }
  ranked(votes).first()
}

// The keys of a tally, the highest first.
pub fn ranked<K: Key + Copy>(tally: Map<K, Int>) -> List<K> {
  tally.entry_list().sorted_by(entry => -entry.value).map(entry => entry.key)
}

// How well the pairs bear a level out. Centering loses a tie, as it's the rarer style.
fn support(names: NameLevel, pairs: [Pair]) -> Int {
  layout = Layout { names }
  near = pairs.sum(pair => if layout.fits(pair) { pair.weight } else { 0 })
  exact =
    pairs.sum(pair => if names.distance(pair.name, pair.margin) == 0 { pair.weight } else { 0 })
  2 * (3 * near + exact) - (if names.is_centered { 1 } else { 0 })
}

// The step from a name to its speech is the same on every page, so each likely pair votes for one.
fn learn_names(pairs: [Pair]) -> NameLevel? {
  var votes = Map<NameLevel, Int>()
  for pair in pairs {
    left = pair.name.indent - pair.margin
    middle = left + unicode.display_width(pair.name.text) / 2
    votes.get_or_insert(NameLevel { offset: left, is_centered: false }, 0) += pair.weight
    if left > 0 {
      votes.get_or_insert(NameLevel { offset: middle, is_centered: true }, 0) += pair.weight
    }
  }

  ranked(votes).first_items(8).max_by(level => support(level, pairs))
}

// Adds the names and levels of one page, if it has a speech to measure them from.
fn Layout.learn_page(edit self, body: [TextRow]) {
  cues = @likely_cues(body)
  margin = voted_margin(cues) else return

  for cue in cues {
    if (cue.margin - margin).abs() <= @slack() { @cast.increment(wording.name_in(cue.name.text)) }
  }

  for row in body {
    if row.indent == margin and (row.gap else 0) > 0 and wording.is_edge_heading(row.text) {
      @has_edge_heading = true
    }

    is_unspoken = match @position(row, margin) {
      :dialogue => false
      :name => not wording.could_be_name(row.text)
      :elsewhere => true
    }

    if is_unspoken and wording.notice(row.text) is none {
      sort = Unspoken(row)
      @unspoken.increment(UnspokenLevel { offset: row.indent - margin, sort })
    }
  }
}

// It's none if nothing in the script looks like a name with a speech at another indentation.
pub fn learn(bodies: [List<TextRow>]) -> Layout? {
  var pairs = List<Pair>()
  for body in bodies { pairs.append(pairs_in(body)) }
  var layout = Layout { names: try learn_names(pairs) }, gaps = Map<Int, Int>()
  pairs.retain(pair => layout.fits(pair))
  for pair in pairs { gaps.get_or_insert(pair.gap, 0) += pair.weight }

  layout.gap_below_name = ranked(gaps)[0]
  layout.names_end_in_stops = 2 * pairs.count(pair => pair.name.text.ends_with(".")) > pairs.size
  for body in bodies { layout.learn_page(body) }

  // A heading on a page with no speech has no level, but may still show where the edge is.
  leftmost = pairs.map(pair => pair.margin).min() else panic("the names were learned from a pair")
  layout.has_outer_heading = bodies.any(body => body.any(row => {
    2 * (leftmost - row.indent) > layout.names.offset.abs() and row.reads_as_heading()
  }))

  layout
}
