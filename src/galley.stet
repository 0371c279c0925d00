// A draft's lines set as one long column, in the levels of the script that they'll be put into.
import ./classify { Kind }
import ./layout { Unspoken }
import ./pages { TextRow }
import ./rejoin { Content, Line }
import ./script { Script }
import ./wording

pub data SetLine {
  content: Content,
  offset: Int,  // from the margin
  gap: Int,
  cue: Text,  // the latest one, without its (CONT'D)
  restates_cue: Bool,
  repeated_cue: Text?,       // as it was typed again just above this line, on the same page
  gap_below_cue: Int,        // in place of `gap`, if that cue is repeated above it
  runs_on: Bool = false,     // a page break above it would interrupt a speech
  needs_next: Bool = false,  // a page break below it would strand a name, a heading or an echo
}

// What the spacing between two lines usually depends on.
data Joint { above: Kind, below: Kind, is_after_sentence: Bool, opens_bracket: Bool }

fn Joint.new(above: Content, below: Content) -> Joint {
  Joint {
    above: above.kind,
    below: below.kind,
    is_after_sentence: below.kind is :direction and wording.ends_sentence(above.text),
    opens_bracket: wording.opens_bracket(below.text),
  }
}

// The commonest value that's paired with each key.
fn commonest<K: Key + Copy>(samples: [(K, Int)]) -> Map<K, Int> {
  var tally = Map<(K, Int), Int>(), best = Map<K, Int>()
  for sample in samples { tally.increment(sample) }
  for (key, value) in layout.ranked(tally) { _ = best.get_or_insert(key, value) }
  best
}

// The blank rows above each line. Where a page break hid them, they follow the draft's habit.
fn gaps(lines: [Line]) -> List<Int> {
  var known = List<(Joint, Int)>()
  for at in 1..lines.size {
    known.push((Joint(lines[at - 1].content, lines[at].content), lines[at].gap else continue))
  }

  usual = commonest(known)
  List.filled_by(lines.size, at => {
    if at == 0 { return 0 }
    joint = Joint(lines[at - 1].content, lines[at].content)
    lines[at].gap else usual.get(joint) else if joint.below is :dialogue { 0 } else { 1 }
  })
}

// A bracketed direction may take several lines. Each has the sort of the one that opened it,
// whether or not the bracket ever closes.
fn unspoken_sorts(lines: [Line]) -> List<Unspoken?> {
  var sorts = List<Unspoken?>(), has_opened = false
  for line in lines {
    text = line.content.text
    has_opened = line.content.kind is :direction and (has_opened or wording.opens_bracket(text))
    sorts.push(match line.content.kind {
      :heading => :heading
      :direction => if has_opened { :bracketed_direction } else { :plain_direction }
      :cue | :dialogue => none
    })

    if text.ends_with(")") or text.ends_with("]") { has_opened = false }
  }

  sorts
}

// The sort and the offset of each heading and direction that's out of the dialogue's column.
fn unspoken_offsets(play: Script) -> List<(Unspoken, Int)> {
  var samples = List<(Unspoken, Int)>()
  for at, sort in unspoken_sorts(play.lines) {
    offset = play.lines[at].offset
    if offset.abs() > play.levels.slack() { samples.push((sort else continue, offset)) }
  }

  samples
}

// A level that neither the dialogue nor the names use.
pub fn spare_offset(names: layout.NameLevel) -> Int {
  if names.offset >= 9 { names.offset / 3 } else { max(names.offset, 0) + 4 }
}

pub fn stands_as_name(text: Str, offset: Int, target: Script) -> Bool {
  target.levels.position(TextRow { line_number: 0, indent: offset, text, gap: none }, 0) is :name
}

// Moves the headings and directions of a draft that was typed differently to the target's levels.
// If their names stand alike, only the draft's usual levels move, so a title or a CUT TO: stays.
fn adopt_levels(edit lines: [SetLine], draft: Script, target: Script) {
  (sorts, known) = (unspoken_sorts(draft.lines), unspoken_offsets(target))
  usual = commonest(known)
  is_same_format = draft.levels.names == target.levels.names
  var foreign = commonest(unspoken_offsets(draft))
  foreign.retain((sort, offset) => usual.has(sort) and not known.has((sort, offset)))
  spare = spare_offset(target.levels.names)
  is_dialogue_at_edge = target.levels.is_dialogue_at_edge()
  for at, edit line in lines {
    is_foreign = sorts[at] is some(sort) and foreign.get(sort) == line.offset
    if is_same_format and not is_foreign { continue }

    // At the page's edge, a blank row above it would make a shouted ACT TWO a heading.
    if is_dialogue_at_edge
        and line.content.kind is :dialogue
        and wording.is_heading(line.content.text) {
      line.gap = 0
    }

    offset = usual.get(sorts[at] else continue) else spare
    text = line.content.text
    looks_like_cue =
      line.runs_on and stands_as_name(text, offset, target) and wording.could_be_name(text)
    line.offset = if looks_like_cue { spare } else { offset }
  }
}

fn flag_breaks(edit lines: [SetLine]) {
  var needs_speaker = false
  for at in reverse 0..lines.size {
    edit line = lines[at]
    if line.content.kind is :dialogue { needs_speaker = true }
    if line.content.kind is :cue | :heading or line.restates_cue { needs_speaker = false }
    line.runs_on = needs_speaker
  }

  var awaits_dialogue = false
  for edit line in lines {
    if line.content.kind is :cue or line.restates_cue { awaits_dialogue = true }
    if line.content.kind is :dialogue { awaits_dialogue = false }
    line.needs_next = awaits_dialogue or line.content.kind is :heading
  }

  // A spoken (more) would be read as a notice, without the lines on either side of it.
  for at in 1..lines.size {
    if wording.notice(lines[at].content.text) is none { continue }
    lines[at - 1].needs_next = true
    lines[at].needs_next = true
  }
}

// Whether each line goes on with a direction in brackets that would start a scene if it came apart.
fn must_stay_in_block(draft: Script) -> List<Bool> {
  typed = draft.lines.map(line => draft.rows[line.row].placed.row.is_in_brackets)
  var answers = List<Bool>()
  for chunk in typed.chunks_by(is_in_brackets => is_in_brackets) {
    has_heading = chunk[0] and draft.lines[answers.size..][..chunk.size].any(line => {
      line.content.kind is :direction and wording.is_heading(line.content.text)
    })

    answers.grow_by(chunk.size, has_heading)
  }

  answers
}

pub fn set(draft: Script, target: Script) -> List<SetLine> {
  (spacing, stays) = (gaps(draft.lines), must_stay_in_block(draft))
  var lines = List<SetLine>(), cue = ""
  for at, line in draft.lines {
    if line.content.kind is :cue { cue = wording.without_continued(line.content.text) }
    offset = match line.content.kind {
      :cue => target.levels.names.start_of(line.content.text)
      :dialogue => 0
      :heading | :direction => line.offset
    }

    is_below_name = lines.last()?.content.kind == :cue
    gap = if is_below_name { target.levels.gap_below_name } else { spacing[at] }
    skipped = draft.rows[(if at == 0 { 0 } else { draft.lines[at - 1].row + 1 })..line.row]
    repeat = skipped.last_where(row => row.role is :text(:cue) and row.placed.page == line.page)
    lines.push(SetLine {
      content: line.content,
      offset,
      gap,
      cue: copy cue,
      restates_cue: line.restates_cue and not stays[at],
      repeated_cue: repeat?.placed.row.text,
      gap_below_cue: target.levels.gap_below_name,
    })
  }

  flag_breaks(edit lines)
  adopt_levels(edit lines, draft, target)
  for at in 1..lines.size {
    if not stays[at] { continue }
    lines[at].gap = 0
    column = lines[at - 1].offset
    if (lines[at].offset - column).abs() > 1 { lines[at].offset = column }
  }

  lines
}
