// Decides what each row is, from its position and its neighbors.
import ./blocks
import ./layout { Layout }
import ./margins { Placed }
import ./wording { Notice }

pub type Kind = heading | direction | cue | dialogue
pub type Role = text(Kind) | notice(Notice)

// What a row may be, going by what's above it.
type Hint = heading | name(Text) | speech | other | notice(Notice)

// A row in the dialogue's column is only a heading if it stands apart from any speech above it.
fn is_set_apart(placed: Placed, above: Placed, levels: Layout) -> Bool {
  if above.position is :name and levels.cue_count(above.row.text) > 0 { return false }
  gap = placed.row.gap
    else return above.position is not :dialogue or wording.ends_sentence(above.row.text)
  gap > 0
}

// Directions may share the names' column, so a row there also has to read like a name.
fn may_be_cue(placed: Placed, is_in_paragraph: Bool, levels: Layout) -> Bool {
  text = placed.row.text
  wording.could_be_name(text)
    and (levels.names_end_in_stops or not wording.could_be_sentence(text))
    and (not is_in_paragraph
      or levels.cue_count(text) > 0
      or not wording.starts_in_lower_case(text))
}

// Whether the row stands as a name does, with a speech directly below it or below its aside.
// `below` is what `layout.under_name` gives. This lets a row speak against its words, or warns that
// it might have, so each row of the aside has to be in brackets, and the name spaced as the others
// are.
pub fn stands_as_cue(placed: Placed, below: [Placed], levels: Layout) -> Bool {
  speech =
    below.first_where(next => next.position is :dialogue or not wording.is_bracketed(next.row.text))
  placed.position is :name
    and speech?.position == :dialogue
    and below[0].row.gap == levels.gap_below_name
}

// Whether the row is in the dialogue's column, with others there directly above and below it.
fn is_amid_speech(rows: [Placed], at: Size) -> Bool {
  0 < at < rows.size - 1
    and rows[at - 1].position is :dialogue
    and rows[at].position is :dialogue
    and rows[at + 1].position is :dialogue
    and rows[at].row.gap == 0
    and rows[at + 1].row.gap == 0
    and wording.notice(rows[at - 1].row.text) is none
    and wording.notice(rows[at + 1].row.text) is none
}

// The columns in which a script has its headings, where that bears on what else can be there.
data Headings { may_be_at_edge: Bool, are_apart_from_names: Bool }

fn Headings.new(rows: [Placed], levels: Layout) -> Headings {
  positions = rows
    .filter(
      placed => placed.row.reads_as_heading()
        and not wording.is_unnumbered_division(placed.row.text)
    )
    .map(placed => placed.position)
  Headings {
    may_be_at_edge: levels.allows_edge_headings(),
    are_apart_from_names: positions.has(:elsewhere) and not positions.has(:name),
  }
}

fn hint_at(rows: [Placed], at: Size, levels: Layout, headings: Headings, is_no_name: Bool) -> Hint {
  require at < rows.size

  placed = rows[at]
  text = placed.row.text
  if wording.notice(text) is some(notice) and not is_amid_speech(rows, at) {
    return :notice(notice)
  }

  if placed.row.is_in_brackets {
    return if placed.position is :dialogue { :speech } else { :other }
  }

  match placed.position {
    :dialogue => {
      is_heading = headings.may_be_at_edge
        and wording.is_edge_heading(text)
        and (at == 0 or is_set_apart(placed, rows[at - 1], levels))
      if is_heading { :heading } else { :speech }
    }
    :name
      if headings.are_apart_from_names
        and wording.is_unnumbered_division(text)
        and stands_as_cue(placed, layout.under_name(rows, at), levels) => :name(text)
    _ if wording.is_heading(text) => :heading
    :name if is_no_name => :other
    :name => {
      is_in_paragraph =
        at > 0 and placed.row.gap is none | some(0) and rows[at - 1].position is :name
      if may_be_cue(placed, is_in_paragraph, levels) { :name(text) } else { :other }
    }
    :elsewhere => :other
  }
}

// Whether dialogue comes next, after any directions, or a page break repeats the name before it.
fn leads_to_speech(cue: Str, below: [Hint]) -> Bool {
  next = below.find_where(hint => hint is :speech | :name(_) | :heading) else return false
  :name(repeat) = below[next] else return below[next] is :speech
  wording.name_in(repeat) == wording.name_in(cue)
    and (wording.has_continued(repeat) or below[..next].has(:notice(:more)))
}

fn settle(hints: [Hint]) -> List<Role> {
  claim result.size == hints.size
  claim every at, hint in hints {
    if result[at] is :text(:cue) { hint is :name(_) }
  }

  claim every at, hint in hints {
    if result[at] is :text(:dialogue) { hint is :speech }
  }

  claim every at, hint in hints { (result[at] is :text(:heading)) == (hint is :heading) }
  claim every at, hint in hints { (result[at] is :notice(_)) == (hint is :notice(_)) }

  claim every at in 1..hints.size {
    if result[at - 1] is :text(:cue | :dialogue) and hints[at] is :speech {
      result[at] is :text(:dialogue)
    }
  }

  var roles = List<Role>(), has_speaker = false
  for at, hint in hints {
    invariant if roles.last() is some(:text(:cue | :dialogue)) { has_speaker }

    role: Role = match hint {
      :notice(notice) => :notice(notice)
      :heading => :text(:heading)
      :name(cue) if leads_to_speech(cue, hints[at + 1..]) => :text(:cue)
      :speech if has_speaker => :text(:dialogue)
      :name(_) | :speech | :other => :text(:direction)
    }

    if role is :text(:cue) { has_speaker = true }
    if role is :text(:heading) { has_speaker = false }
    roles.push(role)
  }

  roles
}

pub fn roles(rows: [Placed], levels: Layout) -> List<Role> {
  claim result.size == rows.size

  // A shout never becomes a speaker: only a row in a name's position does.
  claim every at, placed in rows {
    if result[at] is :text(:cue) { placed.position is :name }
  }

  // A line within a direction's brackets never starts a scene or a speech.
  claim every at, placed in rows {
    if placed.row.is_in_brackets { result[at] is not :text(:heading | :cue) }
  }

  claim every at, placed in rows {
    if result[at] is :notice(_) { wording.notice(placed.row.text) is not none }
  }

  // Whatever its words, a row in the dialogue's position that's directly under a name or a spoken
  // row is spoken, unless it's a notice.
  claim every at in 1..rows.size {
    if result[at - 1] is :text(:cue | :dialogue)
        and rows[at].position is :dialogue
        and rows[at].row.gap == 0
        and wording.notice(rows[at].row.text) is none {
      result[at] is :text(:dialogue)
    }
  }

  // No page ends in the midst of a speech's lines, so even a notice's words are spoken there.
  claim every at in 1..rows.size - 1 {
    if result[at - 1] is :text(:dialogue)
        and rows[at].position is :dialogue
        and rows[at].row.gap == 0
        and rows[at + 1].position is :dialogue
        and rows[at + 1].row.gap == 0
        and wording.notice(rows[at - 1].row.text) is none
        and wording.notice(rows[at + 1].row.text) is none {
      result[at] is :text(:dialogue)
    }
  }

  headings = Headings(rows, levels)
  ruled_out = blocks.ruled_out_as_names(rows, levels)
  settle(List.filled_by(rows.size, at => hint_at(rows, at, levels, headings, ruled_out[at])))
}
