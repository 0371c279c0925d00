// What a block of lines shows about each of them, which that line's own words and column don't.
import ./layout { Layout }
import ./margins { Placed }
import ./wording

fn is_notice(placed: Placed) -> Bool { wording.notice(placed.row.text) is not none }

// Names that are centered share a column, though they start in different ones.
fn shares_column(above: Placed, below: Placed, levels: Layout) -> Bool {
  distance = (above.row.indent - above.margin) - (below.row.indent - below.margin)
  [above, below].all(placed => placed.position is not :dialogue)
    and (distance.abs() <= levels.slack() or (above.position is :name and below.position is :name))
}

// How many of these rows make one block. A notice or a heading is one by itself.
fn block_size(rows: [Placed], levels: Layout) -> Size {
  var size = 1
  while rows.get(size) is some(next)
      and next.row.gap == 0
      and shares_column(rows[size - 1], next, levels)
      and not rows[size - 1..=size].any(each => is_notice(each) or each.row.reads_as_heading()) {
    size += 1
  }

  size
}

// The names, as typed, that stand directly over a speech or over an aside that does. Unlike
// `classify.stands_as_cue`, this allows no blank row, since that's the sign that's being tested,
// and it takes an aside that wraps.
fn direct_cues(rows: [Placed]) -> Set<Text> {
  var cues = Set<Text>()
  for at, name in rows {
    if name.position is not :name { continue }
    below = layout.under_name(rows, at)
    speech = below.find_where(placed => placed.position is :dialogue) else continue
    if below[..=speech].all(placed => placed.row.gap == 0)
        and (speech == 0 or wording.opens_bracket(below[0].row.text)) {
      cues.add(name.row.text)
    }
  }

  cues
}

// What's under a block. A page's end hides whether a blank row would have been there.
type Footing = text | blank_row | page_end

fn footing(last: Placed, below: [Placed]) -> Footing {
  at = below.find_where(placed => not is_notice(placed)) else return :page_end
  if below[at].page != last.page
      or below[..at].any(placed => wording.notice(placed.row.text) == :more) {
    return :page_end
  }

  if below[at].row.gap == 0 { :text } else { :blank_row }
}

// Whether the row goes on with a sentence from its own column, directly or over a page break.
fn ends_open_sentence(placed: Placed, rows_above: [Placed], levels: Layout) -> Bool {
  above = rows_above.last_where(each => not is_notice(each)) else return false
  (placed.row.gap == 0 or above.page != placed.page)
    and shares_column(above, placed, levels)
    and wording.breaks_off(above.row.text)
}

// Whether the block is one line, but for any aside under it.
fn is_alone(block: [Placed]) -> Bool {
  block.size == 1 or wording.is_bracketed(block[1..].map(placed => placed.row.text).join(" "))
}

// Whether each row is ruled out as a name by its block. Where names stand directly over their
// speeches, a blank row under a block shows that it's a direction.
pub fn ruled_out_as_names(rows: [Placed], levels: Layout) -> List<Bool> {
  // Names that are repeated at page breaks may stand directly over their speeches, and no others.
  cues = direct_cues(rows)
  if levels.gap_below_name > 0 or cues.all(cue => wording.has_continued(cue)) {
    return List.filled(rows.size, false)
  }

  speakers = Set.of(cues.map(cue => copy wording.name_in(cue)))
  var ruled_out = List<Bool>()
  while ruled_out.size < rows.size {
    start = ruled_out.size
    end = start + block_size(rows[start..], levels)
    for at in start..end {
      text = rows[at].row.text
      under: Footing = if rows[at].position is :name and not is_notice(rows[at]) {
        footing(rows[end - 1], rows[end..])
      } else {
        :text
      }

      // A new page that starts with a direction has NAME (CONT'D) directly over it.
      if under is :text or wording.has_continued(text) {
        ruled_out.push(false)
        continue
      }

      name = wording.name_in(text)
      may_be_name = if under is :page_end {
        speakers.has(name) or not wording.is_phrase(name)
      } else {
        at == start
          and is_alone(rows[start..end])
          and (speakers.has(name) or wording.is_in_capitals(name))
      }

      is_in_sentence =
        wording.goes_on_after_brackets(text) or ends_open_sentence(rows[at], rows[..at], levels)
      ruled_out.push(is_in_sentence or not may_be_name)
    }
  }

  ruled_out
}
