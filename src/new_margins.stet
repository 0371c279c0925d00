// Chooses a margin for each new page, from those of the old pages around it.
import ./plan { PlannedPage, Planner }
import ./script { Script }

// The margin that an old page starts with. A blank page takes that of the next page with text.
fn margin_of(original: Script, page: Size) -> Int {
  original.rows[min(original.first_row_of(page), original.rows.size - 1)].placed.margin
}

// A page with hardly any names is read by the margin of the page before. So it's safest with that
// margin, unless the page after it is one of the same sort that depends on its old margin.
pub type SparsePage = follows_previous | keeps_margin

pub fn choose(planner: Planner, planned: [PlannedPage], sparse: SparsePage) -> List<Int> {
  original = planner.original()
  var margins = List<Int>(), margin = 0
  for at, page in planned {
    is_overflow = page.number != original.book.pages[page.parent].number
    old_lines_above = planner.old_breaks[if is_overflow { page.parent + 1 } else { page.parent }]
    above = original.lines[..old_lines_above].last()?.page else 0
    if at == 0 or planned[at - 1].parent < above { margin = margin_of(original, above) }

    lines = planner.after.lines[page.span.start..page.span.end]
    if sparse is :keeps_margin or lines.count(line => line.content.kind is :cue) >= 2 {
      margin = margin_of(original, page.parent)
    }

    margins.push(margin)
  }

  margins
}
