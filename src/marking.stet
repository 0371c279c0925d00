// Marks printed pages with their revision's label. It works on the pages as they're read once
// they've been put into the script, so it has no say in how they're set.
import ./labels { Label }
import ./page_number { PageNumber }
import ./pages { Page }
import ./rows
import ./script { Script }

fn marked_rows(page: Page, label: Label) -> List<Text> {
  number_row = page.number_row else panic("a printed page shows its number")
  var marked = page.rows.map(row => row.source)
  marked[number_row] = labels.put_beside(marked[number_row], label)
  marked
}

// The text of the pages of `revised` that have these numbers, with their marks.
pub fn mark(revised: Script, printed: Set<PageNumber>, label: Label) -> Text {
  var sheets = List<Text>()
  for page in revised.book.pages {
    if not printed.has(page.number) { continue }
    sheets.push(marked_rows(page, label).map(row => "{row}\n").join(""))
  }

  sheets.join(rows.form_feed)
}
