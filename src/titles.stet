// Finds a running title that stands at the other edge of each page from its number.
import ./edges { Edge }
import ./layout
import ./pages { Page }
import ./rows { Row }
import ./script
import ./wording

// As most of the pages have it typed.
pub data Title { edge: Edge, indent: Int, text: Text }

const min_pages = 3

pub fn words_of(text: Str) -> Text { text.words().list().join(" ") }

// A page's row at this edge, if a blank row sets it off and it isn't taken for the number or the
// title beside that.
pub fn outer_row(page_rows: [Row], edge: Edge, taken: [Size?]) -> Size? {
  at = try edge.row_in(page_rows)
  if edge.sets_off(page_rows, at) and not taken.has(at) { at } else { none }
}

// A page that has such a row.
data Sighting { page: Size, row: Size }

// Whether the page would be the sheet for a run, but for one row.
fn is_sheet(page: Page) -> Bool {
  page.run_despite_text() is not none and page.body().size == 2
}

fn is_on_enough_pages(words: Str, seen: [Sighting], book: [Page], with_text: Int) -> Bool {
  // A run's sheet takes the place of any number of pages that had the title, or of all of them.
  if seen.any(sighting => is_sheet(book[sighting.page]))
      and (seen.size > 1 or not wording.could_be_sentence(words)) {
    return true
  }

  seen.size >= min_pages and 2 * seen.size > with_text
}

// Whether these words name someone who speaks elsewhere. Where names have a blank row under them,
// the words may also be a name at the head of each of these pages, or its speech at the foot.
fn is_part_of_speech(words: Str, seen: [Sighting], book: [Page], edge: Edge) -> Bool {
  // Unlike `script.parse`, this doesn't look for brackets. The row in question is still among the
  // text, where it would cut off any that are open at a page break. So here a line within brackets
  // may pass for a name, and a title with the same words is then kept as text.
  (levels, classified) = script.classify_bodies(book.map(page => page.body())) else return false
  (name, sighted) = (wording.name_in(words), Set.of(seen.map(sighting => sighting.page)))
  var openings = 0
  for at, row in classified {
    if row.role is not :text(:cue) { continue }

    // A title at the foot passes for a name, if a speech goes on overleaf.
    (cue, below) = (row.placed, classified[at + 1].placed)
    if below.page != cue.page and edge is :foot { continue }

    is_at_edge = match edge {
      :head => cue.row.gap is none
      :foot => classified[at + 1].role is :text(:dialogue)
        and classified.get(at + 2)?.placed.page != cue.page
    }

    is_sighted = is_at_edge and sighted.has(cue.page) and below.row.gap == levels.gap_below_name
    if is_sighted { openings += 1 }
    is_elsewhere = edge is :foot or not (is_at_edge and sighted.has(cue.page))
    if is_elsewhere and wording.name_in(cue.row.text) == name { return true }
  }

  openings == seen.size
}

pub fn find(book: [Page], edge: Edge) -> Title? {
  var sightings = Map<Text, List<Sighting>>()
  for at, page in book {
    row = outer_row(page.rows, edge, [page.number_row, page.title_row]) else continue
    text = page.rows[row].text
    if wording.notice(text) is none and not wording.is_heading(text) {
      sightings.get_or_insert(words_of(text), []).push(Sighting { page: at, row })
    }
  }

  with_text = book.count(page => page.body().any(row => wording.notice(row.text) is none))
  for entry in sightings.entry_list().sorted_by(each => -each.value.size) {
    (words, seen) = (entry.key, entry.value)
    if not is_on_enough_pages(words, seen, book, with_text)
        or is_part_of_speech(words, seen, book, edge) {
      continue
    }

    var typings = Map<Title, Int>()
    for sighting in seen {
      row = book[sighting.page].rows[sighting.row]
      typings.increment(Title { edge, indent: row.indent, text: row.text })
    }

    return layout.ranked(typings)[0]
  }

  none
}
