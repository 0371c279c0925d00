// Finds the numbers that a script with no form feeds skips. Nothing shows where such a page starts
// or ends, so if it's there at all, it has been read as part of its neighbor.
import ./page_number { PageNumber, PageRun }
import ./pages { Book, Page }

// Those numbers, and the page that would hold their text.
pub data Skip { numbers: PageRun, holder: Size }

// As in "page 4", or "page 4 to page 5".
pub fn Skip.name(self) -> Text {
  PageRun { first, last } = @numbers
  if first == last { "page {first}" } else { "page {first} to page {last}" }
}

fn between(was: PageNumber, now: PageNumber) -> PageRun? {
  if was.shares_stem(now) {
    first = (was.letters.first() else 0) + 1
    last = (try now.letters.first()) - (if now.letters.size > 1 { 0 } else { 1 })
    if last < first { return none }
    return PageRun {
      first: PageNumber { ..now, letters: [first] },
      last: PageNumber { ..now, letters: [last] },
    }
  }

  // A new act's numbers may start again, or go on from the last one's.
  first = if was.section == now.section or was.number < now.number { was.number + 1 } else { 1 }
  last = if now.letters.is_empty() { now.number - 1 } else { now.number }
  if last < first { return none }
  PageRun {
    first: PageNumber { section: now.section, number: first },
    last: PageNumber { section: now.section, number: last },
  }
}

// A run's sheet still accounts for its numbers, if another page has been joined to it.
fn last_accounted_for(page: Page) -> PageNumber { page.number.through(page.run_despite_text()) }

pub fn find(book: Book) -> List<Skip> {
  if book.has_form_feeds { return [] }

  is_head = book.style.edge is :head
  var found = List<Skip>()
  for at, page in book.pages {
    if page.number_row is none { continue }

    // Numbers that start any higher may be those of an excerpt.
    was = if at == 0 and not is_head and page.number.number <= 2 {
      PageNumber { section: page.number.section, number: 0 }
    } else if book.pages.get(at - 1) is some(previous) and previous.number_row is not none {
      last_accounted_for(previous)
    } else {
      continue
    }

    numbers = between(was, page.number) else continue
    found.push(Skip { numbers, holder: if is_head { at - 1 } else { at } })
  }

  found
}

// The first whose page is longer than all that hold just one, and so can't be replaced by itself.
pub fn first_joined(book: Book) -> Skip? {
  found = find(book)
  if found.is_empty() { return none }

  holders = Set.of(found.map(skip => skip.holder))
  var longest = 0
  for at, page in book.pages {
    if not holders.has(at) { longest = max(longest, page.length()) }
  }

  found.first_where(skip => book.pages[skip.holder].length() > longest)
}
