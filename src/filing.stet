// Files new pages in the old script, and checks the result. That check has the last word on what's
// printed, so it mustn't rely on misreadings.stet, which steers the search that it checks.
import ./collate
import ./page_number
import ./pages { Page }
import ./script { Script }

fn is_in_order(book: [Page]) -> Bool {
  claim result == collate.in_order(book)

  page_number.first_out_of_order(book.map(page => page.number)) is none
}

// Does what the cast will do: puts the printed pages into the old script.
pub fn filed(original: Script, packet: Str) -> List<Page>? {
  replacements = pages.split_replacements(packet, original.book) catch _ { return none }
  if not (is_in_order(original.book.pages) and is_in_order(replacements)) { return none }
  collate.insert(original.book.pages, replacements) catch _ { return none }
}

// Reads that. It's none unless each page is read as having the number that it was filed under.
pub fn collated(original: Script, packet: Str) -> Script? {
  book = try filed(original, packet)
  revised = try script.parse(pages.join(book), :as_filed)
  if revised.book.pages.map(page => page.number) != book.map(page => page.number) { return none }
  revised
}

// Whether each old number is still a page's, or else among those that a sheet stands for.
fn holds_numbers(revised: [Page], original: [Page]) -> Bool {
  last_numbers = Map.of(revised, page => (page.number, page.last_number()))
  var rest = original
  while rest.first() is some(first) {
    last = last_numbers.get(first.number) else return false
    end = rest.find_where(page => page.last_number() == last) else return false
    rest = rest[end + 1..]
  }

  true
}

// Whether putting these pages in gives exactly the draft's text, and loses no page number.
pub fn is_faithful(original: Script, packet: Str, draft: Script) -> Bool {
  revised = collated(original, packet) else return false
  revised.text() == draft.text() and holds_numbers(revised.book.pages, original.book.pages)
}
