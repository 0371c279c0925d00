// Puts replacement pages into a script, as each of the cast does with their own copy.
import ./page_number { PageNumber }
import ./pages { Page }

pub data NoPlace { number: PageNumber }

// Puts one page in place of the one with its number, or else after the page that it overflows from.
fn insert_one(edit book: List<Page>, replacement: Page) {
  claim if succeeds { book.has(replacement) }
  claim if succeeds {
    every page in old book { book.has(page) or page.number == replacement.number }
  }

  number = replacement.number
  if book.find_where(page => page.number == number) is some(at) {
    book[at] = replacement
    return
  }

  previous = book.find_last_where(
    page => page.number.shares_stem(number) and page.number.is_before(number)
  ) else fail NoPlace { number }
  book.insert(previous + 1, replacement)
}

pub fn insert(original: [Page], replacements: [Page]) -> List<Page> {
  // An old page is still there, untouched, unless a replacement with its number is there instead.
  claim if succeeds {
    every page in original {
      result.has(page)
        or any other in replacements { other.number == page.number and result.has(other) }
    }
  }

  var book = copy original
  for replacement in replacements { insert_one(edit book, replacement) }
  book
}
