// Puts replacement pages into a script, as each of the cast does with their own copy.
import ./page_number { PageNumber, PageRun }
import ./pages { Page }

pub data NoPlace { number: PageNumber }

// The script lacks this run's first page, or its last from there on.
pub data NoRun { run: PageRun }

// The sheet with this number names a run that doesn't start there, or that goes backwards.
pub data WrongRun { number: PageNumber, run: PageRun }

spec fn numbers(book: [Page]) -> [PageNumber] { book.map(page => page.number) }

pub spec fn in_order(book: [Page]) -> Bool { page_number.in_order(numbers(book)) }

// Whether the book has this page's number, or one that it could overflow from.
spec fn has_place(book: [Page], number: PageNumber) -> Bool {
  any page in book {
    page.number.shares_stem(number) and not number.is_before(page.number)
  }
}

// The numbers that `book` has of those in `original`, in the order that it has them.
spec fn old_numbers(book: [Page], original: [Page]) -> [PageNumber] {
  numbers(book).filter(number => numbers(original).has(number))
}

// Whether each page with a new number comes directly after one that differs only in its letters.
spec fn follow_their_stems(numbers: [PageNumber], known: [PageNumber]) -> Bool {
  every at, number in numbers {
    known.has(number) or (at > 0 and numbers[at - 1].shares_stem(number))
  }
}

// Puts one page in place of the one with its number, or else after the page that it overflows from.
fn insert_one(edit book: List<Page>, replacement: Page) {
  proved require in_order(book)
  claim succeeds == has_place(old book, replacement.number)
  claim if succeeds { in_order(book) and book.has(replacement) }
  claim if succeeds {
    every page in old book { book.has(page) or page.number == replacement.number }
  }

  claim if succeeds {
    every page in book { (old book).has(page) or page == replacement }
  }

  claim if succeeds {
    numbers(book) == numbers(old book)
      or (not numbers(old book).has(replacement.number) and any at in 1..book.size {
        (old book)[at - 1].number.shares_stem(replacement.number)
          and numbers(book)
            == numbers(old book)[..at] + [replacement.number] + numbers(old book)[at..]
      })
  }

  number = replacement.number
  if book.find_where(page => page.number == number) is some(at) {
    book[at] = replacement
    return
  }

  previous = book.find_last_where(
    page => page.number.shares_stem(number) and page.number.is_before(number)
  ) else fail NoPlace { number }
  prove every i in 0..=previous {
    book[i].number.section != number.section or book[i].number.is_before(number)
  }

  prove every i in previous + 1..book.size {
    book[i].number.section != number.section or number.is_before(book[i].number)
  }

  book.insert(previous + 1, replacement)
}

fn put_in(original: [Page], replacements: [Page]) -> List<Page> {
  proved require in_order(original) and in_order(replacements)

  // An old page is still there, untouched, unless a replacement with its number is there instead.
  claim if succeeds {
    every page in original {
      result.has(page)
        or any other in replacements { other.number == page.number and result.has(other) }
    }
  }

  // Every replacement is there, and no page that wasn't given.
  claim if succeeds {
    every page in replacements { result.has(page) }
  }

  claim if succeeds {
    every page in result { original.has(page) or replacements.has(page) }
  }

  // No number is used twice or runs backwards, and the old ones keep their order across sections.
  claim if succeeds { in_order(result) }
  claim if succeeds { old_numbers(result, original) == numbers(original) }
  claim if succeeds { follow_their_stems(numbers(result), numbers(original)) }

  // It's only refused for a page that has no place.
  claim if every page in replacements { has_place(original, page.number) } { succeeds }

  var book = copy original
  for at, replacement in replacements {
    invariant every page in replacements[..at] { book.has(page) }
    invariant follow_their_stems(numbers(book), numbers(original))
    invariant old_numbers(book, original) == numbers(original)

    insert_one(edit book, replacement)
  }

  book
}

// The old pages from a run's first to its last, which an earlier sheet may stand for.
fn pages_in(original: [Page], run: PageRun) -> [Page]? {
  first = try original.find_where(page => page.number == run.first)
  last = first + try original[first..].find_where(page => page.last_number() == run.last)
  original[first..=last]
}

// Whether a page with this number would be one of the run's, or be filed between two of them.
fn is_within(number: PageNumber, run: PageRun, cut: [Page]) -> Bool {
  not (number.is_before(run.first) or run.last.is_before(number))
    and cut.any(page => page.number.shares_stem(number))
}

// The pages that the sheets for runs stand for, but for those whose numbers the sheets have.
fn taken_out(original: [Page], replacements: [Page]) -> Set<PageNumber> {
  var taken = Set<PageNumber>()
  for sheet in replacements {
    run = sheet.notice else continue
    if not run.starts_at(sheet.number) { fail WrongRun { number: sheet.number, run } }
    cut = pages_in(original, run) else fail NoRun { run }
    for other in replacements {
      if other.number != sheet.number and is_within(other.number, run, cut) {
        fail NoPlace { number: other.number }
      }
    }

    taken.extend(cut[1..].map(page => page.number))
  }

  taken
}

pub fn insert(original: [Page], replacements: [Page]) -> List<Page> {
  proved require in_order(original) and in_order(replacements)

  taken = taken_out(original, replacements)
  var book = put_in(original, replacements)
  book.retain(page => not taken.has(page.number))
  book
}

// Each new page that has a number which an earlier sheet stands for, with that sheet's run.
pub fn reused_numbers(original: [Page], replacements: [Page]) -> List<(PageNumber, PageRun)> {
  var reused = List<(PageNumber, PageRun)>()
  for at, sheet in original {
    run = sheet.run() else continue
    for page in replacements {
      if page.notice is none and is_within(page.number, run, original[at..=at]) {
        reused.push((page.number, run))
      }
    }
  }

  reused
}
