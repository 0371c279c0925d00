// Puts replacement pages into a script, as each of the cast does with their own copy.
import ./page_number { PageNumber, PageRun }
import ./pages { Page }

pub data NoPlace { number: PageNumber }

// The script lacks this run's first page, or its last from there on.
pub data NoRun { run: PageRun }

// The sheet with this number names a run that doesn't start there, or that goes backwards.
pub data WrongRun { number: PageNumber, run: PageRun }

spec fn numbers(book: [Page]) -> [PageNumber] { book.map(page => page.number) }

pub spec fn in_order(book: [Page]) -> Bool { page_number.in_order(numbers(book)) }

// Whether the book has this page's number, or one that it could overflow from.
spec fn has_place(book: [Page], number: PageNumber) -> Bool {
  any page in book {
    page.number.shares_stem(number) and not number.is_before(page.number)
  }
}

// The numbers that `book` has of those in `original`, in the order that it has them.
spec fn old_numbers(book: [Page], original: [Page]) -> [PageNumber] {
  numbers(book).filter(number => numbers(original).has(number))
}

// Whether each page with a new number comes directly after one that differs only in its letters.
spec fn follow_their_stems(numbers: [PageNumber], known: [PageNumber]) -> Bool {
  every at, number in numbers {
    known.has(number) or (at > 0 and numbers[at - 1].shares_stem(number))
  }
}

// Puts one page in place of the one with its number, or else after the page that it overflows from.
fn insert_one(edit book: List<Page>, replacement: Page) {
  proved require in_order(book)
  claim succeeds == has_place(old book, replacement.number)
  claim if succeeds { in_order(book) and book.has(replacement) }
  claim if succeeds {
    every page in old book { book.has(page) or page.number == replacement.number }
  }

  claim if succeeds {
    every page in book { (old book).has(page) or page == replacement }
  }

  claim if succeeds {
    numbers(book) == numbers(old book)
      or (not numbers(old book).has(replacement.number) and any at in 1..book.size {
        (old book)[at - 1].number.shares_stem(replacement.number)
          and numbers(book)
            == numbers(old book)[..at] + [replacement.number] + numbers(old book)[at..]
      })
  }

  number = replacement.number
  if book.find_where(page => page.number == number) is some(at) {
    book[at] = replacement
    return
  }

  previous = book.find_last_where(
    page => page.number.shares_stem(number) and page.number.is_before(number)
  ) else fail NoPlace { number }
  prove every i in 0..=previous {
    book[i].number.section != number.section or book[i].number.is_before(number)
  }

  prove every i in previous + 1..book.size {
    book[i].number.section != number.section or number.is_before(book[i].number)
  }

  book.insert(previous + 1, replacement)
}

fn put_in(original: [Page], replacements: [Page]) -> List<Page> {
  proved require in_order(original) and in_order(replacements)

  // An old page is still there, untouched, unless a replacement with its number is there instead.
  claim if succeeds {
    every page in original {
      result.has(page)
        or any other in replacements { other.number == page.number and result.has(other) }
    }
  }

  // Every replacement is there, and no page that wasn't given.
  claim if succeeds {
    every page in replacements { result.has(page) }
  }

  claim if succeeds {
    every page in result { original.has(page) or replacements.has(page) }
  }

  // No number is used twice or runs backwards, and the old ones keep their order across sections.
  claim if succeeds { in_order(result) }
  claim if succeeds { old_numbers(result, original) == numbers(original) }
  claim if succeeds { follow_their_stems(numbers(result), numbers(original)) }

  // It's only refused for a page that has no place.
  claim if every page in replacements { has_place(original, page.number) } { succeeds }

  var book = copy original
  for at, replacement in replacements {
    invariant every page in replacements[..at] { book.has(page) }
    invariant follow_their_stems(numbers(book), numbers(original))
    invariant old_numbers(book, original) == numbers(original)

    insert_one(edit book, replacement)
  }

  book
}

// Whether the book has the run's first page, and its last from there on.
spec fn has_run(book: [Page], run: PageRun) -> Bool {
  any first in 0..book.size {
    book[first].number == run.first
      and any last in first..book.size { book[last].last_number() == run.last }
  }
}

// Whether the page with this number comes after the run's first, and no later than its last.
spec fn is_later_in_run(book: [Page], run: PageRun, number: PageNumber) -> Bool {
  any at in 0..book.size {
    book[at].number == number and any first in 0..at {
      book[first].number == run.first and every i in first..at { book[i].last_number() != run.last }
    }
  }
}

spec fn is_omitted(original: [Page], replacements: [Page], number: PageNumber) -> Bool {
  any sheet in replacements {
    sheet.named_run is some(run) and is_later_in_run(original, run, number)
  }
}

// The old pages from a run's first to its last, which an earlier sheet may stand for.
fn pages_in(original: [Page], run: PageRun) -> [Page]? {
  proved require in_order(original)
  claim (result is not none) == has_run(original, run)
  claim if result is some(cut) {
    cut.size > 0 and every number: PageNumber {
      numbers(cut[1..]).has(number) == is_later_in_run(original, run, number)
    }
  }

  first = try original.find_where(page => page.number == run.first)
  last = first + try original[first..].find_where(page => page.last_number() == run.last)
  original[first..=last]
}

// Whether a page with this number would be one of the run's, or be filed between two of them.
fn falls_in_run(number: PageNumber, run: PageRun, cut: [Page]) -> Bool {
  is_outside = number.is_before(run.first) or run.last.is_before(number)
  cut.any(page => page.number == number or (page.number.shares_stem(number) and not is_outside))
}

// The pages that the sheets for runs stand for, but for those whose numbers the sheets have.
fn taken_out(original: [Page], replacements: [Page]) -> Set<PageNumber> {
  proved require in_order(original)
  claim if succeeds {
    every number: PageNumber {
      result.has(number) == is_omitted(original, replacements, number)
    }
  }

  claim if succeeds {
    every page in replacements { not result.has(page.number) }
  }

  claim if succeeds {
    every sheet in replacements {
      if sheet.named_run is some(run) { has_run(original, run) }
    }
  }

  claim if every page in replacements { page.named_run is none } { succeeds }

  var taken = Set<PageNumber>()
  for sheet in replacements {
    invariant every page in replacements { not taken.has(page.number) }

    run = sheet.named_run else continue
    if not run.starts_at(sheet.number) { fail WrongRun { number: sheet.number, run } }
    cut = pages_in(original, run) else fail NoRun { run }
    for other in replacements {
      if other.number != sheet.number and falls_in_run(other.number, run, cut) {
        fail NoPlace { number: other.number }
      }
    }

    prove not is_later_in_run(original, run, sheet.number)
    prove every other in replacements { not numbers(cut[1..]).has(other.number) }
    taken.extend(cut[1..].map(page => page.number))
  }

  taken
}

pub fn insert(original: [Page], replacements: [Page]) -> List<Page> {
  proved require in_order(original) and in_order(replacements)

  // An old page is still there, untouched, unless it's replaced or a sheet stands for it.
  claim if succeeds {
    every page in original {
      result.has(page)
        or is_omitted(original, replacements, page.number)
        or any other in replacements { other.number == page.number and result.has(other) }
    }
  }

  // Every replacement is there, and no page that wasn't given or that a sheet stands for.
  claim if succeeds {
    every page in replacements { result.has(page) }
  }

  claim if succeeds {
    every page in result {
      (original.has(page) or replacements.has(page))
        and not is_omitted(original, replacements, page.number)
    }
  }

  // Taking those out moves no other page, so they're in the order that `put_in` claims.
  claim if succeeds { in_order(result) }
  claim if succeeds {
    result == put_in(original, replacements)
      .filter(page => not is_omitted(original, replacements, page.number))
  }

  // A sheet is refused unless the script has its run. Without one, it's only refused for a page
  // that has no place.
  claim if succeeds {
    every sheet in replacements {
      if sheet.named_run is some(run) { has_run(original, run) }
    }
  }

  claim if every page in replacements {
    page.named_run is none and has_place(original, page.number)
  } {
    succeeds
  }

  taken = taken_out(original, replacements)
  var book = put_in(original, replacements)
  book.retain(page => not taken.has(page.number))
  book
}

// Each new page that has a number which an earlier sheet stands for, with that sheet's run.
pub fn reused_numbers(original: [Page], replacements: [Page]) -> List<(PageNumber, PageRun)> {
  var reused = List<(PageNumber, PageRun)>()
  for at, sheet in original {
    run = sheet.run() else continue
    for page in replacements {
      if page.named_run is none and falls_in_run(page.number, run, original[at..=at]) {
        reused.push((page.number, run))
      }
    }
  }

  reused
}
