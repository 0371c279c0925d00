import ./fixtures { ann, paged, right }

// A page's number may be followed by a + for each further speech that it has.
fn split_pages(numbers: Str, is_head: Bool = true, between: Str = "\n") -> Book {
  bodies = numbers.words().map(word => ann.repeat(4 + word.count("+")))
  pages.split(paged(numbers.replace("+", ""), bodies, is_head: is_head, between: between))
}

fn named(book: Book) -> Text {
  find(book).map(skip => "{skip.name()} on {book.pages[skip.holder].number}").join(", ")
}

test "a skipped number is on the page before at the head, and the page after at the foot" {
  expect named(split_pages("1 2 4 5 8 9")) == "page 3 on 2, page 6 to page 7 on 5"
  expect named(split_pages("1 2 4 5", false)) == "page 3 on 4"
  expect named(split_pages("1 2 4 5", each(true, false), "\u{c}")) == ""
}

test "only numbers at the foot that start at 2 lack a page before them" {
  expect named(split_pages("2 3 4", false)) == "page 1 on 2"
  expect named(split_pages("2 3 4")) == "" and named(split_pages("12 13 14", false)) == ""
}

test "lettered pages and a new act's may be skipped too" {
  (numbers, expected) = each(
    ("1 2 2aA 2A 2AA 2B 3", ""),
    ("1 2 3A 4", "page 3 on 2"),
    ("1 2 2A 2C 3", "page 2B on 2A"),
    ("I-8 I-9 II-1 II-2", ""),
    ("I-8 I-9 II-10 II-11", ""),
    ("I-8 I-9 II-2 II-3", "page II-1 on I-9"),
    ("I-8 I-9 II-11 II-12", "page II-10 on I-9"),
  )
  expect named(split_pages(numbers)) == expected
}

test "a sheet accounts for its run, even with the next page joined to it" {
  (rest, expected) = each(("{right}5.\n\n{ann}", ""), ("{ann}\n{right}6.\n\n{ann}", "page 5 on 2"))
  expect named(pages.split("{right}1.\n\n{ann}\n{right}2.\n\n(PAGES 2 TO 4 OMITTED)\n\n{rest}"))
    == expected
}

test "a page is only taken to be joined if it's longer than all that skip no number" {
  (numbers, expected) = each(
    ("1 2+ 4 5", "page 3"),
    ("1 2+ 4 5+", ""),
    ("1 2 4+ 5", ""),
    ("1 2+ 4 5+ 7 8", "page 3"),
    ("1 2 4 5+ 7 8", "page 6"),
  )
  expect (first_joined(split_pages(numbers)).map(skip => skip.name()) else "") == expected
}
