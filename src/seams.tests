import ./fixtures { exchange, right }

const plain = exchange("Who is it?", "Only me.")

// Three full pages, each under a row in which # stands for its number.
fn book_with(head: Str, first: Str = plain) -> Book {
  bodies = ["SCENE 1\n\n{first}", copy plain, copy plain]
  pages.split(List.filled_by(3, at => headed(head, at + 1, "{bodies[at]}\n{plain}")).join("\u{c}"))
}

fn headed(head: Str, number: Int, body: Str) -> Text { "{head.replace("#", "{number}")}\n\n{body}" }

fn numbers(packet: Str, book: Book) -> Text {
  pages.split_replacements(packet, book).map(page => "{page.number}").join(" ")
}

test "a number that stands clear of the text parts short pages, whatever took the form feed's place" {
  head = each("{right}#.", "- # -", "{" ".repeat(24)}#", "THE LIGHT{right}#", "THE LIGHT\n{right}#")
  between = each("", "\n")
  packet = headed(head, 1, "    So.\n") + between + headed(head, 3, "    So.\n")
  book = book_with(head)
  expect pages.split_replacements(packet, book).map(page => ("{page.number}", page.length()))
    == [(copy "1", 1), (copy "3", 1)]
}

test "a number among the text parts pages if it has a label, or they're too long to be one" {
  (head, between, line) = each(("#.", "\n", 9), ("    #.", "", 8))
  (book, first) = (book_with(head), headed(head, 1, plain) + between)
  expect numbers(first + headed(head, 3, plain.repeat(2)), book) == "1 3"
  expect numbers(first + headed("{head}   Revised: Blue", 3, "    So.\n"), book) == "1 3"
  found = numbers(first + headed(head, 3, "    So.\n"), book) catch Unclear(e) {
    "line {e.line_number}"
  }

  expect found == "line {line}"
}

test "a number in the directions' column parts short pages, unless it could end a direction" {
  (book, next) = (book_with("#."), headed("#.", 3, "    So.\n"))
  expect numbers(headed("#.", 1, each(copy plain, copy "She sits.\n")) + next, book) == "1 3"
  expect numbers(headed("#.", 1, "She counts to\n") + next, book) fails Unclear { line_number: 4 }
}

test "a spoken number is text if it's under a name, or where the script has it" {
  (was, now) = each(("Only me.", "3."), ("One,\n\n    3.", "One,\n\n    3."))
  book = book_with("    #.", exchange("Who is it?", was))
  expect numbers(headed("    #.", 1, "{exchange("Well?", now)}\n{plain}"), book) == "1"
}

test "a name that's shouted at the foot of a page doesn't make the next one's number its speech" {
  shout = "                    ANN\n            Who is it?\n            BOB\n"
  expect numbers(
    headed("    #.", 1, shout) + headed("    #.", 3, plain.repeat(2)),
    book_with("    #."),
  ) == "1 3"
}

test "a number in the right margin stays text where the script has it, and is in doubt elsewhere" {
  (head, stray) = ("{right}#.", "\n{right}21.\n\n")
  book = book_with(head, plain + stray + plain)
  expect numbers(headed(head, 1, plain + stray + plain), book) == "1"
  expect numbers(headed(head, 1, "    So.\n{stray}{plain}"), book) fails Unclear { line_number: 5 }
}

test "a page's number isn't taken for text because the script has it under the same line" {
  book = book_with("    #.", exchange("Who is it?", "One,\n    3."))
  packet = headed("    #.", 1, exchange("Who is it?", "One,")) + headed("    #.", 3, "    So.\n")
  expect numbers(packet, book) fails Unclear { line_number: 8 }
}

test "a page that ends in a name can't be printed where the next number would be its speech" {
  (margin, expected) = each(("", false), ("  ", true))
  body = "{plain}\n            ANN".lines().map(row => "{margin}{row}\n").join("")
  page = headed("    #.", 1, body)
  expect is_one_page(page, book_with("    #.")) == expected
}

test "a title at the foot doesn't make the next page's number its speech" {
  sheets = [1, 2, 3].map(page => headed("    #.", page, "{plain}\n            LAMP\n"))

  // On the title page, the title only looks like a name over a speech.
  var book = pages.split(sheets.join("\u{c}"))
  book.pages.insert(0, pages.split("            LAMP\n\n    a play.\n").pages[0])
  expect numbers(sheets[0] + sheets[2], book) == "1 3"
}

test "a label on a page's number doesn't change what's text directly under it" {
  book = book_with("    #.", exchange("Who is it?", "2.\n\n    2."))
  head = each("    #.", "    #.   Revised: Blue")
  expect numbers(headed(head, 2, "    2.\n\n{plain}"), book) == "2"
}
