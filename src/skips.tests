import random
import server/scenarios { CommandResult, run_command, write_file }
import ./fixtures { ann, door, paged, right, voyage }
import ./main { inserted, with_samples }
import ./typist

// A page's number may be followed by a + for each further speech that it has.
fn split_pages(numbers: Str, is_head: Bool = true, between: Str = "\n") -> Book {
  bodies = numbers.words().map(word => ann.repeat(4 + word.count("+")))
  pages.split(paged(numbers.replace("+", ""), bodies, is_head: is_head, between: between))
}

fn named(book: Book) -> Text {
  find(book).map(skip => "{skip.name()} on {book.pages[skip.holder].number}").join(", ")
}

test "a skipped number is on the page before at the head, and the page after at the foot" {
  expect named(split_pages("1 2 4 5 8 9")) == "page 3 on 2, page 6 to page 7 on 5"
  expect named(split_pages("1 2 4 5", false)) == "page 3 on 4"
  expect named(split_pages("1 2 4 5", each(true, false), "\u{c}")) == ""
}

test "only numbers at the foot that start at 2 lack a page before them" {
  expect named(split_pages("2 3 4", false)) == "page 1 on 2"
  expect named(split_pages("2 3 4")) == "" and named(split_pages("12 13 14", false)) == ""
}

test "lettered pages and a new act's may be skipped too" {
  (numbers, expected) = each(
    ("1 2 2aA 2A 2AA 2B 3", ""),
    ("1 2 3A 4", "page 3 on 2"),
    ("1 2 2A 2C 3", "page 2B on 2A"),
    ("I-8 I-9 II-1 II-2", ""),
    ("I-8 I-9 II-10 II-11", ""),
    ("I-8 I-9 II-2 II-3", "page II-1 on I-9"),
    ("I-8 I-9 II-11 II-12", "page II-10 on I-9"),
  )
  expect named(split_pages(numbers)) == expected
}

test "a sheet accounts for its run, even with the next page joined to it" {
  (rest, expected) = each(("{right}5.\n\n{ann}", ""), ("{ann}\n{right}6.\n\n{ann}", "page 5 on 2"))
  expect named(pages.split("{right}1.\n\n{ann}\n{right}2.\n\n(PAGES 2 TO 4 OMITTED)\n\n{rest}"))
    == expected
}

test "a page is only taken to be joined if it's longer than all that skip no number" {
  (numbers, expected) = each(
    ("1 2+ 4 5", "page 3"),
    ("1 2+ 4 5+", ""),
    ("1 2 4+ 5", ""),
    ("1 2+ 4 5+ 7 8", "page 3"),
    ("1 2 4 5+ 7 8", "page 6"),
  )
  expect (first_joined(split_pages(numbers)).map(skip => skip.name()) else "") == expected
}

test "a script is refused if a page with no number has been joined to its neighbor" with scenarios {
  (numbers, is_head, missing) = each(
    ("_ 2 3 4 5 6", false, "page 1"),
    ("1 2 3 _ 5 6", false, "page 4"),
    ("1 2 3 _ 5 6", true, "page 4"),
  )
  original = paged(numbers, voyage[..6], is_head: is_head, between: "\n")
  (command, input) =
    each(("revise", original.replace("dusk", "noon")), ("insert", paged("6", [door])))
  with_samples(() => {
    write_file("old", original)
    result = run_command("{command} old -", input: input)
    expect (result.exit_code, result.stdout[..]) == (1, "")
    expect result.stderr.lines().last() is some(last)
      and last.contains(missing)
      and last.contains("type that number in")
  })
}

// The pages' true lengths come from the typist, and not from the program.
test "whichever numbers are left off, each is named, and no page that's printed outgrows the rest"
    with scenarios {
  set_time_limit(300s)
  var rng = random.new(each(0..60))
  (habits, is_head) = (typist.draw_habits(edit rng), rng.chance(0.5))
  var play = List<typist.Block>()
  for _ in 0..4 { play.append(typist.invent(edit rng)) }
  bodies = habits.type_bodies(play, edit rng).map(((_, body)) => body)

  // Nothing shows that the last page has no number, nor the first if they're at the head.
  first = if is_head { 2 } else { 1 }
  missing = [first + rng.below(3), bodies.size - 1 - rng.below(2)].first_items(1 + rng.below(2))
  numbers =
    List.filled_by(bodies.size, at => if missing.has(at + 1) { copy "_" } else { "{at + 1}" })
  original = paged(numbers.join(" "), bodies, is_head: is_head, between: "\n")
  with_samples(() => {
    write_file("old", original)
    warnings = run_command("read old").stderr
    expect missing.all(number => warnings.contains("page {number} "))

    result = run_command("revise old -", input: original.replace("So ", "Oh "))
    expect result.exit_code == 0 or result.stderr.contains("type that number in")
    fullest = typist.page_lengths(bodies.join("\u{c}")).max() else panic("no pages")
    printed = result.stdout.replace(" ".repeat(50), " ".repeat(55))
    expect typist.page_lengths(printed).all(length => length <= fullest)
  })
}

test "a skipped number is only warned of, if its page is no longer than others or is a draft's"
    with scenarios {
  skipping = paged("1 2 3 5 6 7", voyage[..6], between: "\n")
  draft = paged("1 2 3 _ 5 6", voyage[..6], between: "\n")
  why = "warning: page 4 is missing, or has no number and was read as part of page 3\n"
  with_samples(() => {
    result = inserted(skipping, paged("7", [door]))
    expect result.exit_code == 0 and result.stderr == "promptbook: old:19: {why}"
    expect run_command("revise old -", input: draft) == CommandResult {
      stderr: "promptbook: old:19: {why}promptbook: -:19: {why}promptbook: no page has changed\n",
    }
  })
}
