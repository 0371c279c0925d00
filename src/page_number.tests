fn page(text: Str) -> PageNumber { parse(text) else panic("not a page number") }

fn filled_in(pages: Str) -> Text {
  shown = pages.words().map(parse)
  fill_in(shown, List.filled(shown.size, none)).map(number => "{number}").join(" ")
}

test "a number prints as it was written" {
  text = each("0", "12", "12A", "12aB", "3ZZA", "II-3-45", "1-20B")
  expect "{page(text)}" == text
}

test "other words aren't page numbers" {
  expect parse(each("", "A", "12a", "12b", "-3", "B-2", "1--2", "12É", "99999999999")) is none
}

test "overflow pages are lettered" {
  expect page("12").overflow(page("13")) == page("12A")
  expect page("12A").overflow(none) == page("12B")
  expect page("12Z").overflow(page("13")) == page("12ZA")
  expect page("12A").overflow(page("12B")) == page("12AA")
  expect page("12").overflow(page("12A")) == page("12aA")
  expect page("I-9").overflow(page("II-9A")) == page("I-9A")
}

// Each draft may lengthen a number by a letter, so thousands of them would make this test slow.
type Places = List<u8> where it.size <= 200

test "there's always room for another page" (places: Places) {
  var numbers: List<PageNumber> = [page("1"), page("2")]
  for place in places {
    at = Int(place) % numbers.size
    added = numbers[at].overflow(numbers.get(at + 1))
    expect parse("{added}") == added and added.shares_stem(numbers[at])
    expect not numbers.has(added)
    numbers.insert(at + 1, added)
  }

  expect first_out_of_order(numbers) is none
}

test "pages that show no number are counted" {
  expect filled_in("_ _ _") == "1 2 3"
  expect filled_in("_ _ _ 2 _") == "0 0A 1 2 3"
  expect filled_in("5 _ 6 _ 8") == "5 5A 6 7 8"
  expect filled_in("0 0aA _ 0AA _ _ 2") == "0 0aA 0A 0AA 0B 1 2"
  expect filled_in("_ _ 2A _") == "1 2 2A 3"
  expect filled_in("I-9 _ _ II-2") == "I-9 I-9A II-1 II-2"
  expect filled_in("I-9 _ II-10") == "I-9 I-9A II-10"
  expect filled_in("I-9 _ II-1A") == "I-9 II-1 II-1A"
}

test "numbers that repeat or run backwards are found" {
  expect first_out_of_order("1 2 2".words().map(page)) == page("2")
  expect first_out_of_order("1 2 1A".words().map(page)) == page("1A")
  expect first_out_of_order("I-1 I-2 II-1".words().map(page)) is none
}

type ActLength = Int where 2 <= it <= 30
type Acts = List<ActLength> where it.size <= 20

test "an act's first page is given its true number, whether acts restart or run on" (
  acts: Acts,
  restarts: Bool,
) {
  var numbers = List<PageNumber>(), shown = List<PageNumber?>()
  for act, length in acts {
    for at in 0..length {
      own = PageNumber {
        section: "{act + 1}-",
        number: 1 + (if restarts { at } else { numbers.size }),
      }

      shown.push(if at == 0 { none } else { own })
      numbers.push(own)
    }
  }

  expect fill_in(shown, List.filled(shown.size, none)) == numbers
}
