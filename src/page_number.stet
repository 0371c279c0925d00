// Page numbers such as 12, 12A and II-3-45, with room for a new one between any two.
import unicode

// 1 to 26 are A to Z. 0 is a small a, which sorts before A, so that 12aA fits between 12 and 12A.
pub type Letter = Int where 0 <= it <= 26

// Nothing would fit between 12 and 12a, so the small a never comes last.
pub type Letters = List<Letter> where it.is_empty() or it[it.size - 1] != 0

pub data PageNumber {
  section: Text = "",  // the act and scene, as in "II-3-"
  number: Int,
  letters: Letters = [],
}

const alphabet = "aABCDEFGHIJKLMNOPQRSTUVWXYZ"

pub PageNumber is Shown {
  fn text(self) -> Text {
    letters = @letters.map(letter => alphabet[letter..letter + 1]).join("")
    "{@section}{@number}{letters}"
  }
}

fn is_section(text: Str) -> Bool {
  parts = text.strip_suffix("-") else return text.is_empty()
  parts.split('-').all(part => {
    not part.is_empty() and part.bytes.all(byte => byte is '0'..='9' | 'I' | 'V' | 'X')
  })
}

pub fn parse(text: Str) -> PageNumber? {
  (stem, suffix) = unicode.split_suffix_where(text, char => not char.is_digit())
  (section, digits) = unicode.split_suffix_where(stem, char => char.is_digit())
  if not is_section(section) { return none }

  var letters = List<Letter>()
  for byte in suffix.bytes { letters.push(try alphabet.find(byte)) }

  // A u32 leaves room to count on from any number.
  number = try u32.of(try digits.parse_digits(10))
  PageNumber { section, number, letters: try Letters.of(letters) }
}

// Whether two numbers differ only in their letters, as 12 and 12B do.
pub fn PageNumber.shares_stem(self, other: PageNumber) -> Bool {
  @section == other.section and @number == other.number
}

// Only numbers in the same section have an order.
pub fn PageNumber.is_before(self, other: PageNumber) -> Bool {
  @section == other.section
    and (@number < other.number or (@number == other.number and @letters < other.letters))
}

// Pages that follow one another in a script, and were cut together. One sheet stands for them all.
pub data PageRun { first: PageNumber, last: PageNumber }

pub PageRun is Shown {
  fn text(self) -> Text { "{@first} to {@last}" }
}

// Whether a page with this number can be the run's sheet.
pub fn PageRun.starts_at(self, number: PageNumber) -> Bool {
  @first == number and not @last.is_before(number)
}

// The number that the next page counts on from, given any run that this page says is omitted.
pub fn PageNumber.through(self, named_run: PageRun?) -> PageNumber {
  if named_run is some(run) and run.starts_at(self) { run.last } else { self }
}

fn letters_between(low: Letters, high: Letters?) -> Letters {
  require if high is some(limit) { low < limit }
  claim low < result
  claim if high is some(limit) { result < limit }

  if low.last() is some(last) and last < 26 {
    next: Letters = low[..low.size - 1] + [last + 1]
    if not (high is some(limit) and limit <= next) { return next }
  }

  var longer: List<Letter> = copy low
  longer.push(1)
  while high is some(limit) and limit <= longer { longer.insert(low.size, 0) }
  longer
}

// The number for an overflow page that goes after this page, and before `next`.
pub fn PageNumber.overflow(self, next: PageNumber?) -> PageNumber {
  // It only adds letters, and falls strictly between the two, so it takes nobody's number.
  claim @shares_stem(result) and @is_before(result) and result != self
  claim if next is some(page) and @is_before(page) { result.is_before(page) and result != page }

  limit: Letters? = if next is some(page) and @shares_stem(page) and @is_before(page) {
    page.letters
  } else {
    none
  }

  PageNumber { ..self, letters: letters_between(@letters, limit) }
}

// Gives a number to each page that shows none. Pages count back from the next number that's shown,
// or on from the last one. Those that don't fit are lettered, and front matter starts at 0.
pub fn fill_in(shown: [PageNumber?], named_runs: [PageRun?]) -> List<PageNumber> {
  // A number that's shown is never changed.
  claim result.size == shown.size
  claim every at, own in shown { own is none or own == result[at] }

  var numbers = List<PageNumber>(), next_shown = 0
  for at, own in shown {
    if own is some(number) {
      numbers.push(number)
      continue
    }

    next_shown = max(next_shown, at)
    while next_shown < shown.size and shown[next_shown] is none { next_shown += 1 }
    next: PageNumber? = if next_shown < shown.size { shown[next_shown] } else { none }
    previous = numbers.last().map(number => number.through(named_runs[at - 1]))
    numbers.push(implied(previous, next, next_shown - at))
  }

  numbers
}

fn implied(previous: PageNumber?, next_shown: PageNumber?, distance: Int) -> PageNumber {
  last = previous else PageNumber { number: 0 }
  next = next_shown else return PageNumber { section: last.section, number: last.number + 1 }

  // Page 12A is one page after 12, as page 13 is.
  number = next.number - distance + (if next.letters.is_empty() { 0 } else { 1 })
  counted_back = PageNumber { section: next.section, number: max(number, 0) }
  if previous is none or last.is_before(counted_back) { return counted_back }

  // An act's first page often shows no number. But I-9 and II-10 leave none between them.
  leaves_no_room = number + distance == last.number + 1 and last.number > 1
  if next.section != last.section and number >= 1 and not leaves_no_room { return counted_back }

  // Page 0A is still 0A after 0aA has been put in before it.
  next_letter = PageNumber { ..last, letters: [min((last.letters.first() else 0) + 1, 26)] }
  if last.is_before(next_letter) and next_letter.is_before(next) {
    next_letter
  } else {
    last.overflow(next)
  }
}

// No number comes twice, and those of each section go up.
pub spec fn in_order(numbers: [PageNumber]) -> Bool {
  every j in 0..numbers.size {
    every i in 0..j {
      numbers[i].section != numbers[j].section or numbers[i].is_before(numbers[j])
    }
  }
}

// Being in order is what keeps two pages from having one number.
pub proof fn none_comes_twice(numbers: [PageNumber], i: Size, j: Size) {
  require in_order(numbers), i < j < numbers.size
  claim numbers[i] != numbers[j]
}

// The first number that repeats an earlier one of its section, or runs backwards.
pub fn first_out_of_order(numbers: [PageNumber]) -> PageNumber? {
  claim (result is none) == in_order(numbers)

  var latest = Map<Text, PageNumber>()
  for at, number in numbers {
    invariant in_order(numbers[..at])
    invariant every section, last in latest { last.section == section and numbers[..at].has(last) }
    invariant every earlier in numbers[..at] {
      latest.get(earlier.section) is some(last) and (earlier == last or earlier.is_before(last))
    }

    if latest.get(number.section) is some(last) and not last.is_before(number) { return number }
    latest[number.section] = number
  }

  none
}
