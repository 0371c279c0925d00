// An actor's copy of a made-up play. It files replacement pages and proofreads the result against
// the play itself. It uses nothing of the program's, so a slip in the reader can't hide one in the
// pages.
import ./typist { Block, Entry, Format }

// Each page as it was typed, by its number.
pub type Binder { format: Format, pages: Map<Text, Text> }

pub fn Binder.new(format: Format, typed: [Text]) -> Binder {
  var pages = Map<Text, Text>()
  for at, page in typed { pages["{at + 1}"] = page }
  Binder { format, pages }
}

// The small a sorts before the capitals, as a digit does.
fn filing_order(number: Str) -> (Int, Text) {
  digits = number.bytes.count(byte => byte.is_digit())
  (number[..digits].to_int() else panic("not a number"), number[digits..].replace("a", "0"))
}

pub fn Binder.numbers(self) -> List<Text> {
  @pages.keys().sorted_by(number => filing_order(number))
}

fn is_omission(text: Str) -> Bool { text.starts_with("(PAGE") and text.ends_with(" OMITTED)") }

// The last page that a sheet says to take out.
fn end_of_run(page: Str) -> Str? { (try page.cut_text(" TO ").1).cut_text(" OMITTED)").0 }

pub fn Binder.file(edit self, packet: Str) {
  if packet.is_empty() { return }

  var numbers = List<Text>()
  for page in packet.split_text("\u{c}") {
    [row] = page.lines().filter(typist.is_number_row) else panic("a page has one number")
    number = row.trim_chars(ascii_set(" .-"))
    expect not numbers.has(number)
    numbers.push(number)
    if end_of_run(page) is some(last) {
      expect page.contains("(PAGES {number} TO {last} OMITTED)")
      expect @pages.has(number) and @pages.has(last) and filing_order(number) < filing_order(last)
      @pages.retain(
        (own, _) => not (filing_order(number) < filing_order(own) <= filing_order(last))
      )
    }

    @pages[number] = page
  }

  expect numbers == numbers.sorted_by(number => filing_order(number))
}

// A line of the play, and the block that it's in.
data Line { entry: read Entry, first: read Entry }

fn is_in_speech(line: Line) -> Bool { line.entry.sort is :aside | :dialogue }

// Expects the pages to have the play's lines in order, in the format's columns, with true notices.
pub fn Binder.proofread(self, play: [Block]) {
  var lines = List<Line>(), next = 0
  for block in play {
    for entry in block.entries { lines.push(Line { entry, first: block.entries[0] }) }
  }

  for number in @numbers() {
    // Where the page's left edge would be, going by its names and by its dialogue.
    var by_names = List<Int>(), by_dialogue = Set<Int>(), unspoken = List<Int>()
    for row in @pages[number].lines() {
      text = row.trim()
      if text.is_empty() or typist.is_number_row(row) or is_omission(text) { continue }

      expect next < lines.size
      line = lines[next]
      indent = row.size - row.trim_start().size
      if text == "(MORE)" {
        expect is_in_speech(line)
      } else if text.ends_with(" (CONT'D)") {
        expect is_in_speech(line) and text == "{line.first.text} (CONT'D)"
        by_names.push(indent - @format.column(:name, text))
      } else {
        expect text == line.entry.text
        next += 1
        match line.entry.sort {
          :name => by_names.push(indent - @format.column(:name, text))
          :dialogue => _ = by_dialogue.add(indent - @format.dialogue)
          :heading | :action | :aside => unspoken.push(indent - @format.dialogue)
        }
      }
    }

    expect by_dialogue.size <= 1
    for edge in by_dialogue {
      expect by_names.all(other => (other - edge).abs() <= 1)
      expect unspoken.all(other => (other - edge).abs() > 1)
    }
  }

  expect next == lines.size
}

fn without_marks(row: Str, label: Str) -> Text {
  words = "Revised: {label}"
  if row.strip_prefix(words) is some(rest) { return " ".repeat(words.char_count()) + rest }
  row.trim_suffix("   {words}").trim_suffix("*").trim_end()
}

// Expects each marked page to be the plain one, with one label and with its stars in their column.
pub fn expect_only_marks(marked: Str, plain: Str, label: Str) {
  pages = marked.split_text("\u{c}")
  expect pages
      .map(page => page.split('\n').map(row => without_marks(row, label)).join("\n"))
      .join("\u{c}")
    == plain
  if plain.is_empty() { return }

  for page in pages {
    expect page.count("Revised: {label}") == 1
    longest = page.lines().map(row => row.trim_suffix("*").trim_end().char_count()).max() else 0
    expect page.lines()
      .all(row => not row.ends_with("*") or row.char_count() == max(72, longest + 4))
  }
}

fn is_line(row: Str) -> Bool {
  not (row.is_blank()
    or typist.is_number_row(row)
    or row.ends_with(" (CONT'D)")
    or row.trim() == "(MORE)"
    or is_omission(row.trim()))
}

// Expects the unstarred lines of each replacement and its overflow to be on the old page, in order,
// and a replacement with no star to have all of that page's lines.
pub fn Binder.expect_changes_starred(self, marked: Str, label: Str) {
  if marked.is_empty() { return }

  var unstarred = Map<Text, List<Text>>(), has_star = Set<Text>(), replaced = Set<Text>()
  for page in marked.split_text("\u{c}") {
    rows = page.lines().map(row => (without_marks(row, label), row.ends_with("*")))
    number = (rows.first_where(((row, _)) => typist.is_number_row(row))
      else panic("no number")).0.trim_chars(ascii_set(" .-"))
    parent =
      @numbers().last_where(own => filing_order(own) <= filing_order(number)) else panic("no place")
    if parent == number { replaced.add(parent) }
    edit lines = unstarred.get_or_insert(parent, [])
    for (row, is_starred) in rows {
      if is_starred { has_star.add(parent) }
      if is_line(row) and not is_starred { lines.push(row.trim()) }
      if not (is_line(row) or row.ends_with(" (CONT'D)")) {
        expect is_starred == is_omission(row.trim())
      }
    }
  }

  for parent, lines in unstarred {
    was = @pages[parent].lines().filter(is_line).map(row => copy row.trim())
    var found = 0
    for line in was {
      if lines.get(found) == line { found += 1 }
    }

    expect found == lines.size
    expect replaced.has(parent) or lines.is_empty()
    expect has_star.has(parent) or lines == was
  }
}
