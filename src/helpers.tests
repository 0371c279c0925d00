// Calls into the program that many tests make. The typist and the binder mustn't use these.
import ./collate
import ./doubts
import ./labels { Label }
import ./page_number { PageNumber }
import ./pages
import ./rejoin { Content }
import ./revise
import ./script { Script }
import ./typist

pub fn parsed(text: Str) -> Script { script.parse(text) else panic("no layout") }

// Each line as (kind, speaker, text), to compare with the typist's own reading.
pub fn reading(play: Script) -> List<(Text, Text, Text)> {
  play.text().map(line => (copy line.kind.name, line.speaker, line.text))
}

// Each warning after its line's number, as in "3: ...".
pub fn warnings(text: Str) -> List<Text> {
  doubts.find(parsed(text)).map(doubt => "{doubt.line_number}: {doubt.reason}")
}

// Puts the pages into the script, and reads the result as `read` would.
pub fn with_pages_in(original: Script, packet: Str) -> Script {
  replacements = pages.split_replacements(packet, original.book)
  parsed(pages.join(collate.insert(original.book.pages, replacements)))
}

// A script in shorthand. A word in capitals is a name, with a plus for (CONT'D) and an at sign for
// (V.O.). A bar ends a page, a dot is (MORE), a word in brackets is a direction, and any other word
// is a line.
pub fn sketched(shorthand: Str) -> Script {
  text = shorthand.words().map(word => match word {
    "|" => "\u{c}"
    "." => "(MORE)\n"
    _ if word.starts_with("(") => "        {word}\n"
    _ if word == word.upper_ascii() => "{word.replace("@", " (V.O.)").replace("+", " (CONT'D)")}\n"
    else => "    {word} {word} {word}.\n"
  })

  parsed(text.join(""))
}

pub fn lines_on(play: Script, number: PageNumber) -> List<Content> {
  play.lines.filter(line => play.book.pages[line.page].number == number).map(line => line.content)
}

pub fn fullest(play: Script) -> Int {
  typist.page_lengths(pages.join(play.book.pages)).max() else panic("no pages")
}

pub fn printed_numbers(original: Script, draft: Script) -> List<Text> {
  packet = revise.replacement_pages(original, draft, none).text
  printed = pages.split_replacements(packet, original.book)
  printed.map(page => "{page.number}")
}

pub fn pages_for_word(text: Str, was: Str, now: Str) -> List<Text> {
  printed_numbers(parsed(text), parsed(text.replace(was, now)))
}

// What --lines may be in a drawn test.
pub type Lines = Int where 5 <= it <= 40

pub const revision_labels: List<Label> = [
  "Blue 8 Jan",
  "2 of 3",
  "12.",
  "Second Goldenrod, 8 Février 27",
]
