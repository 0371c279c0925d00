// Calls into the program that many tests make. The typist and the binder mustn't use these.
import ./collate
import ./doubts
import ./pages
import ./script { Script }

pub fn parsed(text: Str) -> Script { script.parse(text) else panic("no layout") }

// Each line as (kind, speaker, text), to compare with the typist's own reading.
pub fn reading(play: Script) -> List<(Text, Text, Text)> {
  play.text().map(line => (copy line.kind.name, line.speaker, line.text))
}

// Each warning after its line's number, as in "3: ...".
pub fn warnings(text: Str) -> List<Text> {
  doubts.find(parsed(text)).map(doubt => "{doubt.line_number}: {doubt.reason}")
}

// Puts the pages into the script, and reads the result as `read` would.
pub fn with_pages_in(original: Script, packet: Str) -> Script {
  replacements = pages.split_replacements(packet, original.book)
  parsed(pages.join(collate.insert(original.book.pages, replacements)))
}

// A script in shorthand. A word in capitals is a name, with a plus for (CONT'D) and an at sign for
// (V.O.). A bar ends a page, a dot is (MORE), a word in brackets is a direction, and any other word
// is a line.
pub fn sketched(shorthand: Str) -> Script {
  text = shorthand.words().map(word => match word {
    "|" => "\u{c}"
    "." => "(MORE)\n"
    _ if word.starts_with("(") => "        {word}\n"
    _ if word == word.upper_ascii() => "{word.replace("@", " (V.O.)").replace("+", " (CONT'D)")}\n"
    else => "    {word} {word} {word}.\n"
  })

  parsed(text.join(""))
}
