// What a line's words suggest, wherever it stands. These are only hints: position decides.
import unicode
import ./page_number { PageNumber, PageRun }

// A line that a typist adds at a page break, and that isn't part of the play.
pub type Notice =
  | more       // The speech goes on overleaf.
  | continued  // The scene or the speech goes on, or has been going on.
  | omitted    // The page keeps its number, or a run of them, but the text has been cut.

pub const more_notice = "(MORE)"
pub const continued_suffix = "(CONT'D)"
pub const omitted_notice = "(PAGE OMITTED)"

pub fn run_notice(run: PageRun) -> Text { "(PAGES {run.first} TO {run.last} OMITTED)" }

pub fn is_bracketed(text: Str) -> Bool {
  (text.starts_with("(") and text.ends_with(")")) or (text.starts_with("[") and text.ends_with("]"))
}

pub fn opens_bracket(text: Str) -> Bool { text.starts_with("(") or text.starts_with("[") }

fn letters_of(text: Str) -> Text {
  var letters = ""
  for char in text.chars {
    if unicode.is_letter(char) { letters.push_char(unicode.upper_char(char)) }
  }

  letters
}

fn says_continued(text: Str) -> Bool { letters_of(text) is "CONT" | "CONTD" | "CONTINUED" }

// The pages that a notice such as (PAGES 2 TO 4 OMITTED) names.
pub fn omitted_run(text: Str) -> PageRun? {
  if not is_bracketed(text) { return none }
  [pages, first, to, last, omitted] = text[1..text.size - 1].words().list() else return none
  if not "{pages} {to} {omitted}".equals_no_case_ascii("PAGES TO OMITTED") { return none }
  PageRun { first: try page_number.parse(first), last: try page_number.parse(last) }
}

// The same, if it's a notice that the page with this number could have as the run's sheet.
pub fn run_starting_at(text: Str, number: PageNumber) -> PageRun? {
  run = try omitted_run(text)
  if run.starts_at(number) { run } else { none }
}

// A notice needs its brackets or its colon, since a bare MORE could be a shout.
pub fn notice(text: Str) -> Notice? {
  if not is_bracketed(text) {
    return if text.contains("CONTINUED:") and says_continued(text) { :continued } else { none }
  }

  if text.has('!') or text.has('?') { return none }

  match letters_of(text) {
    "MORE" => if has_char(text, char => char.is_digit()) { none } else { :more }
    "PAGEOMITTED" => :omitted
    _ if omitted_run(text) is not none => :omitted
    else => if says_continued(text) { :continued } else { none }
  }
}

fn is_continued_suffix(word: Str) -> Bool {
  says_continued(word) or letters_of(word) == "CONTINUING"
}

fn is_separator(char: Char) -> Bool { char is ' ' | ',' | ';' | '/' | '-' | '–' | '—' }

// Turns "ANN - CONT'D" into "ANN", and "V.O., CONT'D" into "V.O.". Only the short forms count,
// since a spoken line may end in "continued".
fn without_bare_continued(text: Str) -> Str {
  (start, word) = unicode.split_suffix_where(text, char => not is_separator(char))
  if start.is_empty()
      or word.has(')')
      or word.has(']')
      or letters_of(word) is not "CONT" | "CONTD" {
    return text
  }

  unicode.split_suffix_where(start, is_separator).0
}

// Turns "ANN (V.O.) (CONT'D)" into "ANN (V.O.)".
pub fn without_continued(cue: Str) -> Text {
  var opened: Size? = none
  for at, byte in cue.bytes {
    if byte is '(' | '[' { opened = at }
    if byte is ')' | ']' and opened is some(start) {
      if is_continued_suffix(cue[start..at]) { return cue[..start].trim_end() + cue[at + 1..] }
      kept = without_bare_continued(cue[start..at])
      if kept.size < at - start { return cue[..start] + kept + cue[at..] }
    }
  }

  without_bare_continued(cue)
}

// Whether a cue says (CONT'D), in any of the ways that it can.
pub fn has_continued(cue: Str) -> Bool { without_continued(cue) != cue }

const opening_brackets = ascii_set("([")
const name_endings = ascii_set(" .:")

fn before_brackets(text: Str) -> Str { text.cut_in(opening_brackets).0.trim_end() }

// A line's number or a revision's star may stand far to the right.
fn before_margin_note(text: Str) -> Str {
  (start, some(note)) = text.cut_last_text("        ") else return text
  if has_char(note, unicode.is_letter) { text } else { start }
}

// The speaker that a cue names: ANN for "ANN (V.O.)", "ANN:" or "ANN.".
pub fn name_in(cue: Str) -> Str {
  without_bare_continued(before_brackets(before_margin_note(cue))).trim_end_chars(name_endings)
}

// An extension is what a cue has in brackets, such as (V.O.), apart from its (CONT'D).
pub fn extensions_in(cue: Str) -> Text {
  bare = without_continued(cue)
  bare[(bare.find_in(opening_brackets) else bare.size)..]
}

fn has_char(text: Str, is_wanted: fn(Char) -> Bool) -> Bool {
  for char in text.chars {
    if is_wanted(char) { return true }
  }

  false
}

pub fn is_in_capitals(text: Str) -> Bool { not has_char(text, unicode.is_lower) }

pub fn starts_in_lower_case(text: Str) -> Bool { has_char(text.first_chars(1), unicode.is_lower) }

pub fn ends_sentence(text: Str) -> Bool {
  (words, _) = unicode.split_suffix_where(text, char => char is '"' | '\'' | '”' | '’' | '»')
  [".", "!", "?", ")", "]", "--", "—", "…"].any(stop => words.ends_with(stop))
}

// Whether a line stops in mid-sentence, as "He gives the key to" does.
pub fn breaks_off(text: Str) -> Bool {
  text.ends_with(",")
    or (starts_in_lower_case(text.cut_last(' ').1 else "") and not ends_sentence(text))
}

// Whether a line has more words than most names, and some of them in small letters.
pub fn is_phrase(text: Str) -> Bool {
  text.words().count() > 2 and text.words().any(starts_in_lower_case)
}

// Whether a sentence goes on after a line's last bracket, as in "ANN (rising) takes the can.".
pub fn goes_on_after_brackets(text: Str) -> Bool {
  has_char(text.cut_last(')').1 else text.cut_last(']').1 else "", unicode.is_lower)
}

// The stop in "Martin Jr.", "Josef K." or "Watson, M.D." doesn't end a sentence.
fn ends_in_abbreviation(text: Str) -> Bool {
  word = (text.cut_last(' ').1 else return false).strip_suffix(".") else return false
  word.upper_ascii() is "JR" | "SR" | "ESQ"
    or (is_in_capitals(word) and word.split('.').all(initial => initial.char_count() == 1))
}

// Rules out what can't name a speaker even in the names' column, such as "(He sits)" or "He sits.".
pub fn could_be_name(text: Str) -> Bool {
  name = before_brackets(text)
  last_word = name.cut_last(' ').1 else ""
  is_sentence =
    ends_sentence(name) and starts_in_lower_case(last_word) and not ends_in_abbreviation(name)
  (name == "???" or has_char(name, char => unicode.is_letter(char) or char.is_digit()))
    and not (is_sentence or name.has(')') or name.has(']') or is_heading(text))
}

// Whether a line could as well be a sentence as a name, like "Pause." or "Enter Ann.".
pub fn could_be_sentence(text: Str) -> Bool {
  text.ends_with(".")
    and has_char(text.cut(' ').0, unicode.is_lower)
    and not ends_in_abbreviation(text)
}

pub fn is_too_long_for_name(text: Str) -> Bool { text.words().count() > 4 }

// A line that could be a name at all gets a point. It gets this many more for each of two signs:
// it's in capitals, and it doesn't end as a sentence or a clause does.
const sign_worth = 2

// How much a line looks like a name, in points.
pub fn name_likeness(text: Str) -> Int {
  name = before_brackets(text)
  if not could_be_name(text) { return 0 }
  if is_too_long_for_name(name) or name.has('!') or name.has('?') { return 1 }

  var likeness = 1
  if is_in_capitals(name) { likeness += sign_worth }
  if not ends_sentence(name) and not name.ends_with(",") { likeness += sign_worth }
  likeness
}

// Whether it has either sign, as "Ann" and "ANN." do. That's enough if its position agrees.
pub fn looks_like_name(text: Str) -> Bool { name_likeness(text) > sign_worth }

// Whether it has both, as "ANN" does. It takes that where only its words can tell.
pub fn is_plainly_name(text: Str) -> Bool { name_likeness(text) > 2 * sign_worth }

const sluglines: List<Text> = ["INT.", "EXT.", "INT ", "EXT ", "INT/", "EXT/", "I/E"]
const divisions: List<Text> = ["ACT", "SCENE"]

const unnumbered_divisions: List<Text> = ["PROLOGUE", "EPILOGUE", "INDUCTION"]
const cast_titles: List<Text> = ["CHARACTERS", "CAST OF CHARACTERS", "DRAMATIS PERSONAE"]

const number_words = """
  ONE TWO THREE FOUR FIVE SIX SEVEN EIGHT NINE TEN ELEVEN TWELVE THIRTEEN FOURTEEN FIFTEEN SIXTEEN
  SEVENTEEN EIGHTEEN NINETEEN TWENTY THIRTY FORTY FIFTY SIXTY SEVENTY EIGHTY NINETY
  FIRST SECOND THIRD FOURTH FIFTH
  """
const numeral_endings = ascii_set(".,:;-")

fn starts_with_digit(word: Str) -> Bool { word.get(0) is some(first) and first.is_digit() }

fn is_numeral(word: Str) -> Bool {
  stem = word.cut_in(numeral_endings).0.upper_ascii()
  is_roman = not stem.is_empty() and stem.bytes.all(byte => byte is 'I' | 'V' | 'X' | 'L')
  starts_with_digit(stem) or is_roman or number_words.words().any(number => number == stem)
}

// These may also be the names of those who speak them.
pub fn is_unnumbered_division(text: Str) -> Bool {
  unnumbered_divisions.has(text.trim_end_chars(name_endings))
}

pub fn is_cast_title(text: Str) -> Bool { cast_titles.has(text.trim_end_chars(name_endings)) }

// The word that carries a sentence on from its number, as "is" does in "Act one is long.".
fn word_after_number(text: Str) -> Str? {
  [first, numeral, next, ..] = text.words().list() else return none
  is_set_off = unicode.split_suffix_where(numeral, char => char is '.' | ':' | ';' | '-').1.size > 0
    or (numeral.ends_with(",") and not starts_in_lower_case(numeral))
  runs_on = divisions.has(first.upper_ascii())
    and has_char(next.first_chars(1), unicode.is_letter)
    and letters_of(next) is not "SCENE" | "SC"
  if runs_on and not is_set_off { next } else { none }
}

// Whether a line reads like "ACT II", "Scene 3. A field", "PROLOGUE" or "12 INT. KITCHEN - DAY".
pub fn is_heading(text: Str) -> Bool {
  (first, others) = text.cut(' ')
  rest = (others else "").trim_start()
  slug = if starts_with_digit(first) { rest } else { text }
  sluglines.any(start => slug.starts_with(start))
    or (divisions.has(first.upper_ascii())
      and not starts_in_lower_case(first)
      and is_numeral(rest.cut(' ').0)
      and (is_in_capitals(first) or not starts_in_lower_case(word_after_number(text) else "")))
    or is_unnumbered_division(text)
    or is_cast_title(text)
}

// The same, for a line in the dialogue's column, where a heading mustn't read like a shout either.
pub fn is_edge_heading(text: Str) -> Bool {
  is_heading(text)
    and not (text.has('!') or text.has('?'))
    and not (word_after_number(text) is not none and text.ends_with("."))
}
