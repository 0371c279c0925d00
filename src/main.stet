// The command line: reads the named files, and prints the result or what went wrong.
import cli
import io
import json
import system
import ./collate
import ./doubts
import ./explain
import ./labels
import ./marking
import ./outline { Outline }
import ./page_number
import ./pages
import ./revise
import ./script { Script }
import ./seams
import ./skips
import ./typeset { PageLength }

// Reads plain-text scripts by their indentation, and sets revisions into their fixed pages.
type Command =
  // print the scenes, speeches and directions
  | read(script: cli.FileOrDash, ReadOptions)
  // print the levels that were learned, and each line's role
  | explain(script: cli.FileOrDash)
  // print the pages that bring the script up to the draft
  | revise(script: cli.File, draft: cli.FileOrDash, ReviseOptions)
  // print the script with those pages put in
  | insert(script: cli.File, pages: cli.FileOrDash)
  // print each revision's label, with the pages that have it
  | revisions(file: cli.FileOrDash)

data ReadOptions {
  json: Bool,  // print them as JSON
}

data ReviseOptions {
  lines: PageLength?,   // lines to a page, apart from its number (default: as on the fullest page)
  mark: labels.Label?,  // put "Revised: LABEL" on each page, and a star beside each change
}

Command is cli.Cli
ReviseOptions is cli.Cli { mark as "--mark LABEL" }

// An input that the command can't work with, and why.
type Refusal { file: Text, reason: Text }

// A file, or standard input if it has no path.
data Input { name: Text, path: Path? }

fn named(file: cli.File) -> Input { Input { name: file.text(), path: file.path() } }
fn named_or_piped(file: cli.FileOrDash) -> Input { Input { name: file.text(), path: file.path() } }

fn Input.refusal(self, reason: Str) -> Refusal { Refusal { file: @name, reason } }

fn Input.read_text(self) -> Text {
  io.reader_or_stdin(@path).read_all().into_text() else fail @refusal("it isn't UTF-8 text")
}

fn Input.warn(self, found: [doubts.Doubt]) {
  for doubt in found {
    io.print_error("promptbook: {@name}:{doubt.line_number}: warning: {doubt.reason}")
  }
}

fn Input.read_script(self, reading: pages.Reading = :as_typed) -> Script {
  play = script.parse(@read_text(), reading)
    else fail @refusal("found no name with a speech below it at another indentation")
  @warn(doubts.find(play))
  play
}

// A number at the foot stands below that many rows, which all have to be held in memory.
const most_lines_above_foot = 1_000_000

fn revise_pages(original: Input, draft: Input, options: ReviseOptions) -> Text {
  before = original.read_script(:as_filed)
  original.check_pages(before.book)
  if before.book.style.edge is :foot
      and options.lines is some(lines)
      and lines > most_lines_above_foot {
    fail original.refusal("its numbers are at the foot, so --lines can't be over a million")
  }

  // A draft that has kept the script's title may have lost its form feeds.
  after = draft.read_script(if before.book.far_title is none { :as_typed } else { :as_filed })
  revision = revise.replacement_pages(before, after, options.lines) catch e {
    fail draft.refusal(
      "page {e.page} would be misread in {original.name}, so no pages were printed"
    )
  }

  for reprint in revision.reprints {
    misread: Text = if reprint.misread == reprint.page { "it" } else { "page {reprint.misread}" }
    io.print_error(
      "promptbook: page {reprint.page} is printed again, since {misread} would otherwise be misread"
    )
  }

  if revision.text.is_empty() { io.print_error("promptbook: no page has changed") }
  label = options.mark else return revision.text
  marking.marked(before, after, revision.text, label)
}

fn insert_pages(original: Input, packet: Input) -> Text {
  book = pages.split(original.read_text(), :as_filed)
  text = packet.read_text()
  original.warn(doubts.of_skipped_numbers(book))
  original.check_pages(book)

  replacements = pages.split_replacements(text, book) catch failure {
    fail packet.refusal(match failure {
      pages.Unnumbered(_) => "each page needs its number at the {book.style.edge.name}"
      seams.Unclear(e) => "can't tell if line {e.line_number} is a page's number or text, so put a form feed between each two pages"
    })
  }

  packet.check_numbers(replacements)
  collated = collate.insert(book.pages, replacements) catch failure {
    fail packet.refusal(match failure {
      collate.NoPlace(e) => "{original.name} has no place for page {e.number}"
      collate.NoRun(e) => "{original.name} has no run of pages from {e.run}"
      collate.WrongRun(e) => "page {e.number} can't stand for pages {e.run}"
    })
  }

  for (number, run) in collate.reused_numbers(book.pages, replacements) {
    io.print_error(
      "promptbook: warning: pages {run} were omitted, so check the numbers around page {number}"
    )
  }

  pages.join(collated)
}

fn list_revisions(file: Input) -> Text {
  checklist = labels.checklist(pages.split(file.read_text(), :as_filed).pages)
  if checklist.is_empty() { io.print_error("promptbook: no page is marked") }
  checklist
}

// A page can only be replaced if its number tells it from all the others.
fn Input.check_numbers(self, book: [pages.Page]) {
  claim succeeds == collate.in_order(book)

  if page_number.first_out_of_order(book.map(page => page.number)) is some(number) {
    fail @refusal("page {number} is repeated or out of order")
  }
}

// Nor can it be if it's been read together with another.
fn Input.check_pages(self, book: pages.Book) {
  claim succeeds == (collate.in_order(book.pages) and skips.first_joined(book) is none)

  @check_numbers(book.pages)
  if skips.first_joined(book) is some(skip) {
    holder = book.pages[skip.holder].number
    fail @refusal(
      "{skip.name()} seems to be part of page {holder}, as it has no number, so type that number in"
    )
  }
}

fn run(command: Command) -> Text {
  match command {
    :read(file, options) => {
      play = Outline(named_or_piped(file).read_script().text())
      if options.json { "{json.pretty(json.encode(play))}\n" } else { play.text() }
    }
    :explain(file) => explain.report(named_or_piped(file).read_script())
    :revise(original, draft, options) =>
      revise_pages(named(original), named_or_piped(draft), options)
    :insert(original, packet) => insert_pages(named(original), named_or_piped(packet))
    :revisions(file) => list_revisions(named_or_piped(file))
  }
}

fn main() -> u8 {
  command = cli.read<Command>("promptbook") catch e { return cli.report(e) }
  output = run(command) catch failure {
    return match failure {
      Refusal(e) => io.report(1, "promptbook: {system.unquoted_line("{e.file}: {e.reason}")}")
      io.Error(e) => io.report(2, "promptbook: {e}")
    }
  }

  io.with_stdout(add => add(output)) catch e {
    return io.report(3, "promptbook: output was lost: {e}")
  }

  0
}
