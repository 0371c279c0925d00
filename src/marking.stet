// Marks printed pages with their revision's label, and stars what has changed. It works on the
// pages as they're read once they've been put into the script, so it has no say in how they're set.
import ./compare
import ./filing
import ./labels { Label }
import ./page_number { PageNumber }
import ./pages { Page }
import ./rejoin { Content }
import ./rows
import ./script { Script }
import ./wording

// The old script's line that a line is, if any, and whether it gets a star.
data Change { origin: Size?, is_starred: Bool }

// Compares each old page with its replacement and overflow. There's a Change for each revised line.
fn changes(original: Script, revised: Script, printed: Set<PageNumber>) -> List<Change> {
  (was, now) = (original.text(), revised.text())
  var found = List<Change>(), next_page = 0
  old_numbers = Set.of(original.book.pages.map(page => page.number))
  for parent, page in original.book.pages {
    // A page that a run's sheet stands for has been taken out.
    if revised.book.pages.get(next_page)?.number != page.number { continue }

    next_page += 1
    own_end = revised.first_line_of(next_page)
    while revised.book.pages.get(next_page) is some(next) and not old_numbers.has(next.number) {
      next_page += 1
    }

    end = revised.first_line_of(next_page)

    // Overflow from a page that stays is all new.
    compared = now[found.size..(if printed.has(page.number) { end } else { own_end })]
    (old_start, old_end) = (original.first_line_of(parent), original.first_line_of(parent + 1))
    origins = compare.origins(was[old_start..old_end], compared)
    for at, is_starred in compare.stars(origins, old_end - old_start) {
      found.push(Change { origin: origins[at].map(own => old_start + own), is_starred })
    }

    found.grow_to(end, Change { origin: none, is_starred: true })
  }

  found
}

// The name and the extension that each line stands under.
fn cues_of(lines: [Content]) -> List<Text> {
  var cues = List<Text>(), cue = ""
  for line in lines {
    if line.kind is :cue { cue = wording.without_continued(line.text) }
    cues.push(copy cue)
  }

  cues
}

// For each line, whether its speech is new or now has another name or extension. That goes by the
// last line of the speech that isn't new, since a name can be cut, or move to another page.
fn in_new_speech(was: [Content], now: [Content], changed: [Change]) -> List<Bool> {
  (old_cues, new_cues) = (cues_of(was), cues_of(now))
  var answers = List<Bool>(), is_new = true
  for at, line in now {
    if line.kind is :cue { is_new = changed[at].origin is none }
    if line.kind is :dialogue and changed[at].origin is some(own) {
      is_new = old_cues[own] != new_cues[at]
    }

    answers.push(is_new)
  }

  // A name that's repeated over a new line also stands over the next old one.
  var is_next_recast = false
  for at, line in reverse now {
    if line.kind is :dialogue and changed[at].origin is not none { is_next_recast = answers[at] }
    if is_next_recast { answers[at] = true }
    if line.kind is :cue { is_next_recast = false }
  }

  answers
}

// The rows of `revised` that get a star, each as its page and its line number.
fn starred_rows(original: Script, revised: Script, printed: Set<PageNumber>) -> Set<(Size, Int)> {
  changed = changes(original, revised, printed)
  repeats = in_new_speech(original.text(), revised.text(), changed)
  var starred = Set<(Size, Int)>(), line = 0
  for at, row in revised.rows {
    is_line = revised.lines.get(line)?.row == at
    is_starred = match row.role {
      :notice(notice) => notice is :omitted
      :text(_) => if is_line { changed[line].is_starred } else { repeats[line] }
    }

    if is_starred { starred.add((row.placed.page, row.placed.row.line_number)) }
    if is_line { line += 1 }
  }

  starred
}

// This counts characters from 1.
const star_column = 72

// Whether this is the row, then three or more spaces, and then a star.
spec fn is_with_star(marked: [u8], row: [u8]) -> Bool {
  marked.size >= row.size + 4
    and marked[..row.size] == row
    and (every at in row.size..marked.size - 1 { marked[at] == ' ' })
    and marked[marked.size - 1] == '*'
}

fn with_star(row: Str, width: Int) -> Text {
  require row.char_count() + 3 <= width
  claim is_with_star(result, row)

  "{row}{" ".repeat(width - row.char_count())}*"
}

fn with_stars(plain: [Text], starred: [Bool]) -> List<Text> {
  claim result.size == plain.size
  claim every at, row in plain {
    if starred[at] { is_with_star(result[at], row) } else { result[at] == row }
  }

  var width = star_column - 1
  for row in plain { width = max(width, row.char_count() + rows.mark_gap.size) }
  List.filled_by(plain.size, at => if starred[at] {
    with_star(plain[at], width)
  } else {
    plain[at]
  })
}

fn marked_rows(page: Page, label: Label, starred: [Bool]) -> List<Text> {
  // No row is added or lost, and but for the number's, none gains anything but a star.
  claim result.size == page.rows.size
  claim every at, row in page.rows {
    page.number_row == at
      or if starred[at] { is_with_star(result[at], row.source) } else { result[at] == row.source }
  }

  number_row = page.number_row else panic("a printed page shows its number")
  var labeled = page.rows.map(row => row.source)
  labeled[number_row] = labels.put_beside(labeled[number_row], label)
  with_stars(labeled, starred)
}

// The text of the pages of `revised` that have these numbers, with their marks.
fn with_marks(original: Script, revised: Script, printed: Set<PageNumber>, label: Label) -> Text {
  starred = starred_rows(original, revised, printed)
  var marked_pages = List<Text>()
  for at, page in revised.book.pages {
    if not printed.has(page.number) { continue }
    stars = page.rows.map(row => starred.has((at, row.line_number)))
    marked_pages.push(marked_rows(page, label, stars).map(row => "{row}\n").join(""))
  }

  marked_pages.join(rows.form_feed)
}

// The pages that `revise.replacement_pages` gave, with their marks.
pub fn marked(original: Script, draft: Script, packet: Str, label: Label) -> Text {
  // Putting these in gives exactly the draft's text too, and loses no page number.
  claim filing.is_faithful(original, result, draft)

  printed = pages.split_replacements(packet, original.book) catch _ {
    panic("each page has its number")
  }

  revised = filing.collated(original, packet) else panic("the pages have been put in once already")
  text = with_marks(original, revised, Set.of(printed.map(page => page.number)), label)
  if not filing.is_faithful(original, text, draft) { panic("marks aren't text") }
  text
}
