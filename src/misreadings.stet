// Finds the first place where new pages would be misread once they were filed, and why.
import ./filing
import ./page_number { PageNumber }
import ./pages { Page }
import ./script { Script }

pub type Cause =
  | position           // As far as can be told, it's where the rows stand.
  | joined_speeches    // A name is taken for a repeat, wherever its page's margin is.
  | false_title(Text)  // This line is taken for a running title.

// How many of the draft's lines would be read rightly, and the page on which that would stop.
pub data Misreading { line: Size, page: PageNumber, cause: Cause = :position }

// How many of the revised script's first pages have the right numbers, and how many of their first
// lines are the draft's.
data Agreement { revised: read Script, draft: read Script, pages: Size, lines: Size }

fn Agreement.new(revised: Script, draft: Script, book: [Page]) -> Agreement {
  var page = 0, line = 0
  while page < book.size and revised.book.pages.get(page)?.number == book[page].number { page += 1 }
  while revised.lines.get(line) is some(own)
      and own.page < page
      and draft.lines.get(line)?.content == own.content {
    line += 1
  }

  Agreement { revised, draft, pages: page, lines: line }
}

// Whether the next line is a name that's been left out, with its speech straight after.
fn Agreement.joins_speeches(self) -> Bool {
  @draft.lines[@lines..] is [name, next, ..]
    and name.content.kind is :cue
    and next.content.kind is :dialogue
    and @revised.lines.get(@lines)?.content == next.content
}

// The misreading, if the next line has been left out as a title that the old script didn't have.
fn Agreement.false_title(self, original: Script) -> Misreading? {
  title = try @revised.book.far_title
  if original.book.far_title is not none or @draft.lines.get(@lines)?.content.text != title.text {
    return none
  }

  page = try @revised.book.pages[..@pages].first_where(each => each.far_title_row is not none)
  Misreading { line: @lines, page: page.number, cause: :false_title(title.text) }
}

// Any other misreading, on one of the pages as they were filed.
fn Agreement.misread_line(self, book: [Page]) -> Misreading {
  // If a page is read as two, it's the second half that has the wrong number.
  is_split = @revised.book.pages.size > book.size
  misnumbered = if is_split { max(@pages - 1, 0) } else { min(@pages, book.size - 1) }
  Misreading {
    line: @lines,
    page: book[min(@revised.lines.get(@lines)?.page else @pages, misnumbered)].number,
    cause: if @joins_speeches() { :joined_speeches } else { :position },
  }
}

pub fn first(original: Script, packet: Str, draft: Script) -> Misreading? {
  at_once = Misreading { line: 0, page: original.book.pages[0].number }
  book = filing.filed(original, packet) else return at_once
  revised = script.parse(pages.join(book), :as_filed) else return at_once
  agreed = Agreement(revised, draft, book)
  if agreed.pages == max(book.size, revised.book.pages.size)
      and agreed.lines == max(draft.lines.size, revised.lines.size) {
    return none
  }

  agreed.false_title(original) else agreed.misread_line(book)
}
