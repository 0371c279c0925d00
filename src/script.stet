// Reads a whole script: its pages, then its levels and margins, and then its lines.
import ./brackets
import ./classify
import ./layout { Layout }
import ./margins { Placed }
import ./pages { Book, TextRow }
import ./rejoin { Classified, Content, Line }
import ./rows
import ./wording

pub data Script {
  book: Book,
  levels: Layout,
  rows: List<Classified>,  // every row of text, with the notices
  lines: List<Line>,
}

spec fn is_no_false_speaker(row: Classified, levels: Layout) -> Bool {
  (row.placed.row.indent - row.placed.margin).abs() > levels.slack() or row.role is not :text(:cue)
}

spec fn is_no_false_notice(row: Classified) -> Bool {
  row.role is :text(_) or wording.notice(row.placed.row.text) is not none
}

fn classify_rows(take placed: List<Placed>, levels: Layout) -> List<Classified> {
  proved require every each in placed { each.goes_by_indent(levels) }
  claim result.map(row => row.placed) == placed
  claim every row in result { is_no_false_speaker(row, levels) }
  claim every row in result { is_no_false_notice(row) }

  roles = classify.roles(placed, levels)
  var classified = List<Classified>()
  for at, each in take placed {
    classified.push(Classified { placed: each, role: roles[at] })
  }

  classified
}

// Learns the levels and the margins of these pages, and gives each row its role. It's none if
// there's no speech to learn the levels from.
pub fn classify_bodies(bodies: [List<TextRow>]) -> (Layout, List<Classified>)? {
  claim if result is some((levels, classified)) {
    classified.map(row => row.placed.row.text[..])
        == bodies.flat_map(body => body).map(row => row.text[..])
      and every row in classified { is_no_false_speaker(row, levels) and is_no_false_notice(row) }
  }

  levels = try layout.learn(bodies)
  classified = classify_rows(margins.place(bodies, levels), levels)
  (levels, classified)
}

fn bodies_of(book: Book) -> List<List<TextRow>> {
  claim result.flat_map(body => body).map(row => row.text[..])
    == book.pages.flat_map(page => page.texts())

  var bodies = List<List<TextRow>>()
  for page in book.pages { bodies.push(page.body()) }
  brackets.flagged(bodies)
}

// It's none if there's no speech to learn the levels from.
pub fn parse(text: Str, reading: pages.Reading = :as_typed) -> Script? {
  // No row in the dialogue's column becomes a speaker, whatever it says.
  claim if result is some(play) {
    every row in play.rows { is_no_false_speaker(row, play.levels) }
  }

  // Every row of the file that has text is on a page, once and in order.
  claim if result is some(play) {
    play.book.pages.flat_map(page => rows.texts(page.rows)) == rows.texts_in_file(text)
  }

  // Every one of those is classified, but for a page's number and its running titles.
  claim if result is some(play) {
    play.rows.map(row => row.placed.row.text[..]) == play.book.pages.flat_map(page => page.texts())
  }

  claim if result is some(play) {
    every page in play.book.pages { page.sets_aside_only_its_number() }
  }

  claim if result is some(play) {
    every page in play.book.pages { page.sets_aside_only(play.book.far_title) }
  }

  // After that, only notices and repeated names are left out.
  claim if result is some(play) {
    every row in play.rows { is_no_false_notice(row) }
  }

  claim if result is some(play) {
    rejoin.kept_in_lines(play.lines) == rejoin.kept_in_rows(play.rows)
  }

  // Every spoken row keeps its order and its speaker.
  claim if result is some(play) {
    rejoin.spoken_in_lines(play.lines) == rejoin.spoken_in_rows(play.rows)
  }

  book = pages.split(text, reading)
  (levels, classified) = try classify_bodies(bodies_of(book))
  lines = rejoin.rejoin(classified)
  Script { book, levels, rows: classified, lines }
}

pub fn Script.text(self) -> List<Content> { @lines.map(line => line.content) }

// Where this page starts among `rows`. If it has none, that's where the next one with any starts,
// or else their end.
pub fn Script.first_row_of(self, page: Size) -> Size {
  @rows.partition_point(row => row.placed.page < page)
}

// The same, among `lines`.
pub fn Script.first_line_of(self, page: Size) -> Size {
  @lines.partition_point(line => line.page < page)
}
