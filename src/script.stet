// Reads a whole script: its pages, then its levels and margins, and then its lines.
import ./classify
import ./layout { Layout }
import ./margins { Placed }
import ./pages { Book }
import ./rejoin { Classified, Content, Line }

pub data Script {
  book: Book,
  levels: Layout,
  rows: List<Classified>,  // every row of text, with the notices
  lines: List<Line>,
}

spec fn is_no_false_speaker(row: Classified, levels: Layout) -> Bool {
  (row.placed.row.indent - row.placed.margin).abs() > levels.slack() or row.role is not :text(:cue)
}

fn classify_rows(placed: [Placed], levels: Layout) -> List<Classified> {
  proved require every each in placed { each.goes_by_indent(levels) }
  claim every row in result { is_no_false_speaker(row, levels) }

  roles = classify.roles(placed, levels)
  List.filled_by(placed.size, at => Classified { placed: placed[at], role: roles[at] })
}

// It's none if there's no speech to learn the levels from.
pub fn parse(text: Str) -> Script? {
  // No row in the dialogue's column becomes a speaker, whatever it says.
  claim if result is some(play) {
    every row in play.rows { is_no_false_speaker(row, play.levels) }
  }

  // Every spoken row keeps its order and its speaker.
  claim if result is some(play) {
    rejoin.spoken_in_lines(play.lines) == rejoin.spoken_in_rows(play.rows)
  }

  book = pages.split(text)
  bodies = book.pages.map(page => page.body())
  levels = try layout.learn(bodies)
  rows = classify_rows(margins.place(bodies, levels), levels)
  lines = rejoin.rejoin(rows)
  Script { book, levels, rows, lines }
}

pub fn Script.text(self) -> List<Content> { @lines.map(line => line.content) }
