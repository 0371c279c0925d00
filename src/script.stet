// Reads a whole script: its pages, then its levels and margins, and then its lines.
import ./classify
import ./layout { Layout }
import ./margins
import ./pages { Book }
import ./rejoin { Classified, Content, Line }

pub data Script {
  book: Book,
  levels: Layout,
  rows: List<Classified>,  // every row of text, with the notices
  lines: List<Line>,
}

// It's none if there's no speech to learn the levels from.
pub fn parse(text: Str) -> Script? {
  book = pages.split(text)
  bodies = book.pages.map(page => page.body())
  levels = try layout.learn(bodies)
  placed = margins.place(bodies, levels)
  roles = classify.roles(placed, levels)

  var rows = List<Classified>()
  for at, row in take placed { rows.push(Classified { placed: row, role: roles[at] }) }
  lines = rejoin.rejoin(rows)
  Script { book, levels, rows, lines }
}

pub fn Script.text(self) -> List<Content> { @lines.map(line => line.content) }
