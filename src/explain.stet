// Shows how a script was read.
import ./classify { Role }
import ./layout
import ./script { Script }

fn describe(offset: Int) -> Text {
  "{offset.abs()} {if offset < 0 { "left" } else { "right" }} of the dialogue"
}

pub fn name_of(role: Role) -> Str {
  if role is :text(kind) { kind.name } else { "notice" }
}

// The levels that were learned, and then each row with its line number and its role.
pub fn report(play: Script) -> Text {
  names = play.levels.names
  var text = "names: {if names.is_centered { "centered " } else { "" }}{describe(names.offset)}\n"
  for level in layout.ranked(play.levels.unspoken) {
    text.add("{level.sort.plural}: {describe(level.offset)}\n")
  }

  for stretch in play.rows.chunks_by(row => (row.placed.page, row.placed.margin)) {
    top = stretch[0].placed
    text.add("\npage {play.book.pages[top.page].number}: dialogue is indented by {top.margin}\n")
    for classified in stretch {
      row = classified.placed.row
      label = "{"{row.line_number}".pad_start(5)} {name_of(classified.role).pad_end(9)}"
      text.add("{label} |{" ".repeat(row.indent)}{row.text}\n")
    }
  }

  text
}
