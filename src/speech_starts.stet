// A rough look for speeches, for the steps that come before a script's levels have been learned.
import ./folios
import ./rows { Row }
import ./wording

// Anything like a name, and the column of the speech below it.
pub data SpeechStart { name: read Row, column: Int }

pub fn SpeechStart.step(self) -> Int { @column - @name.indent }

pub fn find(segment: [Row]) -> List<SpeechStart> {
  from segment

  var starts = List<SpeechStart>(), above: read Row? = none
  for row in segment {
    if row.is_blank() or wording.opens_bracket(row.text) { continue }
    if above is some(name) and starts_speech(row, name) {
      starts.push(SpeechStart { name, column: row.indent })
    }

    above = row
  }

  starts
}

fn starts_speech(row: Row, above: Row) -> Bool {
  row.indent != above.indent
    and wording.looks_like_name(above.text)
    and not wording.looks_like_name(row.text)
    and not wording.is_heading(row.text)
    and folios.at_end_of(row) is none
}

// The columns in which a script's speeches start, and the names above them.
pub data Speeches { columns: Set<Int>, names: Set<Text> }

pub fn Speeches.new(segments: [List<Row>]) -> Speeches {
  var columns = Set<Int>(), names = Set<Text>()
  for segment in segments {
    for start in find(segment) {
      columns.add(start.column)
      names.add(wording.name_in(start.name.text))
    }
  }

  Speeches { columns, names }
}

// A cast list may be set out just as speeches are, and runs to the next heading.
pub fn after_cast_list(opening: [Row]) -> [Row] {
  title = opening.find_last_where(row => wording.is_cast_title(row.text)) else return opening
  rest = opening[title + 1..]
  rest[(rest.find_where(row => wording.is_heading(row.text)) else rest.size)..]
}
