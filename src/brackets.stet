// Finds the lines that start within brackets, which open and close in one block of lines.
import ./pages { TextRow }
import ./wording

// A row's page, and its place there.
type Spot = (Size, Size)

// The brackets that are open in the block that's being read.
data Block {
  column: Int = 0,
  rows: List<Spot> = [],        // those that are within them so far
  open: List<(u8, Size)> = [],  // what would close each, and how many of those rows came before it
}

// Reads the block's next row, and returns those that turn out to be enclosed.
fn Block.read(edit self, row: TextRow, spot: Spot) -> List<Spot> {
  if @open.is_empty() { @rows.clear() } else { @rows.push(spot) }
  @column = row.indent

  var closed = List<Spot>()
  for byte in row.text.bytes {
    if byte == '(' { @open.push((')', @rows.size)) }
    if byte == '[' { @open.push((']', @rows.size)) }
    if @open.last() is some((closer, start)) and byte == closer {
      closed.append(@rows.split_off(start))
      _ = @open.pop()
    }
  }

  closed
}

// A page break doesn't end a block, and its notices and repeated name aren't part of one.
fn enclosed(bodies: [List<TextRow>]) -> Set<Spot> {
  var found = Set<Spot>(), block = Block {}, is_at_break = false, says_more = false
  for page, body in bodies {
    for at, row in body {
      if not block.open.is_empty() {
        notice = wording.notice(row.text)
        if at == 0 or notice == :more { is_at_break = true }
        if notice is not none {
          if notice == :more { says_more = true }
          continue
        }

        is_repeated_name =
          wording.has_continued(row.text) or (says_more and wording.is_plainly_name(row.text))
        says_more = false
        if is_at_break and is_repeated_name { continue }

        goes_on = is_at_break or (row.gap == 0 and (row.indent - block.column).abs() <= 1)
        if not goes_on { block = Block {} }
      }

      found.extend(block.read(row, (page, at)))
      is_at_break = false
    }
  }

  found
}

fn flagged_page(take body: List<TextRow>, page: Size, found: Set<Spot>) -> List<TextRow> {
  claim result.map(row => row.text[..]) == body.map(row => row.text[..])

  for at, edit row in body { row.is_in_brackets = found.has((page, at)) }
  body
}

// The same pages, with each of those rows flagged.
pub fn flagged(take bodies: List<List<TextRow>>) -> List<List<TextRow>> {
  claim result.flat_map(body => body).map(row => row.text[..])
    == bodies.flat_map(body => body).map(row => row.text[..])

  found = enclosed(bodies)
  var done = List<List<TextRow>>()
  for page, body in take bodies {
    invariant done.flat_map(each => each).map(row => row.text[..])
      == (old bodies)[..page].flat_map(each => each).map(row => row.text[..])

    done.push(flagged_page(body, page, found))
  }

  done
}
