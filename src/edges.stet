// The head and the foot of a page, and the rows there that may show its number or a title.
import ./rows { Row }
import ./wording

pub type Edge = head | foot

pub fn Edge.opposite(self) -> Edge {
  if self is :head { :foot } else { :head }
}

// The row of text that's nearest this edge.
pub fn Edge.row_in(self, segment: [Row]) -> Size? {
  match self {
    :head => segment.find_where(row => not row.is_blank())
    :foot => segment.find_last_where(row => not row.is_blank())
  }
}

// Whether a blank row stands between this one, at this edge of its page, and the rest of the page.
pub fn Edge.sets_off(self, segment: [Row], row: Size) -> Bool {
  segment.get(if self is :head { row + 1 } else { row - 1 }) is some(inner) and inner.is_blank()
}

// A row that may show a page's number, and the row of any title between it and the page's edge.
pub data Place { row: Size, title_row: Size? = none }

// The first and the last of its rows.
pub fn Place.top(self) -> Size { min(@row, @title_row else @row) }
pub fn Place.bottom(self) -> Size { max(@row, @title_row else @row) }

// Whether a title's row has only blank ones between it and the number's.
pub spec fn is_beside(all_rows: [Row], title_row: Int, number_row: Int) -> Bool {
  0 <= title_row < all_rows.size
    and 0 <= number_row < all_rows.size
    and every at in min(title_row, number_row) + 1..max(title_row, number_row) {
      all_rows[at].text.size == 0
    }
}

// The next row of text from this one, towards this edge.
pub fn Edge.row_beyond(self, segment: [Row], row: Size) -> Size? {
  require row < segment.size
  claim if result is some(at) { is_beside(segment, at, row) and is_beside(segment, row, at) }

  match self {
    :head => segment[..row].find_last_where(each => not each.is_blank())
    :foot => row + 1 + try segment[row + 1..].find_where(each => not each.is_blank())
  }
}

// Between form feeds, a number is the nearest row to its edge, or the next one after a title.
pub fn Edge.places_in(self, segment: [Row]) -> List<Place> {
  claim every place in result { place.is_in(segment) }

  outer = @row_in(segment) else return []
  var places: List<Place> = [Place { row: outer }]
  if @opposite().row_beyond(segment, outer) is some(row)
      and wording.notice(segment[outer].text) is none {
    places.push(Place { row, title_row: outer })
  }

  places
}

pub spec fn Place.is_in(self, segment: [Row]) -> Bool {
  @row < segment.size
    and (if @title_row is some(title) { is_beside(segment, title, @row) } else { true })
}
