// Searches for a way to set a draft's pages in which none is misread.
import ./misreadings { Misreading }
import ./page_number { PageNumber }
import ./pages { Page }
import ./printing { Packet, Press, Setting }
import ./script { Script }

// This page wouldn't read as the draft does, once the new ones were put in.
pub data Unfaithful { page: PageNumber }

// An unchanged page that's printed again, and the page that would be misread if it weren't.
pub data Reprint { page: PageNumber, misread: PageNumber }

// The unchanged pages that may be to blame: the misread one, a few before it, and the next.
fn suspects_of(misread: PageNumber, packet: Packet, book: [Page]) -> List<Size> {
  parent = book.find_last_where(
    page => page.number.shares_stem(misread) and not misread.is_before(page.number)
  ) else panic("each page is an old one, or overflows from one")
  printed = Set.of(packet.planned.map(page => page.number))
  var kept = List<Size>()
  for at, page in book {
    if not printed.has(page.number) and page.run() is none { kept.push(at) }
  }

  after = kept.partition_point(page => page <= parent)
  kept[..after].last_items(3).reversed() + kept[after..].first_items(1)
}

// Moves one of the last two new pages up to this line of the draft, or only its directions.
fn moves(setting: Setting, packet: Packet, line: Size) -> List<Setting> {
  above = packet.planned.filter(page => not page.span.is_empty() and page.span.start <= line)
  movable = above.last_items(2).map(page => page.number).reversed()
  movable.map(page => setting.with_directions_apart(page))
    + movable.flat_map(page => setting.with_each_shift(page))
}

// Prints one of the suspects again, as it is or moved, or else all of them.
fn reprintings(setting: Setting, suspects: [Size], book: [Page]) -> List<Setting> {
  suspects.map(page => setting.with_reprints([page]))
    + suspects.flat_map(page => setting.with_reprints([page]).with_each_shift(book[page].number))
    + [setting.with_reprints(suspects)]
}

// What might get past a misreading. Printing a page again comes last, since it costs paper.
fn remedies_for(
  misread: Misreading,
  setting: Setting,
  packet: Packet,
  book: [Page],
) -> List<Setting> {
  suspects = suspects_of(misread.page, packet, book)
  match misread.cause {
    :position => moves(setting, packet, misread.line)
      + setting.with_each_rule()
      + reprintings(setting, suspects, book)
    :joined_speeches => setting.with_each_rule() + reprintings(setting, suspects, book)
    :false_title(line) => {
      closed = Setting { ..setting, closed_up: line }
      [closed] + suspects.map(page => closed.with_reprints([page]))
    }
  }
}

// The first remedy that gets any further is the least, but it can lead to a dead end.
type Pick = first | furthest

// Mends one misreading after another, from the top of the script down.
fn mended(edit press: Press, draft: Script, pick: Pick) -> Setting {
  claim press.length == old press.length

  var setting = Setting {}
  loop {
    packet = press.packet(setting)
    misread = misreadings.first(press.planner.original(), packet.text, draft) else return setting
    var reached = misread.line
    remedies = remedies_for(misread, setting, packet, press.planner.original().book.pages)
    for remedy in remedies {
      tried = press.packet(remedy)
      if tried.text == packet.text { continue }
      next = misreadings.first(press.planner.original(), tried.text, draft) else return remedy
      if next.line <= reached { continue }
      reached = next.line
      setting = remedy
      if pick is :first { break }
    }

    if reached == misread.line { fail Unfaithful { page: misread.page } }
  }
}

// Takes back each reprint that a later remedy has made needless, and says why the rest are needed.
fn justify(edit press: Press, draft: Script, edit setting: Setting) -> List<Reprint> {
  claim press.length == old press.length

  var needed = List<Reprint>(), parents = setting.reprints.keys().sorted()
  while parents.get(needed.size) is some(parent) {
    var without = copy setting
    without.reprints.retain(page => page != parent)
    packet = press.packet(without)
    if misreadings.first(press.planner.original(), packet.text, draft) is some(misread) {
      page = press.planner.original().book.pages[parent].number
      needed.push(Reprint { page, misread: misread.page })
    } else {
      setting = without
      _ = parents.remove(needed.size)
      needed.clear()
    }
  }

  needed
}

// A setting with which nothing is misread, and the unchanged pages that it prints again.
pub fn search(edit press: Press, draft: Script) -> (Setting, List<Reprint>) {
  claim press.length == old press.length

  var setting = mended(edit press, draft, :first) catch _ { mended(edit press, draft, :furthest) }
  reprints = justify(edit press, draft, edit setting)
  (setting, reprints)
}
