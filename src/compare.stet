// Compares an old page's lines with those that replace it, by their kinds and words.
import diff
import ./classify { Kind }
import ./rejoin { Content }

// Lines that read alike have the same id. It's best to keep as many lines as possible, and then as
// many spoken ones, so that a speech isn't taken for new when only its name is.
data Item { id: Int, worth: Int }

const line_worth = 1 << 32

fn items(lines: [Content], edit ids: Map<(Kind, Text), Int>) -> List<Item> {
  lines.map(line => Item {
    id: ids.get_or_insert((line.kind, line.text), ids.size),
    worth: line_worth + (if line.kind is :dialogue { 1 } else { 0 }),
  })
}

// For each count of old items, the most worth that those have in common with `now`. It only looks
// at ways that cut and add no more items than this, so that a long page with few changes is quick.
fn best_worths(was: [Item], now: [Item], most_cut: Int, most_added: Int) -> List<Int> {
  var best: List<Int> = List.filled(was.size + 1, 0)
  for at, item in now {
    start = max(at - most_added, 0)
    var without_item = best[start]
    for place in start..min(at + most_cut + 1, was.size) {
      with_item = if was[place].id == item.id { without_item + item.worth } else { 0 }
      without_item = best[place + 1]
      best[place + 1] = max(with_item, max(without_item, best[place]))
    }
  }

  best
}

// Whether each of `now` is kept from `was`, given that at least `common` can be. Of the best ways,
// it's the one with the earliest new items. This is Hirschberg's method, which needs no table: a
// script that has no page breaks is one page, however long.
fn kept_items(was: [Item], now: [Item], common: Int) -> List<Bool> {
  claim result.size == now.size

  if common == now.size { return List.filled(now.size, true) }
  if now is [only] { return [was.has(only)] }

  (first, second) = (now[..now.size / 2], now[now.size / 2..])
  (most_cut, most_added) = (was.size - common, now.size - common)
  above = best_worths(was, first, most_cut, most_added)
  below = best_worths(was.reversed(), second.reversed(), most_cut, most_added).reversed()
  var split = 0
  for at in 1..=was.size {
    if above[at] + below[at] > above[split] + below[split] { split = at }
  }

  kept_items(was[..split], first, above[split] / line_worth)
    + kept_items(was[split..], second, below[split] / line_worth)
}

// Whether each of `now` can be counted as unchanged.
fn kept_lines(was: [Content], now: [Content]) -> List<Bool> {
  claim result.size == now.size

  var ids = Map<(Kind, Text), Int>()
  (old_items, new_items) = (items(was, edit ids), items(now, edit ids))

  // A diff is quick, but it needn't keep the most lines, or the right ones of a tie.
  common = diff.items(old_items, new_items).count(change => change is :same(_, _))
  kept_items(old_items, new_items, common)
}

fn starts_with(was: [Content], lines: [Content]) -> Bool {
  if lines.size > was.size { return false }
  for at, line in lines {
    if not was[at].reads_like(line) { return false }
  }

  true
}

// Whether each line that has an origin reads as the old line there does, and they're in order.
pub spec fn are_origins(origins: [Size?], was: [Content], now: [Content]) -> Bool {
  origins.size == now.size
    and (every at, origin in origins {
      if origin is some(own) {
        own < was.size and was[own].kind == now[at].kind and was[own].text == now[at].text
      }
    })
    and every later in 0..origins.size {
      every earlier in 0..later {
        if origins[earlier] is some(first) and origins[later] is some(second) { first < second }
      }
    }
}

// Takes each kept line for the last old one that it could be, so that cuts come early.
fn latest_origins(was: [Content], now: [Content]) -> List<Size?> {
  claim are_origins(result, was, now)

  kept = kept_lines(was, now)
  var origins: List<Size?> = List.filled(now.size, none), end = was.size
  for at, line in reverse now {
    invariant every i, origin in origins {
      if origin is some(own) { i >= at and own >= end }
    }

    if not kept[at] { continue }
    end = was[..end].find_last_where(each => each.reads_like(line))
      else panic("the kept lines are on the old page, in order")
    origins[at] = end
  }

  origins
}

// For each of `now`, the old line that it is, or none if it's new or changed.
pub fn origins(was: [Content], now: [Content]) -> List<Size?> {
  claim are_origins(result, was, now)

  // Nothing was cut above lines that stand as they did up to a new one. What's missing was where
  // the new one is, as when the last line of a chorus is reworded.
  var found = latest_origins(was, now), next: Size = 0, is_moved_up = false
  for at, line in now {
    invariant every i, each in found {
      if each is some(own) { (i < at) == (own < next) }
    }

    origin = found[at] else {
      is_moved_up = false
      continue
    }

    is_moved_up = origin > next
      and (at == 0 or found[at - 1] is not none)
      and was[next].reads_like(line)
      and (is_moved_up
        or (found[at..].find_where(each => each is none) is some(count)
          and starts_with(was[next..], now[at..at + count])))
    own = if is_moved_up { next } else { origin }
    found[at] = own
    next = own + 1
  }

  found
}

// Whether each line gets a star: it's new or changed, or it shows where lines were cut with none in
// their place.
pub fn stars(origins: [Size?], old_size: Size) -> List<Bool> {
  claim result.size == origins.size
  claim every at, origin in origins { result[at] or origin is not none }

  List.filled_by(origins.size, at => {
    own = origins[at] else return true
    follows_cut = if at == 0 { own > 0 } else { origins[at - 1] is some(above) and own > above + 1 }
    follows_cut or (at == origins.size - 1 and own + 1 < old_size)
  })
}
