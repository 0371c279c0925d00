// Finds where the old script's page breaks fall in a new draft. It compares words and not lines, so
// that the breaks hold even in a draft that's wrapped differently.
import diff
import ./rejoin { Content }

// Cues are left out. They repeat so often that they'd match in the wrong places.
data Words { all: List<Str>, line_starts: List<Size> }

fn Words.new(lines: [Content]) -> Words {
  var all = List<Str>(), line_starts = List<Size>()
  for line in lines {
    line_starts.push(all.size)
    if line.kind is not :cue { all.append(line.text.words().list()) }
  }

  line_starts.push(all.size)
  Words { all, line_starts }
}

fn Words.line_of(self, word: Size) -> Size {
  @line_starts.partition_point(start => start <= word) - 1
}

// Each word with the next two, since one word alone would often match by chance.
fn Words.phrases(self) -> List<Text> {
  List.filled_by(@all.size, at => @all[at..].first_items(3).join(" "))
}

// A place in each draft, counted in words.
data Match { was: Size, now: Size }

// The words around a break that the drafts don't share.
data Rewrite { start: Match, end: Match }

data Alignment { before: Words, after: Words, matches: List<Match> }

fn Alignment.new(take before: Words, take after: Words) -> Alignment {
  var matches = List<Match>()
  for change in diff.items(before.phrases(), after.phrases()) {
    if change is :same(was, now) { matches.push(Match { was, now }) }
  }

  matches.push(Match { was: before.all.size, now: after.all.size })
  Alignment { before, after, matches }
}

fn Alignment.rewrite_around(self, word: Size) -> Rewrite {
  next = @matches.partition_point(each => each.was < word)
  end = @matches[next]
  var start = Match { was: 0, now: 0 }
  if next > 0 { start = @matches[next - 1] }

  // The last words before a change start no shared phrase, though they haven't changed.
  while start.was < word
      and start.now < @after.all.size
      and @before.all[start.was] == @after.all[start.now] {
    start = Match { was: start.was + 1, now: start.now + 1 }
  }

  // If those words overtake the next match, it was only a chance one.
  Rewrite { start, end: Match { was: end.was, now: max(end.now, start.now) } }
}

// If a rewrite grew, the earlier page takes the growth. If it shrank, both pages share the loss.
fn Rewrite.place(self, word: Size) -> Size {
  (was, now) = (@end.was - @start.was, @end.now - @start.now)
  on_later_page = @end.was - word
  @end.now - (if now >= was { on_later_page } else { on_later_page * now / was })
}

fn opens_passage(line: Content) -> Bool { line.kind is :cue | :heading }

// For each of `breaks`, which is a line of `before`, returns the line of `after` that stands for
// it.
pub fn carry_over(breaks: [Size], before: [Content], after: [Content]) -> List<Size> {
  alignment = Alignment(Words(before), Words(after))
  breaks.map(old_line => {
    word = alignment.before.line_starts[old_line]
    rewrite = alignment.rewrite_around(word)
    line = alignment.after.line_of(rewrite.place(word))
    if not (before.get(old_line) is some(first) and opens_passage(first)) { return line }

    // A page that began with a speech or a scene still should, if one begins within the rewrite.
    earliest = alignment.after.line_starts.partition_point(start => start < rewrite.start.now)
    opening = after.first_items(line + 1).find_last_where(opens_passage)
    if opening is some(at) and at >= earliest { at } else { line }
  })
}
