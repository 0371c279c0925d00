// Takes the continuation notices out, so that a speech which a page broke is whole again.
import ./classify { Kind, Role }
import ./margins { Placed }
import ./wording

pub data Classified { placed: Placed, role: Role }

// One line of the play's text, which is the same however the play is laid out.
pub data Content { kind: Kind, text: Text, speaker: Text }  // Only dialogue has a speaker.

// Whether two lines have the same kind and words. Who speaks them is up to the cue above.
pub fn Content.reads_like(self, other: Content) -> Bool {
  @kind == other.kind and @text == other.text
}

pub data Line {
  content: Content,
  page: Size,
  row: Size,    // among the rows that it was rejoined from
  offset: Int,  // from the page's margin
  gap: Size?,
  restates_cue: Bool,  // NAME (CONT'D) stood above it, to resume the speech after a direction
}

// Who speaks after these rows: whoever was named last.
spec fn last_named(rows: [Classified]) -> Str {
  row = rows.last() else return ""
  if row.role is :text(:cue) {
    wording.name_in(row.placed.row.text)
  } else {
    last_named(rows[..rows.size - 1])
  }
}

pub spec fn spoken_in_rows(rows: [Classified]) -> [(Str, Str)] {
  row = rows.last() else return []
  above = rows[..rows.size - 1]
  if row.role is :text(:dialogue) {
    spoken_in_rows(above) + [(last_named(above), row.placed.row.text)]
  } else {
    spoken_in_rows(above)
  }
}

pub spec fn spoken_in_lines(lines: [Line]) -> [(Str, Str)] {
  line = lines.last() else return []
  above = spoken_in_lines(lines[..lines.size - 1])
  if line.content.kind is :dialogue {
    above + [(line.content.speaker, line.content.text)]
  } else {
    above
  }
}

// The headings, the directions and the dialogue, each with its kind.
pub spec fn kept_in_rows(rows: [Classified]) -> [(Kind, Str)] {
  row = rows.last() else return []
  above = kept_in_rows(rows[..rows.size - 1])
  if row.role is :text(kind) and kind is not :cue {
    above + [(kind, row.placed.row.text)]
  } else {
    above
  }
}

pub spec fn kept_in_lines(lines: [Line]) -> [(Kind, Str)] {
  line = lines.last() else return []
  above = kept_in_lines(lines[..lines.size - 1])
  if line.content.kind is :cue { above } else { above + [(line.content.kind, line.content.text)] }
}

fn follows_more(above: [Classified]) -> Bool {
  above.last_where(row => row.role is :text(_) | :notice(:more))?.role == :notice(:more)
}

fn follows_dialogue(above: [Classified]) -> Bool {
  above.last_where(row => row.role is :text(_))?.role == :text(:dialogue)
}

// Whether the cue at `at`, which names the current speaker, only carries on the speech that
// `opening_cue` began. One that adds an extension such as (V.O.) starts a new speech, and so does
// one that drops it after a direction.
fn carries_on(rows: [Classified], at: Size, opening_cue: Str) -> Bool {
  cue = rows[at].placed.row.text
  if follows_more(rows[..at]) {
    return wording.extensions_in(opening_cue).contains(wording.extensions_in(cue))
  }

  if not (wording.has_continued(cue) or rows.get(at + 1)?.role == :notice(:continued)) {
    return false
  }

  bare = wording.without_continued(cue)
  bare == wording.without_continued(opening_cue)
    or (bare == wording.name_in(cue) and follows_dialogue(rows[..at]))
}

pub fn rejoin(rows: [Classified]) -> List<Line> {
  // Every spoken row comes out once, in order, with the name that stood last above it.
  claim spoken_in_lines(result) == spoken_in_rows(rows)

  // So a spoken row that was misread as a direction or a heading still isn't lost.
  claim kept_in_lines(result) == kept_in_rows(rows)

  var lines = List<Line>(), speaker = "", opening_cue: Text? = none
  var restated: Size? = none, after_last_line = 0
  for at, row in rows {
    invariant speaker == last_named(rows[..at])
    invariant spoken_in_lines(lines) == spoken_in_rows(rows[..at])
    invariant kept_in_lines(lines) == kept_in_rows(rows[..at])

    :text(kind) = row.role else continue
    text = row.placed.row.text
    if kind is :heading { opening_cue = none }
    if kind is :cue {
      name = wording.name_in(text)
      if name == speaker and opening_cue is some(opening) and carries_on(rows, at, opening) {
        has_spoken =
          lines.last_where(line => line.content.kind is not :direction)?.content.kind == :dialogue
        if has_spoken and not follows_more(rows[..at]) and not follows_dialogue(rows[..at]) {
          restated = at
        }

        continue
      }

      speaker = name
      opening_cue = text
    }

    // The blank rows around a notice say nothing about the text's own spacing.
    top = restated else at
    lines.push(Line {
      content: Content { kind, text, speaker: if kind is :dialogue { speaker } else { "" } },
      page: row.placed.page,
      row: at,
      offset: row.placed.row.indent - row.placed.margin,
      gap: if top == after_last_line { rows[top].placed.row.gap } else { none },
      restates_cue: restated is not none,
    })

    restated = none
    after_last_line = at + 1
  }

  lines
}
