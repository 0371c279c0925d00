// Makes up plays, edits them and types them out, so that tests know the right reading. It uses
// nothing of the program's.
import random { Rng }

// Each format's columns.
pub table Format | heading: Int | action: Int | aside: Int | cue: Int | dialogue: Int | gap: Int {
  screen         | 0            | 0           | 15         | 20       | 10            | 1
  stage          | 26           | 12          | 18         | 26       | 0             | 1
  centered       | 24           | 8           | 8          | 30       | 0             | 1
  hanging        | 20           | 8           | 8          | 0        | 4             | 1
  dense          | 0            | 14          | 14         | 0        | 6             | 0
  narrow         | 0            | 0           | 8          | 12       | 4             | 1
}

pub type Numbers = unshown | head | foot | head_alone | foot_alone  // "alone": with no form feeds
pub type Notices = absent | continued | more_and_continued
pub type Drift = Int where 0 <= it <= 12
pub type Length = Int where 16 <= it <= 30

pub data Habits { format: Format, numbers: Numbers, notices: Notices, drift: Drift, length: Length }

pub fn draw_habits(edit rng: Rng) -> Habits {
  Habits {
    format: Format.all[rng.below(Format.all.size)],
    numbers: Numbers.all[rng.below(Numbers.all.size)],
    notices: Notices.all[rng.below(Notices.all.size)],
    drift: rng.below(13),
    length: 16 + rng.below(15),
  }
}

pub type Sort = heading | action | aside | name | dialogue
pub data Entry { sort: Sort, text: Text }

// A heading, a direction or a whole speech.
pub data Block { entries: List<Entry> }

pub const cast: List<Text> = ["ANN", "BOB", "MRS. O'DAY", "ZOË", "THE HARBOR MASTER"]
const shouts: List<Text> = ["ANN", "BOB", "GET OUT!", "MORE", "ACT TWO", "CONTINUED", "2.", "NO"]
const vocabulary = "the light oil sea is was never burns we you keep dark boat rock and all night"

fn pick(edit rng: Rng, choices: [Text]) -> Text { choices[rng.below(choices.size)] }

fn sentence(edit rng: Rng, sort: Sort, line_count: Int) -> List<Entry> {
  words: List<Text> = vocabulary.words().map(word => copy word)
  var entries = List<Entry>()
  for at in 0..line_count {
    var text: Text = if at == 0 { "So" } else { "so" }
    for _ in 0..rng.between(2, 6) { text.add(" {pick(edit rng, words)}") }
    entries.push(Entry { sort, text: if at == line_count - 1 { "{text}." } else { text } })
  }

  entries
}

fn speech(edit rng: Rng) -> Block {
  var entries: List<Entry> = [Entry { sort: :name, text: pick(edit rng, cast) }]
  for _ in 0..=rng.below(2) {
    if rng.chance(0.2) { entries.push(Entry { sort: :aside, text: "(softly)" }) }
    if rng.chance(0.2) {
      entries.push(Entry { sort: :dialogue, text: pick(edit rng, shouts) })
    } else {
      line_count = 1 + rng.below(3)
      entries.append(sentence(edit rng, :dialogue, line_count))
    }
  }

  Block { entries }
}

fn block(edit rng: Rng) -> Block {
  match rng.below(12) {
    0 => Block { entries: [Entry { sort: :heading, text: "SCENE {1 + rng.below(99)}" }] }
    1 | 2 => Block { entries: sentence(edit rng, :action, 2) }
    else => speech(edit rng)
  }
}

pub fn invent(edit rng: Rng) -> List<Block> {
  var play: List<Block> = [Block { entries: [Entry { sort: :heading, text: "ACT ONE" }] }]
  for _ in 0..20 + rng.below(20) { play.push(block(edit rng)) }
  play
}

// Adds and cuts stretches of blocks, and lengthens and reassigns speeches.
pub fn rewrite(edit play: List<Block>, edit rng: Rng) {
  for _ in 0..=rng.below(4) {
    at = 1 + rng.below(play.size - 1)
    is_speech = play[at].entries[0].sort is :name
    match rng.below(4) {
      0 if play.size > 25 => play.remove_range(at, min(at + 1 + rng.below(12), play.size))
      1 if is_speech => play[at].entries.append(sentence(edit rng, :dialogue, 2))
      2 if is_speech => play[at].entries[0].text = pick(edit rng, cast)
      else => for _ in 0..=rng.below(10) { play.insert(at, block(edit rng)) }
    }
  }
}

pub type Lettering = usual | all_capitals | lower_case_names

pub fn Lettering.apply(self, edit play: [Block]) {
  for edit each in play {
    for edit entry in each.entries {
      if self is :all_capitals { entry.text = entry.text.upper_ascii() }
      if self is :lower_case_names and entry.sort is :name {
        entry.text = in_title_case(entry.text)
      }
    }
  }
}

fn in_title_case(name: Str) -> Text {
  name.words().map(word => word[..1] + word[1..].lower_ascii()).join(" ")
}

// Each line as (kind, speaker, text).
pub fn reading(play: [Block]) -> List<(Text, Text, Text)> {
  play.flat_map(each => each.entries.map(entry => match entry.sort {
    :heading => (copy "heading", copy "", entry.text)
    :action | :aside => (copy "direction", copy "", entry.text)
    :name => (copy "cue", copy "", entry.text)
    :dialogue => (copy "dialogue", each.entries[0].text, entry.text)
  }))
}

pub fn Format.column(self, sort: Sort, text: Str) -> Int {
  match sort {
    :heading => @heading
    :action => @action
    :aside => @aside
    :name => if self is :centered { @cue - text.char_count() / 2 } else { @cue }
    :dialogue => @dialogue
  }
}

pub fn Format.row(self, sort: Sort, text: Str) -> Text { " ".repeat(@column(sort, text)) + text }

fn Format.is_cue(self, row: Str) -> Bool {
  cast.any(name => row.upper_ascii() == @row(:name, name))
}

fn Habits.break_into_pages(self, play: [Block]) -> List<List<Text>> {
  var pages = List<List<Text>>(), page = List<Text>()
  for each in play {
    if not page.is_empty() { page.grow_by(@format.gap, "") }
    for at, entry in each.entries {
      is_in_speech = at > 0 and each.entries[at - 1].sort is :dialogue
      if page.size >= @length and (at == 0 or is_in_speech) {
        if is_in_speech and @notices is :more_and_continued {
          page.push(@format.row(:name, "(MORE)"))
        }

        pages.push(replace(edit page, []))
        if is_in_speech and @notices is not :absent {
          page.push(@format.row(:name, "{each.entries[0].text} (CONT'D)"))
        }
      }

      page.push(@format.row(entry.sort, entry.text))
    }
  }

  pages.push(page)
  pages
}

// Each page's margin, and its rows.
pub fn Habits.type_bodies(self, play: [Block], edit rng: Rng) -> List<(Text, Text)> {
  var bodies = List<(Text, Text)>(), margin = ""
  for page in @break_into_pages(play) {
    // With only a name or two, a page that drifts by a whole level has two valid readings.
    if page.count(row => @format.is_cue(row)) >= 3 { margin = " ".repeat(rng.below(@drift + 1)) }
    bodies.push((copy margin, page.map(row => "{margin}{row}\n").join("")))
  }

  bodies
}

pub fn Habits.type_pages(self, play: [Block], edit rng: Rng) -> List<Text> {
  var typed = List<Text>()
  for at, (margin, body) in @type_bodies(play, edit rng) {
    typed.push(match @numbers {
      :head | :head_alone if at > 0 => "{margin}{" ".repeat(55)}{at + 1}.\n\n{body}"
      :foot | :foot_alone => "{body}\n{margin}{" ".repeat(30)}- {at + 1} -\n"
      :head | :head_alone | :unshown => body
    })
  }

  typed
}

pub fn Habits.join(self, typed: [Text]) -> Text {
  typed.join(if @numbers is :head_alone | :foot_alone { "\n" } else { "\u{c}" })
}

pub fn Habits.type_out(self, play: [Block], edit rng: Rng) -> Text {
  @join(@type_pages(play, edit rng))
}

// A number at the head stands in this row, in place of the #.
pub const number_row = "{" ".repeat(55)}#."

pub fn is_number_row(row: Str) -> Bool { row.starts_with(" ".repeat(55)) or row.ends_with(" -") }

// The length of each page between form feeds, from its first row of text to its last.
pub fn page_lengths(text: Str) -> List<Int> {
  text.split_text("\u{c}").map(page => {
    page.lines().filter(row => not is_number_row(row)).join("\n").trim().lines().size
  })
}

// A play that's a few blocks over and over, so that whole pages may be alike.
pub fn invent_song(edit rng: Rng) -> List<Block> {
  chorus = [Entry { sort: :name, text: "ANN" }, Entry { sort: :dialogue, text: "So row the boat." }]
  verses = [Block { entries: chorus }, block(edit rng), block(edit rng)]
  var play: List<Block> = [Block { entries: [Entry { sort: :heading, text: "ACT ONE" }] }]
  for _ in 0..12 { play.extend(verses[..1 + rng.below(3)]) }
  play
}

// Changes a word in any line but a name, and returns that line's place in the reading.
pub fn correct(edit play: [Block], edit rng: Rng) -> Size {
  at = rng.below(play.size)
  first = if play[at].entries[0].sort is :name { 1 } else { 0 }
  line = first + rng.below(play[at].entries.size - first)
  edit entry = play[at].entries[line]
  entry.text = match entry.sort {
    :heading => "SCENE 100"
    :aside => "(loudly)"
    else => {
      var words: List<Text> = entry.text.words().map(word => copy word)
      words[rng.below(words.size)] = "gull"
      words.join(" ")
    }
  }

  play[..at].sum(each => each.entries.size) + line
}

// Types a screenplay by hand: unevenly spaced, and broken anywhere, with or without notices.
pub fn type_unevenly(play: [Block], edit rng: Rng) -> Text {
  format = Format.screen
  gap_below_name = rng.below(3)
  var text = "", page = 1
  for each in play {
    for at, entry in each.entries {
      is_in_speech = at > 0 and each.entries[0].sort is :name
      if not text.is_empty() and rng.chance(0.15) {
        // Directly under a name, this would say that the speech itself is continued.
        continued: Text = if is_in_speech and at == 1 { "" } else { "(CONTINUED)" }
        foot = pick(edit rng, ["", "", continued, if is_in_speech { "(MORE)" } else { "" }])
        cue: Text = if is_in_speech { "{each.entries[0].text} (CONT'D)" } else { "" }
        head = pick(edit rng, ["", continued, cue])
        page += 1
        text.add("{format.row(:name, foot)}\n\u{c}{" ".repeat(55)}{page}.\n\n")
        text.add("{format.row(:name, head)}\n")
      } else if at == 0 or rng.chance(0.1) {
        text.add("\n".repeat(rng.below(3)))
      } else if at == 1 and is_in_speech {
        text.add("\n".repeat(gap_below_name))
      }

      text.add("{format.row(entry.sort, entry.text)}\n")
    }
  }

  text
}
