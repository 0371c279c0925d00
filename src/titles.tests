import random
import ./collate
import ./doubts
import ./labels
import ./pages
import ./revise
import ./script { Script }
import ./typist { Habits }

fn parsed(text: Str) -> Script { script.parse(text) else panic("no layout") }

// With the title's row, unless that's empty, at the other edge from each page's number.
fn type_out(bodies: [(Text, Text)], title_row: Str, is_head: Bool) -> Text {
  var sheets = List<Text>()
  for at, (_, body) in bodies {
    number = "{" ".repeat(55)}{at + 1}."
    (top, bottom) = if is_head { (number[..], title_row) } else { (title_row, number[..]) }
    sheets.push("{top}\n\n{body}\n{bottom}\n")
  }

  sheets.join("\u{c}")
}

fn revised(original: Script, draft: Script) -> (Script, Text) {
  plain = revise.replacement_pages(original, draft, none).text
  packet = revise.marked(original, draft, plain, "Blue")
  replacements = pages.split_replacements(packet.replace("\u{c}", ""), original.book)
  (parsed(pages.join(collate.insert(original.book.pages, replacements))), packet)
}

fn without_title(text: Str) -> List<Text> {
  text.replace("\u{c}", "")
    .lines()
    .filter(row => not (row.is_blank() or row.contains("LIGHTHOUSE")))
    .map(row => copy row)
}

// One copy of the script has the title, and another hasn't. The last draft cuts nearly everything.
test "a running title changes neither the reading nor the pages, draft after draft" {
  set_time_limit(300s)
  var rng = random.new(each(0..60))
  (habits, is_head) = (typist.draw_habits(edit rng), rng.chance(0.5))
  format = habits.format
  title = " ".repeat([0, format.dialogue, format.cue, 45][rng.below(4)]) + "THE LIGHTHOUSE"
  var play = typist.invent(edit rng) + typist.invent(edit rng) + typist.invent(edit rng)
  first = habits.type_bodies(play, edit rng)
  var titled = parsed(type_out(first, title, is_head)), bare = parsed(type_out(first, "", is_head))
  for round in 0..4 {
    if round < 3 { typist.rewrite(edit play, edit rng) } else { play.truncate(8) }
    bodies = habits.type_bodies(play, edit rng)
    draft = parsed(type_out(bodies, if bodies.size >= 3 { title[..] } else { "" }, is_head))
    (next, packet) = revised(titled, draft)
    (next_bare, bare_packet) = revised(bare, parsed(type_out(bodies, "", is_head)))
    expect without_title(packet) == without_title(bare_packet)
    expect labels.checklist(pages.split(packet).pages)
      == labels.checklist(pages.split(bare_packet).pages)
    expect next.text().map(line => (copy line.kind.name, line.speaker, line.text))
      == typist.reading(play)
    expect doubts.find(next).count(doubt => doubt.reason.contains("THE LIGHTHOUSE")) == 1
    titled = next
    bare = next_bare
  }
}
