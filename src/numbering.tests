// Types made-up plays with each form of page number, and follows them through a run of drafts.
import random
import ./collate
import ./doubts
import ./pages
import ./revise
import ./script { Script }
import ./typist { Habits }

table Form     | pattern: Str {
  stopped      | "#."
  dashed       | "- # -"
  worded       | "Page #"
  of_total     | "# of 90"
  worded_total | "Page # of 90"
}

type Feeds = everywhere | nowhere

data Stationery { form: Form, edge: Edge, feeds: Feeds, starts_late: Bool }

fn draw_stationery(edit rng: random.Rng) -> Stationery {
  Stationery {
    form: Form.all[rng.below(Form.all.size)],
    edge: Edge.all[rng.below(Edge.all.size)],
    feeds: Feeds.all[rng.below(Feeds.all.size)],
    starts_late: rng.chance(0.5),
  }
}

fn Stationery.label(self, at: Size) -> Text {
  @form.pattern.replace("#", "{at + (if @starts_late { 12 } else { 1 })}")
}

fn Stationery.type_out(self, bodies: [(Text, Text)]) -> Text {
  var text = ""
  for at, (margin, body) in bodies {
    if at > 0 {
      text.add(if @feeds is :everywhere { "\u{c}" } else { "\n" })
    }

    number = "{margin}{" ".repeat(55)}{@label(at)}"
    text.add(if @edge is :head { "{number}\n\n{body}" } else { "{body}\n{number}\n" })
  }

  text
}

fn parsed(text: Str) -> Script { script.parse(text) else panic("no layout") }

fn printed_rows(text: Str) -> List<Text> {
  text.lines().filter(row => not row.is_blank()).map(row => copy row.trim())
}

// Each draft corrects a word on one more page.
fn correct_each_page(habits: Habits, paper: Stationery, edit rng: random.Rng) {
  var play = typist.invent(edit rng)
  play.append(typist.invent(edit rng))
  var bodies = habits.type_bodies(play, edit rng)
  var original = parsed(paper.type_out(bodies))
  expect original.book.pages.map(page => page.body().map(row => row.text))
    == bodies.map(((_, body)) => printed_rows(body))
  expect not doubts.find(original).any(doubt => doubt.reason.contains("page number"))

  var order: List<Size> = List.filled_by(bodies.size, at => at)
  rng.shuffle(edit order)
  for at in order {
    if not bodies[at].1.contains("So ") { continue }
    bodies[at].1 = bodies[at].1.replace_first("So ", "Oh ")
    packet = revise.replacement_pages(original, parsed(paper.type_out(bodies)), none)
    printed = printed_rows(packet)
    expect not packet.contains("\u{c}") and packet.contains("Oh ")
    expect printed[if paper.edge is :head { 0 } else { printed.size - 1 }] == paper.label(at)

    replacements = pages.split_replacements(packet, original.book.style) else panic("unnumbered")
    original = parsed(pages.join(collate.insert(original.book.pages, replacements)))
  }
}

test "each replacement has the number that the cast see, until every page has been replaced" {
  var rng = random.new(each(0..40))
  (habits, paper) = (typist.draw_habits(edit rng), draw_stationery(edit rng))
  correct_each_page(habits, paper, edit rng)
}
