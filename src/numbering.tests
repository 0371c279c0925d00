// Whatever the form of a script's page numbers, its replacement pages have those that the cast see.
import random
import server/scenarios { CommandResult, run_command, write_file }
import ./binder
import ./doubts
import ./edges { Edge }
import ./fixtures { far, far_row, gate_bodies, lamp_bodies, paged, right }
import ./helpers { pages_for_word, parsed, with_pages_in }
import ./labels { Label }
import ./main { expect_pages, with_samples }
import ./marking
import ./pages
import ./revise
import ./typist { Habits }

table Form     | pattern: Str {
  stopped      | "#."
  dashed       | "- # -"
  worded       | "Page #"
  of_total     | "# of 90"
  worded_total | "Page # of 90"
}

type Feeds = everywhere | nowhere | after_title_page | after_some_pages
type Title = absent | to_left | to_right | on_own_row | beyond_blank_row

data Stationery {
  form: Form,
  edge: Edge,
  feeds: Feeds,
  title: Title,
  title_indent: Int,
  starts_late: Bool,
  hides_first: Bool,  // the first page shows no number
}

fn draw_stationery(edit rng: random.Rng) -> Stationery {
  feeds = Feeds.all[rng.below(Feeds.all.size)]

  // A title that isn't to the left needs form feeds, and one on its own row has to be beside one.
  title = Title.all[rng.below(if feeds is :nowhere { 2 } else { Title.all.size })]
  needs_first = feeds is :after_title_page and title is :on_own_row | :beyond_blank_row
  Stationery {
    form: Form.all[rng.below(Form.all.size)],
    edge: Edge.all[rng.below(Edge.all.size)],
    feeds,
    title,
    title_indent: [0, 4, 10, 26][rng.below(4)],
    starts_late: rng.chance(0.5),
    hides_first: rng.chance(0.3) and not needs_first,
  }
}

fn Stationery.label(self, at: Size) -> Text {
  @form.pattern.replace("#", "{at + (if @starts_late { 12 } else { 1 })}")
}

// The rows that show a page's number and title, from the page's edge inwards.
fn Stationery.rows(self, at: Size) -> List<Text> {
  (title, number) = ("{" ".repeat(@title_indent)}THE LIGHT", @label(at))
  match @title {
    :absent => [" ".repeat(55) + number]
    :to_left => [title.pad_end(55) + number]
    :to_right => [number.pad_end(55) + title]
    :on_own_row => [title, " ".repeat(55) + number]
    :beyond_blank_row => [title, "", " ".repeat(55) + number]
  }
}

const title_page = "{" ".repeat(30)}(A play in one act)\n"

fn Stationery.feeds_before(self, at: Size) -> Bool {
  match @feeds {
    :everywhere => true
    :nowhere | :after_title_page => false
    :after_some_pages => at % 3 != 1
  }
}

fn Stationery.type_out(self, bodies: [(Text, Text)]) -> Text {
  var text: Text = if @feeds is :after_title_page { "{title_page}\u{c}" } else { "" }
  for at, (margin, body) in bodies {
    if at > 0 {
      text.add(if @feeds_before(at) { "\u{c}" } else { "\n" })
    }

    if at == 0 and @hides_first and @edge is :head {
      text.add(body)
      continue
    }

    // A number at the left is typed against the paper's edge, however the text drifts.
    rows = @rows(at).map(row => "{if @title is :to_right { "" } else { margin[..] }}{row}\n")
    text.add(match @edge {
      :head => "{rows.join("")}\n{body}"
      :foot => "{body}\n{rows.reversed().join("")}"
    })
  }

  text
}

fn printed_rows(text: Str) -> List<Text> {
  text.lines().filter(row => not row.is_blank()).map(row => copy row.trim())
}

// Each draft corrects a word on one more page.
fn correct_each_page(habits: Habits, paper: Stationery, label: Label?, edit rng: random.Rng) {
  var play = typist.invent(edit rng)
  play.append(typist.invent(edit rng))
  var bodies = habits.type_bodies(play, edit rng)
  var original = parsed(paper.type_out(bodies))
  numbered = original.book.pages[(if paper.feeds is :after_title_page { 1 } else { 0 })..]
  expect numbered.map(page => page.body().map(row => row.text))
    == bodies.map(((_, body)) => printed_rows(body))
  expect not doubts.find(original).any(doubt => doubt.reason.contains("was read as text"))
  expect numbered.map(page => page.length()) == bodies.map(((_, body)) => body.trim().lines().size)

  var order: List<Size> = List.filled_by(bodies.size, at => at)
  rng.shuffle(edit order)
  for at in order {
    if not bodies[at].1.contains("So ") { continue }
    bodies[at].1 = bodies[at].1.replace_first("So ", "Oh ")
    draft = parsed(paper.type_out(bodies))
    var packet = revise.replacement_pages(original, draft, none).text
    printed = printed_rows(packet)
    expect not packet.contains("\u{c}") and packet.contains("Oh ")
    expect not packet.contains("THE LIGHT")
    expect printed[if paper.edge is :head { 0 } else { printed.size - 1 }] == paper.label(at)

    if label is some(own) {
      marked = marking.marked(original, draft, packet, own)
      binder.expect_only_marks(marked, packet, own)
      packet = marked
    }

    original = with_pages_in(original, packet)

    titled = pages.join(original.book.pages).count("THE LIGHT")
    expect doubts.find(original).count(doubt => doubt.reason.contains("running title"))
      == if titled == 1 { 1 } else { 0 }
  }
}

test "each replacement has the number that the cast see, until every page has been replaced" {
  set_time_limit(300s)
  var rng = random.new(each(0..150))
  (habits, paper) = (typist.draw_habits(edit rng), draw_stationery(edit rng))
  correct_each_page(habits, paper, none, edit rng)
}

test "so does each marked replacement, though its label reads like a number" {
  set_time_limit(300s)
  seed = each(150..190)
  var rng = random.new(seed)
  (habits, paper) = (typist.draw_habits(edit rng), draw_stationery(edit rng))
  correct_each_page(habits, paper, if seed % 2 == 0 { "2 of 3" } else { "Green 12." }, edit rng)
}

test "a spoken count that has pages to itself is read, and revised" with scenarios {
  opening = "ANN\n    Count with me.\n"
  with_samples(() => {
    write_file("count", "{opening}\u{c}    2.\n\u{c}    3.\n")
    expect run_command("read count") == CommandResult { stdout: "{opening}    2.\n    3.\n" }
    expect run_command("revise count -", input: "{opening}    2.\n    4.\n")
      == CommandResult { stdout: "{" ".repeat(60)}3.\n\nANN (CONT'D)\n    4.\n" }
  })
}

test "revise doesn't put its own count on a page without a word, if the page has a number"
    with scenarios {
  bodies = [12, 13].map(page => "{gate_bodies[0]}    Line {page}.\n")
  original = paged("12 13", bodies, "THE LIGHT\nFirst draft\n{far_row}")
  with_samples(() => {
    write_file("titled", original)
    expect run_command("revise titled -", input: original.replace("Line 13", "Verse 13")).stderr
      .starts_with(
        "promptbook: titled:3: warning: 12. looks like a page number, but was read as text, so check how the pages are numbered\n"
      )
  })
}

// A draft of `lamp_bodies` that changes the second, and has no page numbers.
const lamp_out = lamp_bodies[1].replace("was lit", "was out")
const lamp_draft = [lamp_bodies[0], lamp_out, lamp_bodies[2]].join("\n")

test "a page that's numbered 13 of 90 is replaced by one that is" with scenarios {
  words = each("", "Page ")
  original = paged("12 13 14", lamp_bodies, "{far}{words}# of 90", between: each("\u{c}", "\n"))
  corrected = "{far}{words}13 of 90\n\n{lamp_out}"
  expect_pages(original, lamp_draft, corrected)

  added = "            ANN\n    And the boat?\n\n            BOB\n    Gone.\n"
  expect_pages(
    original,
    lamp_draft.replace(lamp_out, "{lamp_out}\n{added}"),
    "{corrected}\u{c}{far}{words}13A of 90\n\n{added}",
  )
}

test "a running title above the number or to its right doesn't hide it" with scenarios {
  (head, start) = each(("THE GATE\n{far}#.", copy far), ("#.{far}THE GATE", copy ""))
  expect_pages(paged("12 13 14", lamp_bodies, head), lamp_draft, "{start}13.\n\n{lamp_out}")
}

test "numbers part pages, though only the title page has a form feed" with scenarios {
  title = "THE GATE\n\nA play in one act\n"
  rest = paged("1 2 3", lamp_bodies.map(body => "{body}\n\n\n\n"), far_row, between: "\n")
  expect_pages("{title}\u{c}{rest}", "{title}\n{lamp_draft}", paged("2", [lamp_out], far_row))
}

// Three pages with no form feeds, whose numbers are at the foot.
const footed = paged(
  "1 2 3",
  [1, 2, 3].map(page => "        ANN\n    Line {page}.\n"),
  "{" ".repeat(30)}- # -",
  is_head: false,
  between: "\n",
) + "\n"

test "a word after the last page's number doesn't move every page to the number before" {
  expect pages_for_word("{footed}            THE END\n", "Line 2", "Verse 2") == ["2"]
}

test "a last page that's blank doesn't move every page to the number after" {
  headed = "{" ".repeat(30)}- 0 -\n\n{footed}"
  expect pages_for_word(headed, "Line 2", "Verse 2") == ["1"]
}

test "an act's first page is replaced under its own number, though it doesn't show it" {
  text = "{right}I-9\n\nANN\n    One.\n\u{c}BOB\n    Two.\n\u{c}{right}II-2\n\nANN\n    Three.\n"
  expect pages_for_word(text, "Two", "Too") == ["II-1"]
}
