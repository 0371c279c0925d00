import server/scenarios { CommandResult, run_command, write_file }
import ./fixtures {
  ann, bob, gate_draft, gate_script, labeled, lamp_bodies, paged, right, scraps, starred,
}
import ./helpers { warnings }
import ./main { with_samples }

// Each page's number, label and text, as in "1: ANN/Hello. | 2 (Blue): BOB/Yes."
fn summary(text: Str) -> Text {
  pages.split(text).pages
    .map(page => {
      label: Text = if page.unlabeled_row()?.label is some(own) { " ({own})" } else { "" }
      "{page.number}{label}: {page.body().map(row => row.text).join("/")}"
    })
    .join(" | ")
}

test "a label on one page isn't text, gets no warning and leaves the number as it is" {
  label = each("Blue 8 Jan", "12.", "2 of 3", "- 9 -", "INT. HALL", "Revised: É", "灯台", "8.")
  (column, number) = each((50, "#."), (50, "Page # of 9"), (24, "- # -"), (0, "Page #"))
  row = " ".repeat(column) + number
  is_at_left = column > 0 and each(true, false)
  with_label = if is_at_left {
    "Revised: {label}".pad_end(column) + number
  } else {
    "{row}   Revised: {label}"
  }

  end = each("\n", "\r\n", "{" ".repeat(60)}*\n")
  (first, second) = ("{row.replace("#", "7")}\n", with_label.replace("#", "8") + end)
  feed = each("\u{c}", "\n")
  text = each("{first}\n{ann}{feed}{second}\n{bob}", "{ann}\n{first}{feed}{bob}\n{second}")
  expect summary(text) == "7: ANN/Hello. | 8 ({label}): BOB/Yes."
  expect warnings(text) == []
  expect pages.split(text).style.column == column
}

test "a label may be on the only page that shows a number" {
  text = "{ann}{each("\u{c}", "\n", "")}{"Revised: Blue".pad_end(50)}2.\n\n{bob}"
  expect summary(text) == "1: ANN/Hello. | 2 (Blue): BOB/Yes." and warnings(text) == []
}

test "the same words are text unless they're beside a page's number" {
  line = each(
    copy "Revised: Blue",
    copy "Revised: Blue   and pink",
    copy "Revised: 12.",
    copy "2.   Revised: the plan",
    "Revised: the plan{right}5",
    "Revised: Blue{right}1-8-2027",
  )
  indent = each("", "    ")
  expect summary("        ANN\n{indent}Hello.\n{indent}{line}\n{indent}So.\n")
    == "1: ANN/Hello./{line}/So."
}

test "what couldn't be a label is a running title, as before" {
  title = each("Revised: Blue  8 Jan", "Revised: *", "REVISED: Blue", "Revised: {"x".repeat(31)}")
  expect warnings("{ann}\u{c}{"{title}".pad_end(50)}2.\n\n{bob}")
    == ["3: {title} was left out as a running title, though it's on no other page"]
}

test "printed pages are listed and read, however few or far apart their numbers are" {
  numbers = each(["7"], ["1200"], ["2", "9", "2A"], ["II-3-4", "700", "700A", "1500"])
  (start, form) = (" ".repeat(each(0, 4, 20, 50)), each("#", "#.", "- # -", "Page # of 90"))
  body = each("        (PAGE OMITTED){right}*\n", "{ann}    3.\n\n{right}5\n")
  row = "{start}{form}   Revised: 2 of 3"
  packet = paged(numbers.join(" "), numbers.map(_ => copy body), row, is_head: each(true, false))
  expect checklist(pages.split(packet).pages) == "2 of 3: {numbers.join(", ")}\n"
  expect not summary(packet).contains("Revised")
}

test "a date on a title page isn't a labeled page, where the pages have numbers" {
  feed = each("\u{c}", "\n")
  text = "Revised: Blue{right}2027\n\n{feed}{right}- 1 -\n\n{ann}{feed}{right}- 2 -\n\n{bob}"
  expect checklist(pages.split(text).pages) == ""
}

test "a label goes at the left edge if that leaves three spaces, and else after the number" {
  expect put_beside("{" ".repeat(15)}2.", "Zoë") == "Revised: Zoë   2."
  expect put_beside("{" ".repeat(14)}2.", "Zoë") == "{" ".repeat(14)}2.   Revised: Zoë"
}

test "any label can be taken off again, and leaves the number where it was" (
  text: Text,
  column: u8,
) {
  label = Label.of(text) else "Blue"
  row = Row("{" ".repeat(column)}- 2 -", 1)
  bare = take_off(Row(put_beside(row.source, label), 1)) else panic("no label")
  expect (bare.indent, bare.text) == (row.indent, row.text) and bare.label == label
}

test "a label directly under a speech at the left edge is read, though its number is in no sequence" {
  text = paged("1 1A 4", List.filled(3, "        ANN\nHello.\n"), labeled("Blue"), between: "")
  expect summary(text) == "1 (Blue): ANN/Hello. | 1A (Blue): ANN/Hello. | 4 (Blue): ANN/Hello."
}

test "printed pages are listed just the same with any of their form feeds missing" {
  numbers = ["2", "9", "2A", "1500"]
  (start, form) = (" ".repeat(each(0, 20, 50)), each("#", "- # -"))
  (is_head, feeds) = (each(true, false), each(0..8))
  var packet = ""
  for at, number in numbers {
    packet.add(paged(number, ["{ann}    3.\n"], "{start}{form}   Revised: Blue", is_head))
    if (feeds >> at) % 2 == 1 { packet.add("\u{c}") }
  }

  expect checklist(pages.split(packet).pages) == "Blue: 2, 9, 2A, 1500\n"
}

test "read leaves out stars in the margin and labels, but no other star" with scenarios {
  input = """
                                                      1.

    SCENE 1                                                                *

                ANN
        Is there oil enough?

                BOB                                                        *
        There is *some* oil.                                               *
                                                                           *
    * * *

    Revised: Blue 8 Jan                               2.

                ANN
        That is not what I asked.                              *
        My father kept this light.   *

                BOB
        I know who kept it.

    """
  expected = """
    == SCENE 1 ==

    ANN
        Is there oil enough?

    BOB
        There is *some* oil.

    [* * *]

    ANN
        That is not what I asked.
        My father kept this light.   *

    BOB
        I know who kept it.

    """
  with_samples(() => {
    expect run_command("read -", input: input) == CommandResult { stdout: expected }
  })
}

test "insert keeps each page's marks as they were written" with scenarios {
  marked = ["Blue", "2 of 3"].map(label => {
    "{"Revised: {label}".pad_end(50)}#.\n\n{"    {label}".pad_end(71)}*\n{" ".repeat(71)}*\n"
  })

  (first, second) = (marked[0].replace("#", "1"), marked[1].replace("#", "2"))
  with_samples(() => {
    write_file("book", "{first}\u{c}{paged("2 3", scraps("b c"))}")
    expect run_command("insert book -", input: second)
      == CommandResult { stdout: "{first}\u{c}{second}\u{c}{paged("3", scraps("c"))}" }
  })
}

test "revisions lists each label's pages, in the order of their first" with scenarios {
  (pink, blue) = (labeled("Pink 15 Jan", "Page # of 4"), labeled("Blue 8 Jan", "Page # of 4"))
  binder = [
    paged("1", ["SCENE 1\n\n{lamp_bodies[0]}"], "{right}Page # of 4"),
    paged("2", [lamp_bodies[1].replace("    It was lit.", starred("    It was lit."))], pink),
    paged("2A", ["{starred("            ANN")}\n{starred("    Say that again.")}\n"], blue),
    paged("3", ["{starred("            (PAGE OMITTED)")}\n"], pink),
    paged("4", [lamp_bodies[2]], blue),
  ]
  with_samples(() => {
    expect run_command("revisions -", input: binder.join(each("\u{c}", "\n")))
      == CommandResult { stdout: "Pink 15 Jan: 2, 3\nBlue 8 Jan: 2A, 4\n" }
    expect run_command("revisions -", input: binder[3])
      == CommandResult { stdout: "Pink 15 Jan: 3\n" }
  })
}

test "revisions says so if no page is marked" with scenarios {
  with_samples(() => {
    expect run_command(each("revisions old", "revisions -"), input: "")
      == CommandResult { stderr: "promptbook: no page is marked\n" }
  })
}

fn mark_pages(original: Str, draft: Str, label: Str) -> CommandResult {
  write_file("old", original)
  write_file("new", draft)
  run_command("revise old new --mark '{label}'")
}

test "a label that's empty, too long, unprintable, starred or oddly spaced exits with 2"
    with scenarios {
  label =
    each("", "é".repeat(31), "Blue*", " Blue", "Blue ", "Blue  8 Jan", "A\tB", "A\nB", "A\u{a0}B")
  with_samples(() => {
    refused = mark_pages(gate_script, gate_draft, label)
    expect refused.exit_code == 2 and refused.stdout == ""
    expect refused.stderr.contains("1 to 30 printable characters")
  })
}

test "each printed page gets the label, which revisions then lists" with scenarios {
  label = each("x", "é".repeat(30), "12.", "2 of 3", "-3-")
  with_samples(() => {
    packet = mark_pages(gate_script, gate_draft.replace("bag", "bag,\n    the box"), label).stdout
    expect run_command("revisions -", input: packet) == CommandResult { stdout: "{label}: 2, 2A\n" }
    expect mark_pages(gate_script, gate_draft, label)
      == CommandResult { stderr: "promptbook: no page has changed\n" }
  })
}
