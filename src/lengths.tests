// How long `revise` lets a page be, and when it adds notices to one.
import random
import server/scenarios { run_command, write_file }
import ./binder { Binder }
import ./filing
import ./fixtures {
  bob_continues, far, far_row, gate_bodies, gate_draft, gate_script, more, paged, voyage,
}
import ./helpers { Lines, fullest, parsed }
import ./main { expect_pages, refusal, with_samples }
import ./revise
import ./typist { Habits }

test "--lines sets the page length" with scenarios {
  with_samples(() => {
    packet = run_command("revise old new --lines 40").stdout
    expect packet.split_text("\u{c}").map(page => page.lines()[0].trim()) == ["2."]
    expect run_command("revise old new --lines 4").exit_code == 2
  })
}

test "a full page is corrected without notices, unless both fit" with scenarios {
  body = gate_bodies[1].replace("black", "brown")
  (options, expected) = each(
    (copy "", body),
    (copy " --lines 7", body),
    (copy " --lines 8", "{bob_continues}{body}{more}"),
  )
  expect_pages(
    gate_script,
    gate_draft.replace("black", "brown"),
    paged("2", [expected], far_row),
    options,
  )
}

test "a page gets a notice if there's room, and does without if that saves a page" with scenarios {
  (reply, notice) = each(
    (copy "You never do.", copy bob_continues),
    (copy "You never do.\n    The goats are gone.\n    The hens are gone.", copy ""),
  )
  expect_pages(
    gate_script,
    gate_draft.replace("You always do.", reply),
    paged("3", [notice + gate_bodies[2].replace("You always do.", reply)], far_row),
  )
}

test "a page that overflows anyway has all its notices, within the limit" with scenarios {
  added = "    The goats are gone.\n    The hens are gone.\n    Go and find them.\n"
  corrected = "{bob_continues}{gate_bodies[2].replace("always", "never")}{more}"
  expect_pages(
    gate_script,
    gate_draft.replace("always", "never") + added,
    paged("3 3A", [corrected, "            ANN (CONT'D)\n{added}"], far_row),
  )
}

test "a number at the foot stands below the limit and one blank row" with scenarios {
  last = "{gate_bodies[2]}\n\n"
  expect_pages(
    paged("1 2 3", gate_bodies[..2] + [last], far_row, is_head: false),
    gate_draft.replace("always", "never"),
    "{bob_continues}{gate_bodies[2].replace("always", "never")}\n\n{far}3.\n",
  )
}

test "a notice that's really there counts towards the limit" with scenarios {
  first = "            ANN\n    Who left the gate open?\n\n"
    + "            BOB\n    I did.\n    I was thinking.\n\n"
  second = "            ANN\n    About what?\n\n            BOB\n    The boat.\n"
  longer = "{second}    The rope.\n    The salt.\n    The letter.\n"
  expect_pages(
    paged("1 2", ["{first}{" ".repeat(24)}(CONTINUED)\n", second], far_row),
    first + longer,
    paged("2", [longer], far_row),
  )
}

test "a notice that the old page had is never left off" with scenarios {
  (head, foot) = each((copy bob_continues, copy ""), (copy "", copy more))
  original = gate_script.replace(gate_bodies[1], head + gate_bodies[1] + foot)
  body = gate_bodies[1].replace("black", "brown")
  expect_pages(
    original,
    gate_draft.replace("black", "brown"),
    paged("2", [head + body + foot], far_row),
  )

  // One more line would only fit in that notice's place.
  longer = gate_bodies[1].replace("stairs,\n", "stairs,\n    and the tar,\n")
  cut = longer.find_bytes("    and the black bag") else panic("no bag")
  expect_pages(
    original,
    gate_draft.replace(gate_bodies[1], longer),
    paged(
      "2 2A",
      [longer[..cut], longer[cut..]].map(part => "{bob_continues}{part}{more}"),
      far_row,
    ),
  )
}

test "a page that's too long to write out above its number is refused" with scenarios {
  with_samples(() => {
    write_file("footed", paged("1 2 3", voyage[..3], is_head: false, between: "\n"))
    expect run_command("revise footed new --lines 92337203685477580")
      == refusal("footed: its numbers are at the foot, so --lines can't be over a million")
  })
}

fn revise_within_limit(first: Habits, later: Habits, lines: Lines?, seed: Int) {
  var rng = random.new(seed)
  var play = typist.invent(edit rng)
  first_pages = first.type_pages(play, edit rng)
  var original = parsed(first.join(first_pages)), binder = Binder(first.format, first_pages)
  for _ in 0..3 {
    typist.rewrite(edit play, edit rng)
    limit = lines else max(fullest(original), 5)
    draft = parsed(later.type_out(play, edit rng))
    packet = revise.replacement_pages(original, draft, lines).text
    expect typist.page_lengths(packet).all(length => length <= limit)
    if first.numbers is :foot | :foot_alone and not packet.is_empty() {
      expect packet.split_text("\u{c}").all(page => page.lines().size == limit + 2)
    }

    binder.file(packet)
    binder.proofread(play)
    original = filing.collated(original, packet) else panic("unreadable")
  }
}

test "no page outgrows the script or --lines, draft after draft" (
  first: Habits,
  later: Habits,
  lines: Lines?,
  seed: u32,
) {
  revise_within_limit(first, later, lines, seed)
}

test "none of 180 drafts is refused, though the pages have only five to nine rows" {
  seed = each(0..60)
  var rng = random.new(seed)
  (first, later) = (typist.draw_habits(edit rng), typist.draw_habits(edit rng))
  revise_within_limit(first, later, 5 + seed % 5, seed)
}

test "wide spacing under names doesn't push a page past the limit" {
  original = parsed("ANN\n\n\n\n    One.\n")
  packet =
    revise.replacement_pages(original, parsed("ANN\n    One,\n    two,\n    three.\n"), none).text
  expect typist.page_lengths(packet).max() == 5
}
