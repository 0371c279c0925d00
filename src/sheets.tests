// The one sheet that stands for a run of cut pages, in each command.
import random
import server/scenarios { CommandResult, run_command }
import ./binder { Binder }
import ./doubts
import ./filing
import ./fixtures {
  boat, doctor, door, dusk, labeled, lamp, oil, omits, paged, right, rope, starred, voyage, walk,
}
import ./helpers { lines_on, parsed, reading, revision_labels }
import ./main { expect_pages, inserted, refusal, with_samples }
import ./marking
import ./page_number { PageNumber }
import ./pages
import ./revise
import ./script { Script }
import ./typist

fn pink_sheet(number: Str, run: Str) -> Text {
  paged(number, ["{starred(omits(run).trim_end())}\n"], labeled("Pink"))
}

test "a run's notice isn't text, and the gap after it gets no warning" with scenarios {
  expected = "== SCENE 1 ==\n\nANN\n    Is the lamp lit?\n\nBOB\n    Since dusk.\n\n"
    + "ANN\n    Then we walk.\n\nBOB\n    In this cold?\n"
  with_samples(() => {
    expect run_command("read -", input: paged("1 2 5", [dusk, omits("2 TO 4"), walk]))
      == CommandResult { stdout: expected }
  })
}

test "revisions lists a sheet as its run" with scenarios {
  binder = [
    paged("1", [dusk]),
    pink_sheet("2", "2 TO 4"),
    paged("5", [walk], labeled("Blue")),
    paged("6", [rope]),
    paged("7", [door], labeled("Pink")),
  ]
  with_samples(() => {
    expect run_command("revisions -", input: binder.join(each("\u{c}", "\n")))
      == CommandResult { stdout: "Pink: 2 to 4, 7\nBlue: 5\n" }
    expect run_command("revisions -", input: binder[1])
      == CommandResult { stdout: "Pink: 2 to 4\n" }
  })
}

const voyage_with_sheet =
  "{paged("1", [dusk])}\u{c}{pink_sheet("2", "2 TO 3")}\u{c}{paged("4 5 6", [walk, rope, door])}"

test "insert puts a sheet in place of its run, with the lettered pages between" with scenarios {
  with_samples(() => {
    expect inserted(paged("1 2 2A 3 4 5 6", voyage), pink_sheet("2", "2 TO 3"))
      == CommandResult { stdout: voyage_with_sheet }
  })
}

test "the lettered pages on either side of a run stay, or go in" with scenarios {
  with_samples(() => {
    expect inserted(
      paged("1 1A 1B 2 3 3A 4", voyage),
      paged("1AA 1B 3aA", [oil, omits("1B TO 3"), oil]),
    )
      == CommandResult {
        stdout: paged("1 1A 1AA 1B 3aA 3A 4", [dusk, oil, oil, omits("1B TO 3"), oil, rope, door]),
      }
  })
}

test "a run may go from one act into the next" with scenarios {
  sheet = omits("I-2 TO II-2")
  with_samples(() => {
    expect inserted(paged("I-1 I-2 I-3 II-1 II-2 II-3 III-1", voyage), paged("I-2", [sheet]))
      == CommandResult { stdout: paged("I-1 I-2 II-3 III-1", [dusk, sheet, rope, door]) }
  })
}

test "insert refuses a run that the script hasn't got, or that has no single place" with scenarios {
  (packet, why) = each(
    (paged("2", [omits("2 TO 4A")]), "old has no run of pages from 2 to 4A"),
    (paged("2A", [omits("2A TO 4")]), "old has no run of pages from 2A to 4"),
    (paged("6", [omits("6 TO 8")]), "old has no run of pages from 6 to 8"),
    (paged("4", [omits("4 TO 2")]), "page 4 can't stand for pages 4 to 2"),
    (paged("3", [omits("2 TO 4")]), "page 3 can't stand for pages 2 to 4"),
    (paged("2 2A", [omits("2 TO 4"), oil]), "old has no place for page 2A"),
    (paged("2 3A", [omits("2 TO 4"), oil]), "old has no place for page 3A"),
    (paged("2 4", [omits("2 TO 4"), omits("4 TO 5")]), "old has no place for page 4"),
  )
  with_samples(() => {
    expect inserted(paged("1 2 3 4 5 6 7", voyage), packet) == refusal("-: {why}")
  })
}

test "a sheet may be inserted twice, or take in all of an earlier one" with scenarios {
  with_samples(() => {
    expect inserted(voyage_with_sheet, pink_sheet("2", "2 TO 3"))
      == CommandResult { stdout: voyage_with_sheet }
    expect inserted(voyage_with_sheet, paged("1", [omits("1 TO 4")]))
      == CommandResult { stdout: paged("1 5 6", [omits("1 TO 4"), rope, door]) }
    expect inserted(voyage_with_sheet, paged("1", [omits("1 TO 2")]))
      == refusal("-: old has no run of pages from 1 to 2")
  })
}

test "a page that an earlier sheet stands for goes in with a warning" with scenarios {
  number = each("2", "2A")
  with_samples(() => {
    result = inserted(voyage_with_sheet, paged(number, [oil]))
    expect result.exit_code == 0 and result.stdout.contains(paged(number, [oil]))
    expect result.stderr
      == "promptbook: warning: pages 2 to 3 were omitted, so check the numbers around page {number}\n"
  })
}

test "a later draft doesn't print the sheet again" with scenarios {
  rain = walk.replace("cold", "rain")
  expect_pages(voyage_with_sheet, paged("1 2 3 4", [dusk, rain, rope, door]), paged("4", [rain]))
}

test "a page that's cut next to a sheet is printed by itself" with scenarios {
  expect_pages(voyage_with_sheet, dusk + rope + door, paged("4", ["            (PAGE OMITTED)\n"]))
}

test "lines that are added where a run was cut go on the pages around its sheet" with scenarios {
  (next, options, expected) = each(
    (walk, "", paged("1A", [oil])),
    (walk, " --lines 13", paged("1", ["{dusk}\n{oil}"])),
    (
      walk.replace("cold", "rain"),
      " --lines 13",
      paged("4", ["{oil}\n{walk.replace("cold", "rain")}"]),
    ),
  )
  expect_pages(voyage_with_sheet, [dusk, oil, next, rope, door].join("\n"), expected, options)
}

test "so do they where a sheet opens or closes the script" with scenarios {
  original = paged("1 3 5 6", [omits("1 TO 2"), omits("3 TO 4"), walk, omits("6 TO 7")])
  expect_pages(original, "{oil}\n{walk}", paged("5 5A", [oil, walk]))
  expect_pages(original, "{walk}\n{oil}", paged("5A", [oil]))
}

test "cut pages in a row get one sheet" with scenarios {
  expect_pages(
    paged("1 2 3 4 5 6 7", voyage),
    paged("1 2 3 4", [dusk, walk, rope, door]),
    paged("2", [omits("2 TO 4")]),
  )
}

test "a marked sheet has the label and a star, and a lone cut page is as it was" with scenarios {
  notices = [omits("2A TO 3"), copy "            (PAGE OMITTED)\n"]
  expect_pages(
    paged("1 2 2A 3 4 5 6", voyage),
    paged("1 2 3 4", [dusk, oil, walk, door]),
    paged("2A 5", notices.map(notice => "{starred(notice.trim_end())}\n"), labeled("Pink")),
    " --mark Pink",
  )
}

test "a sheet's notice has bare numbers, whatever the form of the page's own" with scenarios {
  bodies = voyage[..1] + voyage[1..5].map(body => "{body}\n\n")
  expect_pages(
    paged("1 2 3 4 5", bodies, "{right}Page # of 5", is_head: false),
    paged("1 2 3", [dusk, oil, walk]),
    "{omits("3 TO 4")}{"\n".repeat(7)}{right}Page 3 of 5\n",
  )
}

test "a run may open the script, close it or cross an act's end" with scenarios {
  expect_pages(paged("I-1 I-2 I-3 I-4 II-1 II-2 II-3", voyage), doctor, paged("I-1 I-4", [
    omits("I-1 TO I-2"),
    omits("I-4 TO II-3"),
  ]))
}

test "a page that was cut before parts a run, and isn't printed again" with scenarios {
  omitted = copy "            (PAGE OMITTED)\n"
  (numbers, earlier) = each(("1 2 3 6 7 8", omits("3 TO 5")), ("1 2 5 6 7 8", omitted))
  expect_pages(paged(numbers, [dusk, oil, earlier, boat, walk, rope]), dusk + rope, paged("2 6", [
    omitted,
    omits("6 TO 7"),
  ]))
}

test "a script with a notice for each cut page works as it did" with scenarios {
  omitted = copy "            (PAGE OMITTED)\n"
  original = paged("1 2 3 4 5", [dusk, omitted, omitted, omitted, walk])
  expect_pages(original, [dusk, oil, walk].join("\n"), paged("2", [oil]))
  with_samples(() => {
    expect inserted(paged("1 2 3 4 5", voyage[..5]), paged("2 3 4", [omitted, omitted, omitted]))
      == CommandResult { stdout: original }
  })
}

test "a page that replaces a sheet leaves nothing to stand for the rest of its run" with scenarios {
  with_samples(() => {
    result = inserted(paged("1 2 5", [lamp, omits("2 TO 4"), door]), paged("2", [walk]))
    expect (result.exit_code, result.stdout) == (0, paged("1 2 5", [lamp, walk, door]))
    expect result.stderr.contains("2 to 4")
  })
}

test "lines that are added where a run was cut are all starred" with scenarios {
  stars = walk.lines().map(row => if row.is_empty() { copy "\n" } else { "{starred(row)}\n" })
  expect_pages(
    paged("1 2 4", [lamp, omits("2 TO 3"), door]),
    [lamp, walk, door].join("\n"),
    paged("1A", [stars.join("")], labeled("Green")),
    " --mark Green",
  )
}

// The first and last of each stretch of old pages that had lines, and now have none or are gone.
fn cut_stretches(original: Script, revised: Script) -> List<(PageNumber, PageNumber)> {
  numbers = original.book.pages.map(page => page.number)
  cut = Set.of(numbers.filter(number => {
    not lines_on(original, number).is_empty() and lines_on(revised, number).is_empty()
  }))

  numbers
    .chunks_by(number => cut.has(number))
    .filter(stretch => cut.has(stretch[0]))
    .map(stretch => (stretch[0], stretch[stretch.size - 1]))
}

// Each draft cuts a long scene, and the later ones add lines where the one before made its cut.
test "each run of cut pages gets one sheet, and only once, draft after draft" {
  set_time_limit(300s)
  var rng = random.new(each(0..60))
  (first, later) = (typist.draw_habits(edit rng), typist.draw_habits(edit rng))
  var play = List<typist.Block>(), at = 0
  for _ in 0..5 { play.append(typist.invent(edit rng)) }
  first_pages = first.type_pages(play, edit rng)
  var original = parsed(first.join(first_pages)), own_copy = Binder(first.format, first_pages)
  for round, label in revision_labels[..3] {
    if round > 0 {
      for block in typist.invent(edit rng)[1..][..1 + rng.below(6)] { play.insert(at, block) }
    }

    size = 10 + rng.below(20)
    at = rng.below(play.size - size + 1)
    play.remove_range(at, at + size)
    draft = parsed(later.type_out(play, edit rng))
    packet = revise.replacement_pages(original, draft, none).text
    with_marks = marking.marked(original, draft, packet, label)
    binder.expect_only_marks(with_marks, packet, label)
    own_copy.expect_changes_starred(with_marks, label)
    own_copy.file(packet)
    own_copy.proofread(play)

    revised = filing.collated(original, with_marks) else panic("unreadable")
    expect reading(revised) == typist.reading(play)
    expect revised.book.pages.map(page => "{page.number}") == own_copy.numbers()
    expect not doubts.find(revised).any(doubt => doubt.reason.contains("number"))
    expect packet.lines().filter(row => row.contains("OMITTED")).map(row => copy row.trim())
      == cut_stretches(original, revised).map(((start, end)) => {
        if start == end { copy "(PAGE OMITTED)" } else { "(PAGES {start} TO {end} OMITTED)" }
      })

    for page in original.book.pages.filter(page => page.run() is not none) {
      expect pages.join(revised.book.pages).contains(pages.join([page]))
    }

    original = revised
  }
}
