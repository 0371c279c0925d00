import random
import server/scenarios
import ./binder { Binder }
import ./doubts
import ./fixtures { bob_continues, labeled, more, paged, right, starred }
import ./helpers { Lines, parsed, reading, revision_labels, sketched }
import ./main { expect_pages }
import ./revise
import ./typist { Habits }

// The printed pages in the same shorthand as the scripts, with their numbers and stars.
fn revised_shorthand(before: Str, after: Str) -> Text {
  (original, draft) = (sketched(before), sketched(after))
  packet = marked(original, draft, revise.replacement_pages(original, draft, 5).text, "Blue")
  packet.lines()
    .filter(row => not row.is_blank())
    .map(row => {
      words = row.replace(" (V.O.)", "@").replace(" (CONT'D)", "+").replace("(MORE)", ".")
      if row.contains("Revised: Blue") { return "|{row.cut_last(' ').1 else ""}" }
      "{words.trim().cut(' ').0}{if row.ends_with("   *") { "*" } else { "" }}"
    })
    .join(" ")
}

test "overflow from a page that stays is all new, but not a name that goes on with its speech" {
  book = "ANN a b BOB c | ANN d"
  expect revised_shorthand(book, "ANN a b BOB c ANN a ANN d") == "|1A. ANN* a*"
  expect revised_shorthand(book, "ANN a b BOB c x y ANN d") == "|1A. BOB+ x* y*"
}

test "a repeated name is starred if its speech is new" {
  expect revised_shorthand("ANN a BOB b", "ANN a EVE x y z BOB b")
    == "|1. ANN a EVE* x* . |1A. EVE+* y* z* BOB b"
  expect revised_shorthand("ANN a", "ANN a EVE x (low) EVE+ y") == "|1A. EVE* x* (low)* EVE+* y*"
  expect revised_shorthand("ANN a b", "ANN a (low) ANN+ b") == "|1. ANN a (low)* ANN+ b"
}

const broken = "ANN a BOB b . | BOB+ c d"

test "a repeated name is starred if its speech has another name or extension" {
  expect revised_shorthand(broken, "ANN a BOB@ b c d") == "|1. ANN a BOB@* b . |2. BOB@+* c d"
  expect revised_shorthand(broken, "ANN a EVE b x y") == "|1. ANN a EVE* b . |2. EVE+* x* y*"
  expect revised_shorthand(broken, "ANN a BOB b x d") == "|2. BOB+ x* d"
}

test "a repeated name is starred if its own was cut, so that the speech has changed hands" {
  expect revised_shorthand(broken, "ANN a b c d") == "|1. ANN a b* . |2. ANN+* c d"
  expect revised_shorthand(broken, "ANN a x d") == "|1. ANN a* . |2. ANN+* x* d"
}

test "a repeated name isn't starred because an interruption has given its old lines a new cue" {
  expect revised_shorthand("BOB a b . | BOB+ c d", "BOB a ANN x BOB b c y")
    == "|1. BOB a ANN* x* |1A. BOB* b . |2. BOB+ c y*"
}

test "a page that's only printed to lose its (MORE) has no star" {
  expect revised_shorthand("BOB a ANN b . | ANN+ c BOB d", "BOB a ANN b BOB d")
    == "|1. BOB a ANN b |2. BOB* d"
}

test "stars stand clear of the number's row too" {
  expect marked_rows(
    pages.split("{" ".repeat(62)}Page 2 of 90\n\nANN\n    Zoë.\n").pages[0],
    "Blue",
    [false, false, false, true],
  )[3] == "{"    Zoë.".pad_end(77)}*"
}

const oil_bodies: List<Text> = [
  """
    SCENE 1

                ANN
        Is there oil enough?

                BOB
        There is oil.

                ANN
        That is not what I asked.
        My father kept this light.

                BOB
        I know who kept it.

    """,
  """
                ANN
        Then why stand there?

                BOB
        Because I sold the oil,
        all but the one can.

    The flame gutters.

    """,
  """
                ANN
        Who bought it?

                BOB
        The doctor did.

                ANN
        For how much?

                BOB
        For his fee.

    """,
  """
    SCENE 2

                ANN
        No wreckage here.

                BOB
        None on this side.

    They walk on.

    """,
]

test "new and changed lines are starred, and the earlier of two names is the new one"
    with scenarios {
  added = "    Do not ask me.\n\n            ANN\n    I am asking.\n\n            BOB\n"
  draft = oil_bodies[..3].join("\n")
    .replace("    Because", "{added}    Because")
    .replace("one can", "last can")
  expected = """
    Revised: Blue 8 Jan                               2.

                ANN
        Then why stand there?

                BOB                                                        *
        Do not ask me.                                                     *

                ANN                                                        *
        I am asking.                                                       *

                BOB
        Because I sold the oil,
        all but the last can.                                              *

    The flame gutters.

    """
  expect_pages(paged("1 2 3", oil_bodies[..3]), draft, expected, " --mark 'Blue 8 Jan'")
}

test "a cut is starred below, or above at a page's end, and so is an omitted page" with scenarios {
  draft = [oil_bodies[0], oil_bodies[2], oil_bodies[3]].join("\n")
    .replace("    That is not what I asked.\n", "")
    .replace("\nThey walk on.\n", "")
  expected = """
    Revised: 2 of 3                                   1.

    SCENE 1

                ANN
        Is there oil enough?

                BOB
        There is oil.

                ANN
        My father kept this light.                                         *

                BOB
        I know who kept it.
    \u{c}Revised: 2 of 3                                   2.

                (PAGE OMITTED)                                             *
    \u{c}Revised: 2 of 3                                   4.

    SCENE 2

                ANN
        No wreckage here.

                BOB
        None on this side.                                                 *

    """
  expect_pages(paged("1 2 3 4", oil_bodies), draft, expected, " --mark '2 of 3'")
}

const harbor_opening = "            ANN\n    Is there oil enough?\n\n"

const harbor_start =
  "            BOB\n    I walked down to the harbor,\n    and I asked at every door,\n"

const harbor_end = "    and nobody there would lend,\n    so I went up to the doctor,\n    and he named me his price.\n"

test "lines that are only pushed onto overflow aren't starred, and nor are notices" with scenarios {
  (speech, last) = (
    harbor_start + harbor_end,
    "            ANN\n    Who bought it?\n\n            BOB\n    The doctor did.\n",
  )
  original = paged("1 2", [harbor_opening + speech, last], "{right}Page # of 2")
  draft = "{harbor_opening}            ZOË\n    Tell her, Bob.\n\n{speech}\n{last}"
  expected = """
    Revised: Pink                                     Page 1 of 2

                ANN
        Is there oil enough?

                ZOË                                                        *
        Tell her, Bob.                                                     *

                BOB
        I walked down to the harbor,
                (MORE)
    \u{c}Revised: Pink                                     Page 1A of 2

                BOB (CONT'D)
        and I asked at every door,
        and nobody there would lend,
        so I went up to the doctor,
        and he named me his price.

    """
  expect_pages(original, draft, expected, " --mark 'Pink'")
}

test "a new speaker stars each of their names, clear of that page's longest row" with scenarios {
  wind = "The wind worries at the glass, and the flame leans over, and then it stands.\n\n"
  first = wind + harbor_opening + harbor_start
  second = "{harbor_end}\n            ANN\n    Who bought it?\n"
  third = "            BOB\n    The doctor did.\n\n            ANN\n    For how much?\n"
  bodies = [first + more, "{bob_continues}{second}\n\n", "{third}\n\n\n\n"]
  original = paged("1 2 3", bodies, "{" ".repeat(20)}- # -", is_head: false)
  draft = "{first.replace("BOB", "CARL")}{second}\n{third}"
  expected = """
    The wind worries at the glass, and the flame leans over, and then it stands.

                ANN
        Is there oil enough?

                CARL                                                               *
        I walked down to the harbor,
        and I asked at every door,
                (MORE)

                        - 1 -   Revised: Green 12.
    \u{c}            CARL (CONT'D)                                              *
        and nobody there would lend,
        so I went up to the doctor,
        and he named me his price.

                ANN
        Who bought it?



                        - 2 -   Revised: Green 12.

    """
  expect_pages(original, draft, expected, " --mark 'Green 12.'")
}

test "a new page has neither the old page's marks nor the draft's" with scenarios {
  var original = paged("1 2 3", oil_bodies[..3])
  var draft = oil_bodies[..3].join("\n").replace("gutters", "goes out")
  for number in ["1.", "2."] {
    original = original.replace(right + number, labeled("Blue 8 Jan", number))
  }

  for row in ["    There is oil.", "    all but the one can."] {
    original = original.replace(row, starred(row))
  }

  for row in ["    Then why stand there?", "    The doctor did."] {
    draft = draft.replace(row, starred(row, 66))
  }

  expected = """
    Revised: Pink 15 Jan                              2.

                ANN
        Then why stand there?

                BOB
        Because I sold the oil,
        all but the one can.

    The flame goes out.                                                    *

    """
  expect_pages(original, draft, expected, " --mark 'Pink 15 Jan'")
}

fn scatter_stars(text: Str, edit rng: random.Rng) -> Text {
  var rows: List<Text> = text.split('\n').map(row => copy row)
  for edit row in rows {
    if rng.chance(0.4) { row = "{row.pad_end(57 + rng.below(20))}   *" }
  }

  rows.join("\n")
}

test "stars in a script or a draft change no page" (first: Habits, later: Habits, seed: u32) {
  var rng = random.new(seed)
  var play = typist.invent(edit rng)
  original = first.type_out(play, edit rng)
  typist.rewrite(edit play, edit rng)
  draft = later.type_out(play, edit rng)
  with_stars = parsed(scatter_stars(original, edit rng))
  expect revise.replacement_pages(with_stars, parsed(scatter_stars(draft, edit rng)), none)
    == revise.replacement_pages(parsed(original), parsed(draft), none)
}

test "a page is moved if a star in its text would come to stand in the margin" {
  line = "{"See the note.".pad_end(48)}*"
  original = parsed("{" ".repeat(24)}ANN\n{" ".repeat(14)}One.\n")
  packet = revise.replacement_pages(original, parsed("          ANN\n{line}\n"), none).text
  expect packet.ends_with("\n{" ".repeat(10)}{line}\n")
}

// One copy of the script gets the marked pages, and another the plain ones.
test "no change goes unmarked, and marks change nothing else, draft after draft" (
  first: Habits,
  later: Habits,
  lines: Lines?,
  seed: u32,
) {
  var rng = random.new(seed)
  var play = typist.invent(edit rng)
  first_pages = first.type_pages(play, edit rng)
  var plain = parsed(first.join(first_pages)), original = parsed(first.join(first_pages))
  var copy_of_plain = Binder(first.format, first_pages), latest = Map<PageNumber, Text>()
  for label in revision_labels {
    typist.rewrite(edit play, edit rng)
    draft = parsed(later.type_out(play, edit rng))
    packet = revise.replacement_pages(plain, draft, lines).text
    with_marks =
      marked(original, draft, revise.replacement_pages(original, draft, lines).text, label)
    binder.expect_only_marks(with_marks, packet, label)
    copy_of_plain.expect_changes_starred(with_marks, label)
    copy_of_plain.file(packet)

    printed = pages.split_replacements(packet, plain.book)
    for page in printed { latest[page.number] = label }
    listed = printed.map(page => page.run().map(run => "{run}") else "{page.number}")
    expect labels.checklist(pages.split(with_marks).pages)
      == if printed.is_empty() { "" } else { "{label}: {listed.join(", ")}\n" }

    plain = filing.collated(plain, packet) else panic("unreadable")
    original = filing.collated(original, with_marks) else panic("unreadable")
    expect reading(original) == typist.reading(play)
    expect original.book.pages.map(page => "{page.number}") == copy_of_plain.numbers()
    expect doubts.find(original) == doubts.find(plain)
    expect original.book.pages.all(page => page.unlabeled_row()?.label == latest.get(page.number))
  }
}

test "a line that reads like a labeled number stays text on a marked page" {
  original = parsed("ANN\n     So.\n")
  draft = parsed("(low)\n3.   Revised: 2.\n\n2.\n     3.   THE LIGHT\n")
  packet = marked(original, draft, revise.replacement_pages(original, draft, none).text, "2.")
  expect labels.checklist(pages.split(packet).pages) == "2.: 1\n"
}
