# promptbook

Reads plain-text scripts in which only indentation separates names, speeches and stage directions.
It learns the levels from the script, follows the margin as it drifts from page to page, and rejoins
speeches across `(MORE)` and `(CONT'D)`. Given a later draft, it prints only the replacement pages,
with lettered overflow pages, so the cast's page numbers still hold.

Build it with `stet build`, which writes `tmp/main`. Then:

    tmp/main read samples/old.txt           # scenes, speakers, directions and dialogue
    tmp/main read samples/old.txt --json    # the same, as JSON
    tmp/main explain samples/old.txt        # the levels, each page's margin, each line's role

    tmp/main revise samples/old.txt samples/new.txt > tmp/pages.txt
    tmp/main insert samples/old.txt tmp/pages.txt > tmp/revised.txt

The sample draft adds an exchange that doesn't fit on page 2, so `tmp/pages.txt` is one page:

                                                           2A.

                               MARTA
                     Then why are you standing there?

                               TOMAS
                     Because I sold the oil. All but
                     the one can, and that is in the
                     lamp. It paid for the doctor.

           The flame goes out.

For the next draft, revise `tmp/revised.txt`. The draft's own pages and margins don't matter, as its
lines are set in the old script's levels. The last file may be `-`, for standard input. No file is
ever changed.

No printed page is longer than the limit, which is the length of the old script's fullest page and
at least 5, or else `--lines N`. A page's length is its rows as typed, from the first with text to
the last, with its blank rows and notices but not its number. A number at the foot stands below as
many rows as the limit, and one blank row.

Where an old page began or ended in the middle of a speech with no notice, its replacement gets
`NAME (CONT'D)` or `(MORE)` there. If its lines only fit on one page without those added notices,
it has neither. Changing one word within a line prints just that page, unless `--lines` is too short
for it, or the script would then be misread.

Scripts are UTF-8. Pages end at form feeds or, if there are none, at page numbers such as `12.`,
`- 12 -`, `Page 12` or `II-3-45`, at the head or the foot.

A page with hardly any names, which has also drifted by half a level or more, can be read two ways.
The command takes the likelier. It warns on standard error when the call is close, but it can't
notice every such page, so look at `explain` for a script that drifts a lot.

It exits with 1 if it refuses an input, 2 for a wrong command line or an unreadable file, and 3 if
output was lost.

## How sure it is

**Proved**
- Once a page's margin has been found, a line in the dialogue's column never becomes a speaker,
  whatever it says. If it's directly under a name or a spoken line, it's spoken, unless it's a
  continuation notice.
- Once lines have been classified, rejoining keeps every spoken line, once and in order, with the
  name that stood last above it.
- Inserting pages loses no page number, and changes no page whose number isn't among them.
- An overflow page's number differs only in its letters from the page before, and falls strictly
  between that page's and the next's.

**Checked on every run.** Before `revise` prints anything, it inserts its pages and reads the result
again. Unless that reads exactly as the draft does, and has every old page number, it prints no
pages and says so. Each page's rows are also counted against the limit before it's written.

**Only tested**
- Finding pages, levels and margins, recognizing notices, headings and the name in a cue, the rest
  of classifying, and printing scenes. Tests read made-up plays in five formats, with drift.
- That `revise` finds pages which pass its check, prints no unchanged page, keeps pages in order,
  and leaves each surviving line on its old page or a lettered one after it.
- That the limit is the old script's fullest page, over several drafts, where notices and numbers
  stand, and that changing one word prints just its page.
- A script of 2,000 pages, which takes about a second to revise.
