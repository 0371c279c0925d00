# promptbook

Reads plain-text scripts in which only indentation separates names, speeches and stage directions.
It learns the levels from the script, follows the margin as it drifts from page to page, and rejoins
speeches across `(MORE)` and `(CONT'D)`. Given a later draft, it prints only the replacement pages,
with lettered overflow pages, so the cast's page numbers still hold.

Build it with `stet build`, which writes `tmp/main`. Then:

    tmp/main read samples/old.txt           # scenes, speakers, directions and dialogue
    tmp/main read samples/old.txt --json    # the same, as JSON
    tmp/main explain samples/old.txt        # the levels, each page's margin, each line's role

    tmp/main revise samples/old.txt samples/new.txt > tmp/pages.txt
    tmp/main insert samples/old.txt tmp/pages.txt > tmp/revised.txt

The sample draft adds an exchange that doesn't fit on page 2, so `tmp/pages.txt` is one page:

                                                           2A.

                               MARTA
                     Then why are you standing there?

                               TOMAS
                     Because I sold the oil. All but
                     the one can, and that is in the
                     lamp. It paid for the doctor.

           The flame goes out.

For the next draft, revise `tmp/revised.txt`. The draft's own pages and margins don't matter, as its
lines are set in the old script's levels. The last file may be `-`, for standard input. No file is
ever changed.

No printed page is longer than the limit, which is the length of the old script's fullest page and
at least 5, or else `--lines N`. A page's length is its rows as typed, from the first with text to
the last, with its blank rows and notices but not its number or a running title. A number at the
foot stands below as many rows as the limit, and one blank row, so there `--lines` can't be over a
million.

Where an old page began or ended in the middle of a speech with no notice, its replacement gets
`NAME (CONT'D)` or `(MORE)` there. If its lines only fit on one page without those added notices,
it has neither. Changing one word within a line prints just that page, unless `--lines` is too short
for it, or the script would then be misread. A new name, or an extension such as `(V.O.)`, changes only
the pages that show that name over the speech.

Scripts are UTF-8. Pages end at form feeds or, if there are none, at page numbers such as `12.`,
`- 12 -`, `Page 12 of 90` or `II-3-45`, at the head or the foot. If only some pages have a form
feed, a number between two still parts pages, if it has the other numbers' form and column and is
the next one missing from their run.

With no form feeds, a page that shows no number is read as part of the one before, or the one after
if numbers are at the foot. So a warning names each number that's skipped outside a sheet's run, and
page 1 if numbers at the foot start at 2. If the page that would hold it is longer than all the
others, `revise` and `insert` refuse the script until that number is typed in. A draft is never
refused for this. If that page is no longer, heed the warning, since the two would be replaced as
one. Nothing shows that a page lacks its number if it comes after the last one that's shown, or
before the first in any other case, and a script with any form feeds between its pages isn't
checked.

A running title may stand far to the left of the number. In a script with form feeds, it may also
stand at least three spaces to its right, or on one row between the number and the page's edge. It
isn't part of the play, and new pages don't repeat it.

In a script with form feeds, a row at the other edge from the number is a running title too, if the
same words stand there, set off by a blank row, on at least three pages and on over half of those
with text. A notice, a heading or the name of someone who speaks elsewhere never is, so a footer
that says HAMLET is read as part of that play. So is one in a draft of two pages, or one that
changes with each act and so is on too few. One warning names the title, since a refrain could be
taken for one. New pages repeat it, outside their length, so it stays a title however many of them
are replaced or cut. A hand-made page should have it too.

`read` takes such a row for text if the script has no form feeds, or shows no numbers. `insert`
gives it both, so `revise` takes the row for a title even then, in the script and in its draft.

If a page number stands in the dialogue's column, it could be a spoken line, so the first such gets
a warning. So does a title on its own row there that reads like a spoken line, a title that's on
only one page, and a number that's in no sequence. Numbers in other forms, such as `2/90` or one
below two rows of titles, are read as text, and the pages are counted instead. A run of those gets a
warning too. Heed it, since `revise` would print its own count and not the cast's numbers.

A page with hardly any names, which has also drifted by half a level or more, can be read two ways.
The command takes the likelier. It warns on standard error when the call is close, but it can't
notice every such page, so look at `explain` for a script that drifts a lot.

Where names stand directly over their speeches, a block of lines in their column with a blank row
under it is a direction, and the speech goes on after it. One line alone, or with only an aside
under it, is still a name if it's in capitals or speaks elsewhere. So a direction such as `THUNDER`
does take the speech, with no warning. So may one that has no blank row under it, or any in a script
whose names have one too. Put those in brackets. At the foot of a page the blank row can't be seen,
so there the words decide. A speaker's name directly over such a direction is part of it, with a
warning unless the next line starts with a small letter.

A line within a direction's brackets is never a heading or a name, if they open and close in one
block of lines in one column. A page break doesn't end the block, but a blank row does. Without
brackets, a direction that wraps onto `Scene 1.` starts a scene, with no warning.

A draft can get an unchanged page of that sort misread, as by cutting the page before it. A stray
`(MORE)` can also come to join two speeches. If nothing else helps, `revise` prints the unchanged
page again, and says "page 3 is printed again" and why on standard error. If even that doesn't help,
it prints no pages, and names the page that would be misread.

It exits with 1 if it refuses an input, 2 for a wrong command line or an unreadable file, and 3 if
output was lost.

## Pages that have lost their form feeds

`insert` takes revisions that were joined by `cat`, or that lost their form feeds in the mail, just
as it would with them. It parts them at each row that has the form and the column of one of the
script's numbers, with a blank row between it and its page's text. A hand-made page whose number
stands any other way still needs its form feed.

Such a row could be a line of the play if the script has those words as text, if it stands where
speeches do, or if it's a plain number that stands as a direction might. Then it only parts pages if
it has a label, or if the two together are longer than the script's fullest. Otherwise `insert` says
that it can't tell, and exits with 1. `revise` moves a page to the right if one of its lines would
raise that doubt.

`revisions` also lists pages that have lost their form feeds, if all of them are marked.

## Cut pages

A page whose text is all cut is replaced by one that says `(PAGE OMITTED)`. Two or more in a row get
one sheet, which has the first one's number:

                                                           2.

                               (PAGES 2 TO 4 OMITTED)

`insert` takes those pages out, with any lettered ones between, and puts the sheet in their place.
It refuses if the script hasn't got the first or the last of them. The notice isn't text, and the
gap in the numbers after it gets no warning.

A later draft leaves the sheet as it is. Lines that are added there go on the pages around it, and a
page that's cut next to it gets a notice of its own.

## Labels and stars

    tmp/main revise samples/old.txt samples/new.txt --mark 'Blue 8 Jan' > tmp/pages.txt
    tmp/main revisions tmp/pages.txt        # prints "Blue 8 Jan: 2A"

With `--mark`, each printed page has `Revised: Blue 8 Jan` on its number's row. That's at the left
edge if it leaves three spaces before the number, and otherwise three spaces after it. A label has 1
to 30 printable characters, with no star, no space at either end and no two spaces together.

Each replaced page's lines are compared with those of its replacement and overflow, by kind and
words. Stars stand in column 72, or three spaces after the page's longest row if that's further, on:

- Each new or changed line, counting as few as possible, and the earlier ones if there's a choice. A
  line that's only pushed onto overflow isn't changed. Overflow from a page that stays is all new.
- The line after a cut that has no lines in its place, or the one before if the cut ended the page.
- A new name or extension such as `(V.O.)`, but not the speech under it.
- `(PAGE OMITTED)` or `(PAGES 2 TO 4 OMITTED)`, and a repeated name such as `ANN (CONT'D)` if its
  speech is new or now has another name or extension. Other notices and blank rows never have one.

Marks aren't text, in a script or a draft. That goes for a label beside a page's number, and a star
that ends a row in column 60 or beyond, after three or more spaces. So marks alone change no page,
and new pages never copy them. `insert` keeps each page's marks as they were written.

`revisions` prints each label with the pages that have it, so that an actor can check a binder. It
takes a script, or pages that `revise` printed. A run's sheet is listed as in `Pink: 2 to 4, 7`. If
there's no label, it says "no page is marked" on standard error, and exits with 0.

## What it can't read

- Speeches side by side, and two names stacked over one speech, aren't read. Their words go to one
  speaker or become a direction. There's a warning if both speak elsewhere.
- With no form feeds, a running title on its own row is text, except as above. So is one to the
  right of the number, with that number.
- Wherever a page's number is read as text, so is a label beside it, and `revisions` leaves it out.
- With no form feeds, a number at the foot of a page can be taken for the next page's, or the
  reverse, so that every page is off by one. Numbers at the foot are mistaken if they start above 1
  and there's text after the last. Numbers at the head are mistaken if there's front matter and the
  last page is blank. Neither gets a warning. With text both above a 1 and after the last number,
  it goes by whether anyone has spoken above the 1, and warns if that's in doubt. A form feed after
  each page settles it.

## How sure it is

**Proved**, of any run that finishes

These rules are about the pages that the program finds. Finding where a page ends, and its number,
is only tested, in a script, a draft or a file of replacements. REVIEWS.md has cases that go wrong.

*Reading*
- Once a page's margin has been found, a line in the dialogue's column never becomes a speaker,
  whatever it says. If it's directly under a name or a spoken line, it's spoken, unless it's a
  continuation notice. In the midst of a speech's lines, even a lone `(more)` is spoken.
- A line that's found to be within brackets never becomes a heading or a speaker. Finding those
  lines is only tested.
- A row's text is all that's on it, but for at most one star at its end, after three spaces. That
  such a star is left out from column 60 on, and only then, is only tested.
- Every row of the file that has text is classified, once and in order, except for at most three
  rows to a page. One reads as that page's number, with any title or label on its row. Another is
  the next row of text above or below it, taken for a running title. The third has the words of the
  script's one title for the other edge. Whether they really are a number, a label and titles, and
  that the third is at that edge, is only tested.
- After that, only names and rows that read as notices can be left out. Every spoken line keeps its
  order, and has the name that stood last above it. That a name is recognized as one is only tested.

*Revising*
- Each line of the draft is given to exactly one old page, in order. Those lines are that page's
  share. All of them are planned for its replacement or its overflow, or else are on the old page
  already, if it stays. Who speaks them, and writing them out, are checked on every run.
- An overflow page's number differs from the old page's only in its letters. The numbers go up, and
  stop short of the next page's in the same act or scene.
- No replacement is planned for a page whose share is just the lines that it has, unless a name that
  it repeats has changed, its `(MORE)` is no longer true, or `revise` says that it's printed again.
  Finding each page's share, and the names that it repeats, is only tested.
- A draft that only changes names, and rewords at most one other line, moves no page break.
- A share that's found to fit on its page costs no lettered page. Finding that it fits is only
  tested.
- A run of cut pages takes in only pages that had lines and now have none, and that follow one
  another in the script. It goes on for as long as such pages do. Writing its notice is only tested.
- No page of the text that `revise` makes, before any marks, has more rows than the limit and two,
  which are its number and a blank row, or two more where the script has a title at the other edge.
  Without `--lines`, the limit is the length of the old
  script's fullest page, or 5 if that's more.

*Marking*
- When an old page's lines are compared with the new ones, each that gets no star has the kind and
  words of an old one, and those are in the same order. Finding the lines to compare, and the row
  for each star, is only tested.
- Marking a page adds no row and loses none. But for the number's row, each stays as it is or gains
  only spaces and a star. Placing the label, and writing the rows out, are only tested.

*Inserting*
- The result has every replacement, and otherwise only old pages. Each old page is there as it was,
  unless it's replaced or a new sheet stands for it. Those that a sheet stands for are gone.
- The old numbers that stay keep their order. No two pages have the same number, and the numbers in
  each act or scene go up. A page such as 12A is put directly after 12 or another of its lettered
  pages, though a run may then take that one out.
- Only a sheet's own number counts for that. So it isn't proved that the rest of its run's numbers
  are kept, or stay out of use, and a hand-made page can break both.
- A sheet is refused unless the script has its run's first page, and its last from there on.
- Once both files have been parted into pages, with their numbers in order and no page found joined
  to another, pages that all have a place are never refused, if none is a run's sheet. That a good
  sheet is accepted is only tested.

Recognizing a sheet by its notice, and writing the result out, are only tested. `insert` doesn't
read its result again.

**Checked on every run.** Before `revise` prints anything, it inserts its pages and reads the result
again, with its own reader. Unless that reads exactly as the draft does, with each page under the
number that it was given and each old number on a page or in a sheet's run, it prints no pages and
says so. It reads the script once more without each page that's printed again, and only keeps that
page if the script is then misread. It also checks that each planned page fits as it's written, that
no row holds a line feed or a form feed, and that the old pages' breaks span the old script. The
proofs of the length and of the shares rely on those. With `--mark`, it inserts the marked pages
too, and prints them only if the result reads exactly as the draft does, under the same numbers.
These checks can't tell if the draft, or the old script's page numbers, were misread to begin with.

**Only tested**
- Finding page numbers, levels and margins, recognizing notices, headings and the name in a cue, the
  rest of classifying, the warnings, and printing scenes. Tests read made-up plays in six formats,
  with drift, and 2,000 fixed ones must all be read rightly. Others have odd names, stray numbers,
  unusual page numbers or lines that read like headings, and must be read rightly or get a warning.
- That a direction in the names' column takes no speech, and that one in brackets starts no scene.
  100 plays with many of each are read, and then revised twice on short pages.
- That replacements have the cast's numbers. 150 plays, with five forms of number and each way of
  placing titles and form feeds, have their pages replaced one draft after another.
- Parting pages that have lost their form feeds. 200 plays, with numbers in four forms and columns
  and lines that read like them, each have two revisions joined in either order.
- Finding a title at the other edge. 60 plays go through four marked drafts with one and without,
  and must get the same pages but for its row.
- Finding skipped numbers. 60 plays with no form feeds each lack one or two, which must be named.
- That `revise` accepts a good draft. No drawn play may be refused, nor 180 fixed drafts with pages
  of 5 to 9 rows, nor 200 for scripts with stray notices and pages that have no names.
- That the printed pages have the play's own lines, in the script's columns and with true notices. A
  plain proofreader, which shares no code with the program, files them and checks that.
- Finding each old page's lines and its share, and gathering the pages' plans, so that a surviving
  line stays on its old page or a lettered one after it, and no unchanged page is printed.
- That pages don't grow over several drafts, and that changing one word or name prints just its
  pages. Those tests pass over a hand-typed play that's misread, as about 1 in 900 is, but 150 fixed
  corrections and 60 new names may not be passed over.
- That the numbers go on after a run with no warning, and that later drafts leave its sheet alone.
  60 plays each have three long cuts, with lines added where the last one was made. Their notices
  must be just those of the pages that lost all of their lines.
- That as few lines as possible count as new, and that cuts and repeated names get their stars. On
  2,000 short pages, the lines counted as new are compared with every other choice. Drawn plays go
  through four marked drafts, and the proofreader checks that no change goes unmarked and that marks
  change nothing else. Those also test `revisions`.
- The command line, and a script of 2,000 pages, which takes about a second to revise. Each page
  that has to be printed again adds a few seconds at that size. A script that long with no page
  breaks takes up to 20 seconds to mark, if nearly all of it has changed.
