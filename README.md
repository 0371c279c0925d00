# promptbook

Once a play is in rehearsal, everyone in the company knows it by its page numbers. When the writer
sends a new draft, promptbook prints only the pages that have to be replaced. What no longer fits on
page 12 goes on a new page 12A, so page 13 is still page 13.

It reads plain-text scripts in which only indentation separates names, speeches and stage
directions. It learns the levels from the script itself, follows the margin as it drifts from page
to page, and rejoins speeches across `(MORE)` and `(CONT'D)`.

## Revise a script

Run these commands in this folder. The first builds the program as `tmp/main`, and the second
compares the sample script with a later draft of it.

    stet build
    tmp/main revise samples/old.txt samples/new.txt > tmp/pages.txt
    cat tmp/pages.txt

The draft adds an exchange that doesn't fit on page 2, so there's one page to hand out:

                                                           2A.

                               MARTA
                     Then why are you standing there?

                               TOMAS
                     Because I sold the oil. All but
                     the one can, and that is in the
                     lamp. It paid for the doctor.

           The flame goes out.

Now put that page into your own copy of the script, as the cast will put it into theirs:

    tmp/main insert samples/old.txt tmp/pages.txt > tmp/revised.txt

When the next draft comes, revise `tmp/revised.txt`. A draft needn't have the same pages or margins,
since its lines are set in the old script's levels.

With a script that's new to you, first check how it's read. Heed any warnings, and look them up
under [Limits](#limits-and-what-to-do-about-them).

    tmp/main read samples/old.txt
    tmp/main explain samples/old.txt

## Commands

| Command | What it prints |
|-|-|
| `revise SCRIPT DRAFT` | It prints the replacement pages. `--lines N` sets their length, and `--mark LABEL` labels them and stars what has changed. |
| `insert SCRIPT PAGES` | It prints the whole script with those pages put in. |
| `read SCRIPT` | It prints the scenes, speakers, directions and dialogue, as text or with `--json`. |
| `explain SCRIPT` | It prints the levels, each page's margin and each line's role. |
| `revisions FILE` | It prints each revision's label, with the pages that have it. |

Files are UTF-8, and none is ever changed. The last one may be `-`, for standard input. Warnings go
to standard error. The program exits with 1 if it refuses an input, with 2 for a wrong command line
or an unreadable file, and with 3 if output was lost.

## What `revise` prints

Changing one word within a line prints just that page, unless `--lines` is too short for it, or the
script would then be misread. A new name, or an extension such as `(V.O.)`, changes only the pages
that show that name over the speech.

No printed page is longer than the old script's fullest page (or 5 rows, if that's more), or than
`--lines N` if you give that. A page's length is its rows as typed, from the first with text to the
last, with its blank rows and notices but not its number or a running title. A number at the foot
stands below the greatest length that's allowed, and one blank row.

Where an old page began or ended in the middle of a speech with no notice, its replacement gets
`NAME (CONT'D)` or `(MORE)` there. If its lines only fit on one page without those added notices,
it has neither.

A draft can get an unchanged page misread, as by cutting the page that showed where its margin was.
A stray `(MORE)` can also come to join two speeches. If nothing else helps, `revise` prints the
unchanged page again, and says "page 3 is printed again" and why.

### Cut pages

A page whose text is all cut is replaced by one that says `(PAGE OMITTED)`. Two or more cut pages in
a row are called a run. They get one sheet, which has the first one's number:

                                                           2.

                               (PAGES 2 TO 4 OMITTED)

`insert` takes those pages out, with any lettered ones between, and puts the sheet in their place.
It refuses if the script hasn't got the first or the last of them. The notice isn't text, and the
gap in the numbers after it gets no warning.

A later draft leaves the sheet as it is. Lines that are added there go on the pages around it, and a
page that's cut next to it gets a notice of its own.

### Labels and stars

These commands print the same page with a revision's marks, and then list it under its label:

    tmp/main revise samples/old.txt samples/new.txt --mark 'Blue 8 Jan' > tmp/pages.txt
    tmp/main revisions tmp/pages.txt

With `--mark`, each printed page has `Revised: Blue 8 Jan` on its number's row. That's at the left
edge if it leaves three spaces before the number, and otherwise three spaces after it. A label has 1
to 30 printable characters, with no star, no space at either end and no two spaces together.

Each replaced page's lines are compared with those of its replacement and overflow, by kind and
words. Stars stand in column 72, or three spaces after the page's longest row if that's further.

- Each new or changed line gets a star. As few as possible are counted, and the earlier ones if
  there's a choice. A line that's only pushed onto overflow isn't changed, but overflow from a page
  that stays is all new.
- A cut with no lines in its place stars the line after it, or the one before if it ended the page.
- A new name or extension gets a star, but the speech under it doesn't.
- `(PAGE OMITTED)` and `(PAGES 2 TO 4 OMITTED)` get one. So does a repeated name such as
  `ANN (CONT'D)`, if its speech is new or now has another name or extension. Other notices and blank
  rows never do.

Marks aren't text, in a script or a draft. That goes for a label beside a page's number, and a star
that ends a row in column 60 or beyond, after three or more spaces. So marks alone change no page,
and new pages never copy them. `insert` keeps each page's marks as they were written.

`revisions` lets an actor check a binder. In the example, it prints `Blue 8 Jan: 2A`. It takes a
script, or pages that `revise` printed. A run's sheet is listed as in `Pink: 2 to 4, 7`. If there's
no label, it says "no page is marked" on standard error, and exits with 0.

## How a script is read

### Pages and their numbers

Pages end at form feeds, the character that many programs write for a page break. If there are none,
pages end at their numbers, such as `12.`, `12A.`, `- 12 -`, `Page 12 of 90` or `II-3-45`, at the
head or the foot. If only some pages have a form feed, a number between two still parts pages, if it
has the other numbers' form and column and is the next one missing from their sequence.

### Running titles

A running title isn't part of the play. It may stand far to the left of the number. In a script with
form feeds, it may also stand at least three spaces to its right, or on one row between the number
and the page's edge. New pages don't repeat such a title.

In a script with form feeds, a row at the other edge from the number is a running title too, if the
same words stand there, set off by a blank row, on at least three pages and on over half of those
with text. A notice, a heading or the name of someone who speaks elsewhere never is. One warning
names the title, since a refrain could be taken for one. New pages repeat it, outside their length,
so it stays a title however many of them are replaced or cut. A hand-made page should have it too.

### Names and directions

Where names stand directly over their speeches, a block of lines in their column with a blank row
under it is a direction, and the speech goes on after it. One line alone, or with only an aside
under it, is still a name if it's in capitals or speaks elsewhere. At the foot of a page the blank
row can't be seen, so there the words decide.

A line within a direction's brackets is never a heading or a name, if they open and close in one
block of lines in one column. A page break doesn't end the block, but a blank row does.

### Replacement pages that have lost their form feeds

`insert` takes revisions that were joined by `cat`, or that lost their form feeds in the mail, just
as it would with them. It parts them at each row that has the form and the column of one of the
script's numbers, with a blank row between it and its page's text. `revisions` lists such pages too,
if all of them are marked.

Such a row could be a line of the play if the script has those words as text, if it stands where
speeches do, or if it's a plain number that stands as a direction might. Then it only parts pages if
it has a label, or if the two together are longer than the script's fullest. `revise` moves a page
to the right if one of its lines would raise that doubt.

## Limits, and what to do about them

You avoid most of these if each page has its number in the right margin and one form feed after it,
and each direction in the names' column is in brackets.

### Page numbers

- **With no form feeds, a page that shows no number is joined to its neighbor.** That's the page
  before, or the one after if numbers are at the foot. A warning names each number that's skipped
  outside a sheet's run, and page 1 if numbers at the foot start at 2. If the page that would hold
  it is longer than all the others, `revise` and `insert` refuse the script, though never a draft.
  Otherwise the two would be replaced as one. Either way, type the number in.
- **Some missing numbers get no warning.** Nothing shows that a page lacks its number if it comes
  after the last one that's shown, or before the first (but for that page 1). A script with any form
  feeds between its pages isn't checked. Put a form feed after each page.
- **With only some form feeds and short pages, a page's number can be missed,** with no warning.
  That page is then joined to its neighbor. Put a form feed after each page.
- **With no form feeds, every page can be off by one,** with no warning. Numbers at the foot are
  taken for the next page's if they start above 1 and there's text after the last, such as THE END.
  A change on page 13 is then printed as page 12. Numbers at the head are mistaken if there's front
  matter and the last page is blank. With text both above a 1 and after the last number, the program
  goes by whether anyone has spoken above the 1, and warns if that's in doubt. Put a form feed after
  each page.
- **With no form feeds, a title page is part of an unnumbered page 1.** That may then be the fullest
  page, so new pages can grow far too long. Put a form feed after the title page, or give `--lines`.
- **Numbers in other forms are read as text,** and the pages are counted instead. That goes for
  `2/90`, and for a number below two rows of titles. A series of them gets a warning. `revise` would
  print its own count and not the cast's numbers, and `revisions` leaves out any label beside them.
  Retype them in one of the forms above.
- **Lettered pages that are typed as `3a.`, `3-A.` or `A3.` aren't read,** and get no warning. With
  form feeds, such a page is printed under a counted number, with the typed one below it as a
  direction. With none, it's joined to its neighbor. Retype them as `3A.`
- **A draft's page numbers can be printed as text,** with no warning, if a cut leaves no two of them
  in sequence and they stand at the left edge or in the names' column. Delete the draft's numbers,
  or move them to the right margin.
- **A scene's number with a full stop can be taken for a page's,** if it's repeated in the right
  margin of a heading such as `1.   INT. ROOM - DAY`. The heading is then left out as a running
  title, with a warning, and `revise` may refuse the script for a repeated page. Take the full stops
  off the scenes' numbers.
- **A page number in the dialogue's column could be a spoken line,** so the first one gets a
  warning. So does a title on its own row there that reads like a spoken line, a title that's on
  only one page, and a number that's in no sequence. Check each row that a warning names. If a
  number there is spoken, type it directly under the line before it.

### Running titles

- **With no form feeds, a title on its own row is text.** So is one to the right of the number,
  along with that number. Put a form feed after each page.
- **`read` and `revise` can differ about a title at the other edge.** `read` takes it for text if
  the script has no form feeds, or shows no numbers. `insert` gives it both, so `revise` takes the
  row for a title even then, in the script and in its draft. Add the form feeds and the numbers
  yourself to have them agree.
- **Some titles at the other edge are read as part of the play.** That happens to a speaker's name,
  such as HAMLET, and to words that stand as a name does within a direction's brackets. It also
  happens to a title that's on too few pages, as in a draft of two pages, or if it changes with each
  act. Delete those rows, or give every page the same title, in words that the play doesn't have.

### Names, speeches and directions

- **A page with hardly any names can be read two ways,** if it has also drifted by half a level or
  more. The program takes the likelier, and warns when the call is close, but it can't notice every
  such page. Look at `explain` for a script that drifts a lot, and move such a page into line with
  the one before.
- **A direction in the names' column can take the rest of a speech,** with no warning. One line in
  capitals, such as `THUNDER`, does. So may one that has no blank row under it, or any in a script
  whose names have one too. Put those directions in brackets.
- **A name directly over a direction in the names' column is part of it,** if a blank row follows.
  There's a warning unless the direction starts with a small letter. Put the direction in brackets.
- **A direction that wraps onto `Scene 1.` starts a scene,** with no warning. Put it in brackets.
- **A spoken paragraph can be taken for a heading,** if it starts like "Act One. That's the
  trouble." and speeches start at the page's edge. The rest of the speech is then a direction.
  There's a warning, unless the script opens with a heading in that column. Take out the blank row
  above the paragraph.
- **A line that's indented further than the dialogue is a direction,** with no warning, even if it's
  a lyric or a verse's turned line. Move it into the dialogue's column.
- **A name in brackets, such as `[GHOST]`, is a direction,** so its speech goes to the speaker
  before, with no warning. Take the brackets off.
- **Speeches side by side, and two names stacked over one speech, aren't read.** Their words go to
  one speaker or become a direction, and there's only a warning if both speak elsewhere. Type one
  speech after the other, or use one name, such as `ANN AND BOB`.
- **A spoken `(more)` is left out as a notice,** unless it has spoken lines directly above and below
  it. There's no warning if it's the script's last line. Write it as `(more!)`, or with no brackets.

### Revising

- **A draft is refused if one of its pages would be misread however it's set.** `revise` then prints
  no pages, and names that one. Check with `explain` how the script and the draft are read there,
  and see the next two limits.
- **A name with a number far to its right can get a draft refused,** if its speech overflows onto a
  lettered page. Take the number off that name in the draft.
- **A short direction such as `Enter BORIS` or `Pause` can get a draft refused,** if it's in the
  names' column and in the midst of a speech, and falls alone on a lettered page. Put it in
  brackets.
- **A blank page parts a run of cut pages.** So with two form feeds after each page, each cut page
  gets its own `(PAGE OMITTED)`. Keep to one form feed after each page.
- **A refrain can part a run too,** if it's both within the cut and just after it, since the cut
  copy may be the one that's kept. The text is right, but it costs a page or two more. Hand those
  out as they are, or make the run's sheet by hand.
- **With numbers at the foot, `--lines` can't be over a million,** since each page is padded to that
  length. Give a smaller number.

### Inserting

- **`insert` can't always tell where pages part,** if they've lost their form feeds and a number
  could be a line of the play. It says so, and exits with 1. Put a form feed between each two pages.
  A hand-made page always needs one, unless its number stands just as the script's do.
- **A hand-made sheet with anything beside its notice replaces only its own page,** even if that's
  just `(CONTINUED)`. The other cut pages stay, with no warning. Give a sheet only its number, its
  notice and any running title.
- **A hand-made page 2 replaces a sheet for 2 to 4,** and then nothing stands for 3 and 4. It goes
  in with a warning, as a page 2A would. Number the page 1A instead, as `revise` does.
- **`insert` takes an empty file of pages,** and prints the old script. So `revise … | insert … -`
  exits with 0 even if `revise` has refused. Run the two commands apart, and check the first.
- **`insert` takes a page 2C with no 2A or 2B,** and doesn't warn that a revision may have been
  missed. Insert revisions in order, and check their labels with `revisions`.

## What is proved, and what is only tested

A rule that's proved holds for every input, in any run that finishes. One that's tested has only
been tried on many inputs. These commands check both kinds:

    stet prove --thorough
    stet test --thorough --scripts

### Proved

These rules are about the pages that the program finds. Finding where a page ends, and its number,
is only tested, in a script, a draft or a file of replacements. The limits above say where that goes
wrong.

**Reading**
- Once a page's margin has been found, a line in the dialogue's column never becomes a speaker,
  whatever it says. If it's directly under a name or a spoken line, it's spoken, unless it's a
  continuation notice. In the midst of a speech's lines, even a lone `(more)` is spoken.
- A line that's found to be within brackets never becomes a heading or a speaker. Finding those
  lines is only tested.
- A row's text is all that's on it, but for at most one star at its end, after three spaces. That
  such a star is left out from column 60 on, and only then, is only tested.
- Every row of the file that has text is classified, once and in order, except for at most three
  rows to a page. One reads as that page's number, with any title or label on its row. Another is
  the next row of text above or below it, taken for a running title. The third has the words of the
  script's one title for the other edge. Whether they really are a number, a label and titles, and
  that the third is at that edge, is only tested.
- After that, only names and rows that read as notices can be left out. Every spoken line keeps its
  order, and has the name that stood last above it. That a name is recognized as one is only tested.

**Revising**
- Each line of the draft is given to exactly one old page, in order. Those lines are that page's
  share. All of them are planned for its replacement or its overflow, or else are on the old page
  already, if it stays. Who speaks them, and writing them out, are checked on every run.
- An overflow page's number differs from the old page's only in its letters. The numbers go up, and
  stop short of the next page's in the same act or scene.
- No replacement is planned for a page whose share is just the lines that it has, unless a name that
  it repeats has changed, its `(MORE)` is no longer true, or `revise` says that it's printed again.
  Finding each page's share, and the names that it repeats, is only tested.
- A draft that only changes names, and rewords at most one other line, moves no page break.
- A share that's found to fit on its page costs no lettered page. Finding that it fits is only
  tested.
- A run of cut pages takes in only pages that had lines and now have none, and that follow one
  another in the script. It goes on for as long as such pages do. Writing its notice is only tested.
- No page of the text that `revise` makes, before any marks, has more rows than the limit and two,
  which are its number and a blank row, or two more where the script has a title at the other edge.
  Without `--lines`, the limit is the length of the old script's fullest page, or 5 if that's more.

**Marking**
- When an old page's lines are compared with the new ones, each that gets no star has the kind and
  words of an old one, and those are in the same order. Finding the lines to compare, and the row
  for each star, is only tested.
- Marking a page adds no row and loses none. But for the number's row, each stays as it is or gains
  only spaces and a star. Placing the label, and writing the rows out, are only tested.

**Inserting**
- The result has every replacement, and otherwise only old pages. Each old page is there as it was,
  unless it's replaced or a new sheet stands for it. Those that a sheet stands for are gone.
- The old numbers that stay keep their order. No two pages have the same number, and the numbers in
  each act or scene go up. A page such as 12A is put directly after 12 or another of its lettered
  pages, though a run may then take that one out.
- Only a sheet's own number counts for that. So it isn't proved that the rest of its run's numbers
  are kept, or stay out of use, and a hand-made page can break both.
- A sheet is refused unless the script has its run's first page, and its last from there on.
- Once both files have been parted into pages, with their numbers in order and no page found joined
  to another, pages that all have a place are never refused, if none is a run's sheet. That a good
  sheet is accepted is only tested.

Recognizing a sheet by its notice, and writing the result out, are only tested. `insert` doesn't
read its result again.

### Checked on every run

Before `revise` prints anything, it inserts its pages and reads the result again, with its own
reader. Unless that reads exactly as the draft does, with each page under the number that it was
given and each old number on a page or in a sheet's run, it prints no pages and says so. With
`--mark`, it checks the marked pages in the same way. These checks can't tell if the draft, or the
old script's page numbers, were misread to begin with.

It reads the script once more without each page that's printed again, and only keeps that page if
the script is then misread. It also checks that each planned page fits as it's written, that no row
holds a line feed or a form feed, and that the old pages' breaks span the old script. The proofs of
the length and of the shares rely on those checks.

### Only tested

- Most of reading is only tested: finding page numbers, levels and margins, recognizing notices,
  headings and the name in a cue, the rest of classifying, the warnings, and printing scenes. Tests
  read made-up plays in six formats, with drift, and 2,000 fixed ones must all be read rightly.
  Others have odd names, stray numbers, unusual page numbers or lines that read like headings, and
  must be read rightly or get a warning.
- A direction in the names' column must take no speech, and one in brackets must start no scene. 100
  plays with many of each are read, and then revised twice on short pages.
- Replacements must have the cast's numbers. 150 plays, with five forms of number and each way of
  placing titles and form feeds, have their pages replaced one draft after another.
- Pages that have lost their form feeds must be parted rightly. 200 plays, with numbers in four
  forms and columns and lines that read like them, each have two revisions joined in either order.
- A title at the other edge must be found. 60 plays go through four marked drafts with one and
  without, and must get the same pages but for its row.
- Skipped numbers must be named. 60 plays with no form feeds each lack one or two.
- `revise` must accept a good draft. No drawn play may be refused, nor 180 fixed drafts with pages
  of 5 to 9 rows, nor 200 for scripts with stray notices and pages that have no names.
- The printed pages must have the play's own lines, in the script's columns and with true notices. A
  plain proofreader, which shares no code with the program, files them and checks that.
- A surviving line must stay on its old page or a lettered one after it, and no unchanged page may
  be printed. That tests finding each old page's lines and its share, and gathering the plans.
- Pages mustn't grow over several drafts, and changing one word or name must print just its pages.
  Those tests pass over a hand-typed play that's misread, as about 1 in 900 is, but 150 fixed
  corrections and 60 new names may not be passed over.
- The numbers must go on after a run with no warning, and later drafts must leave its sheet alone.
  60 plays each have three long cuts, with lines added where the last one was made. Their notices
  must be just those of the pages that lost all of their lines.
- As few lines as possible must count as new, and cuts and repeated names must get their stars. On
  2,000 short pages, the lines counted as new are compared with every other choice. Drawn plays go
  through four marked drafts, and the proofreader checks that no change goes unmarked and that marks
  change nothing else. Those also test `revisions`.
- The command line is tested, and so is a script of 2,000 pages, which takes about a second to
  revise. Each page that has to be printed again adds a few seconds at that size. A script that long
  with no page breaks takes up to 20 seconds to mark, if nearly all of it has changed.
