# Notes

## Open questions
There are none.

## Rules that must always hold
1. A shouted line in capitals never becomes a speaker when its position says it's dialogue.
2. Every spoken word keeps its order and its speaker. None is left out as a title or a page number
   without a warning.
3. Inserting the replacement pages into the old script gives exactly the new draft's text, marked or
   not, and however many revisions there have been.
4. The cast's page numbers still hold: none is lost, moved or used twice. Replacement pages carry
   the numbers that the cast sees, draft after draft, in each form that README.md lists and within
   the limits that it gives. The sheet for a run of cut pages holds all of their numbers.
5. A page that hasn't changed is printed again only if the script would otherwise be misread.
6. No replacement page is longer than the old script's fullest (or 5 rows, if that's more), or than
   `--lines` if it's given, however many drafts there have been.
7. Changing one word within a line prints just that page, unless `--lines` is too short for it.
8. No change goes unmarked: the unstarred lines of a replacement and its overflow, notices aside,
   were all on the old page, in that order.
9. Marking changes nothing else: without their labels and stars, the pages are exactly those printed
   without `--mark`.
10. With any of their form feeds missing, pages from `revise` give `insert` just what they give with
    them, refusals included, or else it says that it can't tell where they part.
11. A running title at the other edge from the number is still one, however many pages are replaced.

## Other rules

### Text, names and directions
- A draft's text is its lines in order, each with its kind and its speaker. Margins, blank lines,
  page numbers, running titles, labels, stars in the margin and continuation notices aren't text.
  Line breaks are, so a speech that's only wrapped differently counts as changed.
- A text with no name and speech at different indentations is refused. Tab stops are 8 apart.
- A line may miss its level by one column, if names and dialogue are at least 3 apart.
- "(beat)" in the dialogue's own column stays in the speech.
- On a page with no other names, a bare name above a differently indented line may be a shout or a
  cue that has drifted. The size of the drift, the cast and how the page before ended decide, and a
  close call gets a warning. In a script that hasn't drifted yet, the shout is the likelier.
- A heading is ACT or SCENE with a number, an INT. or EXT. line, PROLOGUE, EPILOGUE, INDUCTION or a
  cast list's title, in English. Each starts a scene, and acts don't nest them. A sentence such as
  "Act one is long." isn't one.
- PROLOGUE, EPILOGUE or INDUCTION is a speaker if it stands as a name does, above a speech, and the
  script's other headings stand elsewhere.
- A name may end in Jr., Sr., Esq. or an initial, or be ???. A number or a star far to its right
  isn't part of it. A short sentence that stands as a name does is a direction, and gets a warning
  once. On a page with no names, a short line gets one if it stands over a direction as a name does
  over a speech, unless the page has one about its margin.
- In a block with a blank row under it, NAME (CONT'D) is still a name, since a new page has that
  directly over its first direction.
- Where names stand directly over their speeches, a line in a block that ends a page is no name if
  it carries on a sentence, or if it has three words or more, one of which starts with a small
  letter, and speaks nowhere else. A line that carries on a sentence from the page before isn't
  alone.
- Brackets may be round or square, may nest, and may open in the middle of a line. Each line of
  their block may miss the column of the one above by one. If a line within them reads like a
  heading, new pages set them all in one column, with no blank row.
- Whatever isn't a heading, a name or spoken is a direction, including a title page. So is a name
  with no speech, and text in the dialogue's column before a scene's first name.

### Notices
- A notice needs brackets, or the colon of "CONTINUED:". A bare MORE is a word like any other, and
  so are (More!) and (2 more).
- NAME (CONT'D) carries on that speaker's speech, even after a direction, but not after a heading.
  So do NAME CONT'D and NAME (continuing). One that adds an extension such as (O.S.) starts a new
  speech.
- New pages never break beside a spoken "(more)", which would then be read as a notice.
- Any notice at an old page's edge, even (CONTINUED), means that the NAME (CONT'D) or (MORE) there
  isn't an added one, so it's never left off.

### Page numbers
- With no form feeds, numbers are at the head if the script opens with one, and else at the foot if
  it ends with one or the play has begun above the 1.
- A form feed at either end of the file doesn't make it a script with form feeds.
- Between form feeds, a number may drift 8 columns from the last, or 12 if the speeches drift so
  far.
- If the numbers at form feeds show nothing by themselves, those between are page numbers only if
  the parts of the file that they're in have over three quarters of the speeches. Otherwise they may
  be the scenes'.
- A number that could be spoken, going by its column, only starts a series of page numbers if its
  page has other text and about half of the pages have one. So a count that page breaks split is
  spoken. Nor do numbers at the left start one if each has other words close by, as in a list.
- A number in the right margin that's in no sequence is kept as text, with its row, if that row has
  words and is among other lines, or if the number is 1000 or more or interrupts a sequence.
- A scene's number beside INT. or EXT. isn't a page's, if it has no full stop.
- Pages that show no number are counted from their neighbors. Those before page 1 are 0, 0A and so
  on, and the one before II-2 is II-1. A script with neither form feeds nor numbers is one page.
- `revise` and `insert` refuse a script whose page numbers repeat or run backwards.
- 3B is skipped between 3A and 3C, and II-1 between I-9 and II-2. Where several pages would each
  hold a skipped one, they're compared with the rest and not with each other, so a tie doesn't hide
  them.
- Overflow runs 12A to 12Z, then 12ZA. A later draft puts 12AA between 12A and 12B, and 12aA between
  12 and 12A. Pages added after the last one are lettered too.
- A new page repeats the total in `Page 12 of 90`. If the old pages' totals differ, it's the first.

### Running titles
- A notice is never a running title, and nor is a speaker's name over a number in the dialogue's
  column.
- With form feeds after only some pages, the row beside a number that's between two of them is a
  running title if several pages have it, and one has it at a form feed. Otherwise it's text.
- A title at the other edge may be indented and spaced differently on each page. New pages have it
  as most old ones do, one blank row from their text. A page with only notices has no text.
- A run's sheet stands for many pages, so a row at that edge of one is a title however few pages
  have it, unless it reads as a sentence and is on no other page.
- Where names have a blank row under them, a row at the other edge is no title if it's a name over
  its speech on each of those pages, or a speech under its name.
- If new pages would make a title of a line of the play, they have no blank row to set it off.

### Revising
- A page counts as changed if a name that it shows gets a new name or extension, or its (MORE) is no
  longer true. It isn't printed again just to add a (MORE) or a NAME (CONT'D), nor for a dropped
  extension that it never repeated.
- Lines added between two pages go on the later one if it has changed and has room, or else on the
  earlier one if that has room, or else on a lettered page. Leaving off added notices makes room.
  The sheet for a run doesn't count as one of those pages, so the run's numbers stay out of use.
- If the draft's names stand as the old script's do, only its usual levels for headings and
  directions are moved, so a title or a CUT TO: stays where it was typed.
- A page is spaced as the draft is. If it then doesn't fit, but has a line of the same kind for each
  of the old page's, it keeps the old page's spacing instead.
- If a page couldn't otherwise hold a name, one line and (MORE), it has fewer blank rows under the
  name.
- Rule 3 comes before rule 7. Added notices are left off if the script would be misread with them,
  and kept, at the cost of a lettered page, if it would be misread without them.
- A printed page that would be misread, or get a later one misread, has its directions moved out of
  the names' column if that helps, or else is moved sideways. Only then is an unchanged page printed
  again: the misread one, or else one of the nearest before or after it. It's set as any replacement
  is, and takes over a name left at the foot of the page before.
- A star that's text stays text. If the script's levels would push it to column 60, its page is
  moved sideways, or else the draft is refused.

### Cut pages and inserting
- A run may go from one act's numbers into the next's. A page that already had no text, such as one
  that says (PAGE OMITTED), is never part of a new run.
- The notice of a run is read in small letters or square brackets too. It only makes its page stand
  for the run if it's that page's only text, and the run starts at that page's number. Pages that
  show no number are then counted on from the run's last.
- `insert` refuses a run that goes backwards or doesn't start at its sheet's number, and one that
  has another of the new pages within it. A run may end where an earlier sheet's does, so a sheet
  can be inserted twice, but it may not start or end in the midst of an earlier one.
- Among new pages, a row that stands as a page's number does is text if it's between blank rows and
  the script has it after the same line, or if it's under a speaker's name and no old page ends with
  a name.
- `insert` leaves the other pages as they were written, with a form feed between each two.

### Labels and stars
- Labels and stars are placed by counting characters, however wide. In reading a star's column, a
  tab goes to its stop. Only a row's last star can be a mark.
- A label that's read starts at the left edge, or three or more spaces after the number. Beside a
  number that isn't a page's, it's text. So is one between two lines, if its number is in no
  sequence and speeches start at the left edge too.
- If each page between form feeds has a label at the same edge, those rows have the pages' numbers,
  in sequence or not. So do other labeled rows in that form and column, if a blank row sets them
  off.
- A page's longest row, which its stars have to clear, may be the one with its number and label.
- Of two ways to count as few lines as new, the one that stars fewer spoken lines comes before the
  one that stars earlier lines. So if two speakers swap, their names are starred.
- A cut isn't counted where the lines up to the next new one stand as they did. So if "Row. Row."
  becomes "Row. Stop.", only "Stop." is starred.
- If two lines change places, the earlier one is the new one. It's starred, and so is the line after
  the place that it was cut from.
- A repeated name's speech isn't new if the line below it, or an earlier one of that speech, was
  already under that name. So a name that's repeated over lines added to an old speech has no star,
  unless the next old line was another speaker's.
- A page that's printed with no line changed gets its label and no star.
