# Notes

## Open questions
- What is a draft's "text"? Here it's the lines in order, each with its kind and its speaker.
  Margins, blank lines, page numbers and continuation notices aren't text. Line breaks are, since
  they matter in verse, so a speech that's only wrapped differently counts as changed.
- Is "(beat)" in the dialogue's own column a direction? Here position wins, and it stays in the
  speech, so that a spoken line in brackets is never lost.
- On a page with no other names, a bare name above a differently indented line may be a shout above
  a direction, or a cue that has drifted. Here the size of the drift, the cast and how the page
  before ended decide where the margin is, and a close call gets a warning. In a script that hasn't
  drifted yet, the shout is the likelier.
- Is a speaker's name a "line" in rule 7? Here a new name or (V.O.) changes every page that its
  speech is on, even one that doesn't repeat the name, since those words have changed hands.
- Should an unchanged page be printed again, if the draft would otherwise get it misread? That can
  happen to a page with hardly any names, when the page before it is cut or its last words change.
  Here rule 5 wins, and the draft is refused.
- Should two speeches side by side, or two names stacked over one speech, be read? They aren't.

## Rules that must always hold
1. A shouted line in capitals never becomes a speaker when its position says it's dialogue.
2. Every spoken word keeps its order and its speaker.
3. Inserting the replacement pages into the old script gives exactly the new draft's text.
4. The cast's page numbers still hold: none is lost, moved or used twice.
5. A page that hasn't changed isn't printed again.
6. No replacement page is longer than the old script's fullest (or 5 rows, if that's more), or than
   `--lines` if it's given, however many drafts there have been.
7. Changing one word within a line prints just that page, unless `--lines` is too short for it.

## Other rules
- A text with no name and speech at different indentations is refused. Tab stops are 8 apart.
- A line may miss its level by one column, if names and dialogue are at least 3 apart.
- A heading is ACT or SCENE with a number, an INT. or EXT. line, PROLOGUE, EPILOGUE, INDUCTION or a
  cast list's title, in English. Each starts a scene, and acts don't nest them.
- Whatever isn't a heading, a name or spoken is a direction, including a title page. So is a name
  with no speech, and text in the dialogue's column before a scene's first name.
- A notice needs brackets, or the colon of "CONTINUED:". A bare MORE is a word like any other.
- NAME (CONT'D) carries on that speaker's speech, even after a direction, but not after a heading.
- A running title is only recognized on the page number's own line, and new pages don't repeat it.
- A number that could be spoken, going by its column, only starts a run of page numbers if its page
  has other text and about half of the pages have one. So a count that page breaks split is spoken.
- A line of a speech with a number in the right margin is kept, number and all, unless that number
  is in sequence with another page's. A running title that's on several pages gets no warning.
- Pages that show no number are counted from their neighbors. Those before page 1 are 0, 0A and so
  on. A script with neither form feeds nor numbers is one page.
- `revise` and `insert` refuse a script whose page numbers repeat or run backwards.
- Overflow runs 12A to 12Z, then 12ZA. A later draft puts 12AA between 12A and 12B, and 12aA between
  12 and 12A. Pages added after the last one are lettered too.
- A page whose text is all cut is replaced by one that says (PAGE OMITTED).
- Lines added between two pages go on the later one if it has changed and has room, or else on the
  earlier one if that has room, or else on a lettered page. Leaving off added notices makes room.
- Any notice at an old page's edge, even (CONTINUED), means that the NAME (CONT'D) or (MORE) there
  isn't an added one, so it's never left off.
- Rule 3 comes before rule 7. Added notices are left off if the script would be misread with them,
  and kept, at the cost of a lettered page, if it would be misread without them.
- A printed page that would be misread, or get a later one misread, is moved sideways if that helps.
- A page is spaced as the draft is. If it then doesn't fit, but has a line of the same kind for each
  of the old page's, it keeps the old page's spacing instead.
- If a page couldn't otherwise hold a name, one line and (MORE), it has fewer blank rows under the
  name.
- A page counts as changed if a speech on it gets a new cue, or its (MORE) is no longer true. It
  isn't printed again just to add a (MORE).
- `insert` leaves the other pages as they were written, with a form feed between each two.
