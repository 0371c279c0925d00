# Reviews

Bugs 1, 2, 4, 5 and 6 have since been fixed, within the limits that README.md gives. Bugs 3, 7 and 8
are open.

## 2027-01-08, at 7f893c2

I ran the built program on over 25,000 made-up scripts: three layouts, five forms of number, drift,
CR LF, titles and acts, with long cuts, refrains, stray notices and up to four drafts each. By hand,
I tried odd names and labels, title pages, empty files, hand-made sheets and joined files. Revising
664 pages took under 3 s, even if they were all rewritten, reversed or doubled.

Pages straight from `revise` always went in, and read as the draft did. Of 14,000 scripts whose
drafts I garbled at random, 557 had one refused as "would be misread". No clean draft was. The only
panic needs `--lines 9223372036854775807`, with numbers at the foot.

### Bugs

**1. `insert` takes two pages with no form feed between them for one, and scrambles the play.**

    sed 's/There is oil\./There is some./' samples/old.txt > tmp/d1
    sed 's/No wreckage/No bodies/' tmp/d1 > tmp/d2
    tmp/main revise samples/old.txt tmp/d1 > tmp/blue
    tmp/main insert samples/old.txt tmp/blue > tmp/r1
    tmp/main revise tmp/r1 tmp/d2 > tmp/pink
    cat tmp/blue tmp/pink | tmp/main insert samples/old.txt - | tmp/main read -

- Right: pages 1 and 3 are replaced, or else the file is refused. README.md says that pages end at
  page numbers where there's no form feed, and rules 2 to 4 rule out what happens.
- Seen: exit 0 and no warning, from either command. The new page 3 goes in as part of page 1, and
  the old page 3 stays. Scene 2 is played twice, once in the middle of Marta's speech.
- One revision does it too, if its form feeds are lost, as in an e-mail (`tr -d '\f'`). A sheet for
  2 to 4 that's followed by page 5 then leaves pages 3 and 4 in the script, with their cut lines.
  `revisions` does find both pages in such a file ("Blue: 2", "Pink: 4").

**2. With numbers at the foot, no form feeds and none on page 1, pages 1 and 2 become "page 2".**
Take a script whose pages end in `2.`, `3.` and so on, at column 60, and change a word on page 1.

- Right: a page 1, or a warning that its end can't be found (rules 6 to 8). README.md's limits only
  cover such a script if there's text after its last number.
- Seen: exit 0 and no warning. It prints one page numbered 2, with the text of both. In a script of
  54-row pages, that had 108 rows. An actor who files it has page 1 twice, the old one first.
- If page 2 has also drifted by 4 columns, and its speakers have no lines elsewhere, `read` gives its
  speeches as directions, again with no warning (rule 2).

**3. A draft's page numbers are printed as text, if a cut leaves no two of them in sequence.**
The script has five pages between form feeds, with `1.` to `5.` at the left edge of their first
rows. Each has two one-line speeches (names in column 22, dialogue in 10), and page 1 has a heading
at the left edge. The draft is the same file with pages 2 to 4 deleted.

- Right: one sheet, `(PAGES 2 TO 4 OMITTED)`. README.md says that a draft's own pages don't matter,
  and that a number in no sequence gets a warning.
- Seen: exit 0 and no warning. It prints page 1 with a second `1.` as a direction, a page 1A, a page
  2 whose only text is `5.`, and `(PAGES 3 TO 4 OMITTED)`.
- It also happens with centered numbers in the names' column, and with pages of full length. It
  didn't with numbers in the right margin.

### For the owner to decide

Each of these is as README.md or NOTES.md says, but could hurt a user.

- A hand-made sheet with anything beside its notice, even `(CONTINUED)`, replaces only page 2. The
  cut pages 3 and 4 stay, with no warning. Should it be refused?
- A hand-made page 2 replaces a sheet for 2 to 4, with a warning, and then nothing stands for 3 and 4.
- With no form feeds, foot numbers from 12 and THE END after the last, a change on page 13 is printed
  as page 12. No warning says so.
- Lyrics or a verse's turned line, indented further than the dialogue, are directions. A name in
  brackets, such as `[GHOST]`, is one too, so its speech goes to the speaker before. Two speakers
  side by side are one speaker, if they have no other lines. None of these gets a warning.
- Blank pages part a run. So with two form feeds after each page, each cut page still gets a sheet.
- If a refrain is both within a cut and just after it, the cut copy may be the one that's kept. The
  text is right, but the run is parted, and costs a sheet or two more.

## 2027-01-08, at a247cb2

The first review looked mostly at finding pages and at long cuts. I looked at ordinary text that
resembles a heading, a name or a title, and found five more bugs. The three above are still open.

What held: 6,000 made-up scripts, salted with stars, labels, notices, control characters and wide
text, went through about 11,600 drafts with `--mark`. None panicked, and each read as its draft did
once inserted. 228 more drafts were refused, with exit 1, and I didn't look into those. `revisions`
was wrong once, where a page had a line that was itself a number and a label. Plays of 100 pages,
with speeches longer than a page and drift of up to 10 columns, each took 0.1 s. Indenting with
no-break or ideographic spaces works, and so do links and pipes.

### Bugs

**4. A direction that wraps at "Act One." starts a scene, and the speech under it has no speaker.**

    sed 's/^\( *\)(not looking)/\1(He has the can from\n\1Act One.)/' samples/old.txt |
      tmp/main read -

- Right: Tomas says "There is oil.", after a direction of two lines (rule 2). The second line is
  within brackets, directly under the first and in its column.
- Seen: exit 0 and no warning. There's a scene called `Act One.)`. TOMAS is a direction, and so is
  the rest of his speech. `Scene 2, in the rain.)` and `Act II. He grins.)` do it too, and `Scene 1.`
  starts a scene at the end of a direction with no brackets.
- If the draft's names stand differently from the old script's, `revise` then prints those spoken
  lines in the directions' column, again with no warning.

**5. A direction in the names' column becomes a speaker, and takes the rest of the speech.**

    MARTA
        Is there oil?

    TOMAS
        There is oil.

    TOMAS hands the can to MARTA.

        But not enough.

- Right: Tomas says "But not enough." (rule 2), as he does after `He hands her the can.` NOTES.md
  says that a sentence that stands as a name does is a direction. This one also has a blank row
  under it, which no name here has.
- Seen: exit 0 and no warning. "TOMAS hands the can to MARTA" is a speaker, and has the line. If the
  speech grows, `revise` heads page 1A with `TOMAS hands the can to MARTA. (CONT'D)`.
- `He reads the label:` is a speaker too. If the direction wraps, as `He hands the can to` and then
  `MARTA.`, Tomas's line goes to Marta, which is much harder to notice.
- Brackets don't help, if they run to three lines and the middle one starts with a capital. In my
  case there was a warning, but about another line.

**6. A running title at the other edge from the number is part of the play.** Take nine pages
between form feeds, each with its number at the head and THE LIGHTHOUSE as its last row. The draft
adds a speech of two lines on page 1, and its pages are broken afresh, with the same footer.

- Right: pages 1 and 1A, as without the footer (rule 5), or else a warning. README.md only lists
  titles at the number's edge, but "What it can't read" doesn't have this, and it's a common layout.
- Seen: exit 0 and no warning. It prints pages 1 to 8 and 1A, with the title in the midst of them.
- If a speech crosses a page with no notices, a title in the names' column is its new speaker (rule
  2). To see that, put THE LIGHTHOUSE for `(MORE)` in samples/old.txt, and delete the next name.
- With the title at the head and the number at the foot, 9 pages cost up to 15 sheets, or the draft
  is refused as "page 1 would be misread".

**7. A good draft is refused if a speech overflows, and its name has a number far to its right.**

    printf '%20sANN            1\n' '' > tmp/old
    printf '%10sLine %s.\n' '' 1 '' 2 '' 3 '' 4 >> tmp/old
    (cat tmp/old; printf '%10sLine %s.\n' '' 5 '' 6) > tmp/new
    tmp/main revise tmp/old tmp/new

- Right: a page 1A under `ANN (CONT'D)`, as without the number. NOTES.md says that such a number
  isn't part of the name, and `read` agrees.
- Seen: exit 1, "page 1A would be misread", and no pages. It also happens with pages of full length.

**8. A scene's number with a full stop is taken for a page's, and its heading is left out.** The
headings are like `1.   INT. ROOM - DAY`, with `1.` again in the right margin.

- Right: each starts a scene. NOTES.md says that a scene's number beside INT. or EXT. isn't a page's.
- Seen: with no form feeds, every heading is left out as a running title, each with a warning. If
  the pages are numbered too, `revise` refuses the script: "page 1 is repeated or out of order".
  With form feeds and no number on page 1, the first heading is left out, with a warning.

**More of bug 2.** It isn't only page 1, or numbers at the foot. With no form feeds and numbers at
the head, leave the number off page 4, as an act's first page often does. A one-word change there
prints a page 3 of 111 rows, where pages have 56, with no warning.

### For the owner to decide

These too are as README.md or NOTES.md says, but could hurt a user.

- Lettered pages that were typed as `3a.`, `3b.`, `3-A.` or `A3.` aren't read, and get no warning.
  With form feeds, such a page is printed under a counted number, with the typed one below as a
  direction. With none, a change on 3b printed pages 3, 3a and 3b as one page 3 of 165 rows.
- With no form feeds, a title page is part of an unnumbered page 1, which is then the fullest page.
  So the limit is far too long, and a page of 54 rows grew to 65 with no lettered page.
- In a script that opens with ACT ONE in the dialogue's column, a spoken paragraph that starts "Act
  One. That is the trouble." is a heading, and the rest of the speech a direction, with no warning.
- A spoken `(more)` that's the script's last line is left out, with no warning.
- `insert` takes an empty file of pages, so `revise … | insert … -` prints the old script and exits
  with 0 when `revise` has refused. It also takes a 2C with no 2A or 2B, without a warning that
  an earlier revision may have been missed.
