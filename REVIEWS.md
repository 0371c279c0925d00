# Reviews

## 2027-01-08, at 7f893c2

I ran the built program on over 25,000 made-up scripts: three layouts, five forms of number, drift,
CR LF, titles and acts, with long cuts, refrains, stray notices and up to four drafts each. By hand,
I tried odd names and labels, title pages, empty files, hand-made sheets and joined files. Revising
664 pages took under 3 s, even if they were all rewritten, reversed or doubled.

Pages straight from `revise` always went in, and read as the draft did. Of 14,000 scripts whose
drafts I garbled at random, 557 had one refused as "would be misread". No clean draft was. The only
panic needs `--lines 9223372036854775807`, with numbers at the foot.

### Bugs

**1. `insert` takes two pages with no form feed between them for one, and scrambles the play.**

    sed 's/There is oil\./There is some./' samples/old.txt > tmp/d1
    sed 's/No wreckage/No bodies/' tmp/d1 > tmp/d2
    tmp/main revise samples/old.txt tmp/d1 > tmp/blue
    tmp/main insert samples/old.txt tmp/blue > tmp/r1
    tmp/main revise tmp/r1 tmp/d2 > tmp/pink
    cat tmp/blue tmp/pink | tmp/main insert samples/old.txt - | tmp/main read -

- Right: pages 1 and 3 are replaced, or else the file is refused. README.md says that pages end at
  page numbers where there's no form feed, and rules 2 to 4 rule out what happens.
- Seen: exit 0 and no warning, from either command. The new page 3 goes in as part of page 1, and
  the old page 3 stays. Scene 2 is played twice, once in the middle of Marta's speech.
- One revision does it too, if its form feeds are lost, as in an e-mail (`tr -d '\f'`). A sheet for
  2 to 4 that's followed by page 5 then leaves pages 3 and 4 in the script, with their cut lines.
  `revisions` does find both pages in such a file ("Blue: 2", "Pink: 4").

**2. With numbers at the foot, no form feeds and none on page 1, pages 1 and 2 become "page 2".**
Take a script whose pages end in `2.`, `3.` and so on, at column 60, and change a word on page 1.

- Right: a page 1, or a warning that its end can't be found (rules 6 to 8). README.md's limits only
  cover such a script if there's text after its last number.
- Seen: exit 0 and no warning. It prints one page numbered 2, with the text of both. In a script of
  54-row pages, that had 108 rows. An actor who files it has page 1 twice, the old one first.
- If page 2 has also drifted by 4 columns, and its speakers have no lines elsewhere, `read` gives its
  speeches as directions, again with no warning (rule 2).

**3. A draft's page numbers are printed as text, if a cut leaves no two of them in sequence.**
The script has five pages between form feeds, with `1.` to `5.` at the left edge of their first
rows. Each has two one-line speeches (names in column 22, dialogue in 10), and page 1 has a heading
at the left edge. The draft is the same file with pages 2 to 4 deleted.

- Right: one sheet, `(PAGES 2 TO 4 OMITTED)`. README.md says that a draft's own pages don't matter,
  and that a number in no sequence gets a warning.
- Seen: exit 0 and no warning. It prints page 1 with a second `1.` as a direction, a page 1A, a page
  2 whose only text is `5.`, and `(PAGES 3 TO 4 OMITTED)`.
- It also happens with centered numbers in the names' column, and with pages of full length. It
  didn't with numbers in the right margin.

### For the owner to decide

Each of these is as README.md or NOTES.md says, but could hurt a user.

- A hand-made sheet with anything beside its notice, even `(CONTINUED)`, replaces only page 2. The
  cut pages 3 and 4 stay, with no warning. Should it be refused?
- A hand-made page 2 replaces a sheet for 2 to 4, with a warning, and then nothing stands for 3 and 4.
- With no form feeds, foot numbers from 12 and THE END after the last, a change on page 13 is printed
  as page 12. No warning says so.
- Lyrics or a verse's turned line, indented further than the dialogue, are directions. A name in
  brackets, such as `[GHOST]`, is one too, so its speech goes to the speaker before. Two speakers
  side by side are one speaker, if they have no other lines. None of these gets a warning.
- Blank pages part a run. So with two form feeds after each page, each cut page still gets a sheet.
- If a refrain is both within a cut and just after it, the cut copy may be the one that's kept. The
  text is right, but the run is parted, and costs a sheet or two more.
