#!/bin/sh
# Revises a script of 2,000 drifting pages with the built program, $PROGRAM.
set -eu

# Types 26,000 speeches, $1 to a page. With $2 set to 1, page 700 gains a long speech, a word on
# page 1,200 changes, and page 1,500 is cut.
type_script() {
  awk -v per_page="$1" -v revised="$2" '
    function row(indent, text) { printf "%" (margin + indent + length(text)) "s\n", text }
    BEGIN {
      for (n = 0; n < 26000; n++) {
        if (n % per_page == 0) {
          page++
          margin = page * 5 % 11
          printf "%s%60d.\n\n", (n ? "\f" : ""), page
        }
        if (revised && int(n / 13) == 1499) continue
        row(20, n % 2 ? "TOMAS" : "MARTA")
        row(10, "This is " (revised && n == 15590 ? "line " : "speech ") n ", and then")
        row(10, "A SHOUT")
        if (revised && n == 9090) for (i = 0; i < 70; i++) row(10, "and new line " i ".")
        print ""
      }
    }'
}

type_script 13 0 > old
type_script 17 1 > new
"$PROGRAM" revise old new > pages
numbers=$(tr -d '\f' < pages | awk '/^ *[0-9]+[A-Z]*\.$/ { printf "%s ", $1 }')
[ "$numbers" = '700. 700A. 700B. 1200. 1500. ' ] || { echo "printed pages $numbers"; exit 1; }

# An old page has 13 speeches of three rows, with 12 blank rows between. Two more are the number's.
longest=$(awk '/^\f/ { rows = 0 } ++rows > most { most = rows } END { print most }' pages)
[ "$longest" = 53 ] || { echo "the longest page has $longest rows"; exit 1; }

"$PROGRAM" insert old pages > collated
"$PROGRAM" read collated > actual
"$PROGRAM" read new > expected
cmp actual expected
[ "$(grep -c '^    A SHOUT$' actual)" = 25987 ]

# The stars are on the 70 new lines, the changed one and (PAGE OMITTED).
"$PROGRAM" revise old new --mark 'Blue 8 Jan' > marked
[ "$(grep -c ' \*$' marked)" = 72 ]
sed -e 's/Revised: Blue 8 Jan/                   /' -e 's/ *\*$//' marked | cmp - pages
"$PROGRAM" insert old marked > collated
"$PROGRAM" read collated | cmp - expected
for file in marked collated; do
  [ "$("$PROGRAM" revisions $file)" = 'Blue 8 Jan: 700, 700A, 700B, 1200, 1500' ]
done

# Pages 301 to 1,800 are cut, and get one sheet, which a later draft leaves alone.
awk '/^\f/ { page++ } page < 300 || page >= 1800' old > short
"$PROGRAM" revise old short --mark Pink > marked
[ "$(wc -l < marked)" -eq 3 ]
[ "$("$PROGRAM" revisions marked)" = 'Pink: 301 to 1800' ]
"$PROGRAM" insert old marked > collated
"$PROGRAM" read short > expected 2> /dev/null
"$PROGRAM" read collated 2>&1 | cmp - expected
[ -z "$("$PROGRAM" revise collated short 2> /dev/null)" ]

# With a footer on every page, the same pages are printed, and they go in without their form feeds.
for file in old new; do
  awk '/^\f/ { print "THE LIGHTHOUSE" } { print } END { print "THE LIGHTHOUSE" }' $file > titled-$file
done
"$PROGRAM" revise titled-old titled-new > titled 2> /dev/null
[ "$(grep -c '^THE LIGHTHOUSE$' titled)" = 5 ]
grep . pages > expected
grep . titled | grep -v '^THE LIGHTHOUSE$' | cmp - expected
tr -d '\f' < titled | "$PROGRAM" insert titled-old - | "$PROGRAM" read - 2> /dev/null | cmp - actual

# With no page breaks, all 78,000 lines are compared at once. The cut now stars the line after it.
type_script 26000 0 > unpaged
"$PROGRAM" revise unpaged new --mark Pink > marked
[ "$(grep -c ' \*$' marked)" = 72 ]
