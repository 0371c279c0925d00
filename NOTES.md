# Notes

## Open questions
- What is a draft's "text"? Here it's the lines in order, each with its kind and its speaker.
  Margins, blank lines, page numbers and continuation notices aren't text. Line breaks are, since
  they matter in verse, so a speech that's only wrapped differently counts as changed.

## Rules that must always hold
1. A shouted line in capitals never becomes a speaker when its position says it's dialogue.
2. Every spoken word keeps its order and its speaker.
3. Inserting the replacement pages into the old script gives exactly the new draft's text.
4. The cast's page numbers still hold: none is lost, moved or used twice.
5. A page that hasn't changed isn't printed again.
