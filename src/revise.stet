// Makes the replacement pages that bring an old script up to a new draft.
import ./filing
import ./plan { Planner }
import ./printing { Press, Setting }
import ./remedies { Reprint }
import ./script { Script }
import ./typeset { PageLength }

// The pages are parted by form feeds.
pub data Revision { text: Text, reprints: List<Reprint> = [] }

// With no `length`, the pages are as long as the fullest old page.
pub fn replacement_pages(original: Script, draft: Script, length: PageLength?) -> Revision {
  // Putting the pages in gives exactly the draft's text, and loses no page number.
  claim if succeeds { filing.is_faithful(original, result.text, draft) }

  // No page of the text that's printed is longer than `length`, or else the fullest old page.
  claim if succeeds {
    printing.all_within(result.text, length else typeset.usual_length(original), original)
  }

  limit = length else typeset.usual_length(original)
  var press = Press { planner: Planner(original, draft), length: limit }
  for setting in Setting {}.with_each_rule() {
    text = press.packet(setting).text
    if filing.is_faithful(original, text, draft) { return Revision { text } }
  }

  // No one rule suits all of these pages, so those that are misread are dealt with one by one.
  (setting, reprints) = remedies.search(edit press, draft)
  text = press.packet(setting).text
  if not filing.is_faithful(original, text, draft) { panic("no misreading was left") }
  Revision { text, reprints }
}
