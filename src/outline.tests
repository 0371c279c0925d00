import random
import ./helpers { parsed }
import ./typist { Habits }

// Each line as (kind, speaker, text), going by where it stands in the outline.
fn lines_in(play: Outline) -> List<(Text, Text, Text)> {
  var lines = List<(Text, Text, Text)>()
  for scene in play.scenes {
    if scene.heading is some(heading) { lines.push(("heading", "", heading)) }
    for element in scene.elements {
      match element {
        :direction(passage) => for line in passage.lines { lines.push(("direction", "", line)) }
        :speech(speech) => {
          lines.push(("cue", "", speech.cue))
          for part in speech.parts {
            match part {
              :dialogue(passage) => for line in passage.lines {
                lines.push(("dialogue", speech.speaker, line))
              }
              :direction(passage) => for line in passage.lines {
                lines.push(("direction", "", line))
              }
            }
          }
        }
      }
    }
  }

  lines
}

// Each indented row that isn't an aside, with the last row above it that isn't indented.
fn spoken_in_print(text: Str) -> List<(Text, Text)> {
  var spoken = List<(Text, Text)>(), speaker = ""
  for row in text.lines() {
    if row.strip_prefix("    ") is some(line) {
      if line != "(softly)" { spoken.push((speaker, line)) }
    } else {
      speaker = row
    }
  }

  spoken
}

test "every spoken line keeps its order and its speaker in what's printed" (
  habits: Habits,
  seed: u32,
) {
  var rng = random.new(seed)
  play = typist.invent(edit rng)
  outline = Outline(parsed(habits.type_out(play, edit rng)).text())
  expected = typist.reading(play)
  expect lines_in(json.decode<Outline>(json.encode(outline))) == expected
  expect spoken_in_print(outline.text())
    == expected.filter(line => line.0 == "dialogue").map(line => (line.1, line.2))
}
