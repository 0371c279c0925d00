// Groups a script's lines into scenes, speeches and directions.
import json { Json }
import ./rejoin { Content }
import ./wording

pub data Outline { speakers: List<Text>, scenes: List<Scene> }

// What comes before the first heading is a scene with none.
pub data Scene { heading: Text?, elements: List<Element> = [] }

pub type Element = speech(Speech) | direction(Passage)
pub data Speech { speaker: Text, cue: Text, parts: List<Part> }
pub type Part = dialogue(Passage) | direction(Passage)
pub data Passage { lines: List<Text> }

pub Outline is Json
pub Element is Json { tag = :member("type") }
pub Part is Json { tag = :member("type") }

fn Passage.new(lines: [Content]) -> Passage { Passage { lines: lines.map(line => line.text) } }

fn Speech.new(cue: Str, lines: [Content]) -> Speech {
  var parts = List<Part>()
  for passage in lines.chunks_by(line => line.kind) {
    parts.push(
      if passage[0].kind is :dialogue {
        :dialogue(Passage(passage))
      } else {
        :direction(Passage(passage))
      }
    )
  }

  Speech { speaker: wording.name_in(cue), cue, parts }
}

// How many lines there are before the next cue or heading.
fn passage_size(lines: [Content]) -> Size {
  lines.find_where(line => line.kind is :cue | :heading) else lines.size
}

// A direction is part of a speech if the speaker goes on after it.
fn speech_size(lines: [Content]) -> Size {
  last = lines[..passage_size(lines)].find_last_where(line => line.kind is :dialogue) else return 0
  last + 1
}

pub fn Outline.new(lines: [Content]) -> Outline {
  var scenes = List<Scene>(), speakers = Set<Text>(), rest = lines
  while rest.first() is some(line) {
    if scenes.is_empty() and line.kind is not :heading { scenes.push(Scene { heading: none }) }
    match line.kind {
      :heading => {
        scenes.push(Scene { heading: line.text })
        rest = rest[1..]
      }
      :cue => {
        end = 1 + speech_size(rest[1..])
        speech = Speech(line.text, rest[1..end])
        speakers.add(speech.speaker)
        scenes[scenes.size - 1].elements.push(:speech(speech))
        rest = rest[end..]
      }
      :direction => {
        end = passage_size(rest)
        scenes[scenes.size - 1].elements.push(:direction(Passage(rest[..end])))
        rest = rest[end..]
      }
      :dialogue => panic("dialogue has a cue above it in its scene")
    }
  }

  Outline { speakers: speakers.keys(), scenes }
}

fn Passage.in_brackets(self, indent: Str) -> Text {
  text = @lines.join("\n{indent} ")
  if wording.is_bracketed(text) { "{indent}{text}" } else { "{indent}[{text}]" }
}

fn Element.text(self) -> Text {
  match self {
    :direction(passage) => passage.in_brackets("")
    :speech(speech) => {
      parts = speech.parts.map(part => match part {
        :dialogue(passage) => "    {passage.lines.join("\n    ")}"
        :direction(passage) => passage.in_brackets("    ")
      })

      "{speech.cue}\n{parts.join("\n")}"
    }
  }
}

pub fn Outline.text(self) -> Text {
  var blocks = List<Text>()
  for scene in @scenes {
    if scene.heading is some(heading) { blocks.push("== {heading} ==") }
    blocks.append(scene.elements.map(element => element.text()))
  }

  "{blocks.join("\n\n")}\n"
}
