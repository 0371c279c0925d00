const name = " ".repeat(20)
const speech = " ".repeat(10)

fn summary(text: Str) -> Text {
  script = parse(text) else panic("no layout")
  script.text()
    .map(line => match line.kind {
      :dialogue => "{line.speaker}: {line.text}"
      :cue => "<{line.text}>"
      :heading | :direction => "[{line.text}]"
    })
    .join(" ")
}

test "a speech is rejoined, however the break is marked" {
  foot_and_head = each(
    "{name}(MORE)\n\u{c}   {name}ANN (CONT'D)\n",
    "{speech}(more)\n\n{name}{name}(CONTINUED)\n\u{c}CONTINUED:\n\n   {name}ANN\n",
    "\u{c}   {name}ANN (cont.)\n",
    "\u{c}   {name}ANN\n   {name}(cont'd)\n",
    "\u{c}",
    "{name}(MORE)\n\n   {name}ANN (CONT'D)\n",
  )
  text =
    "{name}ANN\n{speech}I saw\n{foot_and_head}   {speech}a ship.\n\n   {name}BOB\n   {speech}Where?"
  expect summary(text) == "<ANN> ANN: I saw ANN: a ship. <BOB> BOB: Where?"
}

test "a speech resumes after a direction" {
  cue = each("", "{name}ANN (CONT'D)\n")
  expect summary("{name}ANN\n{speech}Look.\n\nShe points.\n\n{cue}{speech}There.")
    == "<ANN> ANN: Look. [She points.] ANN: There."
}

test "a notice never hands words to the wrong speaker" {
  expect summary("{name}ANN\n{speech}Look.\n{name}(MORE)\n\u{c}{name}BOB (CONT'D)\n{speech}No.")
    == "<ANN> ANN: Look. <BOB (CONT'D)> BOB: No."
}

test "the same speaker may start a new speech" {
  cue = each("ANN", "ANN (V.O.) (CONT'D)")
  expect summary("{name}ANN\n{speech}Look.\n\n{name}{cue}\n{speech}There.")
    == "<ANN> ANN: Look. <{cue}> ANN: There."
  expect summary("{name}ANN\n{speech}Look.\n\nEXT. PIER\n\n{name}ANN (CONT'D)\n{speech}There.")
    == "<ANN> ANN: Look. [EXT. PIER] <ANN (CONT'D)> ANN: There."
}
