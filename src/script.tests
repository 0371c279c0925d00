import random
import ./helpers { parsed, reading }
import ./typist { Habits }

const name = " ".repeat(20)
const speech = " ".repeat(10)

fn summary(text: Str) -> Text {
  parsed(text)
    .text()
    .map(line => match line.kind {
      :dialogue => "{line.speaker}: {line.text}"
      :cue => "<{line.text}>"
      :heading | :direction => "[{line.text}]"
    })
    .join(" ")
}

test "a speech is rejoined, however the break is shown" {
  foot_and_head = each(
    "{name}(MORE)\n\u{c}   {name}ANN (CONT'D)\n",
    "{speech}(more)\n\n{name}{name}(CONTINUED)\n\u{c}CONTINUED:\n\n   {name}ANN\n",
    "\u{c}   {name}ANN (cont.)\n",
    "\u{c}   {name}ANN\n   {name}(cont'd)\n",
    "\u{c}",
    "{name}(MORE)\n\n   {name}ANN (CONT'D)\n",
  )
  text =
    "{name}ANN\n{speech}I saw\n{foot_and_head}   {speech}a ship.\n\n   {name}BOB\n   {speech}Where?"
  expect summary(text) == "<ANN> ANN: I saw ANN: a ship. <BOB> BOB: Where?"
}

test "a speech resumes after a direction" {
  cue = each("", "{name}ANN (CONT'D)\n")
  expect summary("{name}ANN\n{speech}Look.\n\nShe points.\n\n{cue}{speech}There.")
    == "<ANN> ANN: Look. [She points.] ANN: There."
}

test "a notice never hands words to the wrong speaker" {
  expect summary("{name}ANN\n{speech}Look.\n{name}(MORE)\n\u{c}{name}BOB (CONT'D)\n{speech}No.")
    == "<ANN> ANN: Look. <BOB (CONT'D)> BOB: No."
}

test "the same speaker may start a new speech" {
  cue = each("ANN", "ANN (V.O.) (CONT'D)")
  expect summary("{name}ANN\n{speech}Look.\n\n{name}{cue}\n{speech}There.")
    == "<ANN> ANN: Look. <{cue}> ANN: There."
  expect summary("{name}ANN\n{speech}Look.\n\nEXT. PIER\n\n{name}ANN (CONT'D)\n{speech}There.")
    == "<ANN> ANN: Look. [EXT. PIER] <ANN (CONT'D)> ANN: There."
}

test "a name is kept when a page breaks before its first word" {
  foot = each("", "{name}(MORE)\n")
  expect summary("{name}ANN\n{speech}     (low)\n{foot}\u{c}{name}ANN (CONT'D)\n{speech}Look.")
    == "<ANN> [(low)] ANN: Look."
}

test "a spoken heading or number that has a page to itself stays spoken" {
  word = each("ACT TWO", "2.")
  expect summary("{name}ACT ONE\n\n{name}ANN\nWhat's next?\n\u{c}{word}\n")
    == "[ACT ONE] <ANN> ANN: What's next? ANN: {word}"
}

test "a script's only direction may have a page to itself" {
  expect summary("{name}ANN\n{speech}Look.\n\u{c}She points.\n") == "<ANN> ANN: Look. [She points.]"
}

test "rows may be a column out of line, and a known name further" {
  text = " {name}ANN\n{speech}One,\n {speech}two.\n\n{name}BOB\n{speech}No.\n\n"
    + "    {name}ANN\n{speech}Yes."
  expect summary(text) == "<ANN> ANN: One, ANN: two. <BOB> BOB: No. <ANN> ANN: Yes."
}

test "a made-up play is read as it was written" (
  habits: Habits,
  lettering: typist.Lettering,
  seed: u32,
) {
  var rng = random.new(seed)
  var play = typist.invent(edit rng)
  lettering.apply(edit play)
  expect reading(parsed(habits.type_out(play, edit rng))) == typist.reading(play)
}

test "a script's only direction may have a page to itself, in the headings' column" {
  expect summary("ACT ONE\n\n            ANN\n    Look.\n\u{c}She points.\n")
    == "[ACT ONE] <ANN> ANN: Look. [She points.]"
}

test "a shouted heading stays spoken, though the only real one has a page to itself" {
  expect summary("ACT ONE\n\u{c}{name}ANN\n{speech}What's next?\n\n{speech}ACT TWO\n")
    == "[ACT ONE] <ANN> ANN: What's next? ANN: ACT TWO"
}

test "at the top of a page in the stage format, a heading is spoken only in mid-sentence" {
  (above, expected) = each(("Wait for", "ANN: ACT TWO"), ("Wait.", "[ACT TWO]"))
  expect summary("{name}ANN\n{above}\n\u{c}ACT TWO\n") == "<ANN> ANN: {above} {expected}"
}

test "a speech carries on over a page, though its (V.O.) isn't repeated" {
  expect summary("{name}ANN (V.O.)\n{speech}I saw\n\u{c}{name}ANN (CONT'D)\n{speech}a ship.")
    == "<ANN (V.O.)> ANN: I saw ANN: a ship."
}

// A change to one of the reader's weights may spoil one play in a thousand, which a few draws would
// miss.
test "2,000 made-up plays are all read as they were written" {
  set_time_limit(120s)
  for seed in 0..2000 {
    var rng = random.new(seed)
    (habits, play) = (typist.draw_habits(edit rng), typist.invent(edit rng))
    script = parse(habits.type_out(play, edit rng)) else panic("no layout for play {seed}")
    expect (seed, reading(script)) == (seed, typist.reading(play))
  }
}

test "a name that ends in an abbreviation, or is only question marks, keeps its speech" {
  (cue, speaker) = each(
    ("McCOY JR.", "McCOY JR"),
    ("Martin Sr.", "Martin Sr"),
    ("Josef K.", "Josef K"),
    ("Watson, M.D.", "Watson, M.D"),
    ("???", "???"),
  )
  expect summary("{name}ANN\n{speech}Who's there?\n\n{name}{cue}\n{speech}Only me.")
    == "<ANN> ANN: Who's there? <{cue}> {speaker}: Only me."
}

test "the Prologue may speak, where headings stand apart from the names" {
  opening = "ACT THREE\n\n{name}ANN\n{speech}Mark the play.\n\n{name}PROLOGUE\n"
  expect summary("{opening}{speech}For us.")
    == "[ACT THREE] <ANN> ANN: Mark the play. <PROLOGUE> PROLOGUE: For us."
  expect summary("{opening}\nA bare stage.")
    == "[ACT THREE] <ANN> ANN: Mark the play. [PROLOGUE] [A bare stage.]"
}

test "a sentence that starts with an act or a scene isn't a heading" {
  line = each(
    "Act one is a disaster.",
    "Scene 2 was what we",
    "Act first, think later.",
    "ACT ONE IS A DISASTER.",
  )
  expect summary("{name}ANN\nI read it.\n{each("\n", "\u{c}")}{line}\nBurn it.\n")
    == "<ANN> ANN: I read it. ANN: {line} ANN: Burn it."
  expect summary("{name}ANN\n{speech}Look.\nAct one of the dumb show begins.\n{speech}There.")
    == "<ANN> ANN: Look. [Act one of the dumb show begins.] ANN: There."
}

test "a line in brackets isn't dropped for having a notice's word in it" {
  line = each("(2 more)", "(More!)", "(more)")
  expect summary("{name}ANN\n{speech}I want more\n{speech}{line}\n{speech}and more.")
    == "<ANN> ANN: I want more ANN: {line} ANN: and more."
  expect summary("{name}ANN\n{speech}     (10 more)\n{speech}Go.") == "<ANN> [(10 more)] ANN: Go."
}

test "an extension that a speech gains after (MORE) is kept" {
  expect summary(
    "{name}ANN\n{speech}I saw\n{name}(MORE)\n\u{c}{name}ANN (O.S.) (CONT'D)\n{speech}a ship."
  ) == "<ANN> ANN: I saw <ANN (O.S.) (CONT'D)> ANN: a ship."
}

test "CONT'D without its brackets isn't part of a name" {
  expect summary("{name}ANN\n{speech}I saw\n{name}(MORE)\n\u{c}{name}ANN CONT'D\n{speech}a ship.")
    == "<ANN> ANN: I saw ANN: a ship."
}

test "however a speech is resumed, it keeps its speaker, and is whole unless it gains an extension" {
  first = each("", " (V.O.)")
  (second, extension) = each(
    (" (CONT'D)", ""),
    (" CONT'D", ""),
    (" - Cont’d.", ""),
    (" (continuing)", ""),
    (" (V.O.) (CONT'D)", "V.O."),
    (" (V.O.) CONT'D", "V.O."),
    (" (V.O., CONT'D)", "V.O."),
    (" (V.O./CONT'D)", "V.O."),
    (" (CONT'D) (whispering)", "whispering"),
  )
  foot = each(copy "", "{name}(MORE)\n")
  cue: Text = if first.contains(extension) { "" } else { "<ANN{second}> " }
  expect summary("{name}ANN{first}\n{speech}I saw\n{foot}\u{c}{name}ANN{second}\n{speech}a ship.")
    == "<ANN{first}> ANN: I saw {cue}ANN: a ship."
}

test "a line's number or a revision's star in the right margin isn't part of a name" {
  cue = "ANN{" ".repeat(30)}{each("5", "*")}"
  expect summary("{name}BOB\n{speech}Well?\n\n{name}{cue}\n{speech}Row.")
    == "<BOB> BOB: Well? <{cue}> ANN: Row."
}

// Bob is speaking when these rows come, and a speech follows them.
fn after_bob(rows: Str) -> Text {
  opening = "Ann\n    One.\n\nBob\n    Two.\n\n".repeat(2)
  summary("{opening}{rows}    Three.\n").cut_last_text("Bob: Two. ").1 else panic("no Bob")
}

test "one line over a blank row is still a name, if it's in capitals or speaks elsewhere" {
  (cue, speaker) = each(("NURSE", "NURSE"), ("NURSE (to Bob)", "NURSE"), ("Ann", "Ann"))
  expect after_bob("{cue}\n\n") == "<{cue}> {speaker}: Three."
  expect after_bob("{cue}\n(low)\n\n") == "<{cue}> [(low)] {speaker}: Three."
  expect after_bob("SCENE 2\n{cue}\n\n") == "[SCENE 2] <{cue}> {speaker}: Three."
}

test "a direction doesn't come to speak elsewhere by being repeated" {
  expect after_bob("He reads:\n\n    So.\n\nHe reads:\n\n")
    == "[He reads:] Bob: So. [He reads:] Bob: Three."
  expect after_bob("He reads:\n(low)\n\n") == "[He reads:] [(low)] Bob: Three."
}

test "a name that's repeated at the top of a page may have a direction directly under it" {
  expect after_bob("(MORE)\n\u{c}Bob (CONT'D)\nHe gives it to\nAnn.\n\n")
    == "[He gives it to] [Ann.] Bob: Three."
}

test "a direction keeps the speech where a page break hides its blank row, or splits it" {
  direction = each("He reads the label:", "Ann (rising) takes it.")
  expect after_bob("{direction}\n\u{c}") == "[{direction}] Bob: Three."
  expect after_bob(each("He gives it to\nAnn.\n\u{c}", "He gives it to\n\u{c}Ann.\n\n"))
    == "[He gives it to] [Ann.] Bob: Three."
}

test "a name that's left at the foot of a page keeps its speech" {
  expect after_bob("Old man\n\u{c}") == "<Old man> Old man: Three."
  expect after_bob("He sits.\nNurse\n\u{c}") == "[He sits.] <Nurse> Nurse: Three."
}

test "where names have a blank row under them, any may speak just once" {
  expect summary("Ann\n\n    One.\n\nBob\n\n    Two.\n") == "<Ann> Ann: One. <Bob> Bob: Two."
  expect summary("Ann\n\n    One,\n{"\u{c}Ann (CONT'D)\n    so.\n".repeat(2)}\nBob\n\n    Two.\n")
    == "<Ann> Ann: One, Ann: so. Ann: so. <Bob> Bob: Two."
}

test "a heading is read as one unless brackets open above it and close in its block and column" {
  (direction, kind) = each(
    ("(He has it from\n ", "direction"),
    ("(He has it from\n\u{c}", "direction"),
    ("(He has it from\n{name}(MORE)\n\u{c}{name}ANN (CONT'D)\n", "direction"),
    ("(He has it from\n{name}(MORE)\n\u{c}{name}ANN\n", "direction"),
    ("(He has it from\n\n", "heading"),
    ("    (He has it from\n", "heading"),
    ("[He has it from\n", "heading"),
    ("(He has it) from\n", "heading"),
    ("He has it from\n", "heading"),
  )
  opening = "ACT ONE\n\n{"{name}ANN\n{speech}One.\n\n".repeat(2)}"
  play = parse("{opening}{direction}Act One.)\n\n{name}BOB\n{speech}Two.\n\n{name}ANN\n{speech}So.")
  expect play?.text().first_where(line => line.text == "Act One.)")?.kind.name == kind
}

test "a bracket that's never closed hides no name or heading" {
  expect summary("(He sits\nSCENE 2\nANN (low)\n    One.\n(He stands\nBOB\n    Two :)\n")
    == "[(He sits] [SCENE 2] <ANN (low)> ANN: One. [(He stands] <BOB> BOB: Two :)"
}

test "a line within brackets doesn't show where the script's headings stand" {
  expect summary("SCENE 1\n\n{name}ANN\n{speech}(as in\n{speech}Act One.)\nHello.\n")
    == "[SCENE 1] <ANN> [(as in] [Act One.)] ANN: Hello."
}
