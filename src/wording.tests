test "a notice needs its brackets or its colon" {
  expect notice(each("(MORE)", "(more)", "[More...]")) == :more
  expect notice(each("(CONTINUED)", "(cont’d)", "CONTINUED:", "12 CONTINUED: (2) 12")) == :continued
  expect notice(omitted_notice) == :omitted
  expect notice(each("MORE", "MORE!", "CONTINUED", "(more quietly)", "IT CONTINUED:", "()")) is none
}

test "the notice for a run names two pages" {
  (first, last) = each(("2", "4"), ("2aA", "2B"), ("I-9", "II-3-1A"))
  text = each("(PAGES {first} TO {last} OMITTED)", "[Pages {first} to {last} omitted]")
  expect notice(text) == :omitted and omitted_run(text).map(run => "{run}") == "{first} to {last}"
}

test "what only resembles the notice for a run is text" {
  text = each(
    "PAGES 2 TO 4 OMITTED",
    "(PAGES 2 TO 4 OMITTED!)",
    "(PAGES TORN TO SHREDS OMITTED)",
    "(PAGES 2 TO OMITTED)",
    "(SCENES 2 TO 4 OMITTED)",
    "(PAGES 2 TO 4 OMITTED BY ANN)",
  )
  expect notice(text) is none
}

test "a cue's extensions aren't part of the name" {
  expect name_in(each("ANN", "ANN.", "ANN:", "ANN (V.O.) (CONT'D)", "ANN [aside]")) == "ANN"
  expect name_in("MRS. O'DAY") == "MRS. O'DAY"
  expect without_continued(each("ANN (CONT'D)", "ANN (cont.)", "ANN[Continued]")) == "ANN"
  expect without_continued(each("ZOË (V.O.) (CONT’D)", "ZOË (CONT'D) (V.O.)")) == "ZOË (V.O.)"
  plain = each("ANN", "ANN (V.O.)", "CONT'D)", "TO BE CONTINUED")
  expect without_continued(plain) == plain and not has_continued(plain)
  expect has_continued(each("ANN (CONT'D)", "ANN CONT'D", "ANN (V.O., CONT'D)"))
}

test "names needn't be in capitals, but directions aren't names" {
  expect could_be_name(each("ANN", "Lady Macbeth", "Ham.", "ann", "1ST WITCH", "2", "花子"))
  expect not could_be_name(each("(He sits)", "He sits.", "the door)", "* * *", "ACT ONE", ""))
  expect name_likeness("ANN") > name_likeness(each("Ann", "NO.", "STOP!"))
}

test "headings" {
  expect is_heading(each("ACT II", "Scene 3. A field", "ACT ONE, SCENE TWO", "SCENE TWENTY-ONE"))
  expect is_heading(each("PROLOGUE", "INT. KITCHEN - DAY", "12A   EXT. PIER   12A"))
  expect is_heading(
    each("Act 1 scene 2", "Scene 3: the field", "Scene 3, later", "ACT II continued")
  )
  expect is_edge_heading(each("ACT ONE SCENE TWO.", "SCENE 2 THE FIELD", "Scene 3. A field."))
  expect not is_heading(each("ACT NOW", "ACT", "INTO THE BOAT", "scene two was better", "12", ""))
}

test "a line looks like a name with either sign of one, and is plainly one with both" {
  expect is_plainly_name(each("ANN", "ANN (V.O.)", "THE OLD HARBOR MASTER"))
  either = each("Ann", "ANN.", "ANN,")
  expect looks_like_name(either) and not is_plainly_name(either)
  expect not looks_like_name(each("Ann.", "ANN!", "THE VERY OLD HARBOR MASTER", "(ANN)"))
}
