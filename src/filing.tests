import ./helpers { parsed }

test "the last check turns down a wrong word, a wrong speaker and a missing or repeated page" {
  original = parsed("ANN\n    One.\n\u{c}BOB\n    Two.\n")
  draft = parsed("ANN\n    One.\nBOB\n    Three.\n")
  head = "{" ".repeat(60)}2.\n\n"
  expect is_faithful(original, "{head}BOB\n    Three.\n", draft)
  wrong = each(
    "",
    "{head}BOB\n    Tree.\n",
    "{head}    Three.\n",
    "{head.replace("2", "2A")}BOB\n    Three.\n",
    "{head}BOB\n    Tree.\n\u{c}{head}BOB\n    Three.\n",
    "9.\nBOB\n    Three.\n",
  )
  expect not is_faithful(original, wrong, draft)
}

test "the last check turns down a page that takes away what stood for a run" {
  head = "{" ".repeat(60)}2.\n\n"
  original = parsed("ANN\n    One.\n\u{c}{head}(PAGES 2 TO 4 OMITTED)\n")
  draft = parsed("ANN\n    One.\nBOB\n    Two.\n")
  expect is_faithful(original, "{head.replace("2", "1A")}BOB\n    Two.\n", draft)
  expect not is_faithful(original, "{head}BOB\n    Two.\n", draft)
}
