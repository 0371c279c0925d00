fn parsed(text: Str) -> Script { script.parse(text) else panic("no layout") }

test "the last check turns down a wrong word, a wrong speaker and a missing page" {
  original = parsed("ANN\n    One.\n\u{c}BOB\n    Two.\n")
  draft = parsed("ANN\n    One.\nBOB\n    Three.\n")
  head = "{" ".repeat(60)}2.\n\n"
  expect is_faithful(original, "{head}BOB\n    Three.\n", draft)
  wrong = each(
    "",
    "{head}BOB\n    Tree.\n",
    "{head}    Three.\n",
    "{head.replace("2", "2A")}BOB\n    Three.\n",
    "9.\nBOB\n    Three.\n",
  )
  expect not is_faithful(original, wrong, draft)
}
