import ./fixtures { starred }

test "a star that ends a row in column 60 or beyond isn't text" {
  text = each("", "ANN", "There is *some* oil.", "ZOË   *", "灯台", "x".repeat(52))
  row = Row(starred("    {text}", each(60, 72, 200)) + each("", "\r", "  "), 1)
  expect row.text == text and row.is_blank() == text.is_empty()
}

test "any other star is text" {
  source = each(
    copy "* * *",
    starred("ANN", 59),
    starred("ZOË ZOË", 59),
    starred("x".repeat(69), 72),
    starred("ANN", 72) + "*",
    starred("ANN", 72) + " 5",
  )
  expect Row(source, 1).text == source
}

test "a tab takes a star's column to the next stop" {
  expect Row("\t\t\t\t\t\t\tANN   *", 1).text == "ANN"
  expect Row("\t\t\t\t\t\tANN   *", 1).text == "ANN   *"
}
