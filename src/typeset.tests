import ./helpers { parsed }

const scene = "ANN\n    One.\n\nBOB\n        (low)\n    Two,\n    three,\n    four,\n    five.\n"

fn set_pages(text: Str, length: PageLength) -> List<Text> {
  play = parsed(text)
  setter = Typesetter(play, play)
  pages = setter.paginate(Span { start: 0, end: play.lines.size }, length)
  pages.map(((_, rows)) => setter.page(PageNumber { number: 7 }, rows, 4, length))
}

test "a name stays with its speech, and a broken speech gets its notices" {
  head = "{" ".repeat(60)}7.\n\n"
  expect set_pages(scene, 5) == [
    "{head}ANN\n    One.\n",
    "{head}BOB\n        (low)\n    Two,\n    three,\n(MORE)\n",
    "{head}BOB (CONT'D)\n    four,\n    five.\n",
  ]
}

test "a page is numbered as the script's own are" {
  indent = " ".repeat(20)
  expect set_pages("ANN\n    One.\n\n{indent}- 3 -\n", 5)
    == ["ANN\n    One.\n\n\n\n\n{indent}- 7 -\n"]
}

test "a page with no lines says so, and a margin widens if it has to" {
  play = parsed(scene)
  setter = Typesetter(play, play)
  page = setter.page(PageNumber { number: 7 }, setter.print(Span { start: 2, end: 2 }), 0, 5)
  expect page == "{" ".repeat(60)}7.\n\n(PAGE OMITTED)\n"
}

test "no page is too long" {
  length = each(5..12)
  gap = "\n".repeat(each(0..12))
  text = scene.replace("ANN\n", "ANN\n{gap}").replace("BOB\n", "BOB\n{gap}")
  expect set_pages(text.repeat(3), length).all(page => page.lines().size <= length + 2)
}
