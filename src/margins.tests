// Directions at 0, dialogue at 10 and names at 20, so dialogue above a direction is as far from it
// as a name is from its speech.
const opening = """
  She waits.
                      BOB
            Is it lit?
                      ANN
            Not yet.
                      BOB
  """

// The rows of the page that follows the opening, whose last speech is `speech`.
fn second_page(speech: Str, rows: [(Int, Str)]) -> List<Placed> {
  page = rows.map(((indent, text)) => " ".repeat(indent) + text).join("\n")
  bodies = pages.split("{opening}\n          {speech}\n\u{c}{page}").pages.map(each => each.body())
  place(bodies, layout.learn(bodies) else panic("no layout")).filter(placed => placed.page == 1)
}

fn positions(placed: [Placed]) -> List<Position> { placed.map(each => each.position) }

test "a page with speeches is placed however far it drifts" {
  margin = each(0..40)
  placed = second_page("Hurry.", [
    (margin + 10, "ANN"),
    (margin, "Why?"),
    (margin + 10, "BOB"),
    (margin, "Look."),
  ])
  expect placed.all(each => each.margin == margin and not each.starts_guess)
  expect positions(placed) == [:name, :dialogue, :name, :dialogue]
}

test "a shout at the top of a page doesn't move the margin" {
  drift = each(0..=3)
  placed =
    second_page("I called out", [(10 + drift, each("ANN", "HELP", "STOP!")), (drift, "He waves.")])
  expect positions(placed) == [:dialogue, :elsewhere]
}

test "a page with no names follows on from the one before" {
  expect positions(second_page("I saw", [(each(2..=18), "a ship.")])) == [:dialogue]
  expect positions(second_page("Hurry.", [(each(0..=3), "She climbs.")])) == [:elsewhere]
}

test "a page that's halfway between two levels is flagged as a guess" {
  expect second_page("Hurry.", [(5, "She climbs.")])[0].starts_guess
}

test "the margin may change after (MORE)" {
  placed = second_page("Hurry.", [
    (20, "ANN"),
    (10, "I am"),
    (20, "(MORE)"),
    (26, "ANN (CONT'D)"),
    (16, "trying."),
  ])
  expect placed.map(each => each.margin) == [10, 10, 10, 16, 16]
}

test "a shouted name above a direction doesn't move a steady margin, but makes it a guess" {
  placed = second_page("Hurry.", [(10, each("ANN", "BOB")), (0, "She climbs.")])
  expect positions(placed) == [:dialogue, :elsewhere] and placed[0].starts_guess
}
