import server/scenarios { CommandResult, run_command, write_file }
import ./fixtures { far_row, lamp_bodies, more, paged }
import ./main { with_samples }

fn expect_reprint(original: Str, draft: Str, expected: Str, why: Str) {
  with_samples(() => {
    write_file("old", original)
    write_file("new", draft)
    revised = run_command("revise old new")
    expect (revised.exit_code, revised.stdout[..]) == (0, expected)
    expect revised.stderr.lines().filter(line => not line.contains(": warning: "))
      == ["promptbook: {why}"[..]]
  })
}

test "a page of directions is printed again, if the page that it went by is cut" with scenarios {
  first = lamp_bodies[0].replace("\n\n", "\n\nShe stands.\n\n")
  second =
    "                ANN\n        Was the lamp lit?\n\n                BOB\n        It was lit.\n"
  expect_reprint(
    paged("1 2 3", [first, second, "    She sits.\n"], far_row),
    "{first}\nShe sits.\n",
    paged("2 3", ["            (PAGE OMITTED)\n", "She sits.\n"], far_row),
    why: "page 3 is printed again, since it would otherwise be misread",
  )
}

test "a page is printed again, if its stray (MORE) would join two speeches" with scenarios {
  reply = "            BOB\n    It was lit.\n"
  expect_reprint(
    paged("1 2", [lamp_bodies[0] + more, lamp_bodies[1]], far_row),
    "{lamp_bodies[0]}\n{reply}",
    paged("1 2", [lamp_bodies[0], reply], far_row),
    why: "page 1 is printed again, since page 2 would otherwise be misread",
  )
}
