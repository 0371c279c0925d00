// These tests run the real main on a simulated machine.
import server/scenarios { CommandResult, run_command, write_file }

const old_script: [u8] = embed "../samples/old.txt"

fn with_samples(scene: fn()) {
  scenarios.run(main, autostart: false, () => {
    write_file("old", old_script)
    scene()
  })
}

fn refusal(message: Str) -> CommandResult {
  CommandResult { exit_code: 1, stderr: "promptbook: {message}\n" }
}

test "read recovers the scenes, with their speeches rejoined" with scenarios {
  expected = """
    == SCENE 1 ==

    [The lamp room of a lighthouse. Night.
     Wind worries at the glass.]

    MARTA
        Is there oil enough?

    TOMAS
        (not looking)
        There is oil.

    MARTA
        That isn't what I asked. My father
        kept this light for thirty years
        and never once let it go out.
        [The flame gutters.]
        TOMAS

    TOMAS
        I see it.

    == SCENE 2 ==

    [The rocks below. Dawn.]

    TOMAS
        No wreckage.

    MARTA
        Not on this side.

    [She walks on. He follows.]

    """
  with_samples(() => {
    expect run_command("read old") == CommandResult { stdout: expected }
  })
}

test "read prints JSON" with scenarios {
  expected = `{"speakers":["ANN"],"scenes":[{"elements":[{"type":"direction","lines":["Dusk."]}]},`
    + `{"heading":"ACT I","elements":[{"type":"speech","speaker":"ANN","cue":"ANN (OFF)","parts":[`
    + `{"type":"direction","lines":["(low)"]},{"type":"dialogue","lines":["Come","in."]}]}]}]}`
  input = "        Dusk.\n\nACT I\n\nANN (OFF)\n        (low)\n    Come\n    in.\n"
  with_samples(() => {
    expect run_command("read - --json", input: input)
      == CommandResult { stdout: "{json.pretty(expected)}\n" }
  })
}

test "input that isn't a script is refused" with scenarios {
  with_samples(() => {
    expect run_command("read -", input: "ANN\nHello.\n")
      == refusal("-: found no name with a speech below it at another indentation")
    write_file("binary", [u8(0xff)])
    expect run_command("read binary") == refusal("binary: it isn't UTF-8 text")
    expect run_command("read x")
      == CommandResult { exit_code: 2, stderr: "promptbook: \"x\": no such file or folder\n" }
  })
}
