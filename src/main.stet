// The command line: reads the named files, and prints the result or what went wrong.
import cli
import io
import json
import system
import ./explain
import ./outline { Outline }
import ./script { Script }

// Reads plain-text scripts by their indentation, and sets revisions into their fixed pages.
type Command =
  | read(script: cli.FileOrDash, ReadOptions)  // print the scenes, speeches and directions
  | explain(script: cli.FileOrDash)  // print the levels that were learned, and each line's role

data ReadOptions {
  json: Bool,  // print them as JSON
}

Command is cli.Cli

// An input that the command can't work with, and why.
type Refusal { file: Text, reason: Text }

fn read_text(file: cli.FileOrDash) -> Text {
  io.reader_or_stdin(file.path()).read_all().into_text()
    else fail Refusal { file: file.text(), reason: "it isn't UTF-8 text" }
}

fn read_script(file: cli.FileOrDash) -> Script {
  play = script.parse(read_text(file)) else fail Refusal {
    file: file.text(),
    reason: "found no name with a speech below it at another indentation",
  }

  for doubt in explain.doubts(play) {
    io.print_error("promptbook: {file.text()}:{doubt.line_number}: warning: {doubt.reason}")
  }

  play
}

fn run(command: Command) -> Text {
  match command {
    :read(file, options) => {
      play = Outline(read_script(file).text())
      if options.json { "{json.pretty(json.encode(play))}\n" } else { play.text() }
    }
    :explain(file) => explain.report(read_script(file))
  }
}

fn main() -> u8 {
  command = cli.read<Command>("promptbook") catch e { return cli.report(e) }
  output = run(command) catch failure {
    return match failure {
      Refusal(e) => io.report(1, "promptbook: {system.unquoted_line("{e.file}: {e.reason}")}")
      io.Error(e) => io.report(2, "promptbook: {e}")
    }
  }

  io.with_stdout(add => add(output)) catch e {
    return io.report(3, "promptbook: output was lost: {e}")
  }

  0
}
