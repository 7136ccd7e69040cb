// standby COMMAND ...
//
// Fires a stage show's effects from a cue sheet. This file only reads the command line.
import cli
import io
import json
import system
import unicode
import ./failure { Failure }
import ./folder
import ./keeper
import ./sheet { Sheet }

// Fires a stage show's effects from a cue sheet.
type Command =
  | check(sheet: cli.File)  // look for mistakes in a cue sheet, and list its cues
  // look after one effect (only the daemon runs this)
  | keep(folder: cli.File, name: Text, order: Text)

Command is cli.Cli

fn read_sheet(file: cli.File) -> Sheet {
  sheet.parse(io.read_text(file.path())) catch sheet.Mistake(mistake) {
    fail Failure { message: "{file.text()}:{mistake.line}: {mistake.message}" }
  }
}

fn check(file: cli.File) {
  parsed = read_sheet(file)
  var rows: List<List<Text>> = [["Cue", "Effect", "When", "May be late by"]]
  for cue in parsed.cues {
    rows.push([cue.name, cue.label, parsed.describe_trigger(cue), "{cue.allowance}"])
  }

  io.write_stdout("{parsed.title}\n{unicode.format_table(rows, [])}")
}

fn run(command: Command) {
  match command {
    :check(file) => check(file)
    :keep(directory, name, order) => keeper.run(
      folder.TakeFiles { folder: directory.path(), name },
      json.decode<keeper.Order>(order),
    )
  }
}

fn main() -> u8 {
  command = cli.read<Command>("standby") catch e { return cli.report(e) }
  run(command) catch e {
    return io.report(1, "standby: {system.unquoted_line("{e}")}")
  }

  0
}
