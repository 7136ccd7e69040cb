// standby COMMAND ...
//
// This file has the command line, and the commands that do one thing and exit.
import cli
import io
import json
import system
import tasks
import unicode
import zone
import ./board
import ./console
import ./daemon
import ./failure { Failure }
import ./folder { Folder, Layout, TakeFiles, Takes }
import ./journal
import ./keeper
import ./link { Link }
import ./opening { Script }
import ./protocol { Call }
import ./report
import ./rescue
import ./sheet { Sheet }
import ./timebase

// How long an abort waits for a daemon that has the folder to begin listening.
const max_startup = 2s

// Fires a stage show's effects from a cue sheet.
type Command =
  | check(sheet: cli.File)  // look for mistakes in a cue sheet, and list its cues
  | serve(folder: cli.File, sheet: cli.File?, Start)  // begin a performance, or pick it up
  | rehearse(folder: cli.File, sheet: cli.File?, Start)  // the same, with stand-ins for the effects
  | console(folder: cli.File, Seat)  // open a full-screen console
  | status(folder: cli.File)  // print where the show stands
  | go(folder: cli.File, cue: Text)  // call a cue that hasn't fired
  | again(folder: cli.File, cue: Text, Again)  // deliberately fire a cue once more
  | skip(folder: cli.File, cue: Text)  // pass over a cue
  | jump(folder: cli.File, cue: Text)  // put a cue on standby, forward or back
  | abort(folder: cli.File, cue: Text?, Urgent)  // stop a cue and its follow-ons, or everything
  | hold(folder: cli.File, Urgent)  // freeze the countdowns, and fire nothing
  | resume(folder: cli.File)  // end a hold
  | report(folder: cli.File)  // print the nightly report
  // (the daemon runs this for each effect)
  | keep(folder: cli.File, name: Text, order: Text, id: Text?)

data Start {
  from: Text?,  // begin at this cue, and skip those before it
}

data Seat {
  watch: Bool,  // don't ask for control
}

data Again {
  after_take: Int,  // how many times it has fired so far
}

data Urgent {
  take_over: Bool,  // take control from the console that has it, or abort everything with no daemon
}

Command is cli.Cli

fn parse_sheet(file: cli.File, source: Str) -> Sheet {
  sheet.parse(source) catch mistake {
    fail Failure { message: "{file.text()}:{mistake.line}: {mistake.message}" }
  }
}

fn check(file: cli.File) {
  parsed = parse_sheet(file, io.read_text(file.path()))
  var rows: List<List<Text>> = [["Cue", "Effect", "When", "May be late by"]]
  has_stops = parsed.cues.any(cue => not cue.stops.is_empty())
  if has_stops { rows[0].push("Stops") }
  for cue in parsed.cues {
    var row: List<Text> = [cue.name, cue.label, parsed.describe_trigger(cue), "{cue.allowance}"]
    if has_stops {
      row.push(cue.stops.map(place => parsed.cues[place].name).join(", "))
    }

    rows.push(row)
  }

  io.write_stdout("{parsed.title}\n{unicode.format_table(rows, [])}")
}

fn read_script(file: cli.File?, start: Start) -> Script? {
  named = try file
  source = io.read_text(named.path())
  Script {
    first_cue: start.from,
    source,
    sheet: parse_sheet(named, source),
    folder: io.real_path("{named.setting().parent_folder()}"),
  }
}

fn status(directory: cli.File) {
  link = Link.connect(Folder.open(directory.path()))
  io.write_stdout(board.summary(link.performance, link.performance.now(), link.status.starting))
  for warning in board.warnings(link.performance.show, link.status) {
    io.write_stdout("\n{warning}\n")
  }
}

fn send(directory: cli.File, call: Call, is_takeover: Bool = false) {
  uptime = timebase.uptime()
  var link = Link.connect(Folder.open(directory.path()))
  if is_takeover { link.ask(:take_control(true)) }
  link.ask(link.stamped(call, uptime))
  Console.print(board.headline(link.performance))
  for warning in board.warnings(link.performance.show, link.status) { Console.print(warning) }
}

// This goes through the daemon if there is one, and otherwise straight to the keepers.
fn abort_everything(directory: cli.File) {
  folder = Folder.open(directory.path())
  give_up_at = Clock.monotonic() + max_startup
  loop {
    send(directory, :abort(none), is_takeover: true) catch e {
      if not folder.holds_performance() { fail e }
      if rescue.abort_everything(folder) is some(done) { return print_rescue(done) }

      // A daemon has the folder, but it may be just starting or just dying.
      if Clock.monotonic() > give_up_at or tasks.sleep(20ms) is not :woke { fail e }
      continue
    }

    return
  }
}

fn print_rescue(done: rescue.Rescue) {
  for cue in done.told { Console.print("Told cue {cue} to stop.") }
  if not done.problems.is_empty() { fail Failure { message: done.problems.join("; ") } }
  if done.told.is_empty() { Console.print("Stopped no cues, as nothing was running.") }
}

fn print_report(directory: cli.File) {
  entries = journal.read(folder.journal_in(directory.path()))
  io.write_stdout(report.write(entries, zone.local(system.time_zone())))
}

fn run(command: Command) {
  claim before daemon.serve(_, mode, _) { (mode is :rehearsal) == (command is :rehearse(_, _, _)) }

  match command {
    :check(file) => check(file)
    :serve(directory, file, start) =>
      daemon.serve(directory.path(), :performance, read_script(file, start))
    :rehearse(directory, file, start) =>
      daemon.serve(directory.path(), :rehearsal, read_script(file, start))
    :console(directory, seat) => console.run(Folder.open(directory.path()), seat.watch)
    :status(directory) => status(directory)
    :go(directory, cue) => send(directory, :go(cue))
    :again(directory, cue, options) => send(directory, :again(cue, options.after_take))
    :skip(directory, cue) => send(directory, :skip(cue))
    :jump(directory, cue) => send(directory, :jump(cue))
    :abort(directory, none, options) if options.take_over => abort_everything(directory)
    :abort(directory, cue, options) => send(directory, :abort(cue), options.take_over)
    :hold(directory, options) => send(directory, :hold, options.take_over)
    :resume(directory) => send(directory, :resume)
    :report(directory) => print_report(directory)
    :keep(directory, name, order, id) => {
      takes = Takes { folder: directory.path(), layout: Layout.of(id) }
      keeper.run(TakeFiles { takes, name }, json.decode<keeper.Order>(order))
    }
  }
}

fn main() -> u8 {
  command = cli.read<Command>("standby") catch e { return cli.report(e) }
  run(command) catch e {
    return io.report(1, "standby: {system.unquoted_line("{e}")}")
  }

  0
}
