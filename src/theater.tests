// A simulated machine that runs the real daemon, keepers and consoles. Scripts play the effects.
import exec { Script }
import io
import extra/tui
import server/scenarios {
  HostProcess, becomes_true, main_host, power_loss, run_command, set_disk_fault, start_command,
  wait, write_file,
}
import ./folder { Folder }
import ./journal
import ./main
import ./performance { Performance }
import ./samples
import ./show { Step }

with scenarios

pub const boot_id_file = "/proc/sys/kernel/random/boot_id"

// The commands that take time or fail. Any other succeeds at once, and a test may register its own.
fn register_commands() {
  Exec.register("/bin/sh", Script {})
  for (command, length) in [
    ("drain", 2s),
    ("warm-up", 2s),
    ("lower", 3s),
    ("hoist", 6s),
    ("thunder", 10s),
    ("fog", 1m),
    ("lift", 1m),
    ("pour", 1m),
  ] {
    Exec.register("/bin/sh", Script { steps: [:sleep(length)] }, [command])
  }

  Exec.register("/bin/sh", Script { steps: [:sleep(1h)], ignores_signals: true }, ["rain"])
  Exec.register("/bin/sh", Script { code: 3 }, ["jam"])
  Exec.register("/bin/sh", Script { steps: [:sleep(1s)], code: 3 }, ["leak"])
}

// Plays a scene on a machine that has this sheet in show.cues.
pub fn with_sheet(source: Str, scene: fn()) {
  files: [(Str, [u8])] = [("show.cues", source), (boot_id_file, "first\n"), ("/dev/shm/other", "")]
  scenarios.run(main.main, autostart: false, files: files, other_programs: _ => main.main(), () => {
    register_commands()
    scene()
  })
}

// A sheet of cues from 1 up, whose commands are q1, q2 and so on.
pub fn plain_cues(count: Size) -> Text {
  List.filled_by(count, n => "cue {n + 1}\nrun q{n + 1}\n").join("")
}

// Calls each cue in turn, and lets it settle.
pub fn go(cues: Str) {
  for cue in cues.words() {
    expect call("go night {cue}") == "ok"
    wait(200ms)
  }
}

pub fn headline() -> Text { run_command("status night").stdout.lines()[1] }

const serve = "serve night show.cues"

pub fn start_daemon(arguments: Str = serve) -> HostProcess {
  daemon = start_command(arguments)
  expect becomes_true(5s, () => daemon.stdout().contains("State"))
  daemon
}

// Kills the daemon, and returns the next one once it's ready.
pub fn restart(
  daemon: HostProcess,
  arguments: Str = serve,
  downtime: Duration = 0s,
) -> HostProcess {
  daemon.signal(:kill)
  if downtime > 0s { wait(downtime) }
  start_daemon(arguments)
}

// The disk is only mended once the daemon is dead, so what that one couldn't write is lost.
pub fn restart_on_good_disk(daemon: HostProcess, downtime: Duration = 0s) -> HostProcess {
  daemon.signal(:kill)
  set_disk_fault(:ok)
  if downtime > 0s { wait(downtime) }
  start_daemon()
}

// The sheet's commands that have been started, in order.
pub fn commands_run() -> Text {
  Exec.calls.filter(words => words[0] == "/bin/sh").map(words => words[2]).join(" ")
}

// Returns "ok", or what was printed about the failure.
pub fn call(arguments: Str) -> Text {
  result = run_command(arguments)
  if result.exit_code == 0 { "ok" } else { result.stderr.trim() }
}

// What `status` says about a cue.
pub fn state_of(cue: Str) -> Text {
  table = run_command("status night").stdout
  row = table.lines().first_where(line => line.starts_with("{cue} ")) else panic("no cue {cue}")
  headings = table.lines().first_where(line => line.starts_with("Cue ")) else panic("no headings")
  row.slice(headings.size - "State".size, row.size) else ""
}

pub fn screen_of(console: HostProcess) -> Text {
  var pane = tui.Pane.new(80, 24, 0)
  _ = pane.push(console.terminal_output().bytes)
  pane.frame(0).text()
}

// Types the keys, and waits for the screen to show the text.
pub fn press(console: HostProcess, keys: Str, expected: Str) {
  console.type_text(keys)
  expect becomes_true(2s, () => screen_of(console).contains(expected))
}

pub fn open_console(expected: Str) -> HostProcess {
  console = start_command("console night", has_terminal: true)
  press(console, "", expected)
  console
}

// A simulated sync that's slow stops every thread, so here it's the write that hangs.
// test/bad_disk.py hangs real syncs.
pub fn hang_journal() {
  set_disk_fault(:stalled("night/standby.journal"), optional: true)
}

// Adds a step to the journal, as a daemon does just before it carries that step out. That's as of
// now, unless a time is given.
pub fn journal_only(step: Step, at: Duration? = none) {
  main_host().run_function(() => {
    var (log, entries) = journal.open("night/standby.journal")
    log.append([samples.entry(at else Performance.replay(entries).now(), :step(step))])
  })
}

// Where the keepers have their sockets and endings.
pub fn keepers_folder() -> Text {
  layout = main_host().run_function(() => Folder.open("night").takes().layout)
  :with_id(id) = layout else panic("the performance has begun")
  "night/takes/{id}"
}

// The keeper of a take that has started, such as "1-1". Processes are numbered in order.
pub fn keeper_of(take_name: Str) -> HostProcess {
  var process = HostProcess { n: 0 }
  while not process.words().has(take_name) { process.n += 1 }
  process
}

pub fn reboot() {
  power_loss()
  write_file(boot_id_file, "second\n")
}

pub fn reminder_names() -> List<Text> {
  main_host().run_function(() => io.list_names("/dev/shm")).filter(name => name != "other")
}

pub fn has_warning() -> Bool { run_command("status night").stdout.contains("WARNING") }

// The report's notes, without their times.
pub fn notes() -> List<Text> {
  (_, section) = run_command("report night").stdout.cut_text("\nNotes\n")
  (section else "").lines().map(line => copy line["09:00:00  ".size..])
}
