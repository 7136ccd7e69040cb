import server/scenarios { HostProcess, becomes_true, start_command, wait }
import ./theater { commands_run, start_daemon, with_theater }

with scenarios

fn screen_of(console: HostProcess) -> Text {
  var pane = tui.Pane.new(80, 24, 0)
  _ = pane.push(console.terminal_output().bytes)
  pane.frame(0).text()
}

// Types the keys, and waits for the screen to show the text.
fn press(console: HostProcess, keys: Str, expected: Str) {
  console.type_text(keys)
  expect becomes_true(2s, () => screen_of(console).contains(expected))
}

fn open_console(expected: Str) -> HostProcess {
  console = start_command("console night", has_terminal: true)
  press(console, "", expected)
  console
}

test "the first console calls the show, and the second watches until it takes over" {
  with_theater(() => {
    _ = start_daemon()
    first = open_console("IN CONTROL")
    second = open_console("has control")
    press(second, " ", "only watching")
    press(first, "\u{1b}[200~ \u{1b}[201~h", "ON HOLD")  // A pasted space isn't a Go.
    press(first, " ", "Refused: the show is on hold.")
    wait(1s)
    press(first, "r ", "running")
    press(second, "", "Standby 4 Blackout")

    press(second, "ty", "IN CONTROL")
    press(first, "", "WATCHING")
    press(second, "!", "aborted")
    first.type_text("q")
    expect first.wait_for_exit(1s) == 0 and commands_run().starts_with("thunder")
    expect not commands_run().contains("blackout")
  })
}

test "control comes back after a crash, and keys that were pressed meanwhile are dropped" {
  with_theater(() => {
    daemon = start_daemon()
    first = open_console("IN CONTROL")
    second = open_console("has control")
    daemon.signal(:kill)
    press(first, "", "NO DAEMON")
    first.type_text(" ")
    wait(1s)

    _ = start_daemon()
    press(first, "", "IN CONTROL")
    press(second, "", "has control")
    expect commands_run() == ""
  })
}

test "a console works at any size" {
  with_theater(() => {
    _ = start_daemon()
    console = open_console("IN CONTROL")
    console.resize(each(1, 30, 200), each(1, 8, 60))
    console.type_text(" ")
    wait(1s)
    expect console.exit_code() is none and commands_run() == "thunder"
  })
}
