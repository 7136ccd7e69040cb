// The guard against a double press, when Gos have to wait for the journal.
import server/scenarios { set_disk_fault, start_command, wait, write_file }
import ./theater {
  call, commands_run, hang_journal, open_console, plain_cues, press, start_daemon, with_theater,
}

with scenarios

fn with_plain_cues(source: Str, scene: fn()) {
  with_theater(() => {
    write_file("storm.cues", source)
    scene()
  })
}

test "a double press is refused, however long the first Go's write takes" {
  with_plain_cues(plain_cues(3), () => {
    _ = start_daemon()
    hang_journal()
    first = start_command("go night 1")
    wait(100ms)
    second = start_command("go night 2")
    wait(800ms)
    set_disk_fault(:ok)
    wait(1s)
    expect first.exit_code() == 0 and second.stderr().contains("double press")
    expect commands_run() == "q1"
  })
}

test "a Space just after a Go by name is a double press, however long that one's write takes" {
  with_plain_cues(plain_cues(3), () => {
    _ = start_daemon()
    console = open_console("IN CONTROL")
    hang_journal()
    console.type_text("\u{1b}[B\u{1b}[Bgy")
    wait(100ms)
    console.type_text(" ")
    wait(800ms)
    set_disk_fault(:ok)
    wait(1s)
    expect commands_run() == "q3"
    press(console, "", "came too soon")
  })
}

test "two Gos that she gave 1 s apart both fire, even if they wait behind the same write" {
  with_plain_cues(plain_cues(3), () => {
    _ = start_daemon()
    hang_journal()
    _ = start_command("skip night 3")
    wait(100ms)
    _ = start_command("go night 1")
    wait(1s)
    _ = start_command("go night 2")
    wait(100ms)
    set_disk_fault(:ok)
    wait(1s)
    expect commands_run() == "q1 q2"
  })
}
