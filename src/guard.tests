// The guard against a double press, when Gos have to wait for the journal.
import server/scenarios { HostProcess, set_disk_fault, start_command, wait }
import ./theater {
  call, commands_run, hang_journal, open_console, plain_cues, press, restart, start_daemon,
  with_sheet,
}

with scenarios

test "a double press is refused, however long the first Go's write takes" {
  with_sheet(plain_cues(3), () => {
    _ = start_daemon()
    hang_journal()
    first = start_command("go night 1")
    wait(100ms)
    second = start_command("go night 2")
    wait(800ms)
    set_disk_fault(:ok)
    wait(1s)
    expect first.exit_code() == 0 and second.stderr().contains("double press")
    expect commands_run() == "q1"
  })
}

test "a Space just after a Go by name is a double press, however long that one's write takes" {
  with_sheet(plain_cues(3), () => {
    _ = start_daemon()
    console = open_console("IN CONTROL")
    hang_journal()
    console.type_text("\u{1b}[B\u{1b}[Bgy")
    wait(100ms)
    console.type_text(" ")
    wait(800ms)
    set_disk_fault(:ok)
    wait(1s)
    expect commands_run() == "q3"
    press(console, "", "came too soon")
  })
}

test "two Gos that she gave 1 s apart both fire, even if they wait behind the same write" {
  with_sheet(plain_cues(3), () => {
    _ = start_daemon()
    hang_journal()
    _ = start_command("skip night 3")
    wait(100ms)
    _ = start_command("go night 1")
    wait(1s)
    _ = start_command("go night 2")
    wait(100ms)
    set_disk_fault(:ok)
    wait(1s)
    expect commands_run() == "q1 q2"
  })
}

test "the guard goes by when she gave a Go, even after a crash" {
  (gap, fired) = each((4900ms, "q1"), (5100ms, "q1 q2"))
  with_sheet("guard 5s\n{plain_cues(3)}", () => {
    daemon = start_daemon()
    hang_journal()
    _ = start_command("skip night 3")
    wait(100ms)
    given_at = Clock.monotonic()
    _ = start_command("go night 1")
    wait(1500ms)
    set_disk_fault(:ok)
    wait(400ms)
    _ = restart(daemon)
    wait(given_at + gap - Clock.monotonic())
    _ = call("go night 2")
    wait(1s)
    expect commands_run() == fired
  })
}

test "a Go is a double press even if the one just before it has waited too long to fire" {
  with_sheet(plain_cues(3), () => {
    _ = start_daemon()
    hang_journal()
    _ = start_command("skip night 3")
    wait(100ms)
    first = start_command("go night 1")
    wait(500ms)
    second = start_command("go night 2")
    wait(1700ms)
    set_disk_fault(:ok)
    wait(1s)
    expect first.stderr().contains("held up") and second.stderr().contains("double press")
    expect commands_run() == "" and call("go night 1") == "ok"
  })
}

test "at the console, the guard is timed from each key, even if it freezes between the two" {
  (gap, fired) = each((730ms, "q3"), (770ms, "q3 q1"))
  (lead, is_frozen) = (each(0ms, 50ms, 90ms), each(false, true))
  with_sheet(plain_cues(3), () => {
    _ = start_daemon()
    console = open_console("IN CONTROL")
    press(console, "\u{1b}[B\u{1b}[Bg", "Go on 3?")
    wait(lead)
    console.type_text("y")
    wait(100ms)
    if is_frozen { console.signal(:stop) }
    wait(gap - 100ms)
    console.type_text(" ")
    wait(500ms)
    console.signal(:cont)
    wait(1s)
    expect commands_run() == if is_frozen { "q3" } else { fired }
  })
}

type Tenths = Int where 1 <= it <= 12

// Each comes so many tenths of a second after the one before.
type Turn = go | hang | mend | abort | crash
type Night = List<(Tenths, Turn)> where it.size <= 12

test "whatever the disk does, a double press is a Go within the guard time of the last real one" (
  night: Night,
) {
  set_time_limit(120s)
  with_sheet(plain_cues(13), () => {
    var daemon = start_daemon(), gos = List<(HostProcess, Bool)>(), last_real: Duration? = none
    var now = 0s, is_hung = true
    hang_journal()
    began = Clock.monotonic()
    for (pause, turn) in [(Tenths(1), Turn.go)] + night {
      now += 100ms * pause
      wait(began + now - Clock.monotonic())
      match turn {
        :go => {
          is_double = last_real is some(last) and now - last < 750ms
          if not is_double { last_real = now }
          gos.push((start_command("go night {gos.size + 1}"), is_double))
        }
        :hang | :mend => {
          is_hung = turn is :hang
          if is_hung { hang_journal() } else { set_disk_fault(:ok) }
        }
        :abort => _ = start_command("abort night")
        // Only a Go that's in the journal can be known after a crash.
        :crash => if not is_hung
            and gos.all(((go, is_double)) => is_double or go.exit_code() == 0) {
          daemon.signal(:kill)
          daemon = start_command("serve night")
        }
      }
    }

    set_disk_fault(:ok)
    wait(2s)
    for at, (go, is_double) in gos {
      if is_double {
        expect go.exit_code() == 1 and not commands_run().words().has("q{at + 1}")
      } else {
        expect not go.stderr().contains("double press")
      }
    }
  })
}
