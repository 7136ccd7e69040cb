import server/scenarios { HostProcess, main_host, run_command, set_disk_fault, start_command, wait }
import ./samples
import ./theater {
  call, commands_run, hang_journal, open_console, plain_cues, press, restart, screen_of,
  start_daemon, state_of, with_sheet,
}

with scenarios

test "the first console calls the show, and the second watches until it takes over" {
  with_sheet(samples.storm, () => {
    _ = start_daemon()
    first = open_console("IN CONTROL")
    second = open_console("has control")
    press(second, " ", "only watching")
    press(first, "\u{1b}[200~ \u{1b}[201~h", "ON HOLD")  // A pasted space isn't a Go.
    press(first, " ", "Refused: the show is on hold.")
    wait(1s)
    press(first, "r ", "running")
    press(second, "", "Standby 4 Blackout")

    press(second, "ty", "IN CONTROL")
    press(first, "", "WATCHING")
    press(second, "!", "aborted")
    first.type_text("q")
    expect first.wait_for_exit(1s) == 0 and commands_run().starts_with("thunder")
    expect not commands_run().contains("blackout")
  })
}

test "control comes back after a crash, and keys that were pressed meanwhile are dropped" {
  with_sheet(samples.storm, () => {
    daemon = start_daemon()
    first = open_console("IN CONTROL")
    second = open_console("has control")
    daemon.signal(:kill)
    press(first, "", "NO DAEMON")
    expect screen_of(first).lines()[0].contains("standby abort FOLDER --take-over")
    first.type_text(" ")
    wait(1s)

    _ = start_daemon()
    press(first, "", "IN CONTROL")
    press(second, "", "has control")
    expect commands_run() == ""
  })
}

table Typing | keys: Str {
  space      | " "
  abort      | "!"
  arrow      | "\u{1b}[B"
  escape     | "\u{1b}"
  paste      | "\u{1b}[200~x\u{1b}[201~"
  resize     | ""
}

// How often a key comes if she hammers it, and once she has held it down for 500 ms.
const hammered = 200ms
const held_down = 35ms

fn type_for(console: HostProcess, typing: Typing, interval: Duration, length: Duration) {
  for count in 0..max(length.ms() / interval.ms(), 1) {
    if typing is :resize {
      console.resize(80, 23 + count % 2)
    } else {
      console.type_text(typing.keys)
    }

    wait(interval)
  }
}

test "a Space that's held or hammered right through a crash is still one Go" {
  with_sheet(samples.storm, () => {
    daemon = start_daemon()
    console = open_console("IN CONTROL")
    type_for(console, :space, hammered, 400ms)
    daemon.signal(:kill)
    type_for(console, :space, hammered, 1s)
    _ = start_command("serve night")
    type_for(console, :space, hammered, 2s)
    expect commands_run() == "thunder lightning"
    wait(1s)
    press(console, " ", "No more cues")
  })
}

test "a double press is one Go, even if the console freezes between the two" {
  with_sheet(samples.storm, () => {
    _ = start_daemon()
    console = open_console("IN CONTROL")
    console.type_text(" ")
    wait(200ms)
    console.signal(:stop)
    console.type_text(" ")
    wait(1s)
    console.signal(:cont)
    wait(500ms)
    expect commands_run() == "thunder"
  })
}

test "a held Space is one Go whenever either process stalls, and the next real press counts" {
  is_console_stalled = each(true, false)
  (lead, stall) = (each(200ms, 1s), each(400ms, 800ms, 1600ms, 3s))
  with_sheet("cue 1\nrun thunder\ncue 2\nrun blackout", () => {
    daemon = start_daemon()
    console = open_console("IN CONTROL")
    stalled = if is_console_stalled { console } else { daemon }
    type_for(console, :space, hammered, lead)
    stalled.signal(:stop)
    type_for(console, :space, hammered, stall)
    stalled.signal(:cont)
    type_for(console, :space, hammered, 1s)
    expect commands_run() == "thunder"
    wait(600ms)
    press(console, " ", "No more cues")
  })
}

test "the first Go counts when a console that was left open finds a new performance" {
  with_sheet(samples.storm, () => {
    daemon = start_daemon()
    console = open_console("IN CONTROL")
    wait(1m)
    press(console, " ", "running")
    press(console, "!", "aborted")
    daemon.signal(:kill)
    press(console, "", "NO DAEMON")
    main_host().run_function(() => io.remove_tree("night"))
    _ = start_daemon()
    press(console, "", "IN CONTROL")
    wait(1s)
    press(console, " ", "running")
  })
}

test "a console that comes back after a crash doesn't take control from one that has it now" {
  with_sheet(samples.storm, () => {
    daemon = start_daemon()
    first = open_console("IN CONTROL")
    first.signal(:stop)
    _ = restart(daemon)
    second = open_console("IN CONTROL")
    first.signal(:cont)
    wait(1s)
    expect screen_of(first).contains("has control") and screen_of(second).contains("IN CONTROL")
  })
}

test "a question that was asked before a crash can't be answered after it" {
  with_sheet(samples.storm, () => {
    daemon = start_daemon()
    console = open_console("IN CONTROL")
    press(console, "g", "Go on 1 Thunder?")
    daemon.signal(:kill)
    press(console, "", "NO DAEMON")
    _ = start_daemon()
    press(console, "", "IN CONTROL")
    console.type_text("y")
    wait(1s)
    expect commands_run() == ""
  })
}

test "a console that's opened to watch doesn't take control, even if nobody has it" {
  with_sheet(samples.storm, () => {
    _ = start_daemon()
    watcher = start_command("console night --watch", has_terminal: true)
    press(watcher, "", "WATCHING")
    wait(1s)
    press(watcher, " ", "only watching")
    _ = open_console("IN CONTROL")
    expect commands_run() == ""
  })
}

// How a Go or a repeat is called, and which process stalls just then.
type Holdup = command_by_daemon | key_by_daemon | key_by_console

test "wherever a Go or a repeat is held up, it fires within 2 s of her call or not at all" {
  (words, keys, effect) =
    each(("go night 4", " ", "blackout"), ("again night 2 --after-take 1", "fy", "lightning"))

  holdup = each(Holdup.all)
  (stall, is_obeyed) = each((1600ms, true), (2100ms, false), (8s, false))
  with_sheet(samples.storm, () => {
    daemon = start_daemon()
    expect [call("skip night 1"), call("go night 2")] == ["ok", "ok"]
    console = if holdup is :command_by_daemon { none } else { some(open_console("IN CONTROL")) }
    if console is some(open) { press(open, "\u{1b}[A\u{1b}[A", "> 2") }
    wait(1s)

    stalled = if holdup is :key_by_console { console else panic("it's open") } else { daemon }
    stalled.signal(:stop)
    if console is some(open) { open.type_text(keys) } else { _ = start_command(words) }
    wait(stall)
    stalled.signal(:cont)
    wait(1s)
    expect commands_run() == if is_obeyed { "lightning {effect}" } else { "lightning" }
  })
}

test "Page Down and Page Up move the selection by ten cues, and Esc goes back to the standby" {
  (page_up, page_down) = ("\u{1b}[5~", "\u{1b}[6~")
  with_sheet(plain_cues(15), () => {
    _ = start_daemon()
    console = open_console("IN CONTROL")
    press(console, page_down, "> 11 ")
    press(console, page_down, "> 15 ")
    press(console, page_up, "> 5 ")
    press(console, page_up, "> 1 ")
    press(console, page_down, "> 11 ")
    press(console, "\u{1b}", "> 1 ")
  })
}

test "a hold that takes over leaves the console watching, and the countdown unfinished" {
  with_sheet(plain_cues(2).replace("run q1", "delay 3s\nrun q1"), () => {
    _ = start_daemon()
    console = open_console("IN CONTROL")
    press(console, " ", "fires in")
    expect call("hold night").ends_with("has control") and call("hold night --take-over") == "ok"
    press(console, "", "WATCHING (nobody has control)")
    press(console, "", "ON HOLD | Standby 2")

    report = run_command("report night").stdout
    expect report.contains("0 of 2 cues fired")
    expect report.contains("1  still counting down\n2  never called\n")
  })
}

test "a console works at any size" {
  with_sheet(samples.storm, () => {
    _ = start_daemon()
    console = open_console("IN CONTROL")
    console.resize(each(1, 30, 200), each(1, 8, 60))
    console.type_text(" ")
    wait(1s)
    expect console.exit_code() is none and commands_run() == "thunder"
  })
}

test "a console that can't name all the live cues says how many more there are" {
  followers = List.filled_by(30, n => "cue 1.{n}\nwith 1\nlate 1m\nrun thunder\n")
  with_sheet("cue 1\nrun thunder\n{followers.join("")}", () => {
    _ = start_daemon()
    console = open_console("IN CONTROL")
    press(
      console,
      " ",
      "No more cues to call | Live: 1, 1.0, 1.1, 1.2, 1.3, 1.4, 1.5, 1.6 and 23 more",
    )
  })
}

test "a Space just after a skip is for the cue that the skip leaves on standby, if there's one" {
  (count, fired) = each((3, "q2"), (1, ""))
  is_slow = each(false, true)
  with_sheet(plain_cues(count), () => {
    _ = start_daemon()
    console = open_console("IN CONTROL")
    if is_slow {
      hang_journal()
      console.type_text("sy")
      wait(300ms)
      console.type_text(" ")
      wait(200ms)
      set_disk_fault(:ok)
    } else {
      console.type_text("sy ")
    }

    wait(1s)
    expect commands_run() == fired and state_of("1") == "skipped"
    if count == 3 { expect state_of("3") == "STANDBY" }
    press(console, "{"\u{1b}[A".repeat(2)}gy", "done")
    wait(1s)
    expect commands_run().ends_with("q1")
  })
}

table Move      | keys: Str {
  skip          | "sy"
  space         | " "
  up            | "\u{1b}[A"
  down          | "\u{1b}[B"
  go            | "gy"
  jump_and_skip | "jy\u{1b}[Bsy"
}

type Moves = List<Move> where it.size <= 8
type Pace = answered | all_at_once | on_hung_disk

// Makes the moves in a new performance, and returns where it then stands.
fn outcome_of(moves: [Move], pace: Pace) -> Text {
  main_host().run_function(() => io.remove_tree("night"))
  daemon = start_daemon()
  console = open_console("IN CONTROL")
  if pace is :on_hung_disk { hang_journal() }
  for move in moves {
    console.type_text(move.keys)
    if pace is not :all_at_once { wait(150ms) }
  }

  set_disk_fault(:ok)
  wait(1s)
  status = run_command("status night").stdout
  for process in [console, daemon] { process.signal(:kill) }
  status
}

test "the keys that follow a skip do the same, however long its answer takes" (moves: Moves) {
  set_time_limit(120s)
  keys = [Move.skip] + moves
  with_sheet("guard 0s\n{plain_cues(5)}", () => {
    expected = outcome_of(keys, :answered)
    for pace in [Pace.all_at_once, :on_hung_disk] { expect outcome_of(keys, pace) == expected }
  })
}

test "a Space after a skip fires nothing out of turn, if the Go before it was held up too long" {
  with_sheet(plain_cues(3), () => {
    _ = start_daemon()
    console = open_console("IN CONTROL")
    hang_journal()
    console.type_text("sy ")
    wait(3s)
    console.type_text(" ")
    wait(100ms)
    set_disk_fault(:ok)
    press(console, "", "cue 3 isn't on standby")
    expect commands_run() == "" and state_of("2") == "STANDBY"
  })
}

test "an abort key that's held through a restart aborts everything" {
  with_sheet("cue 1\nrun on\nstay on\ncleanup off\ncue 1.1\nwith 1\ndelay 4s\nrun pyro", () => {
    daemon = start_daemon()
    console = open_console("IN CONTROL")
    press(console, " ", "fires in")
    daemon.signal(:kill)
    console.type_text("!")
    wait(500ms)
    type_for(console, :abort, held_down, 500ms)
    _ = start_command("serve night")
    type_for(console, :abort, held_down, 4500ms)
    expect commands_run() == "on off" and state_of("1") == "aborted, cleanup done"
  })
}

type Milliseconds = Int where 1 <= it <= 250

test "whatever she's pressing, a console has control within 1 s of a daemon, and fires nothing" (
  typing: Typing,
  interval: Milliseconds,
  downtime: Milliseconds,
) {
  set_time_limit(120s)
  with_sheet(samples.storm, () => {
    daemon = start_daemon()
    console = open_console("IN CONTROL")
    daemon.signal(:kill)
    press(console, "", "NO DAEMON")
    type_for(console, typing, 1ms * interval, 1ms * downtime)
    _ = start_command("serve night")
    type_for(console, typing, 1ms * interval, 1s)
    expect screen_of(console).contains("IN CONTROL") and commands_run() == ""
  })
}
