import net
import sim
import system
import tasks
import server/scenarios {
  becomes_true, main_host, power_loss, run_command, set_disk_fault, start_command, wait,
}
import ./link { Link }
import ./samples
import ./theater {
  call, commands_run, hang_journal, has_warning, notes, open_console, press, restart, screen_of,
  start_daemon, state_of, with_sheet,
}
import ./timebase { uptime }

with scenarios

test "thunder rolls, lightning follows, and the rain is aborted and cleaned up" {
  with_sheet(samples.storm, () => {
    _ = start_daemon()
    expect state_of("1") == "STANDBY" and call("go night 1") == "ok"
    wait(1800ms)
    expect commands_run() == "thunder"
    wait(300ms)
    expect commands_run() == "thunder lightning"
    wait(9s)
    expect state_of("1") == "done" and state_of("3").starts_with("running")
    expect call("abort night") == "ok"
    wait(2s)
    expect state_of("3") == "aborted, cleanup done"
    expect commands_run() == "thunder lightning rain dry"
  })
}

test "a follow-on serves its whole delay after its leader's real end" {
  with_sheet("cue 1\nrun thunder\ncue 2\nafter 1\ndelay 2s\nrun echo", () => {
    _ = start_daemon()
    expect call("go night 1") == "ok"
    wait(11900ms)
    expect commands_run() == "thunder"
    wait(200ms)
    expect commands_run() == "thunder echo"
  })
}

test "a follow-on that's aborted while its leader runs doesn't fire when that ends" {
  with_sheet(samples.storm, () => {
    _ = start_daemon()
    expect [call("go night 1"), call("abort night 3")] == ["ok", "ok"]
    wait(1m)
    expect commands_run() == "thunder lightning" and state_of("3") == "aborted before it fired"
    expect call("go night 3") == "ok"
  })
}

test "an aborted effect is asked to stop, and only killed once its grace is over" {
  with_sheet("grace 5s\n{samples.storm}", () => {
    _ = start_daemon()
    expect call("go night 3") == "ok"
    wait(1s)
    expect call("abort night 3") == "ok"
    wait(4800ms)
    expect Exec.signals.first() == :term and state_of("3") == "aborting"
    wait(400ms)
    expect state_of("3") == "aborted, cleanup done"
  })
}

test "a keeper that may have started leaves its cue uncertain, and one that didn't is a failure" {
  (error, state) = each(
    (system.FsError.other, "UNCERTAIN"),
    (system.FsError.busy, "UNCERTAIN"),
    (system.FsError.denied, "didn't start"),
  )
  with_sheet(samples.storm, () => {
    _ = start_daemon()
    Exec.spawn.answer_next(:failed(error))
    expect call("go night 1") == "ok"
    wait(1m)
    expect state_of("1").starts_with(state) and state_of("2") == "WAITING: its leader is in doubt"
    expect call("go night 1").ends_with("already fired") and commands_run() == ""
  })
}

test "hold, resume, skip and again" {
  with_sheet(samples.storm, () => {
    _ = start_daemon()
    expect [call("skip night 3"), call("go night 1"), call("hold night")] == ["ok", "ok", "ok"]
    wait(1m)
    expect call("go night 4") == "standby: refused: the show is on hold"
    expect commands_run() == "thunder" and call("resume night") == "ok"
    wait(3s)
    expect call("again night 2 --after-take {each(0, 2)}").contains("isn't the cue's latest take")
    expect call("again night 2 --after-take 1") == "ok"
    wait(3s)
    expect call("again night 2 --after-take 1").contains("isn't the cue's latest take")
    expect call("go night 9") == "standby: refused: there's no such cue"
    expect commands_run() == "thunder lightning lightning" and state_of("2") == "done (take 2)"
  })
}

test "of several Gos at once, one fires" {
  with_sheet(samples.storm, () => {
    _ = start_daemon()
    sim.set_max_delay(10ms)
    answers = simulate(only: [], () => tasks.map(["1", "4", "1"], cue => call("go night {cue}")))
    wait(500ms)
    expect answers.count(answer => answer == "ok") == 1
    expect commands_run() is "thunder" | "blackout"
  })
}

test "while the journal can't be written, nothing fires, but an abort gets through" {
  with_sheet(samples.storm, () => {
    _ = start_daemon()
    expect call("go night 3") == "ok"
    wait(1s)
    expect call("go night 1") == "ok"
    wait(1s)
    set_disk_fault(each(:full, :error))
    expect call("go night 4").contains("the journal can't be written")
    expect call("abort night 3") == "ok"
    wait(5s)
    expect state_of("3") == "aborted, cleanup done" and state_of("2") == "WAITING: overdue"
    expect commands_run() == "rain thunder dry"

    set_disk_fault(:ok)
    wait(1s)
    expect call("go night 4") == "ok"
  })
}

test "a hold, a skip and an abort that couldn't be journaled are written once the disk recovers" {
  with_sheet(samples.storm, () => {
    daemon = start_daemon()
    expect call("go night 1") == "ok"
    wait(1s)
    set_disk_fault(each(:full, :error))
    expect [call("hold night"), call("skip night 4"), call("abort night 2")] == ["ok", "ok", "ok"]
    expect run_command("status night").stdout.contains("WARNING: nothing can fire")

    set_disk_fault(:ok)
    wait(200ms)
    expect not run_command("status night").stdout.contains("WARNING")
    power_loss()
    expect start_daemon().stdout().contains("ON HOLD")
    expect [state_of("2"), state_of("4")] == ["aborted before it fired", "skipped"]
  })
}

test "a Go that couldn't be journaled is forgotten, and doesn't begin a countdown" {
  with_sheet("cue 1\ndelay 2s\nlate 1h\nrun curtain", () => {
    daemon = start_daemon()
    set_disk_fault(each(:full, :error))
    expect call("go night 1").contains("the journal can't be written")
    set_disk_fault(:ok)
    wait(5s)
    expect not run_command("status night").stdout.contains("WARNING")
    _ = restart(daemon, "serve night")
    wait(5s)
    expect commands_run() == ""
  })
}

test "a second daemon is turned away, and so is a call with no daemon" {
  with_sheet(samples.storm, () => {
    daemon = start_daemon()
    expect call("serve night show.cues") == "standby: a daemon is already running in night"
    daemon.signal(:kill)
    expect call("go night 1").starts_with("standby: no daemon is running")
  })
}

fn connect() -> Link { Link.connect(Folder.open("night")) }

test "one console has control, until it leaves or another takes over" {
  with_sheet(samples.storm, () => {
    _ = start_daemon()
    main_host().run_function(() => {
      var first = connect(), second = connect()
      first.ask(:take_control(false))
      expect second.ask(:take_control(false)) fails _
      expect second.status.in_control is :process(_) and first.status.in_control is :you
      expect second.ask(second.stamped(:go("1"), uptime())) fails _
      expect second.ask(second.stamped(:abort(none), uptime())) fails _
      expect call("go night 1").ends_with("has control")
      first.ask(first.stamped(:go("4"), uptime()))

      second.ask(:take_control(true))
      expect first.ask(first.stamped(:hold, uptime())) fails _
      _ = take second
      wait(1s)
      first.ask(:take_control(false))

      expect call("hold night --take-over") == "ok"
    })

    expect commands_run() == "blackout"
  })
}

test "of several consoles that ask for control at once, one gets it" {
  with_sheet(samples.storm, () => {
    _ = start_daemon()
    sim.set_max_delay(10ms)
    granted = simulate(only: [], () => main_host().run_function(() => tasks.map_index(3, _ => {
      var link = connect()
      was_granted = {
        link.ask(:take_control(false))
        true
      } catch _ {
        false
      }

      _ = tasks.sleep(5s)
      was_granted
    })))

    expect granted.count(was_granted => was_granted) == 1
  })
}

test "a Go that was held up is refused, and an abort never is" {
  with_sheet(samples.storm, () => {
    _ = start_daemon()
    main_host().run_function(() => {
      var link = connect()
      (go, abort) = (link.stamped(:go("1"), uptime()), link.stamped(:abort(none), uptime()))
      wait(3s)
      expect link.ask(go) fails _
      link.ask(abort)
    })

    expect commands_run() == ""
  })
}

test "a Go or a repeat may be held up for 2 s, and no longer" {
  (late_call, command) = each((Call.go("2"), "lightning"), (Call.again("4", 1), "blackout"))
  (delay, is_obeyed) = each((1900ms, true), (2100ms, false))
  with_sheet(samples.storm, () => {
    _ = start_daemon()
    expect call("go night 4") == "ok"
    wait(1s)
    main_host().run_function(() => {
      var link = connect()
      request = link.stamped(late_call, uptime())
      wait(delay)
      link.ask(request) catch e { expect e.message.contains("held up too long") }
    })

    wait(1s)
    expect commands_run() == if is_obeyed { "blackout {command}" } else { "blackout" }
  })
}

test "a `go` command that had to wait for a stalled daemon is refused" {
  with_sheet(samples.storm, () => {
    daemon = start_daemon()
    daemon.signal(:stop)
    command = start_command("go night 1")
    wait(8s)
    daemon.signal(:cont)
    expect command.wait_for_exit(1s) == 1 and command.stderr().contains("held up too long")
    expect commands_run() == ""
  })
}

test "a daemon that stalls may fire a cue up to 1 s late, and after that it waits" {
  (stall, expected) = each((2800ms, "thunder flash"), (3200ms, "thunder"))
  with_sheet("cue 1\nrun thunder\ncue 2\nwith 1\ndelay 2s\nrun flash", () => {
    daemon = start_daemon()
    expect call("go night 1") == "ok"
    daemon.signal(:stop)
    wait(stall)
    daemon.signal(:cont)
    wait(1m)
    expect commands_run() == expected
  })
}

// The next sync, which has to begin within a second, takes this long.
fn stall_one_sync(stall: Duration) {
  set_disk_fault(:slow(stall))
  wait(1s)
  set_disk_fault(:ok)
  wait(stall + 1s)
}

test "a follow-on doesn't start if a slow journal has made it later than it may be" {
  (allowance, stall, is_started) =
    each((0s, 900ms, true), (0s, 1100ms, false), (5s, 4900ms, true), (5s, 5100ms, false))

  with_sheet(samples.storm.replace("late 1s", "late {allowance}"), () => {
    _ = start_daemon()
    expect call("go night 1") == "ok"
    wait(1500ms)
    stall_one_sync(stall)
    expect commands_run() == if is_started { "thunder lightning" } else { "thunder" }
    expect state_of("2").starts_with(if is_started { "done" } else { "didn't start" })
  })
}

test "a Go doesn't start its cue if a slow journal has held it up for over 2 s" {
  (stall, is_started) = each((1900ms, true), (2100ms, false), (1m, false))
  with_sheet(samples.storm, () => {
    _ = start_daemon()
    command = start_command("go night 1")
    stall_one_sync(stall)
    expect (command.exit_code() == 0) == is_started
    expect commands_run().starts_with("thunder") == is_started
    if not is_started {
      expect state_of("2") == "WAITING: its leader is in doubt"
      expect call("again night 1 --after-take 1") == "ok"
      wait(1s)
      expect commands_run() == "thunder"
    }
  })
}

test "a follow-on serves its whole delay if its leader ends while a hold's write hangs" {
  with_sheet("cue 1\nrun thunder\ncue 2\nafter 1\ndelay 5s\nrun echo", () => {
    _ = start_daemon()
    expect call("go night 1") == "ok"
    wait(8s)

    // The hold is from 8 s to 12 s, and the thunder ends in the middle of it.
    main_host().run_function(() => {
      var link = connect()
      hang_journal()
      for step in [Call.hold, :resume] {
        link.send(link.stamped(step, uptime()))
        wait(100ms)
      }

      wait(3800ms)
      set_disk_fault(:ok)
    })

    wait(4500ms)
    expect commands_run() == "thunder"
    wait(1s)
    expect commands_run() == "thunder echo"
  })
}

test "a console that sends nonsense is cut off, and the show goes on" {
  with_sheet(samples.storm, () => {
    _ = start_daemon()
    nonsense = each("go 1\n", "x".repeat(5000))
    main_host().run_function(() => {
      line = net.connect_at("night/standby.sock")
      line.add(nonsense)
      while (line.next() catch _ { none }) is not none {}
    })

    expect call("go night 1") == "ok"
  })
}

test "an abort gets through while its own write hangs, and is journaled afterward" {
  with_sheet(samples.fog, () => {
    _ = start_daemon()
    expect call("go night 1") == "ok"
    wait(1s)
    hang_journal()
    expect start_command("abort night").wait_for_exit(1s) == 0 and Exec.signals.first() == :term
    wait(5s)
    expect commands_run() == "fog off" and state_of("1") == "aborted, cleanup done"
    expect has_warning()
    wait(10s)
    set_disk_fault(:ok)
    wait(1s)
    expect not has_warning() and notes() == ["Aborted everything", "1 Fog: aborted, cleanup done"]
  })
}

test "an abort gets through while a firing's write hangs, and that cue doesn't start" {
  with_sheet(samples.fog, () => {
    _ = start_daemon()
    console = open_console("IN CONTROL")
    press(console, " ", "running")
    hang_journal()
    console.type_text(" ")
    wait(2s)
    expect screen_of(console).contains("the journal is stuck")
    console.type_text("!")
    expect becomes_true(1s, () => Exec.signals.first() == :term)
    wait(13s)
    set_disk_fault(:ok)
    wait(7s)
    expect commands_run() == "fog off" and state_of("2").starts_with("didn't start")

    press(console, "\u{1b}[Afy", "done (take 2)")
    wait(2500ms)
    expect commands_run() == "fog off bell"
    wait(1s)
    expect commands_run() == "fog off bell pyro"
  })
}

// What the daemon is writing when the journal hangs.
type Writing = go | go_with_delay | timer | repeat | skip | end | skip_ahead_of_go

fn hang_while(writing: Writing) {
  if writing is :timer | :repeat { expect call("go night 2") == "ok" }
  if writing is :end { expect call("go night 5") == "ok" }
  wait(1s)
  hang_journal()
  match writing {
    :go => _ = start_command("go night 2")
    :go_with_delay => _ = start_command("go night 4")
    :timer => wait(2s)
    :repeat => _ = start_command("again night 2 --after-take 1")
    :skip => _ = start_command("skip night 4")
    :end => wait(9s)
    :skip_ahead_of_go => {
      _ = start_command("skip night 4")
      wait(50ms)
      _ = start_command("go night 2")
    }
  }
}

test "whichever write hangs, an abort or a hold is answered in 1 s, and then nothing starts" {
  set_time_limit(120s)
  writing = each(Writing.all)
  (words, note) = each(
    ("abort night", "Aborted everything"),
    ("abort night --take-over", "Aborted everything"),
    ("hold night", "Held"),
  )

  hung_for = each(200ms, 5s)
  more =
    "cue 4\ndelay 1s\nlate 1m\nrun curtain\ncue 5\nrun thunder\ncue 6\nafter 5\nlate 1m\nrun rain"
  with_sheet("{samples.fog}\n{more}", () => {
    _ = start_daemon()
    expect call("go night 1") == "ok"
    hang_while(writing)
    wait(hung_for)
    if hung_for > 1s { expect has_warning() }

    is_abort = words.starts_with("abort")
    expected = commands_run() + if is_abort { " off" } else { "" }
    expect start_command(words).wait_for_exit(1s) == 0
    wait(100ms)
    expect commands_run() == expected

    set_disk_fault(:ok)
    wait(15s)
    expect commands_run() == expected and not has_warning()
    expect notes().count(line => line == note) == 1
  })
}

test "a cue that an abort doesn't cover waits for its write, and then starts" {
  is_queued = each(false, true)
  with_sheet(samples.fog, () => {
    _ = start_daemon()
    expect call("go night 1") == "ok"
    hang_journal()
    if is_queued { expect call("abort night 3") == "ok" }
    go = start_command("go night 2")
    wait(300ms)
    expect call("abort night 1") == "ok"
    wait(100ms)
    expect commands_run() == "fog off"
    expect state_of("2") == if is_queued { "STANDBY" } else { "waiting for the journal" }
    set_disk_fault(:ok)
    expect go.wait_for_exit(1s) == 0
    wait(1s)
    expect commands_run() == "fog off bell"
  })
}

test "a cue doesn't start if its write hangs and then fails, even if other things happened meanwhile" {
  with_sheet(samples.fog, () => {
    _ = start_daemon()
    expect call("go night 1") == "ok"
    hang_journal()
    go = start_command("go night 2")
    wait(300ms)
    expect call("abort night 1") == "ok"
    set_disk_fault(:error)
    expect go.wait_for_exit(1s) == 1
    set_disk_fault(:ok)
    wait(10s)
    expect commands_run() == "fog off"
    expect notes().has("2 Bell: didn't start: the journal couldn't be written")
  })
}

test "a call that's waiting for the journal doesn't undo a later abort or hold" {
  (first, overtaken, last) = each(
    ("hold night", "resume night", "hold night"),
    ("abort night 1", "again night 2 --after-take 1", "abort night 3"),
    ("abort night 3", "again night 2 --after-take 1", "abort night 2"),
    ("abort night 3", "go night 3", "abort night 2"),
  )

  with_sheet(samples.fog, () => {
    _ = start_daemon()
    expect call("go night 2") == "ok"
    wait(1s)
    hang_journal()
    expect call(first) == "ok"
    waiting = start_command(overtaken)
    wait(300ms)
    expect call(last) == "ok" and waiting.wait_for_exit(1s) == 1
    set_disk_fault(:ok)
    wait(10s)
    expect commands_run() == "bell"
  })
}

test "a call that's waiting for the journal is refused if a console has taken control since" {
  with_sheet(samples.fog, () => {
    _ = start_daemon()
    hang_journal()
    expect call("hold night") == "ok"
    resume = start_command("resume night")
    wait(300ms)
    _ = open_console("IN CONTROL")
    set_disk_fault(:ok)
    expect resume.wait_for_exit(1s) == 1 and resume.stderr().contains("has control")
  })
}

test "a cue that stops another starts at once, and the other has its grace and then its cleanup" {
  with_sheet("guard 0s\n{samples.storm}\nstop 3", () => {
    _ = start_daemon()
    expect [call("go night 3"), call("go night 4")] == ["ok", "ok"]
    wait(800ms)
    expect commands_run() == "rain blackout" and state_of("3") == "stopping"
    wait(400ms)
    expect commands_run() == "rain blackout dry"
      and state_of("3") == "stopped by cue 4, cleanup done"
  })
}
