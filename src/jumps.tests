// Moving the standby, under the real daemon and keepers.
import io
import server/scenarios { main_host, power_loss, run_command, set_disk_fault, start_command, wait }
import ./folder { Folder }
import ./link { Link }
import ./protocol { Call }
import ./samples { scenes }
import ./timebase
import ./theater {
  call, commands_run, go, hang_journal, headline, notes, open_console, press, reminder_names,
  restart, restart_on_good_disk, screen_of, start_daemon, state_of, with_sheet,
}

with scenarios

fn jump(cues: Str) {
  for cue in cues.words() { expect call("jump night {cue}") == "ok" }
}

// The cues that `status` shows as skipped.
fn skipped() -> Text {
  rows = run_command("status night").stdout.lines().filter(row => row.ends_with(" skipped"))
  rows.map(row => copy row.cut(' ').0).join(" ")
}

test "a jump forward passes over the cues that wait for Go, and what's under way carries on" {
  with_sheet(scenes, () => {
    _ = start_daemon()
    go("1")
    jump("4")
    expect headline() == "Standby 4 Bell | Live: 1" and skipped() == "2 2.1 3"
    wait(4s)
    expect commands_run() == "fog-on wind" and state_of("1") == "on"
    expect notes() == ["Jumped to 4 Bell"]
    expect run_command("report night").stdout.contains("""
      2 Thunder      skipped
      2.1 Lightning  skipped
      3 Fog out      skipped
      """)
  })
}

test "a jump that's refused, or is to the cue on standby, changes nothing" {
  with_sheet(scenes, () => {
    _ = start_daemon()
    go("4 5")
    for (cue, why) in [
      ("9", "there's no such cue"),
      ("2.1", "that cue is a follow-on, so it can't be on standby"),
      ("4", "that cue has already fired"),
      ("5", "that cue is already counting down"),
    ] {
      expect call("jump night {cue}") == "standby: refused: {why}"
    }

    jump("1")
    expect headline() == "Standby 1 Fog" and skipped() == "" and notes() == []
  })
}

test "a cue that was skipped or aborted goes on standby, and serves its whole delay" {
  with_sheet(scenes, () => {
    _ = start_daemon()
    go("5")
    expect call("{each("skip", "abort")} night 5") == "ok"
    jump("5")
    wait(10s)
    expect headline() == "Standby 5 Dawn"
    go("5")
    wait(4500ms)
    expect commands_run() == ""
    wait(500ms)
    expect commands_run() == "dawn"
  })
}

test "after a jump back, the show plays on from there" {
  with_sheet(scenes, () => {
    _ = start_daemon()
    jump("5 2")
    expect headline() == "Standby 2 Thunder" and skipped() == "1 1.1" and commands_run() == ""
    go("2")
    wait(2s)
    expect commands_run() == "roll flash" and state_of("3") == "STANDBY"
  })
}

test "a jump back brings back what `--from` passed over" {
  with_sheet(scenes, () => {
    _ = start_daemon("rehearse night show.cues --from 5")
    jump("2")
    go("2")
    wait(2s)
    expect [state_of("2"), state_of("2.1"), state_of("3")] == ["done", "done", "STANDBY"]
    expect commands_run() == "true true"
  })
}

test "after a jump back, the standby moves past the cues that have fired" {
  with_sheet(scenes, () => {
    _ = start_daemon()
    jump("4")
    go("4")
    jump("2")
    expect state_of("4") == "done"
    go("2 3")
    expect state_of("5") == "STANDBY" and commands_run() == "bell roll"
  })
}

test "a follow-on that she has skipped or aborted stays off, before or after it's passed over" {
  (before, after) = each(("", "4 2"), ("4", "2"))
  with_sheet(scenes, () => {
    _ = start_daemon()
    jump(before)
    expect call("{each("skip", "abort")} night 2.1") == "ok"
    jump(after)
    go("2")
    wait(5s)
    expect commands_run() == "roll"
  })
}

test "a jump back leaves a later cue that she has skipped by hand" {
  with_sheet(scenes, () => {
    _ = start_daemon()
    expect call("skip night 3") == "ok"
    jump("5 1")
    expect skipped() == "3"
  })
}

test "a jump during a hold outlasts a crash on a bad disk, and is in the report once" {
  with_sheet(scenes, () => {
    var daemon = start_daemon()
    expect call("hold night") == "ok"
    jump("4")
    expect headline() == "ON HOLD | Standby 4 Bell"
    set_disk_fault(each(:full, :error))
    jump("2")
    if each(false, true) { daemon = restart(daemon) }

    _ = restart_on_good_disk(daemon)
    expect headline() == "ON HOLD | Standby 2 Thunder" and reminder_names() == []
    expect notes() == ["Held", "Jumped to 4 Bell", "Jumped to 2 Thunder", "The daemon restarted"]
  })
}

test "jumps and skips that come all at once are picked up in order" {
  calls = each(
    [Call.jump("4"), :jump("2"), :jump("4")],
    [Call.jump("5"), :jump("3"), :jump("2")],
    [Call.jump("5"), :skip("2"), :jump("2")],
    [Call.jump("5"), :jump("2"), :skip("2")],
  )

  with_sheet(scenes, () => {
    daemon = start_daemon()
    set_disk_fault(:full)
    main_host().run_function(() => {
      var link = Link.connect(Folder.open("night"))
      for next in calls { link.send(link.stamped(next, timebase.uptime())) }
      while not link.is_answered() { link.receive() }
    })

    before = (headline(), skipped())
    _ = restart_on_good_disk(daemon)
    expect (headline(), skipped()) == before and notes().size == calls.size + 1
  })
}

test "a jump to an overdue cue outlasts a crash, even if the journal has that cue counting down" {
  with_sheet(scenes, () => {
    daemon = start_daemon()
    go("5")
    set_disk_fault(:full)
    wait(7s)
    expect state_of("5") == "WAITING: overdue"
    jump("5")
    _ = restart_on_good_disk(daemon)
    expect headline() == "Standby 5 Dawn" and commands_run() == ""
  })
}

test "a jump to the cue on standby outlasts a crash, even if the journal has an earlier one there" {
  with_sheet(scenes, () => {
    daemon = start_daemon()
    hang_journal()
    command = start_command("go night 1")
    wait(300ms)
    expect call("abort night") == "ok"
    set_disk_fault(:error)
    expect command.wait_for_exit(1s) == 1 and headline() == "Standby 2 Thunder"
    jump("2")
    _ = restart_on_good_disk(daemon)
    expect headline() == "Standby 2 Thunder"
  })
}

test "with nowhere to leave a reminder, a jump is only accepted once it's in the journal" {
  with_sheet(scenes, () => {
    main_host().run_function(() => io.remove_tree("/dev/shm"))
    _ = start_daemon()
    jump("2")
    set_disk_fault(:full)
    expect call("jump night 4").contains("the journal can't be written")
    expect headline() == "Standby 2 Thunder"
    set_disk_fault(:ok)
    power_loss()
    _ = start_daemon()
    expect headline() == "Standby 2 Thunder"
  })
}

test "a jump that has been shown, and then can't be kept anywhere, says so" {
  with_sheet(scenes, () => {
    main_host().run_function(() => io.remove_tree("/dev/shm"))
    _ = start_daemon()
    hang_journal()
    command = start_command("jump night 4")
    wait(300ms)
    expect call("hold night") == "ok"
    set_disk_fault(:error)
    expect command.wait_for_exit(1s) == 1 and command.stderr().contains("a crash would undo that")
    expect headline() == "ON HOLD | Standby 4 Bell"
  })
}

test "a jump that's waiting for the journal doesn't undo a later abort" {
  (cue, exit_code) = each(("5", 1), ("4", 0))
  with_sheet(scenes, () => {
    _ = start_daemon()
    go("5")
    hang_journal()
    expect call("hold night") == "ok"
    command = start_command("jump night {cue}")
    wait(300ms)
    expect call(each("abort night", "abort night 5")) == "ok"
    set_disk_fault(:ok)
    expect command.wait_for_exit(1s) == exit_code and state_of("5") == "aborted before it fired"
  })
}

const down_to_bell = "\u{1b}[B".repeat(5)

test "the console that has control jumps by j and y, and nobody else can" {
  with_sheet(scenes, () => {
    _ = start_daemon()
    console = open_console("IN CONTROL")
    watcher = open_console("has control")
    expect screen_of(console).contains("j jump  s skip  a abort  f fire again")
    press(console, "{down_to_bell}j", "Jump to 4 Bell?")
    press(watcher, "{down_to_bell}jy", "only watching")
    console.type_text("n")
    wait(1s)
    expect call("jump night 4").ends_with("has control") and headline() == "Standby 1 Fog"

    press(console, "jy", "Standby 4 Bell")
    press(console, " ", "Standby 5 Dawn")
    expect commands_run() == "bell"
    wait(1s)
    press(console, " ", "fires in")
  })
}

test "a Space that comes before a jump's answer doesn't fire the cue that she has left" {
  with_sheet(scenes, () => {
    _ = start_daemon()
    console = open_console("IN CONTROL")
    hang_journal()
    console.type_text("{down_to_bell}jy")
    wait(each(0ms, 500ms))
    console.type_text(" ")
    wait(200ms)
    set_disk_fault(:ok)
    wait(5s)
    expect commands_run() == "bell"
  })
}
