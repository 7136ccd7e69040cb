// Running a cleanup again once it has failed, under the real daemon and keepers.
import exec { Script }
import server/scenarios { run_command, set_disk_fault, wait }
import ./samples { scenes }
import ./theater {
  call, commands_run, go, hang_journal, journal_only, notes, reboot, restart_on_good_disk,
  start_daemon, state_of, with_sheet,
}

with scenarios

// The cleanup takes a second, and exits with this code.
fn set_cleanup(code: u8) {
  Exec.register("/bin/sh", Script { steps: [:sleep(1s)], code }, ["fog-off"])
}

fn abort(words: Str) {
  expect call("abort night {words}") == "ok"
  wait(2s)
}

fn tries() -> Int { commands_run().count("fog-off") }

// Puts the fog on, and has cue 3 fail to take it out.
fn jam_fog() {
  set_cleanup(1)
  go("1 3")
  wait(5s)
  expect state_of("1") == "stopped by cue 3, cleanup failed with exit code 1"
}

test "only an abort by name runs a failed cleanup again, and only until it has succeeded" {
  with_sheet(scenes, () => {
    _ = start_daemon()
    jam_fog()
    abort("")
    expect call("again night 3 --after-take 1") == "ok"
    wait(2s)
    expect tries() == 1
    abort("1")
    expect tries() == 2 and state_of("1") == "aborted, cleanup failed with exit code 1"

    // A double press doesn't run two.
    set_cleanup(0)
    expect call("abort night 1") == "ok" and state_of("1") == "cleaning up"
    abort("1")
    expect tries() == 3 and state_of("1") == "aborted, cleanup done"
    abort("1")
    expect commands_run() == "fog-on fog-off wind fog-off fog-off"
    expect run_command("report night").stdout.contains("exit code 1, then aborted, cleanup done")
  })
}

test "a cleanup that ran out of time is run again, even for a cue that was stopped at its limit" {
  with_sheet("cleanup-limit 2s\n" + scenes.replace("stay on", "stay on\nlimit 1s"), () => {
    Exec.register("/bin/sh", Script { steps: [:sleep(1h)] }, ["fog-off"])
    _ = start_daemon()
    go("1")
    wait(5s)
    expect state_of("1") == "stopped at its limit, cleanup stopped at its limit"
    set_cleanup(0)
    abort("1")
    expect tries() == 2 and state_of("1") == "aborted, cleanup done"
  })
}

test "the next daemon finds a cleanup that's being run again, even if the journal doesn't have it" {
  (fault, downtime) = (each("none", "full", "hung"), each(0s, 5s))
  with_sheet(scenes, () => {
    daemon = start_daemon()
    jam_fog()
    abort("1")
    set_cleanup(0)
    if fault == "full" { set_disk_fault(:full) }
    if fault == "hung" { hang_journal() }
    expect call("abort night 1") == "ok"
    wait(300ms)
    _ = restart_on_good_disk(daemon, downtime: downtime)
    wait(2s)
    expect tries() == 3 and state_of("1") == "aborted, cleanup done"
    expect notes().count(note => note == "Aborted 1 Fog") == 2
  })
}

test "a retry that's cut short is uncertain, and doesn't take the ending of the try before" {
  with_sheet(scenes, () => {
    _ = start_daemon()
    jam_fog()
    abort("1")
    expect call("abort night 1") == "ok"
    wait(300ms)
    reboot()
    _ = start_daemon()
    expect tries() == 3 and state_of("1") == "UNCERTAIN"
  })
}

test "an abort with no daemon leaves a retry alone" {
  with_sheet(scenes, () => {
    daemon = start_daemon()
    jam_fog()
    expect call("abort night 1") == "ok"
    daemon.signal(:kill)
    expect run_command("abort night --take-over").stdout.starts_with("Stopped no cues")
  })
}

test "in an older journal, an abort of a cue whose cleanup had failed still ran nothing" {
  with_sheet(scenes, () => {
    daemon = start_daemon()
    jam_fog()
    daemon.signal(:kill)
    journal_only(:aborted(0))
    _ = start_daemon()
    wait(2s)
    expect tries() == 1 and state_of("1") == "stopped by cue 3, cleanup failed with exit code 1"
  })
}
