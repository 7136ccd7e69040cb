// Moving the standby, under the real daemon and keepers.
import server/scenarios { run_command, wait }
import ./samples { scenes }
import ./theater { call, commands_run, go, headline, notes, start_daemon, state_of, with_weather }

with scenarios

fn jump(cues: Str) {
  for cue in cues.words() { expect call("jump night {cue}") == "ok" }
}

// The cues that `status` shows as skipped.
fn skipped() -> Text {
  rows = run_command("status night").stdout.lines().filter(row => row.ends_with(" skipped"))
  rows.map(row => copy row.cut(' ').0).join(" ")
}

test "a jump forward passes over the cues that wait for Go, and what's under way carries on" {
  with_weather(scenes, () => {
    _ = start_daemon()
    go("1")
    jump("4")
    expect headline() == "Standby 4 Bell | Live: 1" and skipped() == "2 2.1 3"
    wait(4s)
    expect commands_run() == "fog-on wind" and state_of("1") == "on"
    expect notes() == ["Jumped to 4 Bell"]
    expect run_command("report night").stdout.contains("""
      2 Thunder      skipped
      2.1 Lightning  skipped
      3 Fog out      skipped
      """)
  })
}

test "a jump that's refused, or is to the cue on standby, changes nothing" {
  with_weather(scenes, () => {
    _ = start_daemon()
    go("4 5")
    for (cue, why) in [
      ("9", "there's no such cue"),
      ("2.1", "that cue is a follow-on, so it can't be on standby"),
      ("4", "that cue has already fired"),
      ("5", "that cue is already counting down"),
    ] {
      expect call("jump night {cue}") == "standby: refused: {why}"
    }

    jump("1")
    expect headline() == "Standby 1 Fog" and skipped() == "" and notes() == []
  })
}

test "a cue that was skipped or aborted goes on standby, and serves its whole delay" {
  with_weather(scenes, () => {
    _ = start_daemon()
    go("5")
    expect call("{each("skip", "abort")} night 5") == "ok"
    jump("5")
    wait(10s)
    expect headline() == "Standby 5 Dawn"
    go("5")
    wait(4500ms)
    expect commands_run() == ""
    wait(500ms)
    expect commands_run() == "dawn"
  })
}

test "after a jump back, the show plays on from there" {
  with_weather(scenes, () => {
    _ = start_daemon()
    jump("5 2")
    expect headline() == "Standby 2 Thunder" and skipped() == "1 1.1" and commands_run() == ""
    go("2")
    wait(2s)
    expect commands_run() == "roll flash" and state_of("3") == "STANDBY"
  })
}

test "a jump back brings back what `--from` passed over" {
  with_weather(scenes, () => {
    _ = start_daemon("rehearse night storm.cues --from 5")
    jump("2")
    go("2")
    wait(2s)
    expect [state_of("2"), state_of("2.1"), state_of("3")] == ["done", "done", "STANDBY"]
    expect commands_run() == "true true"
  })
}

test "after a jump back, the standby moves past the cues that have fired" {
  with_weather(scenes, () => {
    _ = start_daemon()
    jump("4")
    go("4")
    jump("2")
    expect state_of("4") == "done"
    go("2 3")
    expect state_of("5") == "STANDBY" and commands_run() == "bell roll"
  })
}

test "a follow-on that she has skipped or aborted stays off, before or after it's passed over" {
  (before, after) = each(("", "4 2"), ("4", "2"))
  with_weather(scenes, () => {
    _ = start_daemon()
    jump(before)
    expect call("{each("skip", "abort")} night 2.1") == "ok"
    jump(after)
    go("2")
    wait(5s)
    expect commands_run() == "roll"
  })
}

test "a jump back leaves a later cue that she has skipped by hand" {
  with_weather(scenes, () => {
    _ = start_daemon()
    expect call("skip night 3") == "ok"
    jump("5 1")
    expect skipped() == "3"
  })
}
