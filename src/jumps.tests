// Moving the standby, under the real daemon and keepers.
import server/scenarios { run_command, wait }
import ./samples { scenes }
import ./theater { call, commands_run, go, headline, notes, start_daemon, state_of, with_weather }

with scenarios

fn jump(cues: Str) {
  for cue in cues.words() { expect call("jump night {cue}") == "ok" }
}

// The cues that `status` shows as skipped.
fn skipped() -> Text {
  rows = run_command("status night").stdout.lines().filter(row => row.ends_with(" skipped"))
  rows.map(row => copy row.cut(' ').0).join(" ")
}

test "a jump forward passes over the cues that wait for Go, and what's under way carries on" {
  with_weather(scenes, () => {
    _ = start_daemon()
    go("1")
    jump("4")
    expect headline() == "Standby 4 Bell | Live: 1" and skipped() == "2 2.1 3"
    wait(4s)
    expect commands_run() == "fog-on wind" and state_of("1") == "on"
    expect notes() == ["Jumped to 4 Bell"]
    expect run_command("report night").stdout.contains("""
      2 Thunder      skipped
      2.1 Lightning  skipped
      3 Fog out      skipped
      """)
  })
}

test "a jump that's refused, or is to the cue on standby, changes nothing" {
  with_weather(scenes, () => {
    _ = start_daemon()
    go("4 5")
    for (cue, why) in [
      ("9", "there's no such cue"),
      ("2.1", "that cue is a follow-on, so it can't be on standby"),
      ("4", "that cue has already fired"),
      ("5", "that cue is already counting down"),
    ] {
      expect call("jump night {cue}") == "standby: refused: {why}"
    }

    jump("1")
    expect headline() == "Standby 1 Fog" and skipped() == "" and notes() == []
  })
}

test "a cue that was skipped or aborted goes on standby, and serves its whole delay" {
  with_weather(scenes, () => {
    _ = start_daemon()
    go("5")
    expect call("{each("skip", "abort")} night 5") == "ok"
    jump("5")
    wait(10s)
    expect headline() == "Standby 5 Dawn"
    go("5")
    wait(4500ms)
    expect commands_run() == ""
    wait(500ms)
    expect commands_run() == "dawn"
  })
}
