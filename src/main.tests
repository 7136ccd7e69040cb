// These tests run the real main on a simulated machine.
import server/scenarios { CommandResult, run_command }

test "check lists a sheet's cues, or its first mistake" with scenarios {
  good = "show Storm\ncue 1 Thunder\nrun x\ncue 2 Lightning\nwith 1\ndelay 2s\nlate 1s\nrun y"
  scenarios.run(main, autostart: false, files: [("good", good), ("bad", "cue 1\nrnu x")], () => {
    expect run_command("check good").stdout == """
      Storm
      Cue  Effect     When           May be late by
      1    Thunder    Go             0s
      2    Lightning  1 starts + 2s  1s

      """
    expect run_command("check bad")
      == CommandResult { exit_code: 1, stderr: "standby: bad:2: `rnu` isn't a setting of a cue\n" }
    expect run_command("check missing").exit_code == 1
    expect run_command("").exit_code == 2
  })
}

test "check lists what each cue stops" with scenarios {
  source = "cue 1 Rain\nrun x\ncue 3 Wind\nrun y\ncue 4 Storm out\nstop 1 3\nrun z"
  scenarios.run(main, autostart: false, files: [("storm", source)], () => {
    expect run_command("check storm").stdout == """
      Untitled show
      Cue  Effect     When  May be late by  Stops
      1    Rain       Go    0s
      3    Wind       Go    0s
      4    Storm out  Go    0s              1, 3

      """
  })
}
