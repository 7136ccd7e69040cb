// These tests run the real main on a simulated machine.
import server/scenarios { CommandResult, run_command }

test "check lists a sheet's cues, or its first mistake" with scenarios {
  good = "show Storm\ncue 1 Thunder\nrun x\ncue 2 Lightning\nwith 1\ndelay 2s\nlate 1s\nrun y"
  scenarios.run(main, autostart: false, files: [("good", good), ("bad", "cue 1\nrnu x")], () => {
    expect run_command("check good").stdout == """
      Storm
      Cue  Effect     When           May be late by
      1    Thunder    Go             0s
      2    Lightning  1 starts + 2s  1s

      """
    expect run_command("check bad")
      == CommandResult { exit_code: 1, stderr: "standby: bad:2: `rnu` isn't a setting of a cue\n" }
    expect run_command("check missing").exit_code == 1
    expect run_command("").exit_code == 2
  })
}
