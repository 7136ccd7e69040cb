import server/scenarios { CommandResult, run_command, wait }
import ./samples
import ./theater {
  call, commands_run, notes, plain_cues, restart, start_daemon, state_of, with_sheet,
}

with scenarios

test "a rehearsal runs only stand-ins, even after a crash" {
  with_sheet(samples.storm, () => {
    daemon = start_daemon("rehearse night show.cues")
    expect daemon.stdout().starts_with("Storm (REHEARSAL)") and call("go night 1") == "ok"
    wait(1s)
    daemon.signal(:kill)
    expect call("serve night") == "standby: that folder holds a rehearsal, so use another"
    _ = start_daemon("rehearse night")
    wait(5s)
    expect commands_run() == "drum true true"
  })
}

test "a show can begin at a later cue" {
  with_sheet(samples.storm, () => {
    expect call("serve night show.cues --from 9") == "standby: there's no cue 9"
    _ = start_daemon("serve night show.cues --from 4")
    expect [state_of("1"), state_of("3"), state_of("4")] == ["skipped", "skipped", "STANDBY"]
  })
}

test "`--from` only counts in a new folder, and a jump back undoes it but not a skip by hand" {
  with_sheet(plain_cues(4).replace("cue 2", "cue 1.1\nwith 1\nrun q1.1\ncue 2"), () => {
    daemon = start_daemon("serve night show.cues --from 3")
    expect notes() == ["Skipped 1", "Skipped 1.1", "Skipped 2"]
    wait(1s)
    expect call("skip night 2") == "ok"
    _ = restart(daemon, "serve night show.cues --from 4")
    expect state_of("3") == "STANDBY" and call("jump night 1") == "ok"
    expect [state_of("1"), state_of("1.1"), state_of("2")] == ["STANDBY", "", "skipped"]
    expect commands_run() == ""
  })
}

test "a bad command line exits with 2, and a cue that isn't in the sheet with 1" {
  with_sheet(plain_cues(3), () => {
    expect run_command("serve night show.cues --from 9").exit_code == 1
    _ = start_daemon()
    expect state_of("1") == "STANDBY"
    for words in ["go night", "again night 1"] { expect run_command(words).exit_code == 2 }
    expect run_command("go night 9")
      == CommandResult { exit_code: 1, stderr: "standby: refused: there's no such cue\n" }
  })
}
