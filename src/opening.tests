import server/scenarios { wait }
import ./theater { call, commands_run, start_daemon, state_of, with_theater }

with scenarios

test "a rehearsal runs only stand-ins, even after a crash" {
  with_theater(() => {
    daemon = start_daemon("rehearse night storm.cues")
    expect daemon.stdout().starts_with("Storm (REHEARSAL)") and call("go night 1") == "ok"
    wait(1s)
    daemon.signal(:kill)
    expect call("serve night") == "standby: that folder holds a rehearsal, so use another"
    _ = start_daemon("rehearse night")
    wait(5s)
    expect commands_run() == "drum true true"
  })
}

test "a show can begin at a later cue" {
  with_theater(() => {
    expect call("serve night storm.cues --from 9") == "standby: there's no cue 9"
    _ = start_daemon("serve night storm.cues --from 4")
    expect [state_of("1"), state_of("3"), state_of("4")] == ["skipped", "skipped", "STANDBY"]
  })
}
