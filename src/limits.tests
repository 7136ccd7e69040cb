// Effects that their keepers stop unasked, at a limit or on a signal.
import exec { Script }
import server/scenarios { wait, write_file }
import ./theater { call, commands_run, headline, keeper_of, start_daemon, state_of, with_theater }

with scenarios

const lift = """
  cue 1 Lift
    run lift
    limit 1s
    cleanup lower
  cue 1.1 Pyro
    with 1
    delay 3s
    run pyro
  """

const in_doubt = "WAITING: its leader is in doubt"

// The lift would run for a minute, and its cleanup takes 3 s.
fn with_lift(source: Str, scene: fn()) {
  with_theater(() => {
    Exec.register("/bin/sh", Script { steps: [:sleep(1m)] }, ["lift"])
    Exec.register("/bin/sh", Script { steps: [:sleep(3s)] }, ["lower"])
    write_file("storm.cues", source)
    scene()
  })
}

table Cause | ending: Str {
  limit     | "stopped at its limit, cleanup done"
  signal    | "stopped by a signal, cleanup done"
}

test "a follow-on waits from the moment that its leader reaches its limit or is signalled" {
  (cause, has_crash) = (each(Cause.all), each(false, true))
  with_lift(lift.replace("limit 1s", if cause is :limit { "limit 1s" } else { "" }), () => {
    daemon = start_daemon()
    expect call("go night 1") == "ok"
    keeper = keeper_of("1-1")
    wait(500ms)
    if has_crash { daemon.signal(:kill) }
    wait(500ms)
    if cause is :signal { keeper.signal(:term) }
    wait(1s)
    if has_crash { _ = start_daemon() }
    expect [state_of("1"), state_of("1.1")] == ["stopping", in_doubt]
    expect headline().ends_with("Waiting for you: 1.1 | Live: 1")
    wait(3s)
    expect state_of("1") == cause.ending and commands_run() == "lift lower"
    expect call("go night 1.1") == "ok"
    wait(1s)
    expect commands_run() == "lift lower pyro"
  })
}
