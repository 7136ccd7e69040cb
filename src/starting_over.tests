// Beginning a new performance at the path of one whose effects are still running.
import exec { Script }
import io
import server/scenarios { main_host, wait, write_file }
import ./theater { call, commands_run, start_daemon, state_of, with_theater }

with scenarios

const lift = """
  cue 1 Lift
    run lift
    rehearse lift
    cleanup lower
  cue 1.1 Pyro
    after 1
    late 5s
    run pyro
  """

// The lift takes 6 s.
fn with_lift(source: Str, scene: fn()) {
  with_theater(() => {
    Exec.register("/bin/sh", Script { steps: [:sleep(6s)] }, ["lift"])
    write_file("storm.cues", source)
    scene()
  })
}

type Riddance = removed | moved

// Leaves the lift running, with no daemon and no folder.
fn abandon(riddance: Riddance, verb: Str = "serve") {
  daemon = start_daemon("{verb} night storm.cues")
  expect call("go night 1") == "ok"
  wait(100ms)
  daemon.signal(:kill)
  main_host().run_function(() => match riddance {
    :removed => io.remove_tree("night")
    :moved => {
      io.remove_tree("aside")
      io.rename("night", "aside")
    }
  })
}

test "after she starts over, the last performance's ending isn't taken for that of a running cue" {
  with_lift(lift, () => {
    abandon(each(Riddance.all))
    daemon = start_daemon()
    wait(5s)
    expect call("go night 1") == "ok"
    wait(1500ms)
    daemon.signal(:kill)
    _ = start_daemon()
    expect state_of("1").starts_with("running") and call("abort night") == "ok"
    wait(10s)
    expect state_of("1") == "aborted, cleanup done" and commands_run() == "lift lift lower"
  })
}

test "after she starts over, the last performance's ending isn't taken for a lost firing" {
  with_lift(lift, () => {
    abandon(each(Riddance.all))
    daemon = start_daemon()
    wait(7s)
    daemon.signal(:kill)
    _ = start_daemon()
    expect state_of("1") == "STANDBY"
  })
}
