// Beginning a new performance at the path of one whose effects are still running.
import io
import server/scenarios { main_host, run_command, wait }
import ./theater { call, commands_run, keeper_of, restart, start_daemon, state_of, with_sheet }

with scenarios

// The lift takes 6 s.
const lift = """
  cue 1 Lift
    run hoist
    rehearse hoist
    cleanup drop
  cue 1.1 Pyro
    after 1
    late 5s
    run pyro
  """

type Riddance = removed | moved

// Leaves the lift running, with no daemon and no folder.
fn abandon(riddance: Riddance, verb: Str = "serve") {
  daemon = start_daemon("{verb} night show.cues")
  expect call("go night 1") == "ok"
  wait(100ms)
  daemon.signal(:kill)
  main_host().run_function(() => match riddance {
    :removed => io.remove_tree("night")
    :moved => io.rename("night", "aside")
  })
}

test "after she starts over, the last performance's ending isn't taken for that of a running cue" {
  with_sheet(lift, () => {
    abandon(each(Riddance.all))
    daemon = start_daemon()
    wait(5s)
    expect call("go night 1") == "ok"
    wait(1500ms)
    _ = restart(daemon)
    expect state_of("1").starts_with("running") and call("abort night") == "ok"
    wait(10s)
    expect state_of("1") == "aborted, cleanup done" and commands_run() == "hoist hoist drop"
  })
}

test "after she starts over, the last performance's ending isn't taken for a lost firing" {
  with_sheet(lift, () => {
    abandon(each(Riddance.all))
    daemon = start_daemon()
    wait(7s)
    _ = restart(daemon)
    expect state_of("1") == "STANDBY"
  })
}

test "a performance that was begun with no ID is picked up, and has no bearing on the next" {
  with_sheet(lift, () => {
    start_daemon().signal(:kill)
    main_host().run_function(() => io.remove_tree("night/takes"))
    var daemon = start_daemon()
    expect call("go night 1") == "ok"
    daemon = restart(daemon)
    expect state_of("1").starts_with("running")
    expect main_host().run_function(() => io.list_names("night/takes")) == ["1-1.log", "1-1.sock"]

    daemon.signal(:kill)
    main_host().run_function(() => io.remove_tree("night"))
    expect play([:crash(7)], "serve") == ["STANDBY", ""]
  })
}

// A frozen keeper stands in for an earlier version's, which says nothing until its end.
test "in a performance with no ID, a silent keeper's follow-on fires unless its limit has passed" {
  (limit, fired) = each(("5s", "hoist pyro"), ("2s", "hoist"))
  source =
    lift.replace("after 1", "with 1\ndelay 3s").replace("run hoist", "run hoist\nlimit {limit}")
  with_sheet(source, () => {
    start_daemon().signal(:kill)
    main_host().run_function(() => io.remove_tree("night/takes"))
    daemon = start_daemon()
    expect call("go night 1") == "ok"
    wait(100ms)
    daemon.signal(:kill)
    keeper_of("1-1").signal(:stop)
    _ = start_daemon()
    wait(4s)
    expect commands_run() == fired
  })
}

type Seconds = Int where 0 <= it <= 7
type Turn = go | abort | pause(Seconds) | crash(downtime: Seconds) | abort_with_no_daemon
type Night = List<Turn> where it.size <= 6

// Plays a new performance, and returns all that she's told.
fn play(night: [Turn], verb: Str) -> List<Text> {
  var daemon = start_daemon("{verb} night show.cues"), told = List<Text>()
  for turn in night {
    match turn {
      :go => told.push(call("go night 1"))
      :abort => told.push(call("abort night"))
      :pause(seconds) => wait(1s * seconds)
      :crash(downtime) => daemon = restart(daemon, "{verb} night", downtime: 1s * downtime)
      :abort_with_no_daemon => {
        daemon.signal(:kill)
        told.push(run_command("abort night --take-over").stdout)
        daemon = start_daemon("{verb} night")
      }
    }

    wait(100ms)
    told.extend([state_of("1"), state_of("1.1")])
  }

  daemon.signal(:kill)
  told
}

test "a night goes just the same, whatever an earlier one at that path has left running" (
  night: Night,
  lead: Seconds,
  riddance: Riddance,
  are_rehearsals: [Bool; 2],
  stays_on: Bool,
) {
  set_time_limit(120s)
  verbs = are_rehearsals.map(is_rehearsal => if is_rehearsal { "rehearse" } else { "serve" })
  turns = night + [:crash(3), :crash(3)]
  source = if stays_on {
    lift.replace("run hoist", "run hoist\nstay on\nlimit 7s")
  } else {
    copy lift
  }

  with_sheet(source, () => {
    undisturbed = play(turns, verbs[0])
    wait(1m)
    main_host().run_function(() => io.remove_tree("night"))

    abandon(riddance, verbs[1])
    wait(1s * lead)
    expect play(turns, verbs[0]) == undisturbed
  })
}
