// Effects that their keepers stop unasked, at a limit or on a signal.
import server/scenarios { set_disk_fault, start_command, wait }
import ./theater {
  call, commands_run, hang_journal, headline, keeper_of, restart, start_daemon, state_of,
  with_sheet,
}

with scenarios

// The lift would run for a minute, and its cleanup takes 3 s.
const lift = """
  cue 1 Lift
    run lift
    limit 1s
    cleanup lower
  cue 1.1 Pyro
    with 1
    delay 3s
    run pyro
  """

const in_doubt = "WAITING: its leader is in doubt"

table Cause | ending: Str {
  limit     | "stopped at its limit, cleanup done"
  signal    | "stopped by a signal, cleanup done"
}

test "a follow-on waits from the moment that its leader reaches its limit or is signalled" {
  (cause, has_crash) = (each(Cause.all), each(false, true))
  with_sheet(lift.replace("limit 1s", if cause is :limit { "limit 1s" } else { "" }), () => {
    daemon = start_daemon()
    expect call("go night 1") == "ok"
    keeper = keeper_of("1-1")
    wait(500ms)
    if has_crash { daemon.signal(:kill) }
    wait(500ms)
    if cause is :signal { keeper.signal(:term) }
    wait(1s)
    if has_crash { _ = start_daemon() }
    expect [state_of("1"), state_of("1.1")] == ["stopping", in_doubt]
    expect headline().ends_with("Waiting for you: 1.1 | Live: 1")
    wait(3s)
    expect state_of("1") == cause.ending and commands_run() == "lift lower"
    expect call("go night 1.1") == "ok"
    wait(1s)
    expect commands_run() == "lift lower pyro"
  })
}

type Quarters = Int where 1 <= it <= 16

// How the lift spends its time once it's being stopped.
table Kind | lines: Str {
  bare     | "run lift"
  cleaned  | "run lift\ncleanup lower"
  stubborn | "run rain\ncleanup lower"
  on       | "run switch\nstay on\ncleanup lower"
}

// A mishap is drawn with its start and its length, in quarters of a second.
type Mishap = crash | frozen_daemon | hung_journal | full_disk

test "whatever befalls the daemon, no follow-on starts once its leader is being stopped" (
  cause: Cause,
  kind: Kind,
  stop_at: Quarters,
  due_at: Quarters,
  mishap: (Mishap, Quarters, Quarters)?,
) {
  set_time_limit(120s)
  limit = if cause is :limit { "limit {250 * stop_at}ms" } else { "" }
  pyro = "cue 1.1\nwith 1\ndelay {250 * due_at - 125}ms\nlate 1m\nrun pyro"
  with_sheet("grace 2s\ncue 1\n{kind.lines}\n{limit}\n{pyro}", () => {
    var daemon = start_daemon(), had_fired = false
    expect call("go night 1") == "ok"
    began = Clock.monotonic()
    for quarter in 1..=32 {
      wait(began + 250ms * quarter - Clock.monotonic())
      if quarter == stop_at {
        if cause is :signal { keeper_of("1-1").signal(:term) }
        had_fired = commands_run().contains("pyro")
        wait(20ms)
        if mishap is none { expect state_of("1").starts_with("stop") }
      }

      (what, from, length) = mishap else continue
      if quarter == from {
        match what {
          :crash => daemon.signal(:kill)
          :frozen_daemon => daemon.signal(:stop)
          :hung_journal => hang_journal()
          :full_disk => set_disk_fault(:full, optional: true)
        }
      } else if quarter == from + length {
        match what {
          :crash => daemon = start_command("serve night")
          :frozen_daemon => daemon.signal(:cont)
          :hung_journal | :full_disk => set_disk_fault(:ok)
        }
      }
    }

    wait(5s)
    expect commands_run().contains("pyro") == had_fired
    expect cause.ending.starts_with(state_of("1"))
    if mishap is none { expect had_fired == (due_at <= stop_at) }
  })
}

test "a follow-on doesn't start if its leader is stopped while its firing is being written" {
  with_sheet(
    lift.replace("limit 1s", "limit 3200ms").replace("lower", each("lower", "true")),
    () => {
      _ = start_daemon()
      expect call("go night 1") == "ok"
      hang_journal()
      wait(3500ms)
      set_disk_fault(:ok)
      wait(5s)
      expect state_of("1.1") == "didn't start: its leader was being stopped"
      expect not commands_run().contains("pyro")
    },
  )
}

test "a follow-on waits if its leader's keeper is frozen at the limit" {
  has_crash = each(false, true)
  with_sheet(lift, () => {
    daemon = start_daemon()
    expect call("go night 1") == "ok"
    wait(500ms)
    keeper_of("1-1").signal(:stop)
    if has_crash { _ = restart(daemon) }

    wait(1s)
    expect [state_of("1"), state_of("1.1")] == ["stopping", in_doubt]
    keeper_of("1-1").signal(:cont)
    wait(5s)
    expect state_of("1") == Cause.limit.ending and commands_run() == "lift lower"
  })
}

test "a follow-on waits if its leader's keeper hasn't answered since a restart" {
  with_sheet(lift.replace("limit 1s", ""), () => {
    daemon = start_daemon()
    expect call("go night 1") == "ok"
    wait(500ms)
    daemon.signal(:kill)
    keeper_of("1-1").signal(:term)
    wait(500ms)
    keeper_of("1-1").signal(:stop)
    _ = start_daemon()
    wait(5s)
    expect state_of("1.1") == "WAITING: overdue" and commands_run() == "lift lower"
  })
}

test "a stop lets a follow-on carry on, even if the limit passes or a signal comes in its cleanup" {
  with_sheet("guard 0s\n{lift}\ncue 2\nstop 1", () => {
    _ = start_daemon()
    expect call("go night 1") == "ok"
    wait(500ms)
    expect call("go night 2") == "ok"
    wait(1s)
    keeper_of("1-1").signal(:term)
    wait(5s)
    expect state_of("1") == "stopped by cue 2, cleanup done" and commands_run() == "lift lower pyro"
  })
}

test "an effect that ends in time isn't cut short, even if the daemon only hears after its limit" {
  with_sheet("cue 1\nrun lower\nlimit 4s\ncue 1.1\nafter 1\nlate 1m\nrun pyro", () => {
    daemon = start_daemon()
    expect call("go night 1") == "ok"
    wait(500ms)
    daemon.signal(:stop)
    wait(5s)
    daemon.signal(:cont)
    wait(1s)
    expect state_of("1") == "done" and commands_run() == "lower pyro"
  })
}
