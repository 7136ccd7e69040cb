// Effects that stay on, under the real daemon and keepers.
import server/scenarios { power_loss, run_command, wait }
import ./theater { call, commands_run, restart, start_daemon, state_of, with_sheet }

with scenarios

// The fog's command takes 2 s.
const misty = """
  guard 0s
  cue 1 Fog
    run warm-up
    stay on
    cleanup fog-off
  cue 2 Sun
    after 1
    late 1m
    run sun
  """

test "a cue that's on counts as running, through any crash, until it's aborted" {
  crash_after = each(none, some(1s), some(3s))
  abort = each("abort night", "abort night 1")
  with_sheet(misty, () => {
    daemon = start_daemon()
    expect call("go night 1") == "ok" and state_of("1").starts_with("running")
    if crash_after is some(pause) {
      wait(pause)
      _ = restart(daemon, downtime: 5s)
    }

    wait(1h)
    expect state_of("1") == "on" and run_command("status night").stdout.contains(" | Live: 1\n")
    expect call("again night 1 --after-take 1").ends_with("still running")
    expect commands_run() == "warm-up" and call(abort) == "ok"
    wait(1s)
    expect state_of("1") == "aborted, cleanup done" and commands_run() == "warm-up fog-off"

    expect call("again night 1 --after-take 1") == "ok" and state_of("1").starts_with("running")
    wait(3s)
    expect state_of("1") == "on (take 2)"
  })
}

test "an abort with no daemon turns off a cue that's on" {
  with_sheet(misty, () => {
    daemon = start_daemon()
    expect call("go night 1") == "ok"
    wait(3s)
    daemon.signal(:kill)
    expect run_command("abort night --take-over").stdout == "Told cue 1 to stop.\n"
    wait(1s)
    expect commands_run() == "warm-up fog-off"
    _ = start_daemon()
    expect state_of("1") == "aborted, cleanup done"
  })
}

test "a cue that's on is stopped at its limit, which counts its command's time too" {
  with_sheet(misty.replace("stay on", "stay on\nlimit 3s"), () => {
    _ = start_daemon()
    expect call("go night 1") == "ok"
    wait(2800ms)
    expect state_of("1") == "on"
    wait(400ms)
    expect state_of("1") == "stopped at its limit, cleanup done"
    expect state_of("2") == "WAITING: its leader is in doubt"
      and commands_run() == "warm-up fog-off"
  })
}

test "a cue that was on is uncertain once its keeper is gone, and an abort then cleans it up" {
  with_sheet(misty, () => {
    _ = start_daemon()
    expect call("go night 1") == "ok"
    wait(3s)
    power_loss()
    _ = start_daemon()
    expect state_of("1") == "UNCERTAIN" and call("abort night") == "ok"
    wait(1s)
    expect state_of("1") == "aborted, cleanup done" and commands_run() == "warm-up fog-off"
  })
}
