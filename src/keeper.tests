// These tests start real keepers on a simulated machine, with scripts in place of the effects.
import exec { Script }
import server/scenarios { main_host, read_file }
import ./effects { Effects }
import ./folder { Takes }
import ./main

with scenarios

fn order(command: Text?, cleanup: Text? = none, limit: Duration? = none) -> Order {
  Order {
    setting: shell.Setting { folder: "/", cue: "1", take_number: 1 },
    command,
    stays_on: false,
    cleanup,
    limit,
    grace: 1s,
    cleanup_limit: 30s,
    timebase: Timebase { boot_id: "first", origin: 0s },
  }
}

// Runs one keeper to its end, and aborts it every 10 s until then.
fn outcome_of(given: Order) -> Outcome? {
  main_host().run_function(() => {
    var takes = Takes { folder: "night", layout: :older }
    takes.give_id() catch _ { return none }
    var effects = Effects.new()
    effects.launch(0, TakeFiles { takes, name: "1-1" }, given) catch _ { return none }
    loop {
      abort_at = Clock.monotonic() + 10s
      while Clock.monotonic() < abort_at {
        tasks.limit_waits(abort_at - Clock.monotonic(), () => effects.wait())
        if effects.next_end() is some((_, ending)) { return copy ending?.outcome }
      }

      effects.tell_to_stop(0)
    }
  })
}

fn with_effects(scene: fn()) {
  scenarios.run(main.main, autostart: false, other_programs: _ => main.main(), () => {
    Exec.register("/bin/sh", Script { steps: [:stdout("boom\n")], code: 3 }, ["fail"])
    Exec.register("/bin/sh", Script { steps: [:sleep(1h)], ignores_signals: true }, ["hang"])
    Exec.register("/bin/sh", Script { steps: [:stdout("tidy\n"), :sleep(15s)] }, ["tidy"])
    Exec.register("/bin/sh", Script { steps: [:stdout("x".repeat(3 << 20))] }, ["flood"])
    scene()
  })
}

test "an effect that ends by itself isn't cleaned up, and its output is kept" {
  with_effects(() => {
    expect outcome_of(order("fail", "tidy")) == :ran(:code(3))
    expect read_file("night/takes/1-1.log") == "boom\n"
  })
}

test "an abort kills a hung effect, and more aborts don't interrupt or repeat its cleanup" {
  with_effects(() => {
    expect outcome_of(order("hang", "tidy")) == :stopped(:abort, :code(0))
    expect read_file("night/takes/1-1.log") == "tidy\n"
  })
}

test "an effect and a cleanup are each stopped at their limit" {
  with_effects(() => {
    expect outcome_of(order("hang", "hang", limit: 2s)) == :stopped(:limit, :too_long)
  })
}

// The next SIGTERM, SIGCONT and SIGKILL do nothing, as to a process that's stuck in a driver.
fn ignore_one_stop() {
  for _ in 0..3 { Exec.signal.answer_next(:done) }
}

test "an effect that can't be killed is uncertain, and its cleanup still runs" {
  with_effects(() => {
    ignore_one_stop()
    expect outcome_of(order("hang", "tidy", limit: each(none, some(2s)))) == :lost
    expect read_file("night/takes/1-1.log") == "tidy\n"
  })
}

test "a cleanup that can't be killed isn't reported as stopped" {
  with_effects(() => {
    ignore_one_stop()
    expect outcome_of(order(none, "hang")) == :stopped(:abort, :unknown)
  })
}

test "a keeper can run just the cleanup" {
  with_effects(() => {
    expect outcome_of(order(none, "tidy")) == :stopped(:abort, :code(0))
  })
}

test "only the beginning of a flood is kept" {
  with_effects(() => {
    expect outcome_of(order("flood")) == :ran(:code(0))
    expect read_file("night/takes/1-1.log")
      == "x".repeat(1 << 20) + "\n[standby: the rest of the output was dropped]\n"
  })
}

test "an effect that stays on is cleaned up when it's aborted, unless its command failed" {
  (command, outcome, log) = each(
    ("switch", Outcome.stopped(:abort, :code(0)), "tidy\n"),
    ("hang", Outcome.stopped(:abort, :code(0)), "tidy\n"),
    ("fail", Outcome.ran(:code(3)), "boom\n"),
  )

  with_effects(() => {
    Exec.register("/bin/sh", Script {}, ["switch"])
    expect outcome_of(Order { ..order(command, "tidy"), stays_on: true }) == outcome
    expect read_file("night/takes/1-1.log") == log
  })
}

test "an abort that comes just as an effect comes on isn't lost" {
  length = 10s + 1ms * each(-12..=2)
  with_effects(() => {
    Exec.register("/bin/sh", Script { steps: [:sleep(length)] }, ["switch"])
    given = Order { ..order("switch", "tidy", limit: 15s), stays_on: true }
    expect outcome_of(given) == :stopped(:abort, :code(0))
  })
}
