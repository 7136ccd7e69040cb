import server/scenarios { run_command, wait }
import ./samples { storm_after }
import ./theater { call, start_daemon, with_sheet }

test "a night when things went wrong" {
  performance = storm_after([
    (10s, :fired(0, :go)),
    (13s, :overdue(1)),
    (14s, :ended(0, :ran(:code(0)), 14s)),
    (16s, :fired(2, :timer)),
    (20s, :ended(2, :lost, 20s)),
    (21s, :aborted(2)),
    (22s, :ended(2, :stopped(:abort, :code(0)), 22s)),
    (30s, :held),
    (1m, :resumed),
    (2m, :fired(0, :again(1))),
    (121s, :skipped(1)),
  ])

  expect write(performance.entries, Zone.new_utc()) == """
    Storm
    Wed 2027-01-06, 19:30 to 19:32 UTC
    2 of 4 cues fired, with 1 repeat.

    Fired
    19:30:10  1 Thunder  Go                4.0s  done
    19:30:16  3 Rain     timer, 2.0s late        uncertain, then aborted, cleanup done
    19:32:00  1 Thunder  repeat (take 2)         no end recorded

    Not fired
    2 Lightning  skipped
    4 Blackout   never called

    Notes
    19:30:13  Overdue, so it waited: 2 Lightning
    19:30:20  3 Rain: uncertain
    19:30:21  Aborted 3 Rain
    19:30:22  3 Rain: aborted, cleanup done
    19:30:30  Held
    19:31:00  Resumed
    19:32:01  Skipped 2 Lightning

    """
}

test "a journal that's empty or breaks the rules has no report" {
  bad = samples.entry(1s, :step(:ended(each(0, 9), :lost, 1s)))
  expect write([], Zone.new_utc()) fails _
  expect write(storm_after([]).entries + [bad], Zone.new_utc()) fails _
}

test "the report can be read with or without a daemon" with scenarios {
  with_sheet(samples.storm, () => {
    daemon = start_daemon()
    expect call("go night 4") == "ok"
    wait(1s)
    during = run_command("report night")
    daemon.signal(:kill)
    expect during.stdout.contains("1 of 4 cues fired") and run_command("report night") == during
  })
}

test "the report says which cue stopped each take, and only notes a stop that went wrong" {
  performance = storm_after(
    [
      (1s, :fired(0, :go)),
      (2s, :fired(2, :go)),
      (3s, :came_on(2)),
      (9s, :called(3)),
      (10s, :fired(4, :go)),
      (10s, :stop_began(4)),
      (10s, :ended(4, :ran(:code(0)), 10s)),
      (11s, :ended(0, :stopped(:abort, :code(3)), 11s)),
      (20s, :fired(5, :go)),
      (20s, :stop_began(5)),
      (21s, :ended(2, :stopped(:abort, :code(0)), 21s)),
    ],
    samples.weather,
  )

  expect write(performance.entries, Zone.new_utc()) == """
    Untitled show
    Wed 2027-01-06, 19:30 to 19:30 UTC
    4 of 6 cues fired, with 0 repeats.

    Fired
    19:30:01  1 Rain       Go  10.0s  stopped by cue 4, cleanup failed with exit code 3
    19:30:02  2 Fog        Go  19.0s  stopped by cue 5, cleanup done
    19:30:10  4 Storm out  Go  0.0s   done
    19:30:20  5 Fog out    Go         no end recorded

    Not fired
    1.1 Drips  WAITING: its leader is in doubt
    3 Wind     called off by cue 4

    Notes
    19:30:11  1 Rain: stopped by cue 4, cleanup failed with exit code 3

    """
}
