import ./samples { storm_after }

expect [short_time(0s), short_time(59999ms), short_time(187s)] == ["0.0s", "59.9s", "3m07.0s"]
expect describe_outcome(:stopped(:abort, :code(2))) == "aborted, cleanup failed with exit code 2"

test "a scene in progress" {
  expect summary(storm_after([(10s, :fired(0, :go))]), 10500ms) == """
    Storm
    Standby 4 Blackout

    Cue  Effect     When           State
    1    Thunder    Go             running 0.5s
    2    Lightning  1 starts + 2s  fires in 1.5s
    3    Rain       1 ends
    4    Blackout   Go             STANDBY

    """
}

test "the headline names each cue that's waiting for a decision" {
  performance = storm_after([(1s, :fired(0, :go)), (2s, :ended(0, :lost, 2s)), (3s, :held)])
  expect headline(performance) == "ON HOLD | Standby 4 Blackout | Waiting for you: 1, 2, 3"
}
