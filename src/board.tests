import ./samples { storm_after }

expect [short_time(0s), short_time(59999ms), short_time(187s)] == ["0.0s", "59.9s", "3m07.0s"]
expect describe_outcome(:stopped(:abort, :code(2))) == "aborted, cleanup failed with exit code 2"

test "a scene in progress" {
  expect summary(storm_after([(10s, :fired(0, :go))]), 10500ms) == """
    Storm
    Standby 4 Blackout | Live: 1

    Cue  Effect     When           State
    1    Thunder    Go             running 0.5s
    2    Lightning  1 starts + 2s  fires in 1.5s
    3    Rain       1 ends
    4    Blackout   Go             STANDBY

    """
}

test "the headline names each cue that's waiting for a decision" {
  performance = storm_after([(1s, :fired(0, :go)), (2s, :ended(0, :lost, 2s)), (3s, :held)])
  expect headline(performance) == "ON HOLD | Standby 4 Blackout | Waiting for you: 1, 2, 3"
}

test "the headline ends with the cues that are running, being stopped or being cleaned up" {
  performance = storm_after([
    (1s, :fired(2, :go)),
    (2s, :ended(2, :lost, 2s)),
    (3s, :fired(0, :go)),
    (4s, :aborted(none)),
    (5s, :fired(1, :go)),
    (6s, :held),
  ])

  expect headline(performance) == "ON HOLD | Standby 4 Blackout | Live: 1, 2, 3"
}

fn fit_live(start: Str, names: [CueName], columns: Size) -> Text {
  fit_rolls(start, Roll { title: "", names: [] }, Roll { title: "Live", names }, columns)
}

test "a headline's label gives way first, and then its lists" {
  source = samples.storm.replace("Blackout", "Blackout and curtain")
  performance =
    storm_after([(1s, :fired(2, :go)), (2s, :fired(0, :go)), (2s, :ended(0, :lost, 2s))], source)
  expect headline(performance, 64)
    == "Standby 4 Blackout and curtain | Waiting for you: 1, 2 | Live: 3"
  expect headline(performance, 63)
    == "Standby 4 Blackout and curta… | Waiting for you: 1, 2 | Live: 3"
  expect headline(performance, 45) == "Standby 4 … | Waiting for you: 1, 2 | Live: 3"
}

test "a headline that doesn't fit says how many more cues are live" {
  names: List<CueName> = ["rain", "fog", "thunder", "wind"]
  expect fit_live("Standby 9", names, 42) == "Standby 9 | Live: rain, fog, thunder, wind"
  expect fit_live("Standby 9", names, 41) == "Standby 9 | Live: rain, fog and 2 more"
  expect fit_live("Standby 9", names, 24) == "Standby 9 | Live: 4 more"
  expect fit_live("Standby 9 嵐", names, 26) == "Standby 9 … | Live: 4 more"
  expect fit_live("Standby 9", ["1"], 15) == "Stan… | Live: 1"
}

test "at any width with room for a count, each live cue is named or counted" (
  count: u8,
  width: u8,
) {
  names = List.filled_by(Int(count) + 1, n => CueName("q{n}"))
  columns = " | Live: 256 more".size + width
  line = fit_live("Standby 9 Storm out | Waiting for you: 7, 8", names, columns)
  words = (line.cut_text(" | Live: ").1 else panic("some are live")).words().list()
  more = if words.last() == "more" { words[words.size - 2].to_int() } else { some(0) }
  expect more == names.size - line.count("q") and unicode.display_width(line) <= columns
}
