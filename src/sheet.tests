const tempest: [u8] = embed "../examples/tempest.cues"

test "the example has each kind of cue" {
  sheet = parse(tempest.utf8_lossy())
  expect sheet.title == "The Tempest" and sheet.cues.size == 6
  expect sheet.cues[1] == Cue {
    name: "2",
    label: "Fog",
    limit: 20s,
    command: "echo fog on; sleep 600",
    cleanup: "echo fog off",
    stand_in: "sleep 5",
  }

  expect sheet.cues[3] == Cue {
    name: "3.1",
    label: "Lightning",
    trigger: :start_of(2),
    delay: 2s,
    allowance: 500ms,
    command: "echo flash",
  }

  expect sheet.cues[4].trigger == :end_of(2)
}

test "a sheet from another editor may have a byte-order mark, tabs and CR LF" {
  sheet = parse("\u{feff}guard 1s\r\ngrace 0s\r\ncleanup-limit 1m\r\ncue\tA\r\n\trun\techo #1\r\n")
  expect sheet == Sheet {
    guard: 1s,
    grace: 0s,
    cleanup_limit: 1m,
    cues: [Cue { name: "A", command: "echo #1" }],
  }
}

fn mistake_in(source: Str) -> Text {
  _ = parse(source) catch mistake { return "{mistake.line}: {mistake.message}" }
  "none"
}

test "each mistake is reported with its line" {
  expect mistake_in("# empty") == "1: the sheet has no cues"
  expect mistake_in("cue 1\ncue 2\nrun x") == "1: cue 1 has no `run`"
  expect mistake_in("cue 1\nrun x\ncue 1") == "3: there's already a cue 1"
  expect mistake_in("cue 1\nrun x\nrun y") == "3: `run` is given twice"
  expect mistake_in("cue 1\nrun") == "2: `run` needs a value"
  expect mistake_in("cue 1\nrun x\u{0}") == "2: the line has a control character"
  expect mistake_in("run x") == "1: `run` isn't a setting of the show"
  expect mistake_in("cue 1\ndealy 1s") == "2: `dealy` isn't a setting of a cue"
  expect mistake_in("cue 1\nwith 1") == "2: there's no cue 1 above"
  expect mistake_in("cue 1\nrun x\ncue 2\nwith 1\nafter 1") == "5: a cue can only follow one other"
  expect mistake_in("cue 1\nlimit 0s") == "2: a limit has to be more than 0s"
  expect mistake_in("cue {each("../x", "..", "1-2", "12345678901234567")}").contains("a cue's name")
  expect mistake_in("cue 1\ndelay {each("2", "-1s", "1us", "soon")}").contains("isn't a time")
}

test "in a damaged sheet that still parses, cues only follow earlier ones" (at: u16, byte: u8) {
  var source = copy tempest
  source[Int(at) % source.size] = byte
  sheet = parse(source.utf8_lossy()) catch _ { return }
  for place, cue in sheet.cues { expect (cue.leader() else -1) < place }
}

test "a cue that stays on needs a command and a cleanup" {
  expect parse("cue 1\nrun x\nstay \t on\ncleanup y").cues[0].stays_on
  expect mistake_in("cue 1\nrun x\nstay on")
    == "1: cue 1 stays on, but has no `cleanup` to turn it off"
  expect mistake_in("cue 1\nstay on\ncleanup y") == "1: cue 1 has no `run`"
  expect mistake_in("cue 1\nstay off") == "2: `stay` has to be followed by `on`"
}

fn with_stop(line: Str) -> Text {
  "cue 1\nrun x\ncue 2\nrun x\ncue 3\n{line}\nrun x\ncue 4\nrun x"
}

test "a stop names earlier cues, each once" {
  expect parse(with_stop("stop 2 \t1")).cues[2].stops == [1, 0]
  expect mistake_in(with_stop("stop")) == "6: `stop` needs a value"
  expect mistake_in(with_stop("stop 1 2 1")) == "6: cue 1 is named twice"
  expect mistake_in(with_stop("stop 1\nstop 2")) == "7: `stop` is given twice"
  name = each("3", "4", "9")
  expect mistake_in(with_stop("stop 1 {name}")) == "6: there's no cue {name} above"
}

test "a cue that stops others needs no command, unless it has a line that's about one" {
  source = "cue 1\nrun x\ncue 2\nstop 1\nafter 1\ndelay 1s\nlate 1s"
  expect parse(source).for_rehearsal().cues[1].command is none
  line = each("stay on", "cleanup y", "stay on\ncleanup y", "limit 1s", "rehearse y")
  expect mistake_in("{source}\n{line}") == "3: cue 2 has no `run`"
}
