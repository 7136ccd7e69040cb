// What she's told when a keeper doesn't take up an abort or a stop.
import exec { Script }
import server/scenarios { run_command, set_disk_fault, start_command, wait }
import ./samples
import ./theater {
  call, commands_run, go, hang_journal, has_warning, keeper_of, open_console, press, screen_of,
  start_daemon, state_of, with_sheet,
}

with scenarios

const of_fog = "WARNING: cue 1 may still be running"

fn status() -> Text { run_command("status night").stdout }

test "she's warned of a cue whose frozen keeper hasn't taken up her abort, until it does" {
  with_sheet(samples.fog, () => {
    _ = start_daemon()
    console = open_console("IN CONTROL")
    press(console, " ", "running")
    keeper_of("1-1").signal(:stop)
    console.type_text("!")
    wait(1900ms)
    expect not screen_of(console).contains("WARNING")
    wait(300ms)
    expect screen_of(console).contains(of_fog) and status().contains(of_fog)

    keeper_of("1-1").signal(:cont)
    wait(1s)
    expect state_of("1") == "aborted, cleanup done" and commands_run() == "fog off"
    expect not has_warning() and not screen_of(console).contains("WARNING")
  })
}

test "each such cue is named, beside a warning of the journal" {
  with_sheet("guard 0s\ncue 1\nrun fog\ncue 2\nrun fog\nlimit 5s\ncue 3\nrun fog", () => {
    _ = start_daemon()
    go("1 2 3")
    for name in ["1-1", "2-1"] { keeper_of(name).signal(:stop) }
    hang_journal()
    expect [call("abort night 1"), call("abort night 3")] == ["ok", "ok"]
    wait(8s)
    expect status().lines().filter(line => line.starts_with("WARNING")) == [
      "WARNING: nothing can fire, since the journal is stuck",
      "WARNING: these cues may still be running, as their keepers aren't answering: 1, 2",
    ]
  })
}

table Effect | lines: Str {
  willing    | "run fog"
  stubborn   | "run rain"
  on         | "run switch\nstay on"
}

table Ask       | words: Str {
  abort         | "abort night"
  abort_by_name | "abort night 1"
  stop          | "go night 2"
}

// Each comes 550 ms after the one before.
type Turn = ask(Ask) | freeze | thaw | crash | pause
type Night = List<Turn> where it.size <= 10

test "she's warned just when a keeper has left an abort or a stop unheeded for 2 s" (
  effect: Effect,
  is_frozen_at_first: Bool,
  first: Ask,
  night: Night,
  is_journal_hung: Bool,
) {
  set_time_limit(120s)
  with_sheet("guard 0s\ngrace 5s\ncue 1\n{effect.lines}\ncleanup off\ncue 2\nstop 1", () => {
    Exec.register("/bin/sh", Script { steps: [:sleep(20s)] }, ["off"])
    var daemon = start_daemon()
    expect call("go night 1") == "ok"
    wait(100ms)

    // `silent_for` counts the turns since she asked, until the keeper has taken that up.
    var is_frozen = false, silent_for: Int? = none, is_taken_up = false, is_unseen = false
    prologue: List<Turn> = [if is_frozen_at_first { :freeze } else { :pause }, :ask(first)]
    for turn in prologue + night + List.filled(5, Turn.pause) {
      match turn {
        :ask(ask) => {
          _ = start_command(ask.words)
          silent_for = silent_for else 0
        }
        :freeze | :thaw => {
          is_frozen = turn is :freeze
          keeper_of("1-1").signal(if is_frozen { :stop } else { :cont })
        }
        :crash => {
          set_disk_fault(:ok)
          daemon.signal(:kill)
          daemon = start_command("serve night")
          is_unseen = true
        }
        :pause => {}
      }

      wait(550ms)
      if is_journal_hung and silent_for is not none { hang_journal() }
      silent_for = silent_for.map(turns => turns + 1)
      if not is_frozen { (is_taken_up, is_unseen) = (silent_for is not none, false) }

      // A new daemon can't tell what a frozen keeper has taken up.
      is_due = silent_for is some(turns) and (is_unseen or (not is_taken_up and turns >= 4))
      expect status().contains(of_fog) == is_due
    }

    keeper_of("1-1").signal(:cont)
    wait(1m)
    expect not status().contains(of_fog) and commands_run().count("off") == 1
  })
}
