// Cues that stop others, under the real daemon and keepers.
import exec { Script }
import server/scenarios {
  HostProcess, main_host, read_file, set_disk_fault, start_command, wait, write_file,
}
import ./folder { Folder }
import ./journal
import ./link { Link }
import ./performance { Performance }
import ./samples { weather }
import ./theater {
  call, commands_run, go, hang_journal, headline, journal_only, notes, reboot, reminder_names,
  restart, restart_on_good_disk, start_daemon, state_of, with_sheet,
}

with scenarios

test "later cues take out the rain and the fog" {
  with_sheet(weather, () => {
    _ = start_daemon()
    go("1 2")
    expect state_of("2") == "on" and headline() == "Standby 3 Wind | Live: 1, 2"
    go("4")
    expect commands_run() == "pour fog-on rain-off drips"
    expect [state_of("1"), state_of("3"), state_of("4")]
      == ["stopped by cue 4, cleanup done", "STANDBY", "done"]
    go("5")
    expect commands_run().trim_prefix("pour fog-on rain-off drips ") is "sun fog-off"
      | "fog-off sun"
    expect headline() == "Standby 3 Wind" and notes() == []
  })
}

test "a countdown that's called off stays off until she calls it" {
  with_sheet(weather, () => {
    _ = start_daemon()
    go("3 4")
    wait(7s)
    expect [state_of("1"), state_of("3")] == ["STANDBY", "called off by cue 4"]
    go("3")
    wait(4500ms)
    expect commands_run() == ""
    wait(500ms)
    expect commands_run() == "wind" and state_of("3") == "done"
  })
}

test "a stop does nothing to a cue that has been aborted" {
  with_sheet(weather, () => {
    _ = start_daemon()
    go("2")
    expect call("abort night") == "ok"
    wait(200ms)
    go("5")
    expect commands_run() == "fog-on fog-off sun" and state_of("2") == "aborted, cleanup done"
  })
}

test "a cue with no command stops others when its countdown ends, and has follow-ons of its own" {
  source = weather
    .replace("stop 1 3", "stop 1 3\nwith 2\ndelay 2s")
    .replace("stop 2", "stop 2\nafter 4\ndelay 1s")
  with_sheet(source, () => {
    _ = start_daemon()
    go("1 2")
    wait(1500ms)
    expect headline().ends_with("Live: 1, 2")
    wait(1s)
    expect headline().ends_with("Live: 2")
    wait(1s)
    expect state_of("2") == "stopped by cue 5, cleanup done"
  })
}

test "an abort takes over a stop that has begun, and a hold lets it finish" {
  (words, state, after_resume) = each(
    ("abort night", "aborted, cleanup done", ""),
    ("abort night 1", "aborted, cleanup done", ""),
    ("abort night 4", "stopped by cue 4, cleanup done", " drips"),
    ("status night", "stopped by cue 4, cleanup done", " drips"),
  )

  with_sheet(weather.replace("rain-off", "drain"), () => {
    _ = start_daemon()
    go("1 4")
    wait(800ms)
    expect state_of("1") == "stopping" and headline().ends_with("Live: 1")
    expect [call("hold night"), call(words)] == ["ok", "ok"]
    wait(5s)
    expect state_of("1") == state and commands_run() == "pour drain"
    expect call("resume night") == "ok"
    wait(5s)
    expect commands_run() == "pour drain{after_resume}"
  })
}

test "if a stop's cleanup fails, what comes after it waits" {
  with_sheet(weather.replace("rain-off", "jam"), () => {
    _ = start_daemon()
    go("1 4")
    expect state_of("1") == "stopped by cue 4, cleanup failed with exit code 3"
    expect state_of("1.1") == "WAITING: its leader is in doubt" and commands_run() == "pour jam"
    expect notes() == ["1 Rain: stopped by cue 4, cleanup failed with exit code 3"]
  })
}

test "a cue that's being stopped at its limit keeps that cause" {
  with_sheet(weather.replace("rain-off", "drain\nlimit 1s"), () => {
    _ = start_daemon()
    go("1")
    wait(1s)
    go("4")
    wait(5s)
    expect state_of("1") == "stopped at its limit, cleanup done" and commands_run() == "pour drain"
  })
}

// What keeps a firing from starting.
type Obstacle = failed_write | slow_write | hold | abort

// Calls cue 4, which the obstacle keeps from starting. The disk is left as bad as it was.
fn obstruct(obstacle: Obstacle) {
  if obstacle is :failed_write { set_disk_fault(:error) } else { hang_journal() }
  command = start_command("go night 4")
  wait(300ms)
  match obstacle {
    :failed_write => expect command.exit_code() == 1
    :slow_write => wait(2s)
    :hold => expect call("hold night") == "ok"
    :abort => expect call("abort night 4") == "ok"
  }
}

test "a firing that's kept from starting stops nothing, until it's fired again" {
  obstacle = each(Obstacle.all)
  with_sheet(weather, () => {
    _ = start_daemon()
    go("1 3")
    obstruct(obstacle)
    set_disk_fault(:ok)
    wait(200ms)
    if obstacle is :hold { expect call("resume night") == "ok" }
    wait(6s)
    expect state_of("1").starts_with("running") and commands_run() == "pour wind"
    expect state_of("4").starts_with("didn't start") == (obstacle is not :failed_write)

    expect call(
      if obstacle is :failed_write { "go night 4" } else { "again night 4 --after-take 1" }
    ) == "ok"
    wait(200ms)
    expect commands_run() == "pour wind rain-off drips"
  })
}

test "in a rehearsal, cues stay on and are stopped with no cleanups" {
  with_sheet(weather, () => {
    _ = start_daemon("rehearse night show.cues")
    go("2")
    expect state_of("2") == "on"
    go("4 5")
    expect state_of("2") == "stopped by cue 5" and commands_run() == "true true"
  })
}

const storm_out = 4
const fog_out = 5

test "a stop that's in the journal is finished by the next daemon" {
  with_sheet(weather, () => {
    daemon = start_daemon()
    go("1 3")
    daemon.signal(:kill)
    journal_only(:fired(storm_out, :go))
    wait(each(0s, 10s))
    _ = start_daemon()
    wait(10s)
    expect commands_run() == "pour rain-off drips"
    expect [state_of("1"), state_of("3"), state_of("4")]
      == ["stopped by cue 4, cleanup done", "called off by cue 4", "done"]
  })
}

test "the next daemon finishes a stop even if that cue's own command is uncertain" {
  is_rebooted = each(false, true)
  with_sheet(weather, () => {
    daemon = start_daemon()
    go("2")
    daemon.signal(:kill)
    journal_only(:fired(fog_out, :go))
    if is_rebooted { reboot() }
    _ = start_daemon()
    wait(1s)
    expect state_of("5") == "UNCERTAIN"
    expect (state_of("2"), commands_run())
      == if is_rebooted {
        ("UNCERTAIN", "fog-on")
      } else {
        ("stopped by cue 5, cleanup done", "fog-on fog-off")
      }
  })
}

test "an abort with no daemon takes over a stop that was left unfinished" {
  with_sheet(weather, () => {
    daemon = start_daemon()
    go("1")
    daemon.signal(:kill)
    journal_only(:fired(storm_out, :go))
    expect call("abort night --take-over") == "ok"
    wait(1s)
    _ = start_daemon()
    wait(1s)
    expect state_of("1") == "aborted, cleanup done" and commands_run() == "pour rain-off"
  })
}

test "a stop doesn't end a later take after a crash, and its repeat does" {
  with_sheet(weather, () => {
    daemon = start_daemon()
    go("1 4")
    expect call("again night 1 --after-take 1") == "ok"
    _ = restart(daemon)
    wait(5s)
    expect state_of("1").starts_with("running") and commands_run() == "pour rain-off drips pour"
    expect call("again night 4 --after-take 1") == "ok"
    wait(1s)
    expect state_of("1") == "stopped by cue 4, cleanup done (take 2)"
    expect commands_run() == "pour rain-off drips pour rain-off"
  })
}

test "a cue that's uncertain isn't touched by a stop" {
  with_sheet(weather, () => {
    _ = start_daemon()
    go("2")
    reboot()
    _ = start_daemon()
    go("5")
    expect state_of("2") == "UNCERTAIN" and commands_run() == "fog-on sun"
  })
}

fn show_clock() -> Duration {
  main_host().run_function(() => Performance.replay(journal.read("night/standby.journal")).now())
}

test "a firing that was kept from starting stops nothing after a crash, even if the journal has it" {
  (obstacle, why) = each(
    (Obstacle.failed_write, "the journal couldn't be written"),
    (Obstacle.hold, "held"),
    (Obstacle.abort, "aborted"),
  )

  is_on_disk = each(false, true)
  with_sheet(weather, () => {
    daemon = start_daemon()
    go("1")
    fired_at = show_clock()
    before = read_file("night/standby.journal") else panic("there's a journal")
    obstruct(obstacle)
    daemon.signal(:kill)
    set_disk_fault(:ok)
    write_file("night/standby.journal", before)

    // A write that hung or failed may have reached the disk all the same.
    if is_on_disk { journal_only(:fired(storm_out, :go), fired_at) }
    _ = start_daemon()
    wait(5s)
    expect state_of("1").starts_with("running") and commands_run() == "pour"
    expect state_of("4") == if is_on_disk { "didn't start: {why}" } else { "" }
  })
}

test "a refused repeat doesn't keep the next daemon from finishing the stop before it" {
  with_sheet(weather, () => {
    var daemon = start_daemon()
    go("3")
    daemon.signal(:kill)
    journal_only(:fired(storm_out, :go))
    set_disk_fault(:full)
    daemon = start_daemon()
    expect call("again night 4 --after-take 1").contains("the journal can't be written")
    _ = restart_on_good_disk(daemon)
    wait(10s)
    expect commands_run() == "" and state_of("4") == "done"
  })
}

test "a countdown's stop waits out a bad disk, and leaves just one reminder meanwhile" {
  with_sheet(weather.replace("stop 1 3", "stop 1 3\ndelay 1s\nlate 1m"), () => {
    _ = start_daemon()
    go("1 4")
    set_disk_fault(:full)
    wait(10s)
    expect commands_run() == "pour" and reminder_names().size == 1
    set_disk_fault(:ok)
    wait(1s)
    expect commands_run() == "pour rain-off drips" and reminder_names() == []
  })
}

test "a stop cleans up a cue that has failed, and its repeat doesn't" {
  with_sheet(weather.replace("fog-on", "jam"), () => {
    _ = start_daemon()
    go("2")
    expect state_of("2") == "failed with exit code 3"
    go("5")
    expect call("again night 5 --after-take 1") == "ok"
    wait(1s)
    expect commands_run() is "jam sun fog-off sun" | "jam fog-off sun sun"
    expect state_of("2") == "stopped by cue 5, cleanup done"
    expect notes() == ["2 Fog: failed with exit code 3"]
  })
}

// The rain fails after a second, and its cleanup takes two.
const failing_rain: Text = weather.replace("pour", "leak").replace("rain-off", "drain")

test "a failed cue's cleanup is run once, wherever in its stop the daemon dies" {
  // The failure may come after the firing's write, and so be news to the next daemon.
  (crash_after, downtime) = (each(500ms, 2s), each(1s, 1m))
  with_sheet(failing_rain, () => {
    var daemon = start_daemon()
    go("1")
    wait(crash_after)
    daemon.signal(:kill)
    journal_only(:fired(storm_out, :go))
    wait(1s)

    // This one starts the cleanup, and may not get any of that into the journal.
    before = read_file("night/standby.journal") else panic("there's a journal")
    daemon = start_daemon()
    expect state_of("1") == "cleaning up" and headline().ends_with("Live: 1")
    daemon.signal(:kill)
    if each(false, true) { write_file("night/standby.journal", before) }
    wait(downtime)
    _ = start_daemon()
    wait(3s)
    expect commands_run() == "leak drain" and state_of("1") == "stopped by cue 4, cleanup done"
    expect state_of("1.1") == "WAITING: its leader is in doubt"
  })
}

test "a cue that fails just as it's stopped is cleaned up once" {
  with_sheet(failing_rain, () => {
    _ = start_daemon()
    expect call("go night 1") == "ok"
    wait(985ms + 1ms * each(0..20))
    go("4")
    wait(3s)
    has_failed = notes() == ["1 Rain: failed with exit code 3"]
    expect commands_run() == if has_failed { "leak drain" } else { "leak drain drips" }
    expect state_of("1") == "stopped by cue 4, cleanup done"
  })
}

test "after a power cut, a stop's cleanup that may have begun is uncertain" {
  with_sheet(failing_rain, () => {
    _ = start_daemon()
    go("1")
    wait(1s)
    go("4")
    reboot()
    _ = start_daemon()
    wait(3s)
    expect commands_run() == "leak drain" and state_of("1") == "UNCERTAIN"
  })
}

test "a cue that fails while its stop is being written, or has yet to be heard, is cleaned up once" {
  is_daemon_frozen = each(false, true)
  with_sheet(failing_rain, () => {
    daemon = start_daemon()
    go("1")
    wait(700ms)
    hang_journal()
    _ = start_command("go night 4")
    wait(20ms)
    if is_daemon_frozen { daemon.signal(:stop) }
    wait(if is_daemon_frozen { 500ms } else { 100ms })
    set_disk_fault(:ok)
    daemon.signal(:cont)
    wait(3s)
    expect commands_run() == "leak drain" and state_of("1") == "stopped by cue 4, cleanup done"
  })
}

table Weather | cue: Str | stopper: Str | command: Str | cleanup: Str {
  rain        | "1"      | "4"          | "pour"       | "rain-off"
  fog         | "2"      | "5"          | "fog-on"     | "fog-off"
}

type Tenths = Int where 0 <= it <= 30

// What she does during a night, or what befalls it.
type Turn =
  | put_on(Weather)
  | take_out(Weather)
  | abort(Weather)
  | hold
  | resume
  | pause(Tenths)
  | fill_disk
  | hang_disk
  | mend_disk
  | crash

type Night = List<Turn> where it.size <= 14

// Sends a Go or a repeat, whichever the cue needs, and doesn't wait for the answer.
fn fire(cue: Str) {
  takes = main_host().run_function(() => {
    link = Link.connect(Folder.open("night"))
    performance = link.performance
    performance.show.slots[performance.sheet.find(cue) else panic("it's in the sheet")].takes
  })

  _ = start_command(
    if takes == 0 { "go night {cue}" } else { "again night {cue} --after-take {takes}" }
  )
}

// The takes that she has asked to have stopped, as how many there had been when she last did.
type Asked = Map<Text, Int>

fn play(turn: Turn, edit daemon: HostProcess, edit asked: Asked, edit is_hung: Bool) {
  match turn {
    :put_on(effect) => {
      fire(effect.cue)
      if is_hung { wait(2100ms) }  // So it can't still start after her next call.
    }
    :take_out(effect) => fire(effect.stopper)
    :abort(effect) => expect call("abort night {effect.cue}") == "ok"
    :hold => _ = call("hold night")
    :resume => _ = start_command("resume night")
    :pause(tenths) => wait(100ms * tenths)
    :fill_disk => set_disk_fault(:full, optional: true)
    :hang_disk => hang_journal()
    :mend_disk => set_disk_fault(:ok)
    // The next daemon couldn't read a journal that hangs.
    :crash => daemon = if is_hung { restart_on_good_disk(daemon) } else { restart(daemon) }
  }

  if turn is :fill_disk | :hang_disk | :mend_disk | :crash { is_hung = turn is :hang_disk }
  if turn is :take_out(effect) | :abort(effect) { asked[effect.cue] = runs_of(effect.command) }
  wait(200ms)
}

fn runs_of(command: Str) -> Int { commands_run().count(command) }

test "whatever happens, no take is stopped unasked, and none shows as over until it's cleaned up" (
  night: Night,
) {
  set_time_limit(120s)
  with_sheet(weather, () => {
    Exec.register("/bin/sh", Script { steps: [:sleep(1h)] }, ["pour"])
    var daemon = start_daemon(), asked: Asked = Map(), is_hung = false
    prologue: List<Turn> = [:put_on(:rain), :put_on(:fog)]
    for turn in prologue + night + [:crash, :mend_disk] {
      before = Weather.all.map(effect => runs_of(effect.cleanup))
      play(turn, edit daemon, edit asked, edit is_hung)
      for at, effect in Weather.all {
        state = state_of(effect.cue)
        if runs_of(effect.cleanup) > before[at] {
          expect asked.get(effect.cue) == runs_of(effect.command)
        }

        if ["done", "stopped", "aborted,"].any(word => state.starts_with(word)) {
          expect commands_run()
              .words()
              .list()
              .last_where(word => word == effect.command or word == effect.cleanup)
            == effect.cleanup
        }
      }
    }
  })
}
