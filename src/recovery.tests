import exec { Script }
import io
import sim
import tasks
import server/scenarios {
  CommandResult, HostProcess, main_host, move_clock, power_loss, read_file, remove_file,
  run_command, set_disk_fault, start_command, wait, write_file,
}
import ./samples
import ./theater {
  call, commands_run, go, hang_journal, journal_only, keepers_folder, notes, reboot, reminder_names,
  restart, restart_on_good_disk, start_daemon, state_of, with_sheet,
}
import ./timebase { Timebase }

with scenarios

// Calls the thunder, which lasts 10 s, and kills the daemon a second later.
fn crash_mid_scene() {
  daemon = start_daemon()
  expect call("go night 1") == "ok"
  wait(1s)
  daemon.signal(:kill)
}

test "after a short crash, the thunder is still running and the lightning is on time" {
  with_sheet(samples.storm, () => {
    crash_mid_scene()
    _ = start_daemon()
    expect state_of("1").starts_with("running") and state_of("2").starts_with("fires in")
    expect call("go night 1").ends_with("already fired")
    wait(1s)
    expect commands_run() == "thunder lightning"
    wait(10s)
    expect state_of("1") == "done" and commands_run() == "thunder lightning rain"
  })
}

test "each overdue follow-on fires or waits by its own allowance, whatever the date does" {
  (downtime, expected) =
    each((1500ms, "thunder lightning"), (2100ms, "thunder"), (20s, "thunder rain"), (1m, "thunder"))

  with_sheet(samples.storm, () => {
    crash_mid_scene()
    move_clock(each(-1h, 1h))
    wait(downtime)
    _ = start_daemon("serve night")
    wait(500ms)
    expect commands_run() == expected
    if downtime == 1m {
      expect [state_of("1"), state_of("2"), state_of("3")]
        == ["done", "WAITING: overdue", "WAITING: overdue"]
      expect call("go night 2") == "ok"
    }
  })
}

test "after a crash, a cue gets no more than its allowance, however short that is" {
  (downtime, expected) = each((2050ms, "thunder flash"), (2400ms, "thunder"))
  with_sheet("cue 1\nrun thunder\ncue 2\nwith 1\ndelay 2s\nlate 300ms\nrun flash", () => {
    daemon = start_daemon()
    expect call("go night 1") == "ok"
    _ = restart(daemon, "serve night", downtime: downtime)
    wait(1m)
    expect commands_run() == expected
  })
}

test "an effect from before the crash can be aborted, and a hold outlasts one" {
  with_sheet(samples.storm, () => {
    crash_mid_scene()
    daemon = start_daemon()
    expect call("hold night") == "ok"
    expect restart(daemon, downtime: 5s).stdout().contains("ON HOLD")
    expect state_of("2").starts_with("fires in")
    expect call("abort night") == "ok"
    wait(1s)
    expect state_of("1") == "aborted" and commands_run() == "thunder"
  })
}

test "an abort that was journaled just before a crash still reaches its effect" {
  with_sheet(samples.storm, () => {
    daemon = start_daemon()
    expect call("go night 3") == "ok"
    wait(1s)
    daemon.signal(:kill)
    journal_only(:aborted(each(none, some(2))))
    _ = start_daemon()
    wait(2s)
    expect state_of("3") == "aborted, cleanup done" and commands_run() == "rain dry"
  })
}

test "a daemon that restarts on a failing disk still takes an abort" {
  with_sheet(samples.storm, () => {
    daemon = start_daemon()
    expect call("go night 3") == "ok"
    wait(1s)
    daemon.signal(:kill)
    set_disk_fault(each(:full, :error))
    expect start_daemon().stdout().contains("the journal can't be written")
    expect call("abort night") == "ok"
    wait(2s)
    expect state_of("3") == "aborted, cleanup done" and commands_run() == "rain dry"
  })
}

test "a cue that was journaled just before a crash is uncertain, and isn't started" {
  with_sheet(samples.storm, () => {
    start_daemon().signal(:kill)
    journal_only(:fired(0, :go))
    expect start_daemon().stdout().contains("Waiting for you: 1, 2, 3")
    wait(1m)
    expect state_of("1") == "UNCERTAIN" and commands_run() == ""
  })
}

test "after a power cut, what was running is uncertain, and waits with its follow-ons" {
  with_sheet(samples.storm, () => {
    crash_mid_scene()
    reboot()
    expect start_daemon().stdout().contains("Waiting for you: 1, 2, 3")
    wait(1m)
    expect state_of("1") == "UNCERTAIN" and commands_run() == "thunder"
    expect call("go night 1").ends_with("already fired")
    expect call("again night 1 --after-take 1") == "ok"
    wait(3s)
    expect commands_run() == "thunder thunder lightning"
  })
}

test "aborting an uncertain cue runs its cleanup" {
  with_sheet(samples.storm, () => {
    _ = start_daemon()
    expect call("go night 3") == "ok"
    wait(1s)
    reboot()
    _ = start_daemon()
    expect [call("abort night"), call("abort night")] == ["ok", "ok"]
    wait(1s)
    expect state_of("3") == "aborted, cleanup done" and commands_run() == "rain dry"
  })
}

test "on a full disk, an uncertain cue's cleanup is still seen to end, and isn't repeated" {
  with_sheet(samples.storm, () => {
    _ = start_daemon()
    expect call("go night 3") == "ok"
    wait(1s)
    reboot()
    _ = start_daemon()
    set_disk_fault(:full)
    for _ in 0..2 {
      expect call("abort night") == "ok"
      wait(1s)
    }

    expect commands_run() == "rain dry" and state_of("3") == "aborted, cleanup done"
  })
}

test "a daemon that's there when a keeper ends hears how, whenever it came and whatever the disk does" {
  // The first is still running at the abort, and the second failed.
  effect = each("thunder", "jam")
  crash_at = each(none, some(1), some(3), some(4))
  with_sheet(samples.storm.replace("run rain", "run {effect}").replace("dry", "unjam"), () => {
    Exec.register("/bin/sh", Script { code: 1 }, ["jam"])
    Exec.register("/bin/sh", Script { steps: [:sleep(5s)] }, ["unjam"])
    daemon = start_daemon()
    expect call("go night 3") == "ok"
    for second in 1..=10 {
      wait(1s)
      if second == 2 { expect call("abort night 3") == "ok" }
      if second == 4 { set_disk_fault(each(:full, :error)) }
      if second == crash_at { _ = restart(daemon) }
    }

    expect state_of("3") == "aborted, cleanup done" and commands_run() == "{effect} unjam"
  })
}

test "an earlier take's ending isn't taken for that of a repeat" {
  with_sheet(samples.storm, () => {
    _ = start_daemon()
    expect call("go night 1") == "ok"
    wait(15s)
    expect state_of("1") == "done" and call("again night 1 --after-take 1") == "ok"
    wait(1s)
    reboot()
    _ = start_daemon()
    expect state_of("1") == "UNCERTAIN (take 2)"
  })
}

test "a cleanup that's cut short leaves its cue uncertain, and a new abort runs it again" {
  with_sheet(samples.storm.replace("run rain", "run jam").replace("dry", "unjam"), () => {
    Exec.register("/bin/sh", Script { code: 1 }, ["jam"])
    Exec.register("/bin/sh", Script { steps: [:sleep(5s)] }, ["unjam"])
    _ = start_daemon()
    expect call("go night 3") == "ok"
    wait(1s)
    expect call("abort night 3") == "ok"
    wait(1s)
    expect state_of("3") == "cleaning up"
    reboot()
    _ = start_daemon("serve night")
    expect state_of("3") == "UNCERTAIN" and call("abort night") == "ok"
    wait(6s)
    expect state_of("3") == "aborted, cleanup done" and commands_run() == "jam unjam unjam"
  })
}

test "a keeper that can't be reached isn't taken for one that's gone" {
  with_sheet(samples.storm, () => {
    crash_mid_scene()
    Net.connect.answer_next(:timed_out)
    expect call("serve night") == "standby: {keepers_folder()}/1-1.sock can't be reached"
    _ = start_daemon()
    expect state_of("1").starts_with("running")
  })
}

test "after a reboot a countdown goes on by the date, unless that has gone backward" {
  with_sheet("cue 1\ndelay 5m\nlate 1h\nrun curtain", () => {
    wait(1s)
    _ = start_daemon()
    expect call("go night 1") == "ok"
    reboot()
    is_date_wrong = each(false, true)

    // The machine is off for a minute. A `wait` won't do, as simulated uptime outlasts a power cut.
    move_clock(if is_date_wrong { -1h } else { 1m })
    expect start_daemon("serve night").stdout().contains("WAITING") == is_date_wrong
    wait(238s)
    expect commands_run() == ""
    wait(4s)
    expect commands_run() == if is_date_wrong { "" } else { "curtain" }
  })
}

test "a date that shows less downtime than the machine has been up isn't believed" {
  with_sheet(samples.storm, () => {
    wait(10m)
    main_host().run_function(() => {
      before = Timebase { boot_id: "an earlier boot", origin: 0s }
      (by_date, is_believed) = each((-1h, false), (9m, false), (11m, true))
      restart = before.after_restart(1h, Clock.now() - by_date)
      expect restart.is_gap_known == is_believed
      expect (restart.timebase.now() - 1h).seconds() == if is_believed { 660 } else { 600 }
    })
  })
}

test "a crash after a reboot goes on by the new boot's clock" {
  with_sheet("cue 1\ndelay 5m\nrun curtain", () => {
    wait(1s)
    _ = start_daemon()
    expect call("go night 1") == "ok"
    reboot()
    move_clock(1m)
    start_daemon("serve night").signal(:kill)
    move_clock(each(-1h, 1h))
    _ = start_daemon("serve night")
    wait(238s)
    expect commands_run() == ""
    wait(4s)
    expect commands_run() == "curtain"
  })
}

test "a changed sheet is refused, but a changed comment isn't" {
  with_sheet(samples.storm, () => {
    expect call("serve night") == "standby: a new performance needs a cue sheet"
    crash_mid_scene()
    write_file("show.cues", samples.storm.replace("run rain", "run snow"))
    expect call("serve night show.cues").contains("began with a different sheet")
    write_file("show.cues", "# Act 1\n{samples.storm}")
    _ = start_daemon()
  })
}

test "a journal that has lost a firing isn't trusted" {
  with_sheet(samples.storm, () => {
    crash_mid_scene()
    saved = read_file("night/standby.journal") else panic("there's a journal")
    write_file("night/standby.journal", each("", saved.replace("fired", "fyred")))
    expect call("serve night show.cues")
      == "standby: the journal has lost its record of cue 1 firing"
  })
}

test "any one file of a take shows that the journal has lost it" {
  with_sheet(samples.storm, () => {
    start_daemon().signal(:kill)
    home = keepers_folder()
    write_file(each("{home}/4-1.sock", "night/takes/4-1.log", "{home}/4-1.end"), "")
    expect call("serve night") == "standby: the journal has lost its record of cue 4 firing"
  })
}

// Presses Go for the same cues every second, and restarts the daemon whenever it's down.
fn press_nervously(edit daemon: HostProcess) {
  for cue in ["1", "1", "4", "4"] {
    if daemon.exit_code() is not none { daemon = start_command("serve night show.cues") }
    wait(1s)
    _ = call("go night {cue}")
  }
}

test "whatever fails, and whenever, nothing fires twice or unrecorded" {
  with_sheet(samples.storm, () => {
    var daemon = start_daemon()
    simulate(() => press_nervously(edit daemon))
    press_nervously(edit daemon)
    wait(15s)
    power_loss()
    _ = start_daemon()
    for (cue, command) in [("1", "thunder"), ("2", "lightning"), ("3", "rain"), ("4", "blackout")] {
      runs = commands_run().words().list().count(word => word == command)
      expect runs <= 1
      if runs == 1 { expect call("go night {cue}").ends_with("already fired") }
      if state_of(cue) == "done" { expect runs == 1 }
    }
  })
}

fn restart_if_down(edit daemon: HostProcess) {
  if daemon.exit_code() is not none { daemon = start_command("serve night") }
  wait(35s)  // A cleanup that hangs has 30 s.
}

test "whatever fails during an abort, it's either carried out or left for her to repeat" {
  with_sheet(samples.storm, () => {
    var daemon = start_daemon()
    expect call("go night 3") == "ok"
    wait(1s)
    simulate(() => {
      _ = call("abort night 3")
      wait(2s)
      restart_if_down(edit daemon)
    })

    restart_if_down(edit daemon)
    expect state_of("3") is not "aborting" | "cleaning up"
    if not state_of("3").starts_with("aborted") {
      expect call("abort night 3") == "ok"
      wait(3s)
    }

    // A SIGTERM to the whole machine may reach the keeper before the abort does.
    state = state_of("3")
    (stop, cleanup) = state.cut_text(", cleanup ")
    expect stop is "aborted" | "stopped by a signal" and cleanup is not none
    expect commands_run().count("rain") == 1
    if cleanup == "done" { expect commands_run().ends_with("dry") }
  })
}

type Trouble = failing | full | hung

fn break_disk(trouble: Trouble) {
  match trouble {
    :failing => set_disk_fault(:error, optional: true)
    :full => set_disk_fault(:full, optional: true)
    :hung => hang_journal()
  }
}

// Makes the calls on a bad disk, and then kills the daemon and starts another on a good one.
fn crash_unjournaled(daemon: HostProcess, calls: [Text]) {
  break_disk(each(Trouble.all))
  for words in calls { expect call(words) == "ok" }
  _ = restart_on_good_disk(daemon)
}

test "a countdown that was aborted on a bad disk stays off after a crash" {
  with_sheet(samples.fog, () => {
    daemon = start_daemon()
    expect call("go night 2") == "ok"
    wait(1s)
    crash_unjournaled(daemon, ["abort night"])
    wait(10s)
    expect commands_run() == "bell" and state_of("3") == "aborted before it fired"
    expect notes() == ["Aborted everything", "The daemon restarted"]
    expect call("go night 3") == "ok"
    wait(10s)
    expect commands_run() == "bell pyro"
  })
}

test "a countdown that was held on a bad disk has as long left after a crash" {
  with_sheet(samples.fog, () => {
    daemon = start_daemon()
    expect call("go night 2") == "ok"
    wait(1s)
    crash_unjournaled(daemon, ["hold night"])
    wait(10s)
    expect commands_run() == "bell" and call("resume night") == "ok"
    wait(1800ms)
    expect commands_run() == "bell"
    wait(400ms)
    expect commands_run() == "bell pyro"
  })
}

test "a countdown that was skipped on a bad disk stays skipped, however many crashes follow" {
  with_sheet(samples.fog, () => {
    var daemon = start_daemon()
    expect call("go night 2") == "ok"
    set_disk_fault(each(:full, :error))
    expect call("skip night 3") == "ok"
    for is_mended in [false, true, true] {
      daemon = if is_mended { restart_on_good_disk(daemon) } else { restart(daemon) }
      expect state_of("3") == "skipped"
    }

    wait(10s)
    expect commands_run() == "bell" and notes().count(note => note == "Skipped 3 Pyro") == 1
    expect reminder_names() == []
  })
}

test "a skip that's shown while its write hangs outlasts a crash" {
  with_sheet(samples.fog, () => {
    daemon = start_daemon()
    expect [call("go night 1"), call("go night 2")] == ["ok", "ok"]
    wait(1s)
    hang_journal()
    _ = start_command("skip night 3")
    wait(300ms)
    expect call("abort night 1") == "ok" and state_of("3") == "skipped"
    _ = restart_on_good_disk(daemon)
    wait(10s)
    expect commands_run() == "fog bell off" and state_of("3") == "skipped"
  })
}

test "a skip of an uncertain cue outlasts a crash, even if the journal still has that cue running" {
  with_sheet(samples.fog, () => {
    var daemon = start_daemon()
    expect call("go night 1") == "ok"
    wait(1s)
    reboot()
    set_disk_fault(:full)
    daemon = start_daemon()
    wait(1s)
    expect state_of("1") == "UNCERTAIN" and call("skip night 1") == "ok"
    _ = restart_on_good_disk(daemon)
    expect state_of("1") == "uncertain, and passed over"
  })
}

type CueNumber = Int where 1 <= it <= 4
type Tenths = Int where 0 <= it <= 120

// What she does during a night, or what befalls it.
type Turn =
  | go(CueNumber)
  | abort(CueNumber?)
  | skip(CueNumber)
  | jump(CueNumber)
  | hold
  | resume
  | pause(Tenths)
  | break_disk(Trouble)
  | mend_disk
  | crash
  | abort_with_no_daemon(downtime: Tenths)

type Night = List<Turn> where it.size <= 12

const chained = """
  guard 0s
  cue 1
    run thunder
  cue 2
    with 1
    delay 2s
    late 1h
    run flash
  cue 3
    after 1
    delay 1s
    late 1h
    run echo
  cue 4
    delay 3s
    late 1h
    run curtain
  """

const chained_commands: List<Text> = ["thunder", "flash", "echo", "curtain"]

// What she has stopped, and hasn't asked for since.
type Wishes { is_held: Bool = false, is_all_aborted: Bool = false, called_off: Set<Int> = Set() }

fn Wishes.forbids(self, command: Str) -> Bool {
  @is_held or @is_all_aborted or @called_off.any(cue => chained_commands[cue - 1] == command)
}

// A call that's waiting for the journal hasn't been.
fn is_accepted(words: Str) -> Bool {
  command = start_command(words)
  wait(300ms)
  command.exit_code() == 0
}

// Returns her wishes after the turn.
fn play(
  turn: Turn,
  take wishes: Wishes,
  edit daemon: HostProcess,
  edit trouble: Trouble?,
) -> Wishes {
  match turn {
    :go(cue) => {
      _ = start_command("go night {cue}")
      wishes.is_all_aborted = false
      _ = wishes.called_off.swap_remove(cue)
    }
    :abort(some(cue)) => {
      expect call("abort night {cue}") == "ok"
      _ = wishes.called_off.add(cue)
    }
    :abort(none) => {
      expect call("abort night") == "ok"
      wishes.is_all_aborted = true
    }
    :skip(cue) => if is_accepted("skip night {cue}") { _ = wishes.called_off.add(cue) }
    :jump(cue) => if is_accepted("jump night {cue}") {
      wishes = play(:crash, wishes, edit daemon, edit trouble)
      expect state_of("{cue}") == "STANDBY"
    }
    :hold => {
      expect call("hold night") is "ok" | "standby: refused: the show is on hold"
      wishes.is_held = true
    }
    :resume => {
      _ = start_command("resume night")
      wishes.is_held = false
    }
    :pause(tenths) => wait(100ms * tenths)
    :break_disk(how) => {
      break_disk(how)
      trouble = how
    }
    :mend_disk => {
      set_disk_fault(:ok)
      trouble = none
    }
    :crash | :abort_with_no_daemon(_) => {
      daemon.signal(:kill)
      if trouble is some(:hung) { set_disk_fault(:ok) }  // Or the journal couldn't be read.
      if turn is :abort_with_no_daemon(downtime) {
        expect call("abort night --take-over") == "ok"
        wishes.is_all_aborted = true
        wait(100ms * downtime)
      }

      daemon = start_daemon()
    }
  }

  wait(50ms)
  wishes
}

test "whatever becomes of the disk and the daemon, nothing that she has stopped fires until she asks" (
  first_trouble: Trouble,
  night: Night,
) {
  set_time_limit(120s)
  with_sheet(chained, () => {
    var daemon = start_daemon(), wishes = Wishes {}, trouble: Trouble? = none
    prologue: List<Turn> = [:go(1), :go(4), :break_disk(first_trouble)]
    for turn in prologue + night + [:crash, :mend_disk, :pause(120)] {
      (before, started) = (copy wishes, commands_run().words().count())
      wishes = play(turn, wishes, edit daemon, edit trouble)
      for command in commands_run().words().list()[started..] {
        expect not (before.forbids(command) and wishes.forbids(command))
      }
    }

    expect chained_commands.all(command => commands_run().count(command) <= 1)
  })
}

test "an abort isn't repeated if the daemon dies after writing it, and before it removes the reminder" {
  with_sheet(samples.fog, () => {
    daemon = start_daemon()
    set_disk_fault(:error)
    expect call("abort night") == "ok"
    reminder = reminder_names()[0]
    set_disk_fault(:ok)
    wait(1s)
    expect reminder_names() == []
    is_fog_running = each(false, true)
    if is_fog_running { expect call("go night 1") == "ok" }
    daemon.signal(:kill)
    write_file("/dev/shm/{reminder}", "")
    _ = start_daemon()
    expect notes() == ["Aborted everything", "The daemon restarted"] and reminder_names() == []
    expect state_of("1").starts_with("running") == is_fog_running
  })
}

test "she's warned if there's nowhere to leave a skip's reminder" {
  with_sheet(samples.fog, () => {
    main_host().run_function(() => io.remove_tree("/dev/shm"))
    _ = start_daemon()
    set_disk_fault(:error)
    expect run_command("skip night 1").stdout
      .contains("a crash would undo your abort or hold, or a skip")
  })
}

test "she's warned if there's nowhere to leave a reminder, and her abort still gets through" {
  with_sheet(samples.fog, () => {
    main_host().run_function(() => io.remove_tree("/dev/shm"))
    _ = start_daemon()
    expect call("go night 1") == "ok"
    set_disk_fault(:error)
    expect run_command("abort night").stdout.contains("a crash would undo your abort or hold")
    wait(1s)
    expect commands_run() == "fog off"
  })
}

// The fog is running and the pyro is counting down when the daemon dies.
fn crash_in_fog() {
  daemon = start_daemon()
  expect [call("go night 1"), call("go night 2")] == ["ok", "ok"]
  wait(1s)
  daemon.signal(:kill)
}

test "with no daemon, a takeover aborts what's running, whatever has become of the journal" {
  with_sheet(samples.fog, () => {
    crash_in_fog()
    sound = read_file("night/standby.journal") else panic("there's a journal")
    if each(true, false) {
      write_file("night/standby.journal", sound.replace("opened", "opined"))
    } else {
      remove_file("night/standby.journal")
    }

    expect call("serve night") != "ok"
    for words in ["abort night", "abort night 1 --take-over", "hold night --take-over"] {
      expect call(words).starts_with("standby: no daemon is running")
    }

    expect Exec.signals.is_empty()
    expect run_command("abort night --take-over")
      == CommandResult { stdout: "Told cue 1 to stop.\n" }
    wait(1s)
    expect run_command("abort night --take-over")
      == CommandResult { stdout: "Stopped no cues, as nothing was running.\n" }
    wait(1s)
    expect commands_run() == "fog bell off"

    write_file("night/standby.journal", sound)
    _ = start_daemon()
    wait(10s)
    expect commands_run() == "fog bell off"
  })
}

test "a daemon that picks the show up finds what was aborted without it" {
  with_sheet(samples.fog, () => {
    crash_in_fog()
    expect call("abort night --take-over") == "ok"
    wait(each(0ms, 2ms, 5ms, 10ms, 20ms, 10s))
    _ = start_daemon()
    wait(10s)
    expect [state_of("1"), state_of("3")] == ["aborted, cleanup done", "aborted before it fired"]
    expect commands_run() == "fog bell off" and notes()[0] == "Aborted everything"
  })
}

test "a takeover aborts everything, even just as a daemon dies or starts, or beside another" {
  is_dying = each(false, true)
  with_sheet(samples.fog, () => {
    crash_in_fog()
    dying = if is_dying { some(start_daemon()) } else { none }
    sim.set_max_delay(10ms)
    answers = simulate(only: [], () => tasks.map_index(3, turn => {
      if turn > 0 { return call("abort night --take-over") }
      if dying is some(daemon) { daemon.signal(:kill) }
      _ = start_command("serve night")
      "ok"
    }))

    wait(10s)
    expect answers == ["ok", "ok", "ok"] and commands_run() == "fog bell off"
    expect state_of("1") == "aborted, cleanup done"
  })
}

test "a takeover fails in a folder that holds no performance" {
  with_sheet(samples.fog, () => {
    expect call("abort night --take-over").ends_with("no such file or folder")
    expect call("serve night") == "standby: a new performance needs a cue sheet"
    expect call("abort night --take-over").starts_with("standby: no daemon is running")
  })
}
