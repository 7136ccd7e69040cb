// A keeper is a small process that looks after one take of one cue. It outlives the daemon, so the
// effect runs on through a crash, and its end is still recorded. It reads the effect's output, so a
// flood never reaches the daemon. When it's told to abort, it stops the effect and runs the
// cleanup.
//
// The daemon hands it a listening socket, which is open for exactly as long as the keeper lives.
// news.stet has what the two say there.
import exec
import io
import json { Json }
import net
import sockets
import tasks
import time
import ./failure { Failure }
import ./folder { TakeFiles }
import ./news { Ending, News, Progress }
import ./outcome { Exit, Outcome, StopReason }
import ./output_log { OutputLog }
import ./shell
import ./timebase { Timebase }

pub data Order {
  setting: shell.Setting,
  command: Text?,  // none if there's only the cleanup to run
  stays_on: Bool,
  cleanup: Text?,
  limit: time.Milliseconds?,
  grace: time.Milliseconds,
  cleanup_limit: time.Milliseconds,
  timebase: Timebase,
}

pub Order is Json

// The keeper's side of its socket. A daemon that restarts connects again.
type Line {
  listener: net.Conn,
  daemon: net.Conn? = none,
  told: List<net.Conn> = [],
  progress: Progress = Progress {},
  is_on: Bool = false,
}

// Returns false if the wait was canceled.
fn Line.wait_for_abort(edit self) -> Bool {
  while not tasks.is_canceled() {
    if @daemon is some(daemon) {
      var received = List<u8>()
      match Net.read(daemon, edit received, 64) {
        :ok(_) => return true
        :closed | :malformed => @daemon = none
        :timed_out | :canceled => {}
      }
    } else if take Net.accept(@listener) is :ok(daemon) {
      @daemon = daemon
      @say(:progress(@progress))
      if @is_on { @say(:on) }
    }
  }

  false
}

fn Line.say(self, news: News) {
  if @daemon is some(daemon) { _ = Net.write_some(daemon, news.text()) }
}

fn Line.say_stopping(edit self, reason: StopReason) {
  claim @progress.stopping == reason and if @daemon is not none { Net.write_some called }

  @progress.stopping = reason
  @say(:progress(@progress))
}

// Answers any daemon that starts during the grace or the cleanup. A further abort changes nothing.
fn Line.attend_while<R>(edit self, work: fn() -> R) -> R {
  tasks.cancel_when_with(edit self, work, (edit line) => while line.wait_for_abort() {})
}

fn Line.say_on(edit self) {
  @is_on = true
  @say(:on)
}

// A daemon that has only just connected is told too.
fn Line.tell(edit self, ending: Ending) {
  if @daemon.take() is some(daemon) { @tell_one(daemon, ending) }
  tasks.limit_waits(10ms, () => {
    while take Net.accept(@listener) is :ok(daemon) { @tell_one(daemon, ending) }
  })
}

// The connection stays open until the ending has been saved. If it closed, an abort that crossed
// with the ending would reset it, and the daemon would have neither.
fn Line.tell_one(edit self, take daemon: net.Conn, ending: Ending) {
  _ = Net.write_some(daemon, News.ending(ending).text())
  Net.shutdown(daemon)
  @told.push(daemon)
}

pub fn run(files: TakeFiles, order: Order) {
  claim never uses shell.start except [carry_out]
  claim carry_out.calls.size <= 1
  claim before carry_out(given, _, _, _) { given == order }

  :stream(listener) = Sockets.inherited(0)
    else fail Failure { message: "only the daemon starts a keeper" }

  // An effect's processes come to the keeper if the one that tracks them is killed. Without this,
  // the effect still runs, and only that case isn't covered.
  _ = Exec.adopt_orphans()
  var line = Line { listener }, log = OutputLog.new(files)
  sockets.receive_signals([:term, :int, :hup], signals => {
    outcome = carry_out(order, edit log, edit line, signals)
    ending = Ending { outcome, at: order.timebase.now() }

    // The daemon is told first, so that a follow-on doesn't wait for the disk. If it's gone, the
    // next one finds the file, which is there before the listener closes.
    line.tell(ending)
    log.save()
    io.save(files.ending(), json.encode(ending))
    io.remove(files.socket(), durable: false)
  })
}

fn carry_out(
  order: Order,
  edit log: OutputLog,
  edit line: Line,
  signals: sockets.SignalQueue,
) -> Outcome {
  // The effect is started at most once, and nothing else is but its cleanup.
  claim shell.start.calls.size <= 2
  claim before shell.start(command, setting) {
    setting == order.setting
      and (command == order.cleanup or (command == order.command and shell.start never called))
  }

  // An effect that was stopped is cleaned up, once, even if it couldn't be killed. One that ended
  // by itself isn't.
  claim clean_up.calls.size <= 1
  claim if result is :stopped(_, _) { clean_up called }
  claim after supervise(_, _, _, _) returned outcome {
    (clean_up called) == (outcome is not :ran(_))
  }

  claim if supervise returned :lost | :ran(:unknown) { result is :lost }

  // Only a command that was seen to exit with 0 is a success, and so sets off what comes after it.
  claim if result is :ran(:code(0)) { supervise returned :ran(:code(0)) }

  // An effect that stays on is never done, so it only ends well by being stopped and cleaned up.
  claim if order.stays_on { result is not :ran(:code(0)) }

  command = order.command else {
    line.say_stopping(:abort)
    return :stopped(:abort, line.attend_while(() => clean_up(order, edit log)))
  }

  child = shell.start(command, order.setting) catch shell.NotStarted(e) {
    return Outcome.of(stop_strays(e.exit, order))
  }

  outcome = log.record_while(child, () => supervise(child, order, edit line, signals))
  if outcome is :ran(exit) { return Outcome.of(exit) }

  cleanup = line.attend_while(() => clean_up(order, edit log))
  if outcome is :stopped(reason, _) { :stopped(reason, cleanup) } else { outcome }
}

// Waits for the effect to end, or for a reason to stop it. It's :lost if it couldn't be killed.
fn supervise(
  child: exec.Child,
  order: Order,
  edit line: Line,
  signals: sockets.SignalQueue,
) -> Outcome {
  // It only counts as stopped if it was seen to end, and as having run if it ended by itself. One
  // that's on has no command left to stop.
  claim if result is :stopped(_, _) {
    exec.stop returned :exited(_) | :killed(_)
      or (order.stays_on and exec.wait_for_end returned :exited(0))
  }

  claim if result is :ran(_) {
    exec.stop never called
  } else {
    exec.stop called or (order.stays_on and exec.wait_for_end returned :exited(0))
  }

  // It says that it's stopping the effect before it does, and before any cleanup.
  claim before exec.stop(_, _, _) { Line.say_stopping called }
  claim if result is :stopped(reason, _) { Line.say_stopping(_, reason) called }

  claim if order.stays_on { result is not :ran(:code(0)) }
  claim if result is :ran(:code(code)) { exec.wait_for_end returned :exited(code) }
  claim if result is :stopped(_, _) | :ran(:code(_) | :signal(_)) { exec.stop_adopted never failed }

  began = Clock.monotonic()
  line.progress.limit_at = order.limit.map(limit => order.timebase.now() + limit)
  (is_aborted, end, signal, _) = tasks.race(
    () => line.wait_for_abort(),
    () => exec.wait_for_end(child),
    () => signals.next(),
    () => tasks.sleep(order.limit else forever),
  )

  asked = stop_asked(is_aborted, is_signaled: signal is not none)
  if end is :timed_out {
    reason = asked else :limit
    line.say_stopping(reason)
    return if line.attend_while(() => stop(child, order)) { :stopped(reason, none) } else { :lost }
  }

  exit = stop_strays(shell.exit_of(end), order)
  if not order.stays_on or exit is not :code(0) { return :ran(exit) }

  // An abort or a signal may have come just as the command ended, and won't be heard again.
  time_left = order.limit.map(limit => limit - (Clock.monotonic() - began)) else forever
  reason = asked else stay_on(time_left, edit line, signals)
  line.say_stopping(reason)
  :stopped(reason, none)
}

// Waits for a reason to turn the effect off.
fn stay_on(time_left: Duration, edit line: Line, signals: sockets.SignalQueue) -> StopReason {
  line.say_on()
  (is_aborted, signal, _) =
    tasks.race(() => line.wait_for_abort(), () => signals.next(), () => tasks.sleep(time_left))

  stop_asked(is_aborted, is_signaled: signal is not none) else :limit
}

fn stop_asked(is_aborted: Bool, is_signaled: Bool) -> StopReason? {
  if is_aborted { return :abort }
  if is_signaled { :signal } else { none }
}

// Returns whether the command has surely ended, with all that it started.
fn stop(child: exec.Child, order: Order) -> Bool {
  end = exec.stop(child, :term, order.grace)
  stop_strays(shell.exit_of(end), order) is not :unknown
}

// Stops whatever a command that has ended left to the keeper. If that fails, it hasn't surely
// ended.
fn stop_strays(exit: Exit, order: Order) -> Exit {
  if Exec.adopted() is :ok(strays) and not strays.is_empty() {
    exec.stop_adopted(:term, order.grace) catch _ { return :unknown }
  }

  exit
}

// A second abort doesn't interrupt the cleanup, since it may only be a nervous double press.
fn clean_up(order: Order, edit log: OutputLog) -> Exit? {
  claim shell.start.calls.size == if order.cleanup is none { 0 } else { 1 }
  claim before shell.start(command, _) { command == order.cleanup }

  child = shell.start(try order.cleanup, order.setting) catch shell.NotStarted(e) {
    return stop_strays(e.exit, order)
  }

  log.record_while(child, () => {
    end = tasks.limit_waits(order.cleanup_limit, () => exec.wait_for_end(child))
    if end is not :timed_out { return stop_strays(shell.exit_of(end), order) }
    if stop(child, order) { Exit.too_long } else { Exit.unknown }
  })
}
