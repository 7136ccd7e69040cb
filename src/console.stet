// The full-screen console's loop. It outlasts the daemon, and reconnects to the next one.
import io
import tasks
import terminal
import extra/tui
import ./desk { Action, Desk }
import ./folder { Folder }
import ./guard { Given }
import ./link { Dialed, Link }
import ./protocol { Request, Status }
import ./screen
import ./timebase

// How often the countdowns are redrawn, and how often a missing daemon is looked for.
const tick = 100ms

type Session {
  folder: Folder,
  link: Link,
  is_connected: Bool = true,
  dialed: Dialed? = none,  // the next daemon, until it has answered
  wants_control: Bool,     // So after a crash, control goes back to the console that had it.
  desk: Desk = Desk.new(),
}

pub fn run(folder: Folder, is_watcher: Bool) {
  var session = Session { folder, link: Link.connect(folder), wants_control: not is_watcher }
  (_, received) = terminal.full_screen(1s, window => session.run(window))
  if received is some(signal) { Signals.exit_with_signal(signal) }
}

fn Session.run(edit self, window: terminal.Screen) {
  var display = tui.Display.new(tui.Modes { palette: terminal.palette(:output) })
  var keys = tui.InputParser.new(1 << 16)
  if @wants_control { @send(:take_control(false)) }
  var round_began = timebase.uptime()
  while not tasks.is_canceled() {
    // If the console has been frozen, a key may have been waiting ever since the last round began.
    last_round_began = replace(edit round_began, timebase.uptime())
    @desk.show(@link.performance.show.standby(), @link.is_answered())
    status: read Status? = if @is_connected { @link.status } else { none }
    frame = screen.draw(window.size(), @desk, @link.performance, status, @link.performance.now())
    io.write_stdout(display.draw(frame))

    // A key that was pressed with no daemon there mustn't be saved up for the next one.
    was_connected = @is_connected
    pause = keys.next_timeout() else if was_connected { tick } else { forever }
    (_, input, slept, was_resized) = tasks.race(
      () => @hear_daemon(),
      () => Stdin.read(4096),
      () => tasks.sleep(pause),
      () => window.wait_for_resize(),
    )

    if was_resized { display.invalidate() }
    match input {
      :ok(bytes) => keys.push(bytes)
      :timed_out | :canceled => if slept is :woke { keys.flush() }
      :closed | :failed(_) | :malformed => return
    }

    clock = @link.performance.timebase
    given = Given.between(clock.at(last_round_began), clock.now())
    while keys.next_without_alt() is some(event) {
      if @action_for(event, was_connected and @is_connected, given.frozen_for) is some(action) {
        match action {
          :quit => return
          :call(call) => {
            @send(:call(call, given))
            @desk.foresee(call, @link.performance, given.latest)
          }
          :take_control(is_takeover) => @send(:take_control(is_takeover))
        }
      }
    }

    // Input that keeps coming would win every race, so the daemon gets a turn of its own.
    if input is :ok(_) or was_resized {
      tasks.limit_waits(if @is_connected { 1ms } else { tick / 2 }, () => @hear_daemon())
    }
  }
}

// Pasted text is no key, and so does nothing.
fn Session.action_for(
  edit self,
  event: tui.Event,
  has_daemon: Bool,
  frozen_for: Duration,
) -> Action? {
  // The desk hears each Space, even with no daemon, so it can tell one that's held down.
  claim if event is :key(:char(' '), :plain | :shift) { Desk.press called }

  in_control = if has_daemon { some(@link.status.in_control) } else { none }
  match event {
    :key(:char('c'), :ctrl) => :quit
    :key(key, :plain | :shift) =>
      @desk.press(key, @link.performance, in_control, Clock.monotonic(), frozen_for)
    else => none
  }
}

fn Session.send(edit self, request: Request) {
  @link.send(request) catch _ { @disconnect() }
}

// Canceling it loses nothing.
fn Session.hear_daemon(edit self) {
  if @is_connected { return @receive() }
  loop {
    @reconnect() catch _ {
      if tasks.is_canceled() { return }
      @dialed = none
      if tasks.sleep(tick) is :woke { continue }
    }

    return
  }
}

fn Session.receive(edit self) {
  answered = @link.status.answered
  @link.receive() catch _ {
    if not tasks.is_canceled() { @disconnect() }
    return
  }

  if @link.is_answered() { @wants_control = @link.status.in_control is :you }
  if @link.status.answered > answered and @link.status.refusal is some(refusal) {
    @desk.notice = "Refused: {refusal}."
  }
}

fn Session.disconnect(edit self) {
  @is_connected = false
  @desk.reset()
}

fn Session.reconnect(edit self) {
  if @dialed is none { @dialed = link.dial(@folder) }
  edit dialed = @dialed else panic("it has just been dialed")
  first = dialed.first_update()
  @link = Link.new(@dialed.take() else panic("it has just answered"), first)
  @is_connected = true
  @desk.reset()
  if @wants_control { tasks.uncanceled(forever, () => @send(:take_control(false))) }
}
