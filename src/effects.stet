// The daemon's side of the keepers: it starts them, tells them to stop, and hears what they report.
import conns
import exec
import io
import json
import net
import system
import tasks
import ./failure { Failure }
import ./folder { TakeFiles }
import ./keeper { Order }
import ./news { Ending, Heard, Progress }
import ./shell

// A keeper that the daemon is connected to.
type Watched {
  files: TakeFiles,
  heard: Heard,
  stop_due: Duration? = none,  // by when it should have begun to stop its effect
}

// When it should have said that it's stopping its effect, if it has yet to.
fn Watched.pending_stop(self) -> Duration? {
  if @heard.progress?.stopping is none { @stop_due } else { none }
}

// A cue has at most one keeper at a time, so its place in the sheet is the key.
pub type Effects {
  lines: conns.Conns<Size>,
  watched: Map<Size, Watched> = Map(),
  come_on: List<Size> = [],           // the cues whose keepers have just said that they're on
  children: List<exec.ChildId> = [],  // the keepers that have yet to be reaped
}

pub fn Effects.new() -> Effects {
  limits = conns.Limits {
    max_unsent_bytes: 64,
    max_connections: system.no_limit,
    idle_timeout: forever,
    write_timeout: forever,
  }

  Effects { lines: conns.Conns<Size>.new(limits) }
}

pub fn Effects.launch(edit self, place: Size, files: TakeFiles, order: Order)
    fails shell.NotStarted {
  claim exec.start_detached.calls.size <= 1

  // The socket is open before the keeper exists. So wherever a crash comes, the next daemon can
  // connect if and only if there's a keeper.
  listener = net.listen_at(files.socket()) catch e {
    fail shell.NotStarted { exit: :not_started("{e}") }
  }

  line = net.connect_at(files.socket()) catch e {
    fail shell.NotStarted { exit: :not_started("{e}") }
  }

  options = exec.Start {
    group: :new_session,
    extra_fds: [listener.id()],
    input_permit: exec.any_input(),
    argv0: "standby",
  }

  var operands: List<Text> = [
    exec.path_argument(files.takes.folder),
    files.name,
    json.encode(order),
  ]
  if files.takes.layout is :with_id(id) { operands.push(id) }
  command: Command = "/proc/self/exe keep -- {exec.any_argument(operands)}"
  match exec.start_detached(command, options) {
    :started(child) => @children.push(child)
    :not_runnable => fail shell.NotStarted { exit: :not_started("the keeper can't be run") }
    :failed(error) => fail shell.NotStarted { exit: shell.failed_start(error) }
  }

  @watch(place, Watched { files, heard: Heard.of_new_keeper() }, line)
}

// Returns none if the keeper is gone. Fails if that can't be told.
pub fn connect(files: TakeFiles) -> net.Conn? {
  match take Net.connect(net.socket_at(files.socket()), 0) {
    :ok(line) => line
    :refused(:not_listening) => none
    else => fail Failure { message: "{files.socket().display()} can't be reached" }
  }
}

// Returns false if the keeper is gone.
pub fn Effects.reconnect(edit self, place: Size, files: TakeFiles) -> Bool {
  @watch(place, Watched { files, heard: Heard.of_found_keeper() }, connect(files) else return false)
  true
}

fn Effects.watch(edit self, place: Size, take watched: Watched, take line: net.Conn) {
  if not @lines.add(place, line) { panic("a cue has only one keeper at a time") }
  @watched[place] = watched
}

pub fn Effects.is_watching(self, place: Size) -> Bool { @watched.has(place) }

// The cues whose keepers can be judged by what they've said so far. One that's in the middle of its
// news has most likely ended, and mustn't be taken to have passed its limit or to be silent.
pub fn Effects.fully_heard(self) -> List<Size> {
  @watched.filter_map((place, watched) => if watched.heard.is_unfinished() { none } else { place })
}

pub fn Effects.progress_of(self, place: Size) -> Progress? {
  try @watched.get(place)?.heard.progress
}

// Whether a keeper that was found after a restart has yet to answer.
pub fn Effects.is_silent(self, place: Size) -> Bool {
  @is_watching(place) and @progress_of(place) is none
}

// Notes that a keeper should begin to stop its effect by then, unless it's due to already.
pub fn Effects.expect_stop(edit self, place: Size, due: Duration) {
  edit watched = @watched[place]
  watched.stop_due = watched.stop_due else due
}

pub fn Effects.is_any_stop_pending(self) -> Bool {
  @watched.any((_, watched) => watched.pending_stop() is not none)
}

// The cues whose keepers should have said by now that they're stopping, and haven't.
pub fn Effects.unheeded(self, now: Duration) -> List<Size> {
  @watched
    .filter_map((place, watched) => if (try watched.pending_stop()) <= now { place } else { none })
    .sorted()
}

// For an abort or a stop. It can only fail to queue if the keeper has ended, or if earlier ones are
// still queued.
pub fn Effects.tell_to_stop(edit self, place: Size) { _ = @lines.send(place, news.stop_request) }

// Sends what `tell_to_stop` has queued, as `wait` does too.
pub fn Effects.flush(edit self) { tasks.limit_waits(1ms, () => @lines.wait()) }

// Waits until `next_end` or `take_come_on` may have something. Canceling it loses nothing.
pub fn Effects.wait(edit self) { @lines.wait() }

// Returns a cue whose keeper has ended, and its ending if it left one.
pub fn Effects.next_end(edit self) -> (Size, Ending?)? {
  while @lines.next() is some(event) {
    match event {
      :data(place, bytes) => if @watched[place].heard.add(bytes) { @come_on.push(place) }
      :read_closed(place) => @lines.abort(place)
      :closed(place, _) => {
        watched = @watched.swap_remove(place) else panic("each line is watched")
        return (place, watched.heard.ending() else saved_ending(watched.files))
      }
      :accepted(_, _) | :writable(_) => {}
    }
  }

  none
}

// Returns the cues that `next_end` has heard to be on.
pub fn Effects.take_come_on(edit self) -> List<Size> { replace(edit @come_on, []) }

// An ending that can't be read, for whatever reason, leaves the cue uncertain.
pub fn saved_ending(files: TakeFiles) -> Ending? {
  json.decode<Ending>(io.read(files.ending())) catch _ { none }
}

pub fn Effects.reap(edit self) {
  @children.retain(child => not (Exec.has_ended(child) and Exec.wait(child) is not :stopped(_)))
}
