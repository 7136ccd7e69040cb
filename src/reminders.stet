// Reminders of the aborts, holds and skips that the journal may not have yet, for the next daemon.
//
// Each is an empty file in /dev/shm, whose name says it all. That's memory, so it works whatever
// the show's disk is doing, and lasts until the machine goes down.
import crc
import file_details
import io
import unix
import ./folder { Folder }
import ./show { Step }
import ./timebase

// `uptime` is the machine's, since a command with no daemon can't read the performance's clock.
pub data Reminder { uptime: Duration, step: Step } where step is :aborted(_) | :held | :skipped(_)

fn Reminder.name(self) -> Text {
  what: Text = match @step {
    :aborted(some(place)) => "abort{place}"
    :aborted(none) => "abort"
    :skipped(place) => "skip{place}"
    else => "hold"
  }

  "{@uptime.ms()}-{what}"
}

fn parse(name: Str) -> Reminder? {
  (digits, some(what)) = name.cut('-') else return none
  step: Step = match what {
    "hold" => :held
    "abort" => :aborted(none)
    _ if what.starts_with("skip") => :skipped(try place_after("skip", what))
    else => :aborted(try place_after("abort", what))
  }

  Reminder { uptime: Duration.from_ms(try digits.to_int()), step }
}

fn place_after(word: Str, text: Str) -> Size? {
  Size.of(try (try text.strip_prefix(word)).to_int())
}

pub type Reminders {
  prefix: Text,                            // of their names, which sets this folder's apart
  pub readonly left: List<Reminder> = [],  // oldest first
}

// Finds those that have been left for a folder.
pub fn Reminders.open(folder: Folder) -> Reminders fails io.Error {
  key = crc.crc32(0, "{timebase.boot_id()} {io.real_path(folder.path)}")
  var found = Reminders { prefix: "standby-{key.hex(8)}-" }

  // Where none can be read, none can have been left either.
  memory = open_memory() catch io.Error { reason: :missing | :denied | :read_only, .. } {
    return found
  }

  for name in memory.list_names() {
    reminder = parse(name.strip_prefix(found.prefix) else continue) else continue
    if is_own(memory, name) { found.left.push(reminder) }
  }

  // Within a millisecond skips go first, since an abort can make a skip impossible.
  found.left.sort_by(reminder => (reminder.uptime, reminder.step is not :skipped(_)))
  found
}

fn open_memory() -> io.Folder { io.Folder.open_to_edit("/dev/shm") }

// Any user may make a file there.
fn is_own(memory: io.Folder, name: Str) -> Bool {
  file_details.metadata_in(memory, name)?.user == Process.user()
}

fn Reminders.name_of(self, reminder: Reminder) -> Text { "{@prefix}{reminder.name()}" }

pub fn Reminders.leave(edit self, reminder: Reminder) fails io.Error {
  (memory, name) = (open_memory(), @name_of(reminder))
  _ = memory.create_new(name, none) catch e {
    if not is_own(memory, name) { fail e }  // She may have made two such calls in a millisecond.
  }

  @left.push(reminder)
}

// One that can't be removed does no harm, since the journal shows that it has been dealt with.
pub fn Reminders.clear(edit self) {
  for reminder in @left {
    open_memory().remove(@name_of(reminder), durable: false) catch _ {}
  }

  @left.clear()
}
