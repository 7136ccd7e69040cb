// Reminders for the next daemon of what it has to know, and the journal may not have yet.
//
// Each is an empty file in /dev/shm, whose name says it all. That's memory, so it works whatever
// the show's disk is doing, and lasts until the machine goes down.
import crc
import file_details
import io
import unix
import ./folder { Folder }
import ./show { Step }
import ./timebase

pub type KeptStep = Step
  where it is :aborted(_) | :cleanup_retried(_) | :held | :skipped(_) | :jumped(_)

pub type Matter =
  | taken(KeptStep)
  // A firing didn't start. The journal may have it even so, and then its stop mustn't be finished.
  | withheld(place: Size, take_number: Int, why: Text)

// `uptime` is the machine's, since a command with no daemon can't read the performance's clock.
pub data Reminder { uptime: Duration, matter: Matter }

fn Reminder.name(self) -> Text {
  what: Text = match @matter {
    :taken(:aborted(some(place))) => "abort{place}"
    :taken(:aborted(none)) => "abort"
    :taken(:skipped(place)) => "skip{place}"
    :taken(:jumped(place)) => "jump{place}"
    :taken(:cleanup_retried(place)) => "retry{place}"
    :taken(_) => "hold"
    :withheld(place, take_number, why) => "withheld{place}-{take_number}-{why}"
  }

  "{@uptime.ms()}-{what}"
}

fn parse(name: Str) -> Reminder? {
  (digits, some(what)) = name.cut('-') else return none
  matter: Matter = match what.split('-').list() {
    ["hold"] => :taken(:held)
    ["abort"] => :taken(:aborted(none))
    [word] if word.starts_with("skip") => :taken(:skipped(try place_after("skip", word)))
    [word] if word.starts_with("jump") => :taken(:jumped(try place_after("jump", word)))
    [word] if word.starts_with("retry") => :taken(:cleanup_retried(try place_after("retry", word)))
    [word] => :taken(:aborted(try place_after("abort", word)))
    [word, number, why] => :withheld(try place_after("withheld", word), try number.to_int(), why)
    else => return none
  }

  Reminder { uptime: Duration.from_ms(try digits.to_int()), matter }
}

// The order in which things have to have happened, if they did within one millisecond.
fn Matter.rank(self) -> Int {
  match self {
    :taken(:jumped(_)) => 0
    :taken(:skipped(_)) => 1
    :taken(:aborted(_) | :held) => 2
    :taken(_) => 3
    :withheld(_, _, _) => 4
  }
}

fn place_after(word: Str, text: Str) -> Size? {
  Size.of(try (try text.strip_prefix(word)).to_int())
}

pub type Reminders {
  prefix: Text,                            // of their names, which sets this folder's apart
  pub readonly left: List<Reminder> = [],  // oldest first
}

// Finds those that have been left for a folder.
pub fn Reminders.open(folder: Folder) -> Reminders fails io.Error {
  key = crc.crc32(0, "{timebase.boot_id()} {io.real_path(folder.path)}")
  var found = Reminders { prefix: "standby-{key.hex(8)}-" }

  // Where none can be read, none can have been left either.
  memory = open_memory() catch io.Error { reason: :missing | :denied | :read_only, .. } {
    return found
  }

  for name in memory.list_names() {
    reminder = parse(name.strip_prefix(found.prefix) else continue) else continue
    if is_own(memory, name) { found.left.push(reminder) }
  }

  found.left.sort_by(reminder => (reminder.uptime, reminder.matter.rank()))
  found
}

fn open_memory() -> io.Folder { io.Folder.open_to_edit("/dev/shm") }

// Any user may make a file there.
fn is_own(memory: io.Folder, name: Str) -> Bool {
  file_details.metadata_in(memory, name)?.user == Process.user()
}

fn Reminders.name_of(self, reminder: Reminder) -> Text { "{@prefix}{reminder.name()}" }

pub fn Reminders.leave(edit self, reminder: Reminder) fails io.Error {
  (memory, name) = (open_memory(), @name_of(reminder))
  _ = memory.create_new(name, none) catch e {
    if not is_own(memory, name) { fail e }  // She may have made two such calls in a millisecond.
  }

  // A countdown's firing is tried again and again on a bad disk, and the latest covers them all.
  if reminder.matter is :withheld(_, _, _)
      and @left.find_where(earlier => earlier.matter == reminder.matter) is some(at) {
    earlier = @left.remove(at)
    if earlier != reminder { @remove_file(earlier) }
  }

  @left.push(reminder)
}

pub fn Reminders.clear(edit self) {
  for reminder in @left { @remove_file(reminder) }
  @left.clear()
}

// One that can't be removed does no harm, since the journal shows that it has been dealt with.
fn Reminders.remove_file(self, reminder: Reminder) {
  open_memory().remove(@name_of(reminder), durable: false) catch _ {}
}
