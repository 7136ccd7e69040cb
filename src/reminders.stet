// Reminders for the next daemon of what it has to know, and the journal may not have yet.
//
// Each is an empty file in /dev/shm, whose name says it all. That's memory, so it works whatever
// the show's disk is doing, and lasts until the machine goes down.
import crc
import file_details
import io
import tasks
import unix
import ./folder { Folder }
import ./performance { Performance }
import ./show { Step }
import ./timebase

pub type KeptStep = Step
  where it is :aborted(_) | :cleanup_retried(_) | :held | :skipped(_) | :jumped(_)

pub type Matter =
  | taken(KeptStep)
  // A firing didn't start. The journal may have it even so, and then its stop mustn't be finished.
  | withheld(place: Size, take_number: Int, why: Text)

// `uptime` is the machine's, since a command with no daemon can't read the performance's clock.
pub data Reminder { uptime: Duration, matter: Matter }

// The kinds of reminder, by the words in their files' names. Those of one millisecond are put in
// order by `rank`. She's warned if one can't be left, with two exceptions: a jump then needs the
// journal, and for a withheld firing the next daemon can only go by the journal.
table Kind | rank: Int | is_warned_of: Bool {
  jump     | 0         | false
  skip     | 1         | true
  abort    | 2         | true
  hold     | 2         | true
  retry    | 3         | true
  withheld | 4         | false
}

// A jump ranks first, so it has to be the first thing to happen in its millisecond. This waits for
// a new one, and returns it.
pub fn time_for_jump(performance: Performance) -> Duration {
  _ = tasks.sleep(1ms)
  performance.now()
}

// The step of this kind that's about that cue, or about none, if there is such a step.
fn Kind.step(self, place: Size?) -> Step? {
  match self {
    :jump => :jumped(try place)
    :skip => :skipped(try place)
    :abort => :aborted(place)
    :hold => if place is none { :held } else { none }
    :retry => :cleanup_retried(try place)
    :withheld => none
  }
}

fn Matter.kind(self) -> Kind {
  :taken(step) = self else return :withheld
  Kind.all.first_where(kind => kind.step(step.place()) == step) else panic("it's a KeptStep")
}

// The names are like "900-hold", "900-abort12" and "900-withheld12-2-held".
fn Reminder.name(self) -> Text {
  details: Text = match @matter {
    :taken(step) => if step.place() is some(place) { "{place}" } else { "" }
    :withheld(place, take_number, why) => "{place}-{take_number}-{why}"
  }

  "{@uptime.ms()}-{@matter.kind().name}{details}"
}

fn parse(name: Str) -> Reminder? {
  (digits, some(what)) = name.cut('-') else return none
  kind = try Kind.all.first_where(each_kind => what.starts_with(each_kind.name))
  matter: Matter = match what.trim_prefix(kind.name).split('-').list() {
    [""] => :taken(try kind.step(none))
    [place] => :taken(try kind.step(try parse_place(place)))
    [place, number, why] if kind is :withheld =>
      :withheld(try parse_place(place), try number.to_int(), why)
    else => return none
  }

  Reminder { uptime: Duration.from_ms(try digits.to_int()), matter }
}

fn parse_place(digits: Str) -> Size? { Size.of(try digits.to_int()) }

pub type Reminders {
  prefix: Text,                               // of their names, which sets this folder's apart
  pub readonly left: List<Reminder> = [],     // oldest first
  pub readonly is_any_missing: Bool = false,  // whether she's to be warned of one
}

// Finds those that have been left for a folder.
pub fn Reminders.open(folder: Folder) -> Reminders fails io.Error {
  key = crc.crc32(0, "{timebase.boot_id()} {io.real_path(folder.path)}")
  var found = Reminders { prefix: "standby-{key.hex(8)}-" }

  // Where none can be read, none can have been left either.
  memory = open_memory() catch io.Error { reason: :missing | :denied | :read_only, .. } {
    return found
  }

  for name in memory.list_names() {
    reminder = parse(name.strip_prefix(found.prefix) else continue) else continue
    if is_own(memory, name) { found.left.push(reminder) }
  }

  found.left.sort_by(reminder => (reminder.uptime, reminder.matter.kind().rank))
  found
}

fn open_memory() -> io.Folder { io.Folder.open_to_edit("/dev/shm") }

// Any user may make a file there.
fn is_own(memory: io.Folder, name: Str) -> Bool {
  file_details.metadata_in(memory, name)?.user == Process.user()
}

fn Reminders.name_of(self, reminder: Reminder) -> Text { "{@prefix}{reminder.name()}" }

// Leaves a reminder of what the daemon has just done. Returns false if that can't be done.
pub fn Reminders.remind(
  edit self,
  matter: Matter,
  now: Duration,
  performance: Performance,
) -> Bool {
  if matter is :withheld(place, _, _) and performance.show.slots[place].cue.stops.is_empty() {
    return true  // It has no stop for the next daemon to finish.
  }

  @leave(Reminder { uptime: performance.timebase.uptime_at(now), matter }) catch _ {
    if matter.kind().is_warned_of { @is_any_missing = true }
    return false
  }

  true
}

// For an abort of everything that's made while there's no daemon.
pub fn remind_of_abort(folder: Folder) fails io.Error {
  var found = Reminders.open(folder)
  found.leave(Reminder { uptime: timebase.uptime(), matter: :taken(:aborted(none)) })
}

fn Reminders.leave(edit self, reminder: Reminder) fails io.Error {
  (memory, name) = (open_memory(), @name_of(reminder))
  _ = memory.create_new(name, none) catch e {
    if not is_own(memory, name) { fail e }  // She may have made two such calls in a millisecond.
  }

  // A countdown's firing is tried again and again on a bad disk, and the latest covers them all.
  if reminder.matter is :withheld(_, _, _)
      and @left.find_where(earlier => earlier.matter == reminder.matter) is some(at) {
    earlier = @left.remove(at)
    if earlier != reminder { @remove_file(earlier) }
  }

  @left.push(reminder)
}

// For when the journal has every entry.
pub fn Reminders.clear(edit self) {
  for reminder in @left { @remove_file(reminder) }
  @left.clear()
  @is_any_missing = false
}

// One that can't be removed does no harm, since the journal shows that it has been dealt with.
fn Reminders.remove_file(self, reminder: Reminder) {
  open_memory().remove(@name_of(reminder), durable: false) catch _ {}
}
