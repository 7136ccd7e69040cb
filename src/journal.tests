import file_details
import system { FakeDisk }
import ./performance { Performance }
import ./show { Step }
import ./timebase { Timebase }

with Fs, Disk, FileInfo, FileControl = FakeDisk.new()

fn entry(step: Step) -> Entry {
  Entry { at: 1500ms, wall: Moment.epoch(), event: :step(step) }
}

fn opening() -> Entry {
  timebase = Timebase { boot_id: "first", origin: 1m }
  event = performance.Event.opened(performance.Opening {
    mode: :performance,
    source: "cue 1\nrun x",
    folder: "/",
    timebase,
  })

  Entry { at: 0s, wall: Moment.epoch(), event }
}

fn write(entries: [Entry]) {
  var (journal, _) = open("journal")
  journal.append(entries)
}

test "a journal replays to where the show stood" {
  write([opening(), entry(:fired(0, :go))])
  write([entry(:held)])
  show = Performance.replay(read("journal")).show
  expect show.slots[0].phase is :running and show.held_since == 1500ms
}

test "a journal that breaks the rules isn't replayed" {
  fired = entry(:fired(0, :go))
  expect Performance.replay([opening(), fired, fired]) fails _
  expect Performance.replay([opening(), entry(:skipped(1))]) fails _
  expect Performance.replay([opening(), opening()]) fails _
  expect Performance.replay([fired]) fails _
}

test "a torn last line is dropped, and the next write takes its place" {
  last = encode([entry(:held)])
  Fs.files["journal"] = concat([encode([opening()]), last.bytes[..each(0..last.size)]])
  write([entry(:skipped(0))])
  expect read("journal") == [opening(), entry(:skipped(0))]
}

test "damage before the last line is refused" {
  first = encode([opening()])
  var bytes = concat([first, encode([entry(:held)]), encode([entry(:resumed)])])
  bytes[each(0..first.size)] ^= 1
  expect decode(bytes) fails Failure { message: "line 1 of the journal is damaged" }
}

test "two damaged lines at the end aren't taken for one torn write" {
  damaged = (encode([entry(:aborted(none))]) + encode([entry(:held)])).replace("step", "stop")
  expect decode(encode([opening()]) + damaged) fails Failure {
    message: "line 2 of the journal is damaged",
  }
}

test "any damage before the last write is refused, once that has begun" (byte: u8, last_kept: u8) {
  set_time_limit(120s)
  (first, second) = (encode([opening()]), encode([entry(:aborted(none))]))
  last = encode([entry(:held)])
  for tail in [
    encode([]),
    last,
    last.replace("held", "hold"),
    last.first_bytes(16 + last_kept / 4),
  ] {
    for at in first.size..first.size + second.size {
      var bytes = concat([first, second, tail])
      if bytes[at] == byte { continue }
      bytes[at] = byte
      expect decode(bytes) fails Failure { message: "line 2 of the journal is damaged" }
    }
  }
}

test "a last write that's garbled anywhere is only dropped" (byte: u8) {
  quoting = entry(:ended(0, :ran(:not_started(encode([entry(:held)]))), 0s))
  (first, last) = (encode([opening()]), encode([entry(:held), quoting]))
  for at in first.size..first.size + last.size {
    var bytes = concat([first, last])
    if bytes[at] == byte { continue }
    bytes[at] = byte
    expect decode(bytes) == Contents { entries: [opening()], size: first.size }
  }
}

test "a write that has returned outlasts a power cut" {
  write([opening()])
  Disk.power_loss_after = each(0..16)
  was_saved = {
    write([entry(:held)])
    true
  } catch _ {
    false
  }

  Disk.restart(each(0..10))
  entries = read("journal")
  expect entries == [opening(), entry(:held)] or (entries == [opening()] and not was_saved)
}

// The last daemon was killed after it wrote a line, and before it synced it.
test "a power cut just after a crash doesn't leave a journal that's refused" {
  write([opening()])
  long_write = List.filled(100, entry(:skipped(0)))
  var unsynced = io.open_appender("journal")
  unsynced.add(encode(long_write))
  _ = take unsynced

  Disk.power_loss_after = each(0..16)
  write([entry(:held)]) catch _ {}
  Disk.restart(each(0..40))
  expect ([opening()] + long_write + [entry(:held)]).starts_with(read("journal"))
}

test "a write that failed leaves nothing, and the next one works" {
  var (journal, _) = open("journal")
  journal.append([opening()])
  Fs.failing_changes = [each(0..2)]
  expect journal.append([entry(:fired(0, :go))]) fails _
  journal.append([entry(:held)])
  expect read("journal") == [opening(), entry(:held)]
}

// Adds bytes as a daemon does that's killed after its sync has failed, before it can cut them off.
// They still read back, but no later sync saves them.
fn add_and_fail_to_sync(bytes: [u8]) {
  file = io.open_to_write("journal")
  file.add(bytes)
  Fs.failing_syncs = 1
  _ = file.sync() catch _ {}
}

test "a firing outlasts a power cut, even if the last daemon died just after a sync had failed" {
  write([opening()])
  add_and_fail_to_sync(encode(List.filled(100, entry(:skipped(0)))))
  write([entry(:fired(0, :go))])
  Disk.restart(each(0..10))
  expect read("journal").last() == entry(:fired(0, :go))
}

type LineLength = Size where 1 <= it <= 100

// How one daemon's last write went.
type LastWrite = saved | torn | unsynced | sync_failed | power_cut

test "whatever became of earlier daemons, no write that returned is lost" (
  lives: List<(LastWrite, LineLength)>,
  seed: u8,
) {
  set_time_limit(120s)
  var promised = List<Entry>()
  for number, (last_write, length) in lives {
    firing = entry(:fired(number, :go))
    write([firing])
    promised.push(firing)
    line = encode(List.filled(length, entry(:held)))
    match last_write {
      :saved => {}
      :torn => io.open_to_write("journal").add(line.bytes[..line.size / 2])
      :unsynced => io.open_to_write("journal").add(line)
      :sync_failed => add_and_fail_to_sync(line)
      :power_cut => Disk.restart(seed)
    }
  }

  write([entry(:resumed)])
  Disk.restart(seed)
  expect read("journal").filter(kept => kept != entry(:held)) == promised + [entry(:resumed)]
}

test "a first write that fails at any point loses nothing, and the next one works" {
  write([opening()])
  var (journal, _) = open("journal")
  Fs.failing_changes = [each(0..16)]
  was_saved = {
    journal.append([entry(:skipped(0))])
    true
  } catch _ {
    false
  }

  Fs.failing_changes = []
  journal.append([entry(:held)])
  Disk.restart(0)
  expect read("journal").filter(kept => kept != entry(:skipped(0))) == [opening(), entry(:held)]
  expect read("journal").has(entry(:skipped(0))) == was_saved
}

test "nobody else can write the journal, whatever the umask" {
  Fs.default_umask = each(0o022, 0o002, 0)
  write([opening()])
  expect file_details.metadata("journal", true).map(details => details.mode & 0o022) == 0
}
