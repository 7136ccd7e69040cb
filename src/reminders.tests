import system { FakeDisk }
import unix { FakeProcess }

with Fs, Disk, FileInfo, FileControl = FakeDisk.new(), Process = FakeProcess.new()

fn open_in(path: Path) -> Reminders { Reminders.open(Folder.create(path)) }

fn boot(id: Str) {
  Fs.write_file("/proc/sys/kernel/random/boot_id", id)
  io.make_folders("/dev/shm")
}

test "reminders are found oldest first, by any name for their folder, until they're cleared" {
  boot("first")
  given: List<Reminder> = [
    Reminder { uptime: 900ms, matter: :taken(:held) },
    Reminder { uptime: 1s, matter: :taken(:jumped(3)) },
    Reminder { uptime: 1s, matter: :taken(:skipped(7)) },
    Reminder { uptime: 1s, matter: :taken(:aborted(12)) },
    Reminder { uptime: 1s, matter: :taken(:cleanup_retried(12)) },
    Reminder { uptime: 1s, matter: :withheld(12, 2, "the journal couldn't be written") },
    Reminder { uptime: 1h, matter: :taken(:aborted(none)) },
  ]

  var reminders = open_in("night")
  for reminder in given { reminders.leave(reminder) }
  expect open_in("/here/night").left == given and open_in("matinee").left == []
  reminders.clear()
  expect io.list_names("/dev/shm") == []
}

test "a reminder doesn't count if it's another user's, or from before a reboot" {
  boot("first")
  var reminders = open_in("night")
  reminder = Reminder { uptime: 1s, matter: :taken(:held) }
  reminders.leave(reminder)
  if each(true, false) {
    file_details.chown("/dev/shm/{reminders.name_of(reminder)}", 1000, none)
  } else {
    boot("second")
  }

  expect open_in("night").left == []
}
