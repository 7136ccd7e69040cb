import system { FakeDisk }
import unix { FakeProcess }

with Fs, Disk, FileInfo, FileControl = FakeDisk.new(), Process = FakeProcess.new()

fn open_in(path: Path) -> Reminders { Reminders.open(Folder.create(path)) }

fn boot(id: Str) {
  Fs.write_file("/proc/sys/kernel/random/boot_id", id)
  io.make_folders("/dev/shm")
}

test "reminders are found oldest first, by any name for their folder, until they're cleared" {
  boot("first")
  given: List<Reminder> = [
    Reminder { uptime: 900ms, matter: :taken(:held) },
    Reminder { uptime: 1s, matter: :taken(:jumped(3)) },
    Reminder { uptime: 1s, matter: :taken(:skipped(7)) },
    Reminder { uptime: 1s, matter: :taken(:aborted(12)) },
    Reminder { uptime: 1s, matter: :taken(:cleanup_retried(12)) },
    Reminder { uptime: 1s, matter: :withheld(12, 2, "the journal couldn't be written") },
    Reminder { uptime: 1h, matter: :taken(:aborted(none)) },
  ]

  var reminders = open_in("night")
  for reminder in given { reminders.leave(reminder) }
  expect open_in("/here/night").left == given and open_in("matinee").left == []
  reminders.clear()
  expect io.list_names("/dev/shm") == []
}

test "a reminder doesn't count if it's another user's, or from before a reboot" {
  boot("first")
  var reminders = open_in("night")
  reminder = Reminder { uptime: 1s, matter: :taken(:held) }
  reminders.leave(reminder)
  if each(true, false) {
    file_details.chown("/dev/shm/{reminders.name_of(reminder)}", 1000, none)
  } else {
    boot("second")
  }

  expect open_in("night").left == []
}

test "a reminder has the name that earlier versions gave it" {
  (name, matter) = each(
    ("900-jump3", Matter.taken(:jumped(3))),
    ("900-skip7", Matter.taken(:skipped(7))),
    ("900-abort", Matter.taken(:aborted(none))),
    ("900-abort12", Matter.taken(:aborted(12))),
    ("900-hold", Matter.taken(:held)),
    ("900-retry0", Matter.taken(:cleanup_retried(0))),
    ("900-withheld12-2-held", Matter.withheld(12, 2, "held")),
  )

  reminder = Reminder { uptime: 900ms, matter }
  expect reminder.name() == name and parse(name) == reminder
}

test "no other name is taken for a reminder" {
  expect parse(each("hold", "900-", "900-hold1", "900-skip", "900-withheld1", "900-skip1-2-x"))
    is none
}
