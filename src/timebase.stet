// A performance's clock. It runs on the machine's uptime, which the daemon, the keepers and the
// consoles all share, and which doesn't jump when someone sets the date.
import io
import time
import unix

// `origin` is the uptime, in the boot that's named, at which the performance's clock read zero.
pub data Timebase { boot_id: Text, origin: time.Milliseconds }

pub fn uptime() -> Duration {
  Duration.from_ms(Process.read_clock(:since_boot) / 1_000_000)
}

pub fn boot_id() -> Text { io.read_text("/proc/sys/kernel/random/boot_id").trim() }

pub fn Timebase.start() -> Timebase { Timebase { boot_id: boot_id(), origin: uptime() } }

pub fn Timebase.at(self, machine_uptime: Duration) -> Duration { machine_uptime - @origin }

pub fn Timebase.uptime_at(self, time: Duration) -> Duration { @origin + time }

pub fn Timebase.now(self) -> Duration { @at(uptime()) }

// The clock that a restarted daemon goes on with, and whether it can tell how long it was down.
pub data Restart { timebase: Timebase, is_gap_known: Bool }

// `last_at` and `last_wall` are the time and the date of the journal's last entry.
pub fn Timebase.after_restart(self, last_at: Duration, last_wall: Moment) -> Restart {
  fresh = Timebase.start()
  if fresh.boot_id == @boot_id and @now() >= last_at {
    return Restart { timebase: self, is_gap_known: true }
  }

  // Only the date can bridge a reboot. A date that shows less time than the machine has been up is
  // wrong, as it is on a board with no clock battery.
  by_date = Duration.from_ms((Clock.now() - last_wall).ms())
  now = last_at + max(by_date, fresh.origin)
  Restart {
    timebase: Timebase { ..fresh, origin: fresh.origin - now },
    is_gap_known: by_date >= fresh.origin,
  }
}
