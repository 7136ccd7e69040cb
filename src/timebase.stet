// A performance's clock. It runs on the machine's uptime, which the daemon, the keepers and the
// consoles all share, and which doesn't jump when someone sets the date.
import io
import time
import unix

// `origin` is the uptime, in the boot that's named, at which the performance's clock read zero.
pub data Timebase { boot_id: Text, origin: time.Milliseconds }

fn uptime() -> Duration {
  Duration.from_ms(Process.read_clock(:since_boot) / 1_000_000)
}

fn boot_id() -> Text { io.read_text("/proc/sys/kernel/random/boot_id").trim() }

pub fn Timebase.start() -> Timebase { Timebase { boot_id: boot_id(), origin: uptime() } }

pub fn Timebase.now(self) -> Duration { uptime() - @origin }
