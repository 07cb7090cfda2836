// Times that can be compared across a crash or a reboot.
import io
import unix

// `uptime` counts suspended time too and never jumps, but only means something within one `boot`.
pub data Stamp { boot: Text, uptime: Duration, date: Moment }

// Linux makes up a new id each time that it starts.
pub fn boot_id() -> Text { io.read_text("/proc/sys/kernel/random/boot_id").trim() }

pub fn now(boot: Str) -> Stamp {
  uptime = 1us * (unix.Process.read_clock(:since_boot) / 1000)
  Stamp { boot, uptime, date: Clock.now() }
}

// Returns none if the clocks are plainly wrong.
pub fn Stamp.since(self, earlier: Stamp) -> Duration? {
  claim if result is some(elapsed) { elapsed >= 0s }

  // Setting the date makes no difference unless the computer was rebooted.
  claim if @boot == earlier.boot and @uptime >= earlier.uptime {
    result == @uptime - earlier.uptime
  }

  // An earlier boot ended before this one began, so at least this one's uptime has passed.
  (elapsed, least) = if @boot == earlier.boot {
    (@uptime - earlier.uptime, 0s)
  } else {
    (@date - earlier.date, max(@uptime, 0s))
  }

  if elapsed >= least { elapsed } else { none }
}
