// Times that can be compared across a crash or a reboot.
import io
import unix

// `uptime` counts suspended time too and never jumps, but only means something within one `boot`.
pub data Stamp { boot: Text, uptime: Duration, date: Moment }

// Linux makes up a new id each time that it starts.
pub fn boot_id() -> Text { io.read_text("/proc/sys/kernel/random/boot_id").trim() }

pub fn uptime() -> Duration { 1us * (unix.Process.read_clock(:since_boot) / 1000) }

pub fn now(boot: Str) -> Stamp { Stamp { boot, uptime: uptime(), date: Clock.now() } }

// Whether the clock that spans both stamps went on by at least the time that really `passed`.
pub spec fn Stamp.kept_up(self, earlier: Stamp, passed: Duration) -> Bool {
  passed <= if @boot == earlier.boot { @uptime - earlier.uptime } else { @date - earlier.date }
}

// Returns none if the clocks are plainly wrong.
pub fn Stamp.since(self, earlier: Stamp) -> Duration? {
  claim if result is some(elapsed) { elapsed >= 0s }

  // Setting the date makes no difference unless the computer was rebooted.
  claim if @boot == earlier.boot and @uptime >= earlier.uptime {
    result == @uptime - earlier.uptime
  }

  // Across a reboot it's the change in the date, if that leaves time for this boot so far.
  claim if @boot != earlier.boot {
    by_date = @date - earlier.date
    if by_date >= 0s and by_date >= @uptime { result == by_date } else { result is none }
  }

  // Too short a time could hide a turn of the counter, and only a slow clock can give one.
  claim every passed: Duration {
    if @kept_up(earlier, passed) and result is some(elapsed) { elapsed >= passed }
  }

  // An earlier boot ended before this one began, so at least this one's uptime has passed.
  (elapsed, least) = if @boot == earlier.boot {
    (@uptime - earlier.uptime, 0s)
  } else {
    (@date - earlier.date, max(@uptime, 0s))
  }

  if elapsed >= least { elapsed } else { none }
}
