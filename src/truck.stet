// The truck's settings, and its meters as Linux shows them.
import io
import json { Json }
import tasks
import ./account { Reading }
import ./meter { Count, CountSize, Counter, Flow, Meter, Rollover }
import ./liters { max_volume }
import ./names { Hose }
import ./stamp
import ./watch

pub data Truck is Json { hose_a: Fitting, hose_b: Fitting }

// A meter, and the file that has its count.
pub data Fitting {
  count_file: Path,
  rollover: Rollover,
  liters_per_count: CountSize,
  max_liters_per_minute: Flow,
} where liters_per_count * rollover <= max_volume, "a turn of the counter is over a trillion liters"

pub data Unreadable { reason: Text }

// sysfs says that each of its files is a page long, and a page can be 64 KB.
const max_file_bytes = 1 << 16

// With the meter's own delay, this has to fit in `meter.reading_lag`.
const slowest_read = 1s

// A file that's rewritten in place is empty for a moment, but not for this long.
const longest_rewrite = 200ms

const shared_file = "both hoses have the same count_file"

pub fn Truck.fitting(self, hose: Hose) -> read Fitting {
  match hose {
    :a => @hose_a
    :b => @hose_b
  }
}

pub fn Truck.max_flows(self) -> [Flow; 2] {
  [@hose_a.max_liters_per_minute, @hose_b.max_liters_per_minute]
}

pub fn Fitting.meter(self) -> Meter {
  counter = Counter { rollover: @rollover, liters_per_count: @liters_per_count }
  Meter { counter, max_flow: @max_liters_per_minute }
}

// Says what's wrong with the settings, if anything is.
pub fn Truck.mistake(self) -> Text? {
  for hose in Hose.all {
    if not watch.can_follow(@fitting(hose).meter()) {
      return "hose {hose}'s counter could go all the way round between two readings"
    }
  }

  if @hose_a.shares_file(@hose_b) { shared_file } else { none }
}

// Each liter would then be booked twice. A file that can't be looked up can't be read either.
fn Fitting.shares_file(self, other: Fitting) -> Bool {
  io.is_same_file(@count_file, other.count_file) catch _ { false }
}

// `other` is the other hose's.
pub fn Fitting.read(self, other: Fitting, boot: Str) -> Reading {
  claim if succeeds { result.count < @rollover }

  // The count is the one in the file, and is at most a second older than its time.
  claim before io.read_text(file, _) { identical(file, @count_file) and stamp.now returned _ }
  claim if succeeds {
    after io.read_text returned _ { stamp.now called }
  }

  claim if succeeds {
    (last io.read_text returned contents and contents.trim().parse_digits(10) == Int(result.count))
      and (last stamp.now returned latest and latest == result.at)
      and every stamp.now returned earlier { result.at.uptime - earlier.uptime <= 1s }
  }

  before = stamp.now(boot)
  text = tasks.limit_waits(slowest_read, () => read_when_written(@count_file)) catch e {
    fail Unreadable { reason: "{e.unquoted()}" }
  }

  at = stamp.now(boot)

  // Otherwise a count from before a pause would get a time from after it.
  if at.uptime - before.uptime > slowest_read { fail Unreadable { reason: "it was too slow" } }

  // The settings were checked for this, but a file or a link may have appeared since.
  if @shares_file(other) { fail Unreadable { reason: shared_file } }

  number = text.trim().parse_digits(10) else fail Unreadable { reason: "its file holds no count" }
  if number >= @rollover {
    fail Unreadable { reason: "its count, {number}, isn't below its rollover, {@rollover}" }
  }

  Reading { count: Count(number), at }
}

fn read_when_written(file: Path) -> Text {
  claim if succeeds { last io.read_text returned contents and contents == result }

  var text = io.read_text(file, max_file_bytes)
  began = Clock.monotonic()
  var waited = 0s
  while text.is_blank() and waited < longest_rewrite and tasks.sleep(2ms) is :woke {
    // This comes first, so that the last try is after the limit even if the recorder is held up.
    waited = Clock.monotonic() - began
    text = io.read_text(file, max_file_bytes)
  }

  text
}
