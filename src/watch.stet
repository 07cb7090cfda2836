// Decides what each reading of a meter means, and whether it's worth saving.
import ./account { Finding, Reading }
import ./meter { Meter }

// How often each meter is read.
pub const interval = 500ms

// If two readings are further apart, the recorder wasn't watching. It may have been suspended or
// stuck on its disk, or the meter may not have answered.
pub const longest_blink = 5s

// An impossible count is taken for a misread until the last good one is this old.
const misread_patience = 1s

// A count that hasn't changed is saved this often, so that a restart knows how long it was down.
const heartbeat = 1m

// `seen` is this process's latest reading. It's never saved, so a restart has none.
pub type Watch { meter: Meter, pub readonly seen: Reading? = none }

pub type Verdict = misread | nothing_new | save(Finding)

pub fn Watch.new(meter: Meter) -> Watch {
  claim result.seen is none

  Watch { meter }
}

// Whether the meter's readings can be trusted even while it's being watched.
pub fn can_follow(meter: Meter) -> Bool { meter.doubt(0, 0, longest_blink) is none }

// `saved` is the latest reading in the journal.
pub fn Watch.judge(edit self, saved: Reading, reading: Reading) -> Verdict {
  require max(saved.count, reading.count) < @meter.counter.rollover

  // Fuel only counts as watched if this very process read the meter at most 5 s before.
  claim if result is :save(:watched) {
    old @seen is some(before) and reading.at.since(before.at) is some(time) and time <= 5s
  }

  // Movement is booked without asking only if the counts, the time and the flow leave no doubt.
  claim if result is :save(:watched | :missed(_)) {
    @meter.doubt(saved.count, reading.count, reading.at.since((old @seen else saved).at)) is none
  }

  // A restart is always saved, and so is any movement that isn't impossible.
  claim if old @seen is none { result is :save(:missed(_) | :doubtful(_)) }
  claim if result is :nothing_new { reading.count == saved.count }
  claim if result is :misread { @seen == old @seen } else { @seen == reading }

  elapsed = reading.at.since((@seen else saved).at)
  doubt = @meter.doubt(saved.count, reading.count, elapsed)
  unseen_for = if @seen is none { forever } else { elapsed else forever }
  if doubt == :too_fast and unseen_for < misread_patience { return :misread }

  @seen = reading
  if doubt is some(reason) { return :save(:doubtful(reason)) }
  if unseen_for > longest_blink {
    return :save(:missed(elapsed else panic("an unknown time is a doubt")))
  }

  is_recent = reading.at.since(saved.at) is some(age) and age < heartbeat
  if reading.count == saved.count and is_recent { :nothing_new } else { :save(:watched) }
}
