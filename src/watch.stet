// Keeps a meter's condition, and decides what each reading means and whether it's worth saving.
import ./account { Finding, Reading }
import ./liters { Volume }
import ./meter { Meter, finds_the_true_movement }

// How often each meter is read.
pub const interval = 500ms

// If two readings are further apart, the recorder wasn't watching. It may have been suspended or
// stuck on its disk, or the meter may not have answered.
pub const longest_blink = 5s

// An impossible count is taken for a misread until the last good one is this old.
const misread_patience = 1s

// A count that hasn't changed is saved this often, so that a restart knows how long it was down.
const heartbeat = 1m

// The first change after a restart is only taken as watched up to this much maximum flow, which is
// what one interval allows, with its slack.
const first_change_flow = 2500ms

// A count that's left over from before a restart looks like a pump that's standing still. So until
// the count changes, some of the outage's fuel may still be to come.
pub type Freshness =
  | restarted  // There's been no good count yet.
  | unchanged
  | withdrawn  // It's unchanged, and the meter has been unreadable since its last good count.
  | fresh

// `seen` is this process's latest good reading. It's never saved, so a restart has none.
pub type Watch {
  pub readonly meter: Meter,
  pub readonly seen: Reading? = none,
  pub readonly freshness: Freshness,
  pub readonly fault: Text? = none,  // Why the latest try gave no good count.
}
  claim every method { @meter == old @meter }
  claim if @freshness is :restarted { @seen is none }

pub spec fn Watch.is_at(self, saved: Reading) -> Bool {
  @seen is none or @seen?.count == saved.count
}

pub type Verdict = misread | nothing_new | save(Finding)

pub fn Watch.new(meter: Meter, is_restart: Bool) -> Watch {
  claim result.seen is none

  Watch { meter, freshness: if is_restart { :restarted } else { :fresh } }
}

pub fn Watch.note_unreadable(edit self, reason: Str) {
  @fault = reason
  if @freshness is :unchanged { @freshness = :withdrawn }
}

// With no count for the moment that a delivery resumed, the next reading may have fuel from the
// hold. So it counts as the end of an outage, however soon it comes.
pub fn Watch.note_resume(edit self) {
  if @fault is not none { @seen = none }
}

// Whether the meter's readings can be trusted even while it's being watched.
pub fn can_follow(meter: Meter) -> Bool { meter.doubt(0, 0, longest_blink) is none }

// `saved` is the latest reading in the journal.
pub fn Watch.judge(edit self, saved: Reading, reading: Reading) -> Verdict {
  require max(saved.count, reading.count) < @meter.counter.rollover

  // The fuel is counted from `saved`, but the time from `seen`, so they need the same count.
  proved require @is_at(saved)
  claim @is_at(if result is :save(_) { reading } else { saved })

  // **A rollover never loses or invents fuel.** However often the counter really ticked since the
  // previous reading, that's the fuel that gets booked, unless the crew is asked.
  claim every ticks: Size, passed: Duration {
    if reading.count == ((old @seen else saved).count + ticks) % @meter.counter.rollover
        and @meter.allows(ticks, passed)
        and reading.at.kept_up((old @seen else saved).at, passed) {
      match result {
        :nothing_new => ticks == 0
        :save(:watched | :missed(_)) => @meter.counter.advance(saved.count, reading.count).units
          == ticks * @meter.counter.liters_per_count.units
        :save(:doubtful(reason)) => reason != :too_fast
        :misread => false
      }
    }
  } by {
    // The measured time is at least the true one, so it allows those ticks too.
    if reading.at.since((old @seen else saved).at) is some(time) {
      finds_the_true_movement(@meter, saved.count, reading.count, ticks, time)
    }
  }

  // Fuel only counts as watched if this very process read the meter at most 5 s before.
  claim if result is :save(:watched) {
    old @seen is some(before) and reading.at.since(before.at) is some(time) and time <= 5s
  }

  // The first change after a restart is watched only if it's at most 2.5 seconds' maximum flow, and
  // the meter was readable until then. Nothing but that change makes the count fresh.
  spec step = (old @meter).counter.advance(saved.count, reading.count)
  spec may_be_late = step > 0
    and old @freshness is not :fresh
    and (old @freshness is :withdrawn or step.units * 60 > (old @meter).max_flow * 2500)
  claim if may_be_late { result is not :save(:watched) }
  claim @freshness
    == if result is :misread or old @freshness is :fresh {
      old @freshness
    } else if step == 0 or old @freshness is :restarted {
      :unchanged
    } else {
      :fresh
    }

  // Movement is booked without asking only if the counts, the time and the flow leave no doubt.
  claim if result is :save(:watched | :missed(_)) {
    @meter.doubt(saved.count, reading.count, reading.at.since((old @seen else saved).at)) is none
  }

  // A restart is always saved, and so is any movement that isn't impossible.
  claim if old @seen is none { result is :save(:missed(_) | :doubtful(_)) }
  claim if result is :nothing_new { reading.count == saved.count }
  claim if result is :misread { @seen == old @seen } else { @seen == reading }

  // An outage is saved with its length even if nothing moved, since a long one holds a delivery.
  // A count is only dropped if it's impossible, and within a second of a good one.
  claim {
    gap = reading.at.since((old @seen else saved).at)
    why = @meter.doubt(saved.count, reading.count, gap)
    match result {
      :save(:watched) | :nothing_new => gap is some(time) and time <= 5s
      :save(:missed(time)) => gap == time and (old @seen is none or time > 5s or may_be_late)
      :save(:doubtful(reason)) => why == reason
      :misread => why == :too_fast and gap is some(time) and time < 1s
    }
  }

  gap = reading.at.since((@seen else saved).at)
  moved = @meter.counter.advance(saved.count, reading.count)
  finding: Finding = match (@meter.doubt(saved.count, reading.count, gap), gap) {
    (some(:too_fast), some(time)) if @could_be_misread(time) => {
      @fault = "its count jumped to {reading.count}"
      return :misread
    }
    (some(reason), _) => :doubtful(reason)
    (none, some(time)) => if @has_watched(moved, time) { :watched } else { :missed(time) }
    (none, none) => panic("an unknown time is a doubt")
  }

  @freshness = next_freshness(@freshness, moved > 0)
  @seen = reading
  @fault = none

  is_recent = reading.at.since(saved.at) is some(age) and age < heartbeat
  if finding is :watched and reading.count == saved.count and is_recent { return :nothing_new }
  :save(finding)
}

// Whether an impossible count came so soon after a good one that it's ignored for now.
fn Watch.could_be_misread(self, elapsed: Duration) -> Bool {
  @seen is not none and elapsed < misread_patience
}

// Whether this process saw the fuel move, so that none of it can be from an outage.
fn Watch.has_watched(self, moved: Volume, elapsed: Duration) -> Bool {
  @seen is not none and elapsed <= longest_blink and match @freshness {
    :restarted => false
    :unchanged => not @meter.needs_longer(moved, first_change_flow)
    :withdrawn => moved == 0
    :fresh => true
  }
}

// After a good count.
table next_freshness(freshness: Freshness, has_moved: Bool) -> Freshness {
  :fresh                   | _    => :fresh
  :unchanged or :withdrawn | true => :fresh
  _                        | _    => :unchanged
}
