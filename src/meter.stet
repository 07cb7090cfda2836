// A hose meter's lifetime counter, and what two readings of it say about the fuel between them.
import ./liters { Liters, Volume, max_volume }

pub type Count = Int where 0 <= it < 1_000_000_000_000
pub type Rollover = Int where 2 <= it <= 1_000_000_000_000
pub type CountSize = Liters where 0 < it <= 1000
pub type Flow = Int where 1 <= it <= 1_000_000  // Liters a minute.

// The counter shows 0 to `rollover - 1`, and then starts again from 0.
pub data Counter { rollover: Rollover, liters_per_count: CountSize }
  where liters_per_count * rollover <= max_volume, "a turn of the counter is over a trillion liters"

pub data Meter { counter: Counter, max_flow: Flow }

// A count may be this much older than the time that's recorded with it, since the meter takes time
// to update it and the recorder to read it.
pub const reading_lag = 2s

// Why two readings don't tell how much fuel moved.
pub type Doubt =
  | could_have_turned  // There was time for the counter to go all the way round as well.
  | too_fast           // The pump can't move that much in the time, even with a rollover.
  | time_unknown

// The fuel that takes the counter all the way round.
pub fn Counter.turn(self) -> Volume { @liters_per_count * @rollover }

// The least fuel that takes the counter from one count to the other.
pub fn Counter.advance(self, from: Count, to: Count) -> Volume {
  require from < @rollover, to < @rollover
  claim 0 <= result < @liters_per_count * @rollover
  claim result == @liters_per_count * (to - from)
    or result == @liters_per_count * (to + @rollover - from)

  @liters_per_count * (to - from).floor_mod(@rollover)
}

// Whether the pump needs more than this time for the fuel, at its maximum flow.
pub fn Meter.needs_longer(self, liters: Liters, time: Duration) -> Bool {
  i128(liters.units) * 60 > i128(@max_flow) * time.ms()
}

// Whether the pump can move the counter by this much in the time. One count is free, since the
// counter may have been just about to tick.
fn Meter.can_pump(self, liters: Liters, elapsed: Duration) -> Bool {
  not @needs_longer(liters - @counter.liters_per_count, elapsed + reading_lag)
}

// The maximum flow, with its slack of 2 seconds and one count. That's milliliters on the left, and
// liters a minute times milliseconds on the right.
pub spec fn Meter.allows(self, ticks: Int, time: Duration) -> Bool {
  (ticks - 1) * @counter.liters_per_count.units * 60 <= @max_flow * (time + 2s).ms()
}

// Returns none if the fuel between two readings can only be the counter's `advance`.
pub fn Meter.doubt(self, from: Count, to: Count, elapsed: Duration?) -> Doubt? {
  require from < @counter.rollover, to < @counter.rollover

  // There's a doubt just if the time is unknown, or it allows no amount or more than one.
  claim if elapsed is some(time) {
    fewest = if to >= from { to - from } else { to + @counter.rollover - from }
    match result {
      none => @allows(fewest, time) and not @allows(fewest + @counter.rollover, time)
      some(:too_fast) => not @allows(fewest, time)
      some(:could_have_turned) => @allows(fewest + @counter.rollover, time)
      some(:time_unknown) => false
    }
  } else {
    result == :time_unknown
  }

  time = elapsed else return :time_unknown
  least = @counter.advance(from, to)
  if not @can_pump(least, time) { return :too_fast }
  if @can_pump(least + @counter.turn(), time) { return :could_have_turned }
  none
}

// Takes whole turns off the fuel until the pump had time for the rest, or that's less than a turn.
pub fn Meter.limit_turns(self, liters: Volume, elapsed: Duration) -> Volume {
  require elapsed >= 0s
  spec turn = @counter.turn()
  claim result <= liters and result % turn == liters % turn
  claim result < turn or @can_pump(result, elapsed)
  claim result == liters or not @can_pump(result + turn, elapsed)
  claim (result == liters) == (liters < turn or @can_pump(liters, elapsed))

  if @can_pump(liters, elapsed) { return liters }
  least = liters % @counter.turn()
  by_flow = Liters.units(Int(i128(@max_flow) * (elapsed + reading_lag).ms() / 60))
  spare = max(by_flow + @counter.liters_per_count - least, 0)
  least + spare - spare % @counter.turn()
}

// **A rollover never loses or invents fuel.** Suppose that the counter really ticked `ticks` times,
// rolling over as often as that takes, with the pump no faster than its maximum. Then the recorder
// never calls that impossible, and either asks the crew or finds exactly that fuel.
pub proof fn finds_the_true_movement(
  meter: Meter,
  from: Count,
  to: Count,
  ticks: Size,
  elapsed: Duration,
) {
  require from < meter.counter.rollover, elapsed >= 0s
  require to == (from + ticks) % meter.counter.rollover
  require meter.allows(ticks, elapsed)
  claim meter.doubt(from, to, elapsed) is none | some(:could_have_turned)
  claim if meter.doubt(from, to, elapsed) is none {
    meter.counter.advance(from, to).units == ticks * meter.counter.liters_per_count.units
  }
}
