// The account of one hose: how far its meter has moved, and where each liter went. It uses no
// ports, and a refused call changes nothing.
import ./liters { Liters, Volume }
import ./meter { Count, Counter }
import ./names { Aircraft, Number }
import ./stamp { Stamp }
import ./tickets { Delivery, Load, Ticket }

pub data Reading { count: Count, at: Stamp }

// What the recorder knows of the time between two readings.
pub type Finding =
  | watched
  | missed(elapsed: Duration)  // It wasn't watching, but the counts allow only one amount.

// After a longer outage, the truck may be at another aircraft even if no fuel has moved.
pub const longest_pause = 10m

// Fuel that went through the meter and that no delivery accounts for.
pub data Difference {
  from: Moment,
  until: Moment,
  liters: Liters = 0,       // All that was ever in it.
  unseen: Liters = 0,       // The part of that which moved while the recorder wasn't watching.
  unexplained: Liters = 0,  // The part that's on no ticket.
}

pub type Account {
  pub readonly counter: Counter,
  pub readonly last: Reading,
  pub readonly moved: Liters = 0,  // Since the first reading.
  pub readonly delivery: Delivery? = none,
  pub readonly tickets: List<Ticket> = [],
  pub readonly differences: List<Difference> = [],
  // The difference that stray fuel is added to, until the crew next acts. Without it, each reading
  // would be a question of its own.
  collecting: Size? = none,
}
  // **Every liter is accounted for, once.**
  claim @moved
    == @tickets.sum(ticket => ticket.load.liters)
      + @differences.sum(difference => difference.unexplained)
      + (@delivery?.load.liters else 0)
  claim every difference in @differences { difference.unexplained >= 0 }
  claim @last.count < @counter.rollover
  claim if @collecting is some(at) { at < @differences.size }

pub type Refusal = delivery_is_open | no_delivery | not_held

pub data Totals { moved: Liters, ticketed: Liters, unexplained: Liters, in_progress: Liters }

pub fn Account.new(counter: Counter, first: Reading) -> Account {
  require first.count < counter.rollover

  Account { counter, last: first }
}

pub fn Account.totals(self) -> Totals {
  claim result.moved == @moved
  claim result.ticketed + result.unexplained + result.in_progress == result.moved

  Totals {
    moved: @moved,
    ticketed: @tickets.sum(ticket => ticket.load.liters),
    unexplained: @differences.sum(difference => difference.unexplained),
    in_progress: @delivery?.load.liters else 0,
  }
}

// Books the fuel between the last reading and this one.
pub fn Account.record(edit self, reading: Reading, finding: Finding) {
  require reading.count < @counter.rollover
  claim @last == reading
  claim @moved == old @moved + @counter.advance(old @last.count, reading.count)

  // **No aircraft is charged for fuel that the recorder didn't see go into it.** A delivery gets
  // all that was watched while it was running, and nothing else.
  claim @tickets == old @tickets
  claim (@delivery is none) == (old @delivery is none)
  claim if old @delivery is some(was) and @delivery is some(now) {
    now.aircraft == was.aircraft
      and if finding is :watched and not was.is_held {
        now.load.liters == was.load.liters + @moved - old @moved and not now.is_held
      } else {
        now.load == was.load and (now.is_held or (@moved == old @moved and not was.is_held))
      }
  }

  step = @counter.advance(@last.count, reading.count)
  if edit @delivery is some(delivery) and interrupts(finding, step) {
    delivery.is_held = true
    delivery.was_interrupted = true
  }

  if edit @delivery is some(delivery) and not delivery.is_held {
    delivery.load.add_metered(step)
  } else if step > 0 {
    at = @collecting else @differences.size
    if at == @differences.size {
      @differences.push(Difference { from: @last.at.date, until: reading.at.date })
    }

    @differences[at].add(step, finding, reading.at.date)
    @collecting = at
  }

  @moved += step
  @last = reading
}

// Whether a delivery has to wait for the crew. If not, it resumes by itself.
fn interrupts(finding: Finding, step: Volume) -> Bool {
  match finding {
    :watched => false
    :missed(elapsed) => step > 0 or elapsed > longest_pause
  }
}

fn Difference.add(edit self, step: Volume, finding: Finding, now: Moment) {
  @liters += step
  @unexplained += step
  if finding is not :watched { @unseen += step }
  @until = now
}

pub fn Account.start(edit self, aircraft: Aircraft, now: Moment) {
  claim fails == (old @delivery is not none)
  claim if fails { identical(self, old self) }

  if @delivery is not none { fail Refusal.delivery_is_open }
  @delivery = Delivery { aircraft, started: now, start_count: @last.count, load: Load.new() }
  @collecting = none
}

// The crew says that the hose is still on the held delivery's aircraft. That confirms none of the
// fuel that has moved meanwhile.
pub fn Account.resume(edit self) {
  claim succeeds == (old @delivery is some(was) and was.is_held)
  claim @delivery?.load == old @delivery?.load

  edit delivery = @delivery else fail Refusal.no_delivery
  if not delivery.is_held { fail Refusal.not_held }
  delivery.is_held = false
  @collecting = none
}

// Ends the delivery, and returns the number of its ticket.
pub fn Account.finish(edit self, now: Moment) -> Number {
  claim fails == (old @delivery is none)
  claim if fails { identical(self, old self) }
  claim if succeeds and old @delivery is some(ended) {
    result == @tickets.size
      and @tickets[result - 1].aircraft == ended.aircraft
      and @tickets[result - 1].load == ended.load
  }

  delivery = @delivery else fail Refusal.no_delivery
  @tickets.push(delivery.ticket(@last.count, now))
  @delivery = none
  @tickets.size
}
