// The account of one hose: how far its meter has moved, and where each liter went. It uses no
// ports, and a refused call changes nothing.
import ./liters { Liters, Volume }
import ./meter { Count, Counter }
import ./names { Aircraft, Number }
import ./stamp { Stamp }
import ./tickets { Delivery, Load, Ticket }

pub data Reading { count: Count, at: Stamp }

// Fuel that went through the meter and that no delivery accounts for.
pub data Difference { from: Moment, until: Moment, unexplained: Liters = 0 }

pub type Account {
  pub readonly counter: Counter,
  pub readonly last: Reading,
  pub readonly moved: Liters = 0,  // Since the first reading.
  pub readonly delivery: Delivery? = none,
  pub readonly tickets: List<Ticket> = [],
  pub readonly differences: List<Difference> = [],
  // The difference that stray fuel is added to, until the crew next acts. Without it, each reading
  // would be a question of its own.
  collecting: Size? = none,
}
  // **Every liter is accounted for, once.**
  claim @moved
    == @tickets.sum(ticket => ticket.load.liters)
      + @differences.sum(difference => difference.unexplained)
      + (@delivery?.load.liters else 0)
  claim every difference in @differences { difference.unexplained >= 0 }
  claim @last.count < @counter.rollover
  claim if @collecting is some(at) { at < @differences.size }

pub type Refusal = delivery_is_open | no_delivery

pub data Totals { moved: Liters, ticketed: Liters, unexplained: Liters, in_progress: Liters }

pub fn Account.new(counter: Counter, first: Reading) -> Account {
  require first.count < counter.rollover

  Account { counter, last: first }
}

pub fn Account.totals(self) -> Totals {
  claim result.moved == @moved
  claim result.ticketed + result.unexplained + result.in_progress == result.moved

  Totals {
    moved: @moved,
    ticketed: @tickets.sum(ticket => ticket.load.liters),
    unexplained: @differences.sum(difference => difference.unexplained),
    in_progress: @delivery?.load.liters else 0,
  }
}

// Books the fuel between the last reading and this one.
pub fn Account.record(edit self, reading: Reading) {
  require reading.count < @counter.rollover
  claim @last == reading
  claim @moved == old @moved + @counter.advance(old @last.count, reading.count)

  step = @counter.advance(@last.count, reading.count)
  if edit @delivery is some(delivery) {
    delivery.load.add_metered(step)
  } else if step > 0 {
    at = @collecting else @differences.size
    if at == @differences.size {
      @differences.push(Difference { from: @last.at.date, until: reading.at.date })
    }

    @differences[at].unexplained += step
    @differences[at].until = reading.at.date
    @collecting = at
  }

  @moved += step
  @last = reading
}

pub fn Account.start(edit self, aircraft: Aircraft, now: Moment) {
  claim fails == (old @delivery is not none)
  claim if fails { identical(self, old self) }

  if @delivery is not none { fail Refusal.delivery_is_open }
  @delivery = Delivery { aircraft, started: now, start_count: @last.count, load: Load.new() }
  @collecting = none
}

// Ends the delivery, and returns the number of its ticket.
pub fn Account.finish(edit self, now: Moment) -> Number {
  claim fails == (old @delivery is none)
  claim if fails { identical(self, old self) }
  claim if succeeds and old @delivery is some(ended) {
    result == @tickets.size
      and @tickets[result - 1].aircraft == ended.aircraft
      and @tickets[result - 1].load == ended.load
  }

  delivery = @delivery else fail Refusal.no_delivery
  @tickets.push(delivery.ticket(@last.count, now))
  @delivery = none
  @tickets.size
}
