// A shift is what changed in the accounts between two marks.
import ./account { Account, Difference, Totals }
import ./liters { Liters }
import ./meter { Count }
import ./names { Number }
import ./tickets { Signature }

// Where an account stood at one time, and how long its lists were.
pub data Mark { count: Count, totals: Totals, tickets: Size, differences: Size, checks: Size }

pub spec fn Mark.is_of(self, account: Account) -> Bool {
  @count == account.last.count
    and @totals.moved == account.moved
    and @totals.unexplained == account.differences.sum(difference => difference.unexplained)
    and @totals.in_progress == (account.delivery?.load.liters else 0)
    and @tickets == account.tickets.size
    and @differences == account.differences.size
    and @checks == account.checks.size
}

pub fn Mark.of(account: Account) -> Mark {
  claim result.is_of(account)

  Mark {
    count: account.last.count,
    totals: account.totals(),
    tickets: account.tickets.size,
    differences: account.differences.size,
    checks: account.checks.size,
  }
}

// The release of the program that took an order. A closed shift's summary never changes, so
// replaying an old `close` mustn't add write-offs that its release didn't list.
pub type Release = before_write_offs | current

// `differences` are those that arose in the shift. They're copies, so that assigning one later
// doesn't change a summary that's been issued.
pub data HoseShift {
  opening: Mark,
  closing: Mark,
  differences: List<Difference>,
  // By each of the shift's checks. It's empty if an earlier release closed the shift.
  written_off: List<Liters> = [],
}

pub spec fn HoseShift.lists_write_offs(self, account: Account) -> Bool {
  @opening.checks + @written_off.size == account.checks.size and every at, liters in @written_off {
    account.checks[@opening.checks + at].writes_off(liters, account.counter)
  }
}

pub fn HoseShift.since(opening: Mark, account: Account, release: Release) -> HoseShift {
  claim if release is :current {
    result.lists_write_offs(account)
  } else {
    result.written_off.is_empty()
  }

  written_off: List<Liters> = match release {
    :before_write_offs => []
    :current => account.checks[opening.checks..].map(check => check.written_off(account.counter))
  }

  HoseShift {
    opening,
    closing: Mark.of(account),
    differences: copy account.differences[opening.differences..],
    written_off,
  }
}

// Ticketed or unexplained liters can be negative, if the crew moved an earlier shift's fuel from
// one to the other.
pub fn HoseShift.totals(self) -> Totals {
  claim result.moved == @closing.totals.moved - @opening.totals.moved
  claim result.ticketed == @closing.totals.ticketed - @opening.totals.ticketed
  claim result.unexplained == @closing.totals.unexplained - @opening.totals.unexplained

  @closing.totals.minus(@opening.totals)
}

pub data Shift {
  number: Number,
  opened: Moment,
  closed: Signature?,
  hoses: [HoseShift; 2],
  was_unreadable: [Bool; 2] = [false, false],  // Each hose's meter, at the close.
}
