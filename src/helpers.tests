// Shared by the tests of the books and of what's built on them.
import ./account { Account, Reading }
import ./books { Books }
import ./meter { Count, Counter }
import ./names { Aircraft }
import ./stamp { Stamp }

pub const noon = Moment.epoch() + 12h

pub fn plane(registration: Str) -> Aircraft {
  Aircraft.read(registration) else panic("that's a registration")
}

pub fn reading(count: Count) -> Reading {
  Reading { count, at: Stamp { boot: "x", uptime: 1h, date: noon } }
}

// Counters of whole liters that roll over at 10,000. Hose A's shows 9,800 and hose B's 0.
pub fn new_books() -> Books {
  counter = Counter { rollover: 10_000, liters_per_count: 1 }
  Books.new([Account.new(counter, reading(9800)), Account.new(counter, reading(0))], noon)
}
