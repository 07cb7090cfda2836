const noon = Moment.epoch() + 12h

fn plane(registration: Str) -> Aircraft {
  Aircraft.read(registration) else panic("that's a registration")
}

fn reading(count: Count) -> Reading {
  Reading { count, at: Stamp { boot: "x", uptime: 1h, date: noon } }
}

// A counter of whole liters that rolls over at 10,000.
fn account_at(count: Count) -> Account {
  Account.new(Counter { rollover: 10_000, liters_per_count: 1 }, reading(count))
}

fn Account.watch(edit self, count: Count) { @record(reading(count)) }
fn Account.unexplained(self) -> List<Liters> { @differences.map(each => each.unexplained) }

test "a delivery through a rollover gets one ticket" {
  var account = account_at(9900)
  account.start(plane("N1"), noon)
  account.watch(9990)
  account.watch(50)
  expect account.totals() == Totals { moved: 150, ticketed: 0, unexplained: 0, in_progress: 150 }

  expect account.finish(noon) == 1
  expect account.totals() == Totals { moved: 150, ticketed: 150, unexplained: 0, in_progress: 0 }
  expect account.tickets[0].run is tickets.Run { start_count: 9900, end_count: 50, .. }
}

test "a hose has one delivery at a time" {
  var account = account_at(0)
  expect account.finish(noon) fails :no_delivery
  account.start(plane("N1"), noon)
  expect account.start(plane("N2"), noon) fails :delivery_is_open
}

test "fuel outside a delivery is unexplained, in one difference for each interval" {
  var account = account_at(0)
  account.watch(0)
  expect account.differences.is_empty()

  account.watch(3)
  account.watch(7)
  account.start(plane("N1"), noon)
  account.watch(107)
  _ = account.finish(noon)
  account.watch(109)
  expect account.unexplained() == [7, 2]
  expect account.totals() == Totals { moved: 109, ticketed: 100, unexplained: 9, in_progress: 0 }
}
