import ./helpers { noon, plane, reading }

const ann = Signature { crew: "Ann", at: noon }

// A counter of whole liters that rolls over at 10,000.
fn account_at(count: Count) -> Account {
  Account.new(Counter { rollover: 10_000, liters_per_count: 1 }, reading(count))
}

fn Account.watch(edit self, count: Count) { @record(reading(count), :watched) }
fn Account.restart(edit self, count: Count) { @record(reading(count), :missed(1m)) }
fn Account.is_held(self) -> Bool { @delivery?.is_held == true }
fn Account.unexplained(self) -> List<Liters> { @differences.map(each => each.unexplained) }

test "a delivery through a rollover gets one ticket" {
  var account = account_at(9900)
  account.start(plane("N1"), noon)
  account.watch(9990)
  account.watch(50)
  expect account.totals() == Totals { moved: 150, ticketed: 0, unexplained: 0, in_progress: 150 }

  expect account.finish(noon) == 1
  expect account.totals() == Totals { moved: 150, ticketed: 150, unexplained: 0, in_progress: 0 }
  expect account.tickets[0].ticket.run is some(tickets.Run { start_count: 9900, end_count: 50, .. })
}

test "a hose has one delivery at a time" {
  var account = account_at(0)
  expect account.finish(noon) fails :no_delivery
  account.start(plane("N1"), noon)
  expect account.start(plane("N2"), noon) fails :delivery_is_open
}

test "fuel outside a delivery is unexplained, in one difference for each interval" {
  var account = account_at(0)
  account.watch(0)
  expect account.differences.is_empty()

  account.watch(3)
  account.watch(7)
  account.start(plane("N1"), noon)
  account.watch(107)
  _ = account.finish(noon)
  account.watch(109)
  expect account.unexplained() == [7, 2]
  expect account.totals() == Totals { moved: 109, ticketed: 100, unexplained: 9, in_progress: 0 }
}

// N1 has had 100 liters.
fn fueling() -> Account {
  var account = account_at(9800)
  account.start(plane("N1"), noon)
  account.watch(9900)
  account
}

test "a delivery resumes by itself if the counter hasn't moved" {
  var account = fueling()
  account.record(reading(9900), :missed(10m))
  account.watch(9950)
  expect account.totals() == Totals { moved: 150, ticketed: 0, unexplained: 0, in_progress: 150 }
}

test "after a long outage a delivery waits for the crew, even if the counter hasn't moved" {
  var account = fueling()
  account.record(reading(9900), :missed(10m + 1s))
  expect account.is_held() and account.differences.is_empty()
}

test "fuel that was pumped in an outage is unexplained, and so is what follows it" {
  var account = fueling()
  account.restart(200)
  account.watch(220)
  account.restart(220)
  account.restart(225)
  expect account.is_held()
  expect account.differences is [Difference { liters: 325, unseen: 305, unexplained: 325, .. }]

  _ = account.finish(noon)
  expect account.totals() == Totals { moved: 425, ticketed: 100, unexplained: 325, in_progress: 0 }
}

test "a delivery that the crew resumes gets only the fuel from then on" {
  var account = fueling()
  expect account.resume() fails :not_held
  account.restart(200)
  account.resume()
  account.watch(250)
  account.restart(260)
  expect account.unexplained() == [300, 10] and account.totals().in_progress == 150
}

test "confirming all of an outage's fuel resumes the delivery" {
  var account = fueling()
  account.restart(200)
  expect account.assign(1, plane("N1"), none, ann) == :to_delivery
  account.watch(250)
  _ = account.finish(noon)

  load = account.tickets[0].ticket.load
  expect load.liters == 450 and load.metered == 150
  expect load.confirmations == [Confirmation { difference: 1, liters: 300, by: ann }]
  expect not account.differences[0].needs_answer()
}

test "a difference can be shared among aircraft, and the delivery then stays held" {
  var account = fueling()
  account.restart(200)
  expect account.assign(1, plane("N2"), 120, ann) == :to_ticket(1)
  expect account.assign(1, plane("N1"), none, ann) == :to_delivery
  expect account.is_held()
  expect account.totals() == Totals { moved: 400, ticketed: 120, unexplained: 0, in_progress: 280 }
}

test "confirming fuel from before the delivery doesn't resume it" {
  var account = account_at(0)
  account.watch(5)
  account.start(plane("N1"), noon)
  account.restart(50)
  expect account.assign(1, plane("N1"), none, ann) == :to_delivery
  expect account.is_held() and account.unexplained() == [0, 45]
}

test "the crew can't assign fuel that isn't there, or assign it twice" {
  var account = fueling()
  account.restart(200)
  expect account.assign(2, plane("N1"), none, ann) fails :no_such_difference
  expect account.assign(1, plane("N1"), 300.001, ann) fails :more_than_unexplained(300)
  expect account.assign(1, plane("N1"), 0, ann) fails :nothing_to_assign

  _ = account.assign(1, plane("N1"), 100, ann)
  expect account.is_held()
  expect account.assign(1, plane("N1"), 100, ann) fails :already_assigned
  _ = account.assign(1, plane("N2"), none, ann)
  expect account.assign(1, plane("N3"), none, ann) fails :nothing_to_assign
}

test "a difference that's left unexplained takes no more fuel, and can be assigned later" {
  var account = account_at(0)
  account.restart(40)
  account.leave(1, ann)
  expect account.leave(1, ann) fails :already_answered
  account.watch(41)
  expect account.differences.map(each => each.needs_answer()) == [false, true]
  expect account.assign(1, plane("N1"), none, ann) == :to_ticket(1)
}

fn counted(liters: Volume) -> Settlement { Settlement { liters, was_reset: false, by: ann } }
fn after_reset(liters: Volume) -> Settlement { Settlement { liters, was_reset: true, by: ann } }

test "doubtful readings book nothing until the crew gives an amount that fits the counts" {
  var account = fueling()
  account.record(reading(200), :doubtful(:could_have_turned))
  expect account.is_held() and account.moved == 100

  expect account.settle(2, counted(300)) fails :no_such_check
  expect account.settle(1, counted(each(0, 299, 10_000))) fails :disagrees_with_counter(300, 10_000)
  account.settle(1, counted(10_300))
  expect account.differences is [Difference { source: :check(1), .. }]
  expect account.settle(1, counted(10_300)) fails :already_answered
  expect account.totals()
    == Totals { moved: 10_400, ticketed: 0, unexplained: 10_300, in_progress: 100 }
}

test "a meter that was reset counts on from its new reading" {
  var account = account_at(5000)
  account.record(reading(3), :doubtful(:too_fast))
  account.watch(10)
  expect account.settle(1, after_reset(max_volume)) fails :too_much
  account.settle(1, after_reset(0))
  expect account.moved == 7 and account.unexplained() == [7]
}

// Ticket 1 has 100 liters for N1, and difference 1 has 300.
fn ticketed() -> Account {
  var account = fueling()
  account.restart(200)
  _ = account.finish(noon) catch _ { panic("the delivery is open") }
  account
}

test "a correction is a new ticket, and only the newest counts" {
  var account = ticketed()
  original = account.tickets[0].ticket
  expect account.correct(1, Change { aircraft: plane("N2") }, "wrong tail", ann) == 2
  expect account.tickets[0] == Filed { ticket: original, corrected_by: 2 }
  expect account.tickets[1].ticket.aircraft == plane("N2") and account.totals().ticketed == 100

  expect account.correct(1, Change { liters: 0 }, "again", ann) fails :already_corrected(2)
  expect account.correct(2, Change { liters: 0 }, "void", ann) == 3
  expect account.tickets[2].ticket.correction?.original == 2 and account.totals().ticketed == 0
}

test "fuel that's taken off a ticket is unexplained" {
  var account = ticketed()
  _ = account.correct(1, Change { liters: 96 }, "sample", ann)
  expect account.unexplained() == [300, 4] and not account.differences[1].needs_answer()
  expect account.totals() == Totals { moved: 400, ticketed: 96, unexplained: 304, in_progress: 0 }
}

test "a ticket only gains fuel from a difference" {
  var account = ticketed()
  expect account.correct(1, Change { liters: 101 }, "x", ann) fails :needs_a_difference
  expect account.correct(1, Change { liters: 401, from: 1 }, "x", ann) fails :more_than_unexplained(
    300
  )
  expect account.correct(1, Change { liters: 99, from: 1 }, "x", ann) fails :nothing_to_assign
  expect account.correct(1, Change { from: 2 }, "x", ann) fails :no_such_difference

  _ = account.correct(1, Change { liters: 150, from: 1 }, "outage", ann)
  expect account.unexplained() == [250]
  _ = account.correct(2, Change { from: 1 }, "the rest", ann)
  expect account.totals() == Totals { moved: 400, ticketed: 400, unexplained: 0, in_progress: 0 }
}

test "a correction has to change a ticket that exists" {
  var account = ticketed()
  expect account.correct(2, Change { liters: 1 }, "x", ann) fails :no_such_ticket
  same = each(Change {}, Change { aircraft: plane("n1"), liters: 100 })
  expect account.correct(1, same, "x", ann) fails :nothing_to_correct
}

test "an aircraft's share of a difference goes with its ticket, even a void one" {
  var account = ticketed()
  _ = account.assign(1, plane("N2"), 10, ann)
  _ = account.correct(2, Change { liters: 0 }, "void", ann)
  expect account.assign(1, plane("N2"), 10, ann) fails :already_assigned

  _ = account.correct(3, Change { aircraft: plane("N3") }, "typo", ann)
  var corrected_back = copy account
  expect account.assign(1, plane("N2"), 10, ann) == :to_ticket(5)
  _ = corrected_back.correct(4, Change { aircraft: plane("N2") }, "no typo", ann)
  expect corrected_back.assign(1, plane("N2"), 10, ann) fails :already_assigned
}

test "an aircraft that got some of a difference only by a correction can still be assigned it" {
  var account = ticketed()
  _ = account.correct(1, Change { liters: 110, from: 1 }, "outage", ann)
  expect account.assign(1, plane("N1"), 10, ann) == :to_ticket(3)
}
