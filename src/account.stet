// The account of one hose: how far its meter has moved, and where each liter went. It uses no
// ports, and a refused call changes nothing.
import bytes { Bytes }
import ./liters { Liters, Volume, max_volume }
import ./meter { Count, Counter, Doubt, Flow, Meter }
import ./names { Aircraft, Number, Words }
import ./stamp { Stamp }
import ./tickets { Confirmation, Correction, Delivery, Load, Signature, Ticket }

part account_rules

pub data Reading { count: Count, at: Stamp }

// What the recorder knows of the time between two readings.
pub type Finding =
  | watched
  | missed(elapsed: Duration)  // It wasn't watching, but the counts allow only one amount.
  | doubtful(Doubt)

// After a longer outage, the truck may be at another aircraft even if no fuel has moved.
pub const longest_pause = 10m

// A ticket counts until a later one corrects it.
pub data Filed { ticket: Ticket, corrected_by: Number? = none }

fn Filed.counted(self) -> Liters {
  if @corrected_by is none { @ticket.load.liters } else { 0 }
}

// Fuel that went through the meter and that no delivery accounts for.
pub data Difference {
  source: Source,
  from: Moment,
  until: Moment,
  liters: Liters = 0,       // All that was ever in it.
  unseen: Liters = 0,       // The part of that which moved while the recorder wasn't watching.
  unexplained: Liters = 0,  // The part that's on no ticket.
  assigned_to: List<Aircraft> = [],
  left_by: Signature? = none,  // Who said that the crew can't explain the rest.
}

pub type Source = readings | check(Number) | taken_off_ticket(Number)

pub fn Difference.needs_answer(self) -> Bool { @unexplained > 0 and @left_by is none }

// Two readings that don't tell how much fuel moved. None is booked until the crew settles it.
pub data Check { doubt: Doubt, from: Reading, to: Reading, settlement: Settlement? = none }

// With `was_reset`, the counts mean nothing, and the liters come from the crew's own records.
pub data Settlement { liters: Volume, was_reset: Bool, by: Signature }

// The liters that the counts show and the crew's answer leaves out, as only a reset's can. Counts
// that the pump had no time for show nothing.
pub fn Check.written_off(self, counter: Counter) -> Liters {
  claim @writes_off(result, counter)

  settlement = @settlement else return 0
  if @doubt is :too_fast { return 0 }
  max(counter.advance(@from.count, @to.count) - settlement.liters, 0)
}

pub type Account {
  pub readonly counter: Counter,
  pub readonly last: Reading,
  pub readonly moved: Liters = 0,  // Since the first reading.
  pub readonly delivery: Delivery? = none,
  pub readonly tickets: List<Filed> = [],
  pub readonly differences: List<Difference> = [],
  pub readonly checks: List<Check> = [],
  // The difference that stray fuel is added to, until the crew next acts. Without it, each reading
  // would be a question of its own.
  collecting: Size? = none,
}
  // **Every liter is accounted for, once.**
  claim @moved
    == @tickets.sum(filed => if filed.corrected_by is none { filed.ticket.load.liters } else { 0 })
      + @differences.sum(difference => difference.unexplained)
      + (@delivery?.load.liters else 0)
  claim every difference in @differences { difference.unexplained >= 0 }
  claim @last.count < @counter.rollover
  claim every check in @checks { max(check.from.count, check.to.count) < @counter.rollover }
  claim if @collecting is some(at) { at < @differences.size }

  claim every method { @counter == old @counter }
  claim every method except [record] { @last == old @last }
  claim every method except [record, settle] { @moved == old @moved }

  // Only a reading adds metered fuel, and only the crew's word moves fuel out of a difference.
  claim every method except [record] { metered(self) == metered(old self) }
  claim every method except [assign, correct] {
    @differences.size >= old @differences.size
      and every at, was in old @differences { @differences[at].unexplained >= was.unexplained }
  }

  // Only a rename gives a delivery to another aircraft, and that one is charged for no unseen fuel.
  claim every method except [rename] { not has_changed_aircraft(old @delivery, @delivery) }
  claim every method {
    if has_changed_aircraft(old @delivery, @delivery) {
      @delivery is some(open) and open.load.liters <= open.load.metered
    }
  }

  // **A ticket is never changed or erased,** and one that's been corrected never counts again.
  claim every method {
    @tickets.size >= old @tickets.size and every at, was in old @tickets {
      @tickets[at].ticket == was.ticket
        and (was.corrected_by is none or @tickets[at].corrected_by == was.corrected_by)
    }
  }

  // A ticket only stops counting in favor of a later one that names it.
  claim every at, filed in @tickets {
    if filed.corrected_by is some(later) {
      at < later - 1 < @tickets.size and @tickets[later - 1].ticket.correction?.original == at + 1
    }
  }

  // A correction names an earlier ticket.
  claim every at, filed in @tickets { (filed.ticket.correction?.original else 0) <= at }

pub Account is Bytes

spec fn metered(account: Account) -> Liters {
  account.tickets.sum(filed => if filed.corrected_by is none {
    filed.ticket.load.metered
  } else {
    0
  }) + (account.delivery?.load.metered else 0)
}

pub type Refusal =
  | delivery_is_open
  | no_delivery
  | not_held
  | same_aircraft
  | has_confirmed_fuel
  | no_such_difference
  | nothing_to_assign
  | more_than_unexplained(unexplained: Liters)
  | already_assigned
  | already_answered
  | no_such_check
  | disagrees_with_counter(least: Liters, turn: Liters)
  | too_many_turns(most: Liters)
  | too_much
  | no_such_ticket
  | already_corrected(by: Number)
  | nothing_to_correct
  | needs_a_difference
  | needs_a_name
  | needs_liters(unexplained: Liters)
  | needs_a_total(unexplained: Liters)

// Where `assign` put the fuel.
pub type Assigned = to_delivery | to_ticket(Number)

pub type Totals {
  pub readonly moved: Liters,
  pub readonly ticketed: Liters,
  pub readonly unexplained: Liters,
  pub readonly in_progress: Liters,
}
  claim @ticketed + @unexplained + @in_progress == @moved

pub Totals is Bytes

pub fn Totals.minus(self, earlier: Totals) -> Totals {
  Totals {
    moved: @moved - earlier.moved,
    ticketed: @ticketed - earlier.ticketed,
    unexplained: @unexplained - earlier.unexplained,
    in_progress: @in_progress - earlier.in_progress,
  }
}

pub fn Account.new(counter: Counter, first: Reading) -> Account {
  require first.count < counter.rollover

  Account { counter, last: first }
}

pub fn Account.totals(self) -> Totals {
  claim result.moved == @moved
  claim result.unexplained == @differences.sum(difference => difference.unexplained)
  claim result.in_progress == (@delivery?.load.liters else 0)

  Totals {
    moved: @moved,
    ticketed: @tickets.sum(filed => filed.counted()),
    unexplained: @differences.sum(difference => difference.unexplained),
    in_progress: @delivery?.load.liters else 0,
  }
}

pub fn Account.unexplained_in(self, difference: Number) -> Liters {
  @differences.get(difference - 1)?.unexplained else fail Refusal.no_such_difference
}

// A ticket and all its corrections are the same fuel. This returns the first of them.
pub fn Account.first_ticket(self, number: Number) -> Number {
  require number <= @tickets.size
  claim result == first_of(@tickets, number)

  var first = number
  while @tickets[first - 1].ticket.correction is some(correction) { first = correction.original }
  first
}

// Whether watched fuel goes to an aircraft.
pub fn Account.is_fueling(self) -> Bool {
  claim result == (@delivery is some(open) and not open.is_held)

  @delivery?.is_held == false
}

// Whether a delivery is open, or a question is waiting for the crew.
pub fn Account.is_unfinished(self) -> Bool { @delivery is not none or @has_question() }

pub fn Account.has_question(self) -> Bool {
  claim result == not @is_all_answered()

  @differences.any(difference => difference.needs_answer())
    or @checks.any(check => check.settlement is none)
}

// Books the fuel between the last reading and this one.
pub fn Account.record(edit self, reading: Reading, finding: Finding) {
  require reading.count < @counter.rollover
  claim @has_recorded(old self, reading, finding)

  var step = @counter.advance(@last.count, reading.count)
  if finding is :doubtful(doubt) {
    @checks.push(Check { doubt, from: @last, to: reading })
    @collecting = none
    step = 0
  }

  if edit @delivery is some(delivery) and interrupts(finding, step) {
    delivery.is_held = true
    delivery.was_interrupted = true
  }

  if edit @delivery is some(delivery) and not delivery.is_held {
    delivery.load.add_metered(step)
  } else if step > 0 {
    at = @collecting else @differences.size
    if at == @differences.size {
      @differences.push(Difference {
        source: :readings,
        from: @last.at.date,
        until: reading.at.date,
      })
    }

    @differences[at].add(step, finding, reading.at.date)
    @collecting = at
  }

  @moved += step
  @last = reading
}

// Whether a delivery has to wait for the crew. If not, it resumes by itself.
fn interrupts(finding: Finding, step: Volume) -> Bool {
  match finding {
    :watched => false
    :missed(elapsed) => step > 0 or elapsed > longest_pause
    :doubtful(_) => true
  }
}

fn Difference.add(edit self, step: Volume, finding: Finding, now: Moment) {
  @liters += step
  @unexplained += step
  if finding is not :watched { @unseen += step }
  @until = now
}

pub fn Account.start(edit self, aircraft: Aircraft, now: Moment) {
  claim fails == (old @delivery is not none)
  claim if fails { identical(self, old self) } else { @has_started(old self, aircraft, now) }

  if @delivery is not none { fail Refusal.delivery_is_open }
  @delivery = Delivery { aircraft, started: now, start_count: @last.count, load: Load.new() }
  @collecting = none
}

// Puts the open delivery under another registration. Nobody signs that, so it can't take along
// fuel that the crew confirmed for the present one.
pub fn Account.rename(edit self, aircraft: Aircraft) {
  claim succeeds == (old self).can_rename(aircraft)
  claim if fails { identical(self, old self) } else { @has_renamed(old self, aircraft) }

  edit delivery = @delivery else fail Refusal.no_delivery
  if delivery.aircraft == aircraft { fail Refusal.same_aircraft }
  if not delivery.load.confirmations.is_empty() { fail Refusal.has_confirmed_fuel }
  delivery.aircraft = aircraft
}

// The crew says that the hose is still on the held delivery's aircraft. That confirms none of the
// fuel that has moved meanwhile.
pub fn Account.resume(edit self) {
  claim succeeds == (old @delivery is some(was) and was.is_held)
  claim if fails { identical(self, old self) } else { @has_resumed(old self) }

  edit delivery = @delivery else fail Refusal.no_delivery
  if not delivery.is_held { fail Refusal.not_held }
  delivery.is_held = false
  @collecting = none
}

// Ends the delivery, and returns the number of its ticket.
pub fn Account.finish(edit self, now: Moment, is_unreadable: Bool = false) -> Number {
  claim fails == (old @delivery is none)
  claim if fails { identical(self, old self) }
  claim if succeeds {
    @has_finished(old self, now, is_unreadable) and result == @tickets.size
  }

  delivery = @delivery else fail Refusal.no_delivery
  @tickets.push(Filed { ticket: delivery.ticket(@last.count, now, is_unreadable) })
  @delivery = none
  @tickets.size
}

// Puts liters of a difference on the aircraft's delivery if that's open, and otherwise on a ticket
// of its own. With no `liters`, it takes all that's left. A new order may do that only for an open
// delivery, though an earlier release's journal can have it for a ticket too.
pub fn Account.assign(
  edit self,
  number: Number,
  aircraft: Aircraft,
  liters: Volume?,
  by: Signature,
) -> Assigned {
  claim succeeds == (old self).can_assign(number, aircraft, liters)
  claim if fails { identical(self, old self) }
  claim if succeeds {
    @has_assigned(old self, number, aircraft, liters, by) and match result {
      :to_delivery => @tickets.size == old @tickets.size
      :to_ticket(issued) => issued == @tickets.size and issued > old @tickets.size
    }
  }

  // However the command is repeated, the aircraft isn't charged twice.
  claim if succeeds {
    every again: Volume? { not @can_assign(number, aircraft, again) }
  }

  difference = @differences.get(number - 1) else fail Refusal.no_such_difference

  // So it's safe to repeat a command whose reply was lost.
  if difference.assigned_to.has(aircraft) and @has_share(aircraft, number) {
    fail Refusal.already_assigned
  }

  confirmation = difference.confirm(number, liters else difference.unexplained, by)

  // If all the latest fuel went to this aircraft, the hose is still on it. Any less, and it may not
  // be.
  can_resume = @collecting == number - 1 and confirmation.liters == difference.unexplained
  if @collecting == number - 1 { @collecting = none }
  @differences[number - 1].unexplained -= confirmation.liters
  @differences[number - 1].assigned_to.push(aircraft)

  if edit @delivery is some(delivery) and delivery.aircraft == aircraft {
    delivery.load.add_confirmed(confirmation)
    if can_resume { delivery.is_held = false }
    return :to_delivery
  }

  var load = Load.new()
  load.add_confirmed(confirmation)
  @tickets.push(Filed { ticket: Ticket { aircraft, issued: by.at, load } })
  :to_ticket(@tickets.size)
}

// A correction can take an aircraft's share away, by moving its ticket to another.
fn Account.has_share(self, aircraft: Aircraft, difference: Number) -> Bool {
  claim result == @has_on_paper(aircraft, difference)

  if @delivery is some(open) and open.aircraft == aircraft and open.load.draws_on(difference) {
    return true
  }

  @tickets.any(filed => {
    filed.corrected_by is none
      and filed.ticket.aircraft == aircraft
      and filed.ticket.load.draws_on(difference)
  })
}

fn Difference.confirm(self, number: Number, liters: Liters, by: Signature) -> Confirmation {
  if liters > @unexplained { fail Refusal.more_than_unexplained(@unexplained) }
  if liters <= 0 { fail Refusal.nothing_to_assign }
  Confirmation { difference: number, liters, by }
}

// The crew can't explain what's left of a difference. It can still be assigned later.
pub fn Account.leave(edit self, number: Number, by: Signature) {
  claim succeeds == (old self).can_leave(number)
  claim if fails { identical(self, old self) } else { @has_left(old self, number, by) }

  edit difference = @differences.get(number - 1) else fail Refusal.no_such_difference
  if not difference.needs_answer() { fail Refusal.already_answered }
  difference.left_by = by
  if @collecting == number - 1 { @collecting = none }
}

// The check that these liters would settle. It has to be unanswered, and unless the meter was
// reset, its counts have to allow them.
fn Account.check_to_settle(self, number: Number, liters: Volume, was_reset: Bool) -> read Check {
  check = @checks.get(number - 1) else fail Refusal.no_such_check
  if check.settlement is not none { fail Refusal.already_answered }

  least = @counter.advance(check.from.count, check.to.count)
  if not was_reset and liters % @counter.turn() != least {
    fail Refusal.disagrees_with_counter(least, @counter.turn())
  }

  check
}

// Refuses an answer by the counter, unless it fits its check and the pump had time for its turns.
pub fn Account.enforce_turn_limit(self, number: Number, liters: Volume, max_flow: Flow) {
  claim succeeds == @is_within_turn_limit(number, liters, max_flow)

  check = @check_to_settle(number, liters, was_reset: false)
  most = match (check.doubt, check.to.at.since(check.from.at)) {
    // It had no time for even the least, though an idle meter's `from` can be a minute old.
    (:too_fast, _) => @counter.advance(check.from.count, check.to.count)
    (:could_have_turned, some(time)) =>
      Meter { counter: @counter, max_flow }.limit_turns(liters, time)
    else => return
  }

  if liters > most { fail Refusal.too_many_turns(most) }
}

// The crew says how much fuel moved between a check's two readings. That's unexplained until they
// assign it.
pub fn Account.settle(edit self, number: Number, settlement: Settlement) {
  claim succeeds == (old self).can_settle(number, settlement.liters, settlement.was_reset)
  claim if fails { identical(self, old self) } else { @has_settled(old self, number, settlement) }

  liters = settlement.liters
  check = @check_to_settle(number, liters, settlement.was_reset)
  if liters > 0 {
    if liters > max_volume - @moved { fail Refusal.too_much }
    @differences.push(Difference {
      source: :check(number),
      from: check.from.at.date,
      until: check.to.at.date,
      liters,
      unseen: liters,
      unexplained: liters,
    })

    @moved += liters
  }

  @checks[number - 1].settlement = settlement
}

// What a corrected ticket should say. Liters that it gains have to come `from` a difference, and a
// new order then has to give `liters` too. Only an earlier release's journal has `from` alone, for
// all that was left of that difference.
pub data Change { aircraft: Aircraft? = none, liters: Volume? = none, from: Number? = none }

// Issues a ticket in place of another, and returns its number. Fuel that it no longer has becomes a
// difference.
pub fn Account.correct(
  edit self,
  original: Number,
  change: Change,
  reason: Words,
  by: Signature,
) -> Number {
  claim succeeds == (old self).can_correct(original, change)
  claim if fails { identical(self, old self) }
  claim if succeeds {
    @has_corrected(old self, change, Correction { original, reason, by })
      and result == @tickets.size
  }

  filed = @tickets.get(original - 1) else fail Refusal.no_such_ticket
  if filed.corrected_by is some(later) { fail Refusal.already_corrected(later) }

  var ticket = Ticket {
    ..filed.ticket,
    aircraft: change.aircraft else filed.ticket.aircraft,
    issued: by.at,
    correction: Correction { original, reason, by },
  }

  had = ticket.load.liters
  if change.from is some(number) {
    edit difference = @differences.get(number - 1) else fail Refusal.no_such_difference
    gained = if change.liters is some(wanted) { wanted - had } else { difference.unexplained }
    ticket.load.add_confirmed(difference.confirm(number, gained, by))
    difference.unexplained -= gained
    if @collecting == number - 1 { @collecting = none }
  } else if change.liters is some(wanted) and wanted != had {
    if wanted > had { fail Refusal.needs_a_difference }
    ticket.load.take_off(had - wanted)
    @differences.push(Difference {
      source: :taken_off_ticket(original),
      from: by.at,
      until: by.at,
      liters: had - wanted,
      unexplained: had - wanted,
      left_by: by,
    })
  } else if ticket.aircraft == filed.ticket.aircraft {
    fail Refusal.nothing_to_correct
  }

  @tickets.push(Filed { ticket })
  @tickets[original - 1].corrected_by = @tickets.size
  @tickets.size
}
