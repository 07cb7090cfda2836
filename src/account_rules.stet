// When an account accepts each order, and all that it then changes. The account's methods claim
// these rules, and the books claim them again of the hose that the crew named. In each, `was` is
// the account before the change.
part of account

pub spec fn Account.has_recorded(self, was: Account, reading: Reading, finding: Finding) -> Bool {
  step = @moved - was.moved
  is_counted = if finding is :doubtful(doubt) {
    step == 0 and @checks == was.checks + [Check { doubt, from: was.last, to: reading }]
  } else {
    step == was.counter.advance(was.last.count, reading.count) and @checks == was.checks
  }

  // **No aircraft is charged for fuel that the recorder didn't see go into it.** A delivery gets
  // all that was watched while it was running, and nothing else.
  is_delivered = match (was.delivery, @delivery) {
    (some(before), some(now)) => {
      goes_on = finding is :watched or (finding is :missed(time) and step == 0 and time <= 10m)
      is_same_delivery(before, now)
        and now.is_held == (before.is_held or not goes_on)
        and now.was_interrupted == (before.was_interrupted or not goes_on)
        and if now.is_held {
          now.load == before.load
        } else {
          has_metered(before.load, now.load, step)
        }
    }
    (none, none) => true
    else => false
  }

  is_rest_unexplained = if step == 0 or @delivery?.is_held == false {
    @differences == was.differences
      and @collecting == if finding is :doubtful(_) { none } else { was.collecting }
  } else {
    @has_collected(was, step)
  }

  @counter == was.counter
    and @last == reading
    and @tickets == was.tickets
    and is_counted
    and is_delivered
    and is_rest_unexplained
}

// Stray fuel joins the difference that's still growing, or else begins one.
spec fn Account.has_collected(self, was: Account, liters: Liters) -> Bool {
  at = was.collecting else was.differences.size
  @collecting == at
    and @differences.size == max(was.differences.size, at + 1)
    and @differences[at].unexplained == (was.differences.get(at)?.unexplained else 0) + liters
    and @differences[at].left_by == was.differences.get(at)?.left_by
    and every other, difference in was.differences {
      other == at or @differences[other] == difference
    }
}

// The delivery is for the named aircraft, and starts empty at the meter's present count.
pub spec fn Account.has_started(self, was: Account, aircraft: Aircraft, now: Moment) -> Bool {
  @delivery is some(delivery)
    and delivery.aircraft == aircraft
    and delivery.started == now
    and delivery.start_count == was.last.count
    and not delivery.is_held
    and not delivery.was_interrupted
    and delivery.load.metered == 0
    and delivery.load.confirmations.is_empty()
    and @collecting is none
    and @has_same_papers(was)
}

pub spec fn Account.can_rename(self, aircraft: Aircraft) -> Bool {
  @delivery is some(open) and open.aircraft != aircraft and open.load.confirmations.is_empty()
}

// Only the delivery's aircraft changes. Even a difference that was growing goes on growing.
pub spec fn Account.has_renamed(self, was: Account, aircraft: Aircraft) -> Bool {
  was.delivery is some(before)
    and @delivery == Delivery { ..before, aircraft }
    and @collecting == was.collecting
    and @has_same_papers(was)
}

pub spec fn Account.has_resumed(self, was: Account) -> Bool {
  was.delivery is some(held)
    and @delivery == Delivery { ..held, is_held: false }
    and @collecting is none
    and @has_same_papers(was)
}

pub spec fn Account.has_finished(self, was: Account, now: Moment, was_unreadable: Bool) -> Bool {
  ended = was.delivery else return false
  run = tickets.Run {
    started: ended.started,
    start_count: ended.start_count,
    ended: now,
    end_count: was.last.count,
    was_interrupted: ended.was_interrupted,
    was_unreadable,
  }

  ticket = Ticket { aircraft: ended.aircraft, issued: now, load: ended.load, run }
  @tickets == was.tickets + [Filed { ticket }]
    and @delivery is none
    and @differences == was.differences
    and @collecting == was.collecting
    and @has_same_movement(was)
}

pub spec fn Account.can_assign(self, number: Number, aircraft: Aircraft, liters: Volume?) -> Bool {
  @differences.get(number - 1) is some(difference)
    and not (difference.assigned_to.has(aircraft) and @has_on_paper(aircraft, number))
    and 0 < (liters else difference.unexplained) <= difference.unexplained
}

// The aircraft's open delivery, or a ticket of its own that counts, lists the difference as
// confirmed.
spec fn Account.has_on_paper(self, aircraft: Aircraft, number: Number) -> Bool {
  (@delivery is some(open) and open.aircraft == aircraft and lists(open.load, number))
    or any filed in @tickets {
      filed.corrected_by is none
        and filed.ticket.aircraft == aircraft
        and lists(filed.ticket.load, number)
    }
}

spec fn lists(load: Load, number: Number) -> Bool {
  any given in load.confirmations { given.difference == number }
}

// The aircraft that the crew named gets just the liters that they named, under their name.
pub spec fn Account.has_assigned(
  self,
  was: Account,
  number: Number,
  aircraft: Aircraft,
  liters: Volume?,
  by: Signature,
) -> Bool {
  difference = was.differences.get(number - 1) else return false
  given = Confirmation { difference: number, liters: liters else difference.unexplained, by }
  is_charged = if was.delivery is some(before) and before.aircraft == aircraft {
    resumes = was.collecting == number - 1 and given.liters == difference.unexplained
    @delivery is some(now)
      and has_confirmed(before.load, now.load, given)
      and now == Delivery { ..before, load: now.load, is_held: before.is_held and not resumes }
      and @tickets == was.tickets
  } else {
    @tickets.last()?.ticket.load is some(load)
      and load.liters == given.liters
      and load.metered == 0
      and load.confirmations == [given]
      and @tickets == was.tickets + [Filed { ticket: Ticket { aircraft, issued: by.at, load } }]
      and @delivery == was.delivery
  }

  is_charged and @has_given(was, given, [aircraft]) and @has_same_movement(was)
}

pub spec fn Account.can_leave(self, number: Number) -> Bool {
  @differences.get(number - 1) is some(difference)
    and difference.unexplained > 0
    and difference.left_by is none
}

pub spec fn Account.has_left(self, was: Account, number: Number, by: Signature) -> Bool {
  @has_answered(was, number)
    and @differences[number - 1] == Difference { ..was.differences[number - 1], left_by: by }
    and @tickets == was.tickets
    and @delivery == was.delivery
    and @has_same_movement(was)
}

pub spec fn Account.can_settle(self, number: Number, liters: Volume, was_reset: Bool) -> Bool {
  @fits_open_check(number, liters, was_reset)
    and (liters == 0 or @moved + liters <= 1_000_000_000_000)
}

// A check is settled once, and for an amount that the counts allow, unless the meter was reset.
spec fn Account.fits_open_check(self, number: Number, liters: Volume, was_reset: Bool) -> Bool {
  check = @checks.get(number - 1) else return false
  counted = @counter.advance(check.from.count, check.to.count)
  check.settlement is none
    and (was_reset or liters % (@counter.liters_per_count * @counter.rollover) == counted)
}

// Less than a turn adds nothing to the counts. More has to fit the maximum flow, with its slack of
// 2 seconds and one count, unless the time is unknown.
pub spec fn Check.has_time_for(self, liters: Volume, counter: Counter, max_flow: Flow) -> Bool {
  liters < counter.liters_per_count * counter.rollover or match (@doubt, @to.at.since(@from.at)) {
    (:too_fast, _) => false
    (:could_have_turned, some(time)) =>
      (liters.units - counter.liters_per_count.units) * 60 <= max_flow * (time + 2s).ms()
    else => true
  }
}

pub spec fn Account.is_within_turn_limit(
  self,
  number: Number,
  liters: Volume,
  max_flow: Flow,
) -> Bool {
  @fits_open_check(number, liters, was_reset: false)
    and @checks[number - 1].has_time_for(liters, @counter, max_flow)
}

// The crew's liters are booked, and all of them are unexplained.
pub spec fn Account.has_settled(
  self,
  was: Account,
  number: Number,
  settlement: Settlement,
) -> Bool {
  is_unexplained = if settlement.liters == 0 {
    @differences == was.differences
  } else {
    @has_new_difference(was, :check(number), settlement.liters, none)
  }

  is_same_except(was.checks, @checks, number - 1)
    and @checks[number - 1] == Check { ..was.checks[number - 1], settlement }
    and @moved == was.moved + settlement.liters
    and is_unexplained
    and @collecting == was.collecting
    and @tickets == was.tickets
    and @delivery == was.delivery
    and @counter == was.counter
    and @last == was.last
}

// **No fuel that the counts show goes unseen.** It's booked or written off, and nothing else is
// written off.
pub spec fn Check.writes_off(self, liters: Liters, counter: Counter) -> Bool {
  if @settlement is some(answer) and @doubt is :could_have_turned | :time_unknown {
    counted = counter.advance(@from.count, @to.count)
    answer.liters + liters == max(counted, answer.liters)
  } else {
    liters == 0
  }
}

pub spec fn Account.can_correct(self, original: Number, change: Change) -> Bool {
  filed = @tickets.get(original - 1) else return false
  had = filed.ticket.load.liters
  filed.corrected_by is none
    and if change.from is some(number) {
      @differences.get(number - 1)?.unexplained is some(spare)
        and if change.liters is some(wanted) { had < wanted <= had + spare } else { spare > 0 }
    } else if change.liters is some(wanted) and wanted != had {
      wanted < had
    } else {
      change.aircraft is some(aircraft) and aircraft != filed.ticket.aircraft
    }
}

// The new ticket refers to the original, takes its place and says what the crew asked.
pub spec fn Account.has_corrected(
  self,
  was: Account,
  change: Change,
  correction: Correction,
) -> Bool {
  (original, by) = (correction.original, correction.by)
  before = was.tickets.get(original - 1)?.ticket else return false
  load = @tickets.last()?.ticket.load else return false
  aircraft = change.aircraft else before.aircraft
  ticket = Ticket { aircraft, issued: by.at, load, run: before.run, correction }

  is_fuel_moved = if change.from is some(number) {
    given = Confirmation { difference: number, liters: load.liters - before.load.liters, by }
    has_confirmed(before.load, load, given)
      and @has_given(was, given, [])
      and (change.liters is not none or @differences[number - 1].unexplained == 0)
  } else if change.liters is some(wanted) and wanted != before.load.liters {
    load.metered == before.load.metered
      and load.confirmations == before.load.confirmations
      and @has_new_difference(was, :taken_off_ticket(original), before.load.liters - wanted, by)
  } else {
    load == before.load and @differences == was.differences
  }

  @tickets.size == was.tickets.size + 1
    and @tickets[was.tickets.size] == Filed { ticket }
    and @tickets[original - 1] == Filed { ticket: before, corrected_by: @tickets.size }
    and is_same_except(was.tickets, @tickets[..was.tickets.size], original - 1)
    and (change.liters is none or change.liters == load.liters)
    and is_fuel_moved
    and (change.from is not none or @collecting == was.collecting)
    and @delivery == was.delivery
    and @has_same_movement(was)
}

// The ticket that this one goes back to, through any corrections.
pub spec fn first_of(filed: [Filed], number: Number) -> Number {
  decreases number

  original = filed.get(number - 1)?.ticket.correction?.original else return number
  if original < number { first_of(filed, original) } else { number }
}

pub spec fn keeps_tickets(was: [Filed], now: [Filed]) -> Bool {
  now.size >= was.size and every at, filed in was { now[at].ticket == filed.ticket }
}

// Later tickets don't change which fuel a ticket is.
pub proof fn first_stays(was: [Filed], now: [Filed], number: Number) {
  require keeps_tickets(was, now), number <= was.size
  claim first_of(now, number) == first_of(was, number)
  decreases number

  if was[number - 1].ticket.correction?.original is some(original) and original < number {
    first_stays(was, now, original)
  }
}

pub spec fn Account.can_close(self) -> Bool { @delivery is none and @is_all_answered() }

pub spec fn Account.is_all_answered(self) -> Bool {
  (every check in @checks { check.settlement is not none }) and every difference in @differences {
    difference.unexplained == 0 or difference.left_by is not none
  }
}

spec fn Account.has_same_movement(self, was: Account) -> Bool {
  @counter == was.counter and @last == was.last and @moved == was.moved and @checks == was.checks
}

spec fn Account.has_same_papers(self, was: Account) -> Bool {
  @tickets == was.tickets and @differences == was.differences and @has_same_movement(was)
}

// Only this difference has changed, and it takes no more stray fuel.
spec fn Account.has_answered(self, was: Account, number: Number) -> Bool {
  is_same_except(was.differences, @differences, number - 1)
    and @collecting == if was.collecting == number - 1 { none } else { was.collecting }
}

// The confirmed liters have left their difference, and it has noted these aircraft.
spec fn Account.has_given(self, was: Account, given: Confirmation, noted: [Aircraft]) -> Bool {
  if not @has_answered(was, given.difference) { return false }
  (before, now) = (was.differences[given.difference - 1], @differences[given.difference - 1])
  now.unexplained == before.unexplained - given.liters
    and now.assigned_to == before.assigned_to + noted
    and now == Difference { ..before, unexplained: now.unexplained, assigned_to: now.assigned_to }
}

spec fn Account.has_new_difference(
  self,
  was: Account,
  source: Source,
  liters: Liters,
  left_by: Signature?,
) -> Bool {
  @differences.last() is some(added)
    and @differences == was.differences + [added]
    and added.source == source
    and added.liters == liters
    and added.unexplained == liters
    and added.assigned_to.is_empty()
    and added.left_by == left_by
}

spec fn is_same_delivery(before: Delivery, now: Delivery) -> Bool {
  now.aircraft == before.aircraft
    and now.started == before.started
    and now.start_count == before.start_count
}

spec fn has_changed_aircraft(before: Delivery?, now: Delivery?) -> Bool {
  before is some(was) and now is some(open) and open.aircraft != was.aircraft
}

spec fn has_metered(before: Load, now: Load, liters: Liters) -> Bool {
  now.liters == before.liters + liters
    and now.metered == before.metered + liters
    and now.confirmations == before.confirmations
}

spec fn has_confirmed(before: Load, now: Load, given: Confirmation) -> Bool {
  now.liters == before.liters + given.liters
    and now.metered == before.metered
    and now.confirmations == before.confirmations + [given]
}

spec fn is_same_except<T: Exact + Equal>(before: [T], now: [T], at: Int) -> Bool {
  0 <= at < before.size
    and now.size == before.size
    and every other, item in before { other == at or now[other] == item }
}
