// All that the recorder knows: both hoses' accounts, the receipts and the shifts.
import bytes { Bytes }
import ./account { Account, Assigned, Change, Finding, Reading, Refusal, Settlement }
import ./liters { Volume }
import ./meter { Flow }
import ./names {
  Aircraft, CheckId, DifferenceId, Hose, Number, ReceiptId, TicketId, Words, shows_someone,
}
import ./receipts { Draft, Receipts }
import ./shifts { HoseShift, Mark, Release, Shift }
import ./tickets { Correction, Signature }

pub type Books {
  pub readonly accounts: [Account; 2],
  pub readonly receipts: Receipts = Receipts.new(),
  pub readonly closed_shifts: List<Shift> = [],
  pub readonly orders_done: Int = 0,  // Shows whether a journal has lost any.
  opened: Moment,
  opening: [Mark; 2],
}
  claim every method except [carry_out] { @orders_done == old @orders_done }
  claim @opening[0].totals.in_progress == 0 and @opening[1].totals.in_progress == 0
  claim every at in 0..2 { @opening[at].differences <= @accounts[at].differences.size }

  // **A closed shift never changes.**
  claim every method {
    @closed_shifts.size >= old @closed_shifts.size
      and @closed_shifts[..old @closed_shifts.size] == old @closed_shifts
  }

  // **A ticket is never changed or erased,** even by putting another account in its hose's place.
  claim every method {
    every hose in 0..2 {
      (was, now) = ((old @accounts)[hose].tickets, @accounts[hose].tickets)
      now.size >= was.size and every at, filed in was { now[at].ticket == filed.ticket }
    }
  }

  // Nor is a receipt.
  claim every method { @receipts.keeps(old @receipts) }

  // New books have this, and each change keeps it. As a claim about every value, it would compare
  // each pair of receipts whenever a snapshot is loaded.
  claim every method {
    if (old self).has_sound_receipts() { @has_sound_receipts() }
  }

pub Books is Bytes

// What the crew can tell the recorder.
pub type Order =
  | start(hose: Hose, aircraft: Aircraft)
  | rename(hose: Hose, aircraft: Aircraft)
  | resume(hose: Hose)
  | finish(hose: Hose)
  | assign(difference: DifferenceId, aircraft: Aircraft, liters: Volume?, crew: Words)
  | leave(difference: DifferenceId, crew: Words)
  | settle(check: CheckId, liters: Volume, was_reset: Bool, crew: Words)
  | correct(ticket: TicketId, change: Change, reason: Words, crew: Words)
  | receipt(draft: Draft, crew: Words)
  | close_shift(crew: Words)

fn Order.signer(self) -> Str? {
  match self {
    :assign(_, _, _, crew) | :leave(_, crew) | :settle(_, _, _, crew) => crew
    :correct(_, _, _, crew) | :receipt(_, crew) | :close_shift(crew) => crew
    :start(_, _) | :rename(_, _) | :resume(_) | :finish(_) => none
  }
}

pub type Outcome =
  | delivery_changed(Hose)
  | ticket_issued(TicketId)
  | difference_changed(DifferenceId)
  | check_settled(CheckId)
  | receipt_issued(ReceiptId)
  | shift_closed(Number)

pub type CannotClose =
  | unfinished(Hose)  // It has a delivery or a question open.
  | out_of_date(List<ReceiptId>)

spec fn Books.has_sound_receipts(self) -> Bool {
  @receipts.have_no_fuel_twice() and @receipts.agree_with(@accounts)
}

pub fn Books.new(accounts: [Account; 2], now: Moment) -> Books {
  require accounts[0].delivery is none, accounts[1].delivery is none
  claim result.accounts == accounts and result.closed_shifts.is_empty()
  claim result.has_sound_receipts()
  claim every at in 0..2 { result.opening[at].is_of(accounts[at]) }

  Books { accounts, opened: now, opening: [Mark.of(accounts[0]), Mark.of(accounts[1])] }
}

pub fn Books.account(self, hose: Hose) -> read Account { @accounts[Int(hose)] }

pub fn Books.current_shift(self, release: Release = :current) -> Shift {
  claim every at in 0..2 {
    result.hoses[at].opening == @opening[at] and result.hoses[at].closing.is_of(@accounts[at])
  }

  claim if release is :current {
    every at in 0..2 { result.hoses[at].lists_write_offs(@accounts[at]) }
  }

  Shift {
    number: @closed_shifts.size + 1,
    opened: @opened,
    closed: none,
    hoses: [
      HoseShift.since(@opening[0], @accounts[0], release),
      HoseShift.since(@opening[1], @accounts[1], release),
    ],
  }
}

pub spec fn Books.has_recorded(
  self,
  was: Books,
  hose: Hose,
  reading: Reading,
  finding: Finding,
) -> Bool {
  @account(hose).has_recorded(was.account(hose), reading, finding) and @has_changed_only(was, hose)
}

pub fn Books.record(edit self, hose: Hose, reading: Reading, finding: Finding) {
  claim @has_recorded(old self, hose, reading, finding)

  @accounts[Int(hose)].record(reading, finding)
}

// The other hose, the receipts and the shifts are as they were.
spec fn Books.has_changed_only(self, was: Books, hose: Hose) -> Bool {
  other = if hose is :a { 1 } else { 0 }
  @accounts[other] == was.accounts[other] and @receipts == was.receipts and @has_same_shifts(was)
}

spec fn Books.has_same_shifts(self, was: Books) -> Bool {
  @closed_shifts == was.closed_shifts and @opened == was.opened and @opening == was.opening
}

spec fn Order.named_hose(self) -> Hose? {
  match self {
    :start(hose, _) | :rename(hose, _) | :resume(hose) | :finish(hose) => hose
    :assign(id, _, _, _) | :leave(id, _) => id.hose
    :settle(id, _, _, _) => id.hose
    :correct(id, _, _, _) => id.hose
    :receipt(_, _) | :close_shift(_) => none
  }
}

// What every order has to meet, and all that a replay goes by. Journals keep old orders, so
// whatever this has allowed, it has to go on allowing.
pub spec fn Books.allows_in_replay(self, order: Order) -> Bool {
  match order {
    :start(hose, _) => @account(hose).delivery is none
    :rename(hose, aircraft) => @account(hose).can_rename(aircraft)
    :resume(hose) => @account(hose).delivery?.is_held == true
    :finish(hose) => @account(hose).delivery is not none
    :assign(id, aircraft, liters, _) => @account(id.hose).can_assign(id.number, aircraft, liters)
    :leave(id, _) => @account(id.hose).can_leave(id.number)
    :settle(id, liters, was_reset, _) => @account(id.hose).can_settle(id.number, liters, was_reset)
    :correct(id, change, _, _) => @account(id.hose).can_correct(id.number, change)
    :receipt(draft, _) => @receipts.can_issue(draft, @accounts)
    :close_shift(_) =>
      @accounts[0].can_close() and @accounts[1].can_close() and @receipts.are_up_to_date(@accounts)
  }
}

pub spec fn Books.allows_as_new(self, order: Order, max_flows: [Flow; 2]) -> Bool {
  @allows_in_replay(order) and @meets_new_order_rules(order, max_flows)
}

// The stricter rules, which an order in an earlier release's journal may break.
spec fn Books.meets_new_order_rules(self, order: Order, max_flows: [Flow; 2]) -> Bool {
  if order.signer() is some(crew) and not shows_someone(crew) { return false }
  match order {
    :assign(id, aircraft, none, _) => @account(id.hose).delivery?.aircraft == aircraft
    :correct(_, change, _, _) => change.from is none or change.liters is not none
    :settle(id, liters, false, _) =>
      @account(id.hose).is_within_turn_limit(id.number, liters, max_flows[Int(id.hose)])
    else => true
  }
}

// Refuses a new order that only an earlier release would have taken.
pub fn Books.enforce_new_order_rules(self, order: Order, max_flows: [Flow; 2]) {
  claim succeeds == @meets_new_order_rules(order, max_flows)

  if order.signer() is some(crew) and not shows_someone(crew) { fail Refusal.needs_a_name }

  match order {
    // A difference can grow after the crew has looked at it, so they have to give the liters.
    :assign(id, aircraft, none, _) if @account(id.hose).delivery?.aircraft != aircraft =>
      fail Refusal.needs_liters(@account(id.hose).unexplained_in(id.number))
    :correct(id, Change { from: some(number), liters: none, .. }, _, _) =>
      fail Refusal.needs_a_total(@account(id.hose).unexplained_in(number))
    :settle(id, liters, false, _) =>
      @account(id.hose).enforce_turn_limit(id.number, liters, max_flows[Int(id.hose)])
    else => {}
  }
}

// Whether an order takes the account of the hose that it names from `was` to `now`.
spec fn Order.leads_to(
  self,
  was: Account,
  now: Account,
  at: Moment,
  is_unreadable: [Bool; 2],
) -> Bool {
  match self {
    :start(_, aircraft) => now.has_started(was, aircraft, at)
    :rename(_, aircraft) => now.has_renamed(was, aircraft)
    :resume(_) => now.has_resumed(was)
    :finish(hose) => now.has_finished(was, at, is_unreadable[Int(hose)])
    :assign(id, aircraft, liters, crew) =>
      now.has_assigned(was, id.number, aircraft, liters, Signature { crew, at })
    :leave(id, crew) => now.has_left(was, id.number, Signature { crew, at })
    :settle(id, liters, was_reset, crew) =>
      now.has_settled(was, id.number, Settlement { liters, was_reset, by: Signature { crew, at } })
    :correct(id, change, reason, crew) => {
      correction = Correction { original: id.number, reason, by: Signature { crew, at } }
      now.has_corrected(was, change, correction)
    }
    :receipt(_, _) | :close_shift(_) => false
  }
}

// The hose that the crew named gets just what they asked for.
pub spec fn Books.has_carried_out(
  self,
  was: Books,
  order: Order,
  at: Moment,
  is_unreadable: [Bool; 2],
  release: Release,
) -> Bool {
  if order.named_hose() is some(hose) {
    order.leads_to(was.account(hose), @account(hose), at, is_unreadable)
      and @has_changed_only(was, hose)
  } else if order is :receipt(draft, crew) {
    shift = was.closed_shifts.size + 1
    @receipts.has_issued(was.receipts, draft, was.accounts, Signature { crew, at }, shift)
      and @accounts == was.accounts
      and @has_same_shifts(was)
  } else {
    order is :close_shift(crew) and @has_closed(was, Signature { crew, at }, is_unreadable, release)
  }
}

// **Unless it joins an open delivery, fuel leaves a difference only in an amount that the crew
// gave.**
pub spec fn Books.took_only_known_liters(self, was: Books, order: Order) -> Bool {
  every hose in 0..2 {
    (before, now) = (was.accounts[hose], @accounts[hose])
    joined = (now.delivery?.load.liters else 0) - (before.delivery?.load.liters else 0)
    every at, difference in before.differences {
      taken = difference.unexplained - now.differences[at].unexplained
      taken == 0 or taken == joined or match order {
        :assign(_, _, some(liters), _) => taken == liters
        :correct(id, Change { liters: some(total), .. }, _, _) =>
          taken == total - before.tickets[id.number - 1].ticket.load.liters
        else => false
      }
    }
  }
}

pub spec fn Books.has_same_readings(self, was: Books) -> Bool {
  every at in 0..2 {
    @accounts[at].counter == was.accounts[at].counter
      and @accounts[at].last == was.accounts[at].last
  }
}

// Whether the books have the ticket, the receipt or the summary that the outcome names.
pub spec fn Books.can_show(self, outcome: Outcome) -> Bool {
  match outcome {
    :ticket_issued(id) => id.number <= @account(id.hose).tickets.size
    :receipt_issued(id) => id.number <= @receipts.issued.size
    :shift_closed(number) => number <= @closed_shifts.size
    :delivery_changed(_) | :difference_changed(_) | :check_settled(_) => true
  }
}

// `is_unreadable` is for each hose's meter, just before the order.
pub fn Books.carry_out(
  edit self,
  order: Order,
  now: Moment,
  is_unreadable: [Bool; 2] = [false, false],
  release: Release = :current,
) -> Outcome {
  claim succeeds == (old self).allows_in_replay(order)
  claim if fails {
    identical(self, old self)
  } else {
    @has_carried_out(old self, order, now, is_unreadable, release)
  }

  claim if succeeds { @orders_done == old @orders_done + 1 }
  claim @has_same_readings(old self)

  // The crew is shown any ticket, receipt or summary that the order made.
  claim if succeeds { @can_show(result) }
  claim if succeeds and order.named_hose() is some(hose) {
    (had, has) = ((old self).account(hose).tickets.size, @account(hose).tickets.size)
    if result is :ticket_issued(id) {
      id.hose == hose and id.number == has and has > had
    } else {
      has == had
    }
  }

  claim if succeeds and order is :receipt(_, _) {
    result is :receipt_issued(id) and id.number == @receipts.issued.size
  }

  claim if succeeds and order is :close_shift(_) {
    result is :shift_closed(number) and number == @closed_shifts.size
  }

  outcome: Outcome = match order {
    :start(hose, aircraft) => {
      @accounts[Int(hose)].start(aircraft, now)
      :delivery_changed(hose)
    }
    :rename(hose, aircraft) => {
      @accounts[Int(hose)].rename(aircraft)
      :delivery_changed(hose)
    }
    :resume(hose) => {
      @accounts[Int(hose)].resume()
      :delivery_changed(hose)
    }
    :finish(hose) => {
      issued = @accounts[Int(hose)].finish(now, is_unreadable[Int(hose)])
      :ticket_issued(TicketId { hose, number: issued })
    }
    :assign(DifferenceId { hose, number }, aircraft, liters, crew) => match @accounts[Int(
      hose
    )].assign(number, aircraft, liters, Signature { crew, at: now }) {
      :to_delivery => :delivery_changed(hose)
      :to_ticket(issued) => :ticket_issued(TicketId { hose, number: issued })
    }
    :leave(id, crew) => {
      @accounts[Int(id.hose)].leave(id.number, Signature { crew, at: now })
      :difference_changed(id)
    }
    :settle(id, liters, was_reset, crew) => {
      settlement = Settlement { liters, was_reset, by: Signature { crew, at: now } }
      @accounts[Int(id.hose)].settle(id.number, settlement)
      :check_settled(id)
    }
    :correct(TicketId { hose, number }, change, reason, crew) => {
      issued = @accounts[Int(hose)].correct(number, change, reason, Signature { crew, at: now })
      :ticket_issued(TicketId { hose, number: issued })
    }
    :receipt(draft, crew) => {
      by = Signature { crew, at: now }
      :receipt_issued(@receipts.issue(draft, @accounts, by, @closed_shifts.size + 1))
    }
    :close_shift(crew) =>
      :shift_closed(@close_shift(Signature { crew, at: now }, is_unreadable, release))
  }

  proof receipts.agreement_lasts(@receipts, old @accounts, @accounts)
  @orders_done += 1
  outcome
}

// The next shift opens at the same marks, so no fuel falls between two.
spec fn Books.has_closed(
  self,
  was: Books,
  by: Signature,
  is_unreadable: [Bool; 2],
  release: Release,
) -> Bool {
  shift = @closed_shifts.last() else return false
  @closed_shifts == was.closed_shifts + [shift]
    and @accounts == was.accounts
    and @receipts == was.receipts
    and shift.number == @closed_shifts.size
    and shift.opened == was.opened
    and shift.closed == by
    and shift.was_unreadable == is_unreadable
    and @opened == by.at
    and every at, part in shift.hoses {
      part.opening == was.opening[at]
        and part.closing == @opening[at]
        and part.closing.is_of(@accounts[at])
        and part.differences == @accounts[at].differences[part.opening.differences..]
        and if release is :current {
          part.lists_write_offs(@accounts[at])
        } else {
          part.written_off.is_empty()
        }
    }
}

fn Books.close_shift(
  edit self,
  by: Signature,
  is_unreadable: [Bool; 2],
  release: Release,
) -> Number {
  claim if fails { identical(self, old self) }
  claim if succeeds {
    @has_closed(old self, by, is_unreadable, release) and result == @closed_shifts.size
  }

  claim if succeeds { @receipts.are_up_to_date(@accounts) }

  // **Ticketed and unexplained liters together equal the meters' movement exactly.**
  claim if succeeds {
    every part in @closed_shifts[result - 1].hoses {
      (was, now) = (part.opening.totals, part.closing.totals)
      (now.ticketed - was.ticketed) + (now.unexplained - was.unexplained) == now.moved - was.moved
    }
  }

  out_of_date = @receipts.out_of_date(@accounts)
  if not out_of_date.is_empty() { fail CannotClose.out_of_date(out_of_date) }
  if @accounts[0].is_unfinished() { fail CannotClose.unfinished(:a) }
  if @accounts[1].is_unfinished() { fail CannotClose.unfinished(:b) }

  shift = Shift { ..@current_shift(release), closed: by, was_unreadable: is_unreadable }
  @opened = by.at
  @opening = [shift.hoses[0].closing, shift.hoses[1].closing]
  @closed_shifts.push(shift)
  @closed_shifts.size
}
