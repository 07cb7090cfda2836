// All that the recorder knows: both hoses' accounts, and the shifts.
import bytes { Bytes }
import ./account { Account, Assigned, Change, Finding, Reading, Settlement }
import ./liters { Volume }
import ./names { Aircraft, CheckId, DifferenceId, Hose, Number, TicketId, Words }
import ./shifts { HoseShift, Mark, Shift }
import ./tickets { Signature }

pub type Books {
  pub readonly accounts: [Account; 2],
  pub readonly closed_shifts: List<Shift> = [],
  opened: Moment,
  opening: [Mark; 2],
}
  claim @opening[0].totals.in_progress == 0 and @opening[1].totals.in_progress == 0
  claim every at in 0..2 { @opening[at].differences <= @accounts[at].differences.size }

pub Books is Bytes

// What the crew can tell the recorder.
pub type Order =
  | start(hose: Hose, aircraft: Aircraft)
  | resume(hose: Hose)
  | finish(hose: Hose)
  | assign(difference: DifferenceId, aircraft: Aircraft, liters: Volume?, crew: Words)
  | leave(difference: DifferenceId, crew: Words)
  | settle(check: CheckId, liters: Volume, was_reset: Bool, crew: Words)
  | correct(ticket: TicketId, change: Change, reason: Words, crew: Words)
  | close_shift(crew: Words)

pub type Outcome =
  | delivery_changed(Hose)
  | ticket_issued(TicketId)
  | difference_changed(DifferenceId)
  | check_settled(CheckId)
  | shift_closed(Number)

// A shift can't close while this hose has a delivery or a question open.
pub data Unfinished { hose: Hose }

pub fn Books.new(accounts: [Account; 2], now: Moment) -> Books {
  require accounts[0].delivery is none, accounts[1].delivery is none

  Books { accounts, opened: now, opening: [Mark.of(accounts[0]), Mark.of(accounts[1])] }
}

pub fn Books.account(self, hose: Hose) -> read Account { @accounts[Int(hose)] }

pub fn Books.current_shift(self) -> Shift {
  Shift {
    number: @closed_shifts.size + 1,
    opened: @opened,
    closed: none,
    hoses: [HoseShift.since(@opening[0], @accounts[0]), HoseShift.since(@opening[1], @accounts[1])],
  }
}

pub fn Books.record(edit self, hose: Hose, reading: Reading, finding: Finding) {
  @accounts[Int(hose)].record(reading, finding)
}

pub fn Books.carry_out(edit self, order: Order, now: Moment) -> Outcome {
  claim if fails { identical(self, old self) }

  match order {
    :start(hose, aircraft) => {
      @accounts[Int(hose)].start(aircraft, now)
      :delivery_changed(hose)
    }
    :resume(hose) => {
      @accounts[Int(hose)].resume()
      :delivery_changed(hose)
    }
    :finish(hose) => :ticket_issued(TicketId { hose, number: @accounts[Int(hose)].finish(now) })
    :assign(DifferenceId { hose, number }, aircraft, liters, crew) => match @accounts[Int(
      hose
    )].assign(number, aircraft, liters, Signature { crew, at: now }) {
      :to_delivery => :delivery_changed(hose)
      :to_ticket(issued) => :ticket_issued(TicketId { hose, number: issued })
    }
    :leave(id, crew) => {
      @accounts[Int(id.hose)].leave(id.number, Signature { crew, at: now })
      :difference_changed(id)
    }
    :settle(id, liters, was_reset, crew) => {
      settlement = Settlement { liters, was_reset, by: Signature { crew, at: now } }
      _ = @accounts[Int(id.hose)].settle(id.number, settlement)
      :check_settled(id)
    }
    :correct(TicketId { hose, number }, change, reason, crew) => {
      issued = @accounts[Int(hose)].correct(number, change, reason, Signature { crew, at: now })
      :ticket_issued(TicketId { hose, number: issued })
    }
    :close_shift(crew) => :shift_closed(@close_shift(Signature { crew, at: now }))
  }
}

// The next shift opens at the same marks, so no fuel falls between two.
fn Books.close_shift(edit self, by: Signature) -> Number {
  claim if fails { identical(self, old self) }

  // **Ticketed and unexplained liters together equal the meters' movement exactly.**
  claim if succeeds {
    @closed_shifts[..result - 1] == old @closed_shifts and every at in 0..2 {
      part = @closed_shifts[result - 1].hoses[at]
      (was, now) = (part.opening.totals, part.closing.totals)
      part.opening == (old @opening)[at]
        and part.closing == @opening[at]
        and now.moved == @accounts[at].moved
        and (now.ticketed - was.ticketed) + (now.unexplained - was.unexplained)
          == now.moved - was.moved
    }
  }

  if @accounts[0].is_unfinished() { fail Unfinished { hose: :a } }
  if @accounts[1].is_unfinished() { fail Unfinished { hose: :b } }

  shift = Shift { ..@current_shift(), closed: by }
  @opened = by.at
  @opening = [shift.hoses[0].closing, shift.hoses[1].closing]
  @closed_shifts.push(shift)
  @closed_shifts.size
}
