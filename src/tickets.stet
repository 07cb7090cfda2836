// Deliveries, and the tickets that they end in.
import bytes { Bytes }
import ./liters { Liters, Volume }
import ./meter { Count }
import ./names { Aircraft, Number, Words }

pub data Signature { crew: Words, at: Moment }

// The crew's word that some of a difference went into the aircraft.
pub data Confirmation { difference: Number, liters: Liters, by: Signature }

// The fuel that one aircraft is charged for, and the grounds for it.
pub type Load {
  pub readonly liters: Liters = 0,
  pub readonly metered: Liters = 0,  // What the recorder saw go through the hose.
  pub readonly confirmations: List<Confirmation> = [],
  pub readonly taken_off: Liters = 0,  // By corrections.
}
  claim @liters >= 0 and @taken_off >= 0
  // **No aircraft is charged for fuel that the recorder didn't see go into it,** unless the crew
  // has confirmed it.
  claim @liters == @metered + @confirmations.sum(confirmation => confirmation.liters) - @taken_off

pub Load is Bytes

pub fn Load.new() -> Load { Load {} }

pub fn Load.draws_on(self, difference: Number) -> Bool {
  @confirmations.any(confirmation => confirmation.difference == difference)
}

pub fn Load.add_metered(edit self, liters: Volume) {
  @liters += liters
  @metered += liters
}

pub fn Load.add_confirmed(edit self, confirmation: Confirmation) {
  require confirmation.liters > 0

  @liters += confirmation.liters
  @confirmations.push(confirmation)
}

pub fn Load.take_off(edit self, liters: Liters) {
  require 0 < liters <= @liters

  @liters -= liters
  @taken_off += liters
}

pub data Delivery {
  aircraft: Aircraft,
  started: Moment,
  start_count: Count,
  load: Load,
  // The hose may have been moved to another aircraft, so the delivery gets no more fuel until the
  // crew says that it wasn't.
  is_held: Bool = false,
  was_interrupted: Bool = false,
}

// When a delivery ran, and what the counter showed.
pub data Run {
  started: Moment,
  start_count: Count,
  ended: Moment,
  end_count: Count,
  was_interrupted: Bool,
  was_unreadable: Bool = false,  // At the end, so `end_count` is only the last good count.
}

pub data Correction { original: Number, reason: Words, by: Signature }

pub data Ticket {
  aircraft: Aircraft,
  issued: Moment,
  load: Load,
  run: Run? = none,  // None if no delivery was recorded, so that all the fuel is confirmed.
  correction: Correction? = none,
}

pub fn Delivery.ticket(self, end_count: Count, now: Moment, was_unreadable: Bool) -> Ticket {
  run = Run {
    started: @started,
    start_count: @start_count,
    ended: now,
    end_count,
    was_interrupted: @was_interrupted,
    was_unreadable,
  }

  Ticket { aircraft: @aircraft, issued: now, load: @load, run }
}
