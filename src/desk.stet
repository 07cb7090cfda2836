// What the crew can ask the recorder, and its replies.
import json { Json }
import time
import ./account { Refusal }
import ./books { Books, CannotClose, Order, Outcome }
import ./names { Number, ReceiptId, TicketId }
import ./paperwork { amount }
import ./receipts
import ./status

pub type Query = status | ticket(TicketId) | receipt(ReceiptId) | summary(shift: Number?)

// An order comes with the computer's uptime when the crew gave it.
pub type Request = query(Query) | order(Order, given_at: time.Milliseconds)

// A `notice` is for the crew's eyes, and is no part of a ticket or a summary.
pub type Reply = done(text: Text, notice: Text) | refused(Text)

pub Request is Json
pub Reply is Json

pub fn answer(all: Books, query: Query, notice: Str) -> Reply {
  claim (result is :done(_, _)) == match query {
    :ticket(id) => id.number <= all.account(id.hose).tickets.size
    :receipt(id) => id.number <= all.receipts.issued.size
    :summary(some(number)) => number <= all.closed_shifts.size + 1
    :status | :summary(none) => true
  }

  text = match query {
    :status => status.of_hose(all, :a) + status.of_hose(all, :b) + status.of_receipts(all)
    :ticket(id) => paperwork.ticket(all, id) else return :refused("there's no ticket {id}")
    :receipt(id) => paperwork.receipt(all, id) else return :refused("there's no receipt {id}")
    :summary(some(number)) if number <= all.closed_shifts.size =>
      paperwork.summary(all, all.closed_shifts[number - 1])
    :summary(some(number)) if number > all.closed_shifts.size + 1 =>
      return :refused("there's no shift {number}")
    :summary(_) => paperwork.summary(all, all.current_shift())
  }

  :done(text, notice)
}

// The reply to an order that has been carried out and saved.
pub fn confirm(all: Books, outcome: Outcome, notice: Str) -> Reply {
  claim if all.can_show(outcome) { result is :done(_, _) }

  match outcome {
    :delivery_changed(hose) => :done(status.of_hose(all, hose), notice)
    :difference_changed(id) => :done(status.of_hose(all, id.hose), notice)
    :check_settled(id) => :done(status.of_hose(all, id.hose), notice)
    :receipt_issued(id) => answer(all, :receipt(id), notice)
    :shift_closed(number) => answer(all, :summary(number), notice)
    :ticket_issued(id) => {
      is_unfinished = all.account(id.hose).is_unfinished()
      var reminder: Text = if is_unfinished { status.of_hose(all, id.hose) } else { "" }
      if all.receipts.outdated_by(id, all.accounts) is some(receipt) {
        reminder.add(status.ask_to_replace(receipt))
      }

      answer(all, :ticket(id), reminder + notice)
    }
  }
}

pub fn explain(refusal: Refusal) -> Text {
  match refusal {
    :delivery_is_open => "that hose has a delivery open, so finish it first"
    :no_delivery => "that hose has no delivery open"
    :not_held => "that delivery isn't on hold"
    :same_aircraft => "that delivery is already for that aircraft"
    :has_confirmed_fuel => "that delivery has fuel that was confirmed for its aircraft, "
      + "so finish it and correct its ticket"
    :no_such_difference => "there's no such difference"
    :nothing_to_assign => "that would put no more fuel on the aircraft"
    :more_than_unexplained(left) => "only {amount(left)} of that difference is unexplained"
    :already_assigned =>
      "that aircraft already has its share of that difference; to change it, correct its ticket"
    :already_answered => "that has already been answered"
    :no_such_check => "there's no such counter check"
    :disagrees_with_counter(least, turn) =>
      "the counter allows {amount(least)}, plus {amount(turn)} for each full turn; "
        + "if it was reset or replaced, add --reset"
    :too_many_turns(most) =>
      "the pump had no time for that many turns of the counter, so the most is {amount(most)}"
    :too_much => "that would take the meter's total over a trillion liters"
    :no_such_ticket => "there's no such ticket"
    :already_corrected(number) =>
      "that ticket was corrected by this hose's T{number}, and only the newest can be corrected"
    :nothing_to_correct => "that wouldn't change the ticket"
    :needs_a_difference => "more fuel has to come from a difference, so add --from"
    :needs_a_name => "a name needs a visible letter or digit"
    :needs_liters(left) =>
      "that difference now has {amount(left)}, so add --liters with what went into that aircraft"
    :needs_a_total(left) =>
      "that difference now has {amount(left)}, so add --liters with the ticket's new total"
  }
}

pub fn explain_receipt(refusal: receipts.Refusal) -> Text {
  match refusal {
    :no_such_ticket(id) => "there's no ticket {id}"
    :corrected(id, number) =>
      "{id} no longer counts, since it was corrected by {TicketId { ..id, number }}"
    :different_aircraft(one, other) => "those tickets name different aircraft, {one} and {other}"
    :delivery_is_open(hose) =>
      "that aircraft has a delivery open on hose {hose}, so finish it first"
    :question_is_open(hose) => "hose {hose} has a question unanswered; see `fuelrec status`"
    :already_on(ticket, receipt) => "{ticket}'s fuel is already on {receipt}"
    :no_such_receipt(id) => "there's no receipt {id}"
    :already_replaced(id, later) => "{id} was already replaced by {later}"
  }
}

pub fn explain_close(refusal: CannotClose) -> Text {
  reason = match refusal {
    :unfinished(hose) => "hose {hose} has a delivery or a question open"
    :out_of_date(ids) => ids.map(id => "{id} is out of date, so replace it first").join("; ")
  }

  "{reason}; see `fuelrec status`"
}
