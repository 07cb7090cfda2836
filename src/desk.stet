// What the crew can ask the recorder, and its replies.
import json { Json }
import ./books { Books }
import ./names { Number, TicketId }
import ./paperwork
import ./status

pub type Query = status | ticket(TicketId) | summary(shift: Number?)
pub type Request = query(Query)

// A `notice` is for the crew's eyes, and is no part of a ticket or a summary.
pub type Reply = done(text: Text, notice: Text) | refused(Text)

pub Request is Json
pub Reply is Json

pub fn answer(all: Books, query: Query, notice: Str) -> Reply {
  text = match query {
    :status => status.of_hose(all, :a) + status.of_hose(all, :b)
    :ticket(id) => paperwork.ticket(all, id) else return :refused("there's no ticket {id}")
    :summary(some(number)) if number <= all.closed_shifts.size =>
      paperwork.summary(all, all.closed_shifts[number - 1])
    :summary(some(number)) if number > all.closed_shifts.size + 1 =>
      return :refused("there's no shift {number}")
    :summary(_) => paperwork.summary(all, all.current_shift())
  }

  :done(text, notice)
}
