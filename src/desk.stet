// What the crew can ask the recorder, and its replies.
import ./books { Books }
import ./names { Number, TicketId }
import ./paperwork
import ./status

pub type Query = status | ticket(TicketId) | summary(shift: Number?)
pub type Reply = done(Text) | refused(Text)

pub fn answer(all: Books, query: Query) -> Reply {
  match query {
    :status => :done(status.of_hose(all, :a) + status.of_hose(all, :b))
    :ticket(id) => :done(paperwork.ticket(all, id) else return :refused("there's no ticket {id}"))
    :summary(some(number)) if number <= all.closed_shifts.size =>
      :done(paperwork.summary(all, all.closed_shifts[number - 1]))
    :summary(some(number)) if number > all.closed_shifts.size + 1 =>
      :refused("there's no shift {number}")
    :summary(_) => :done(paperwork.summary(all, all.current_shift()))
  }
}
