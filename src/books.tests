import ./helpers { new_books, noon, plane, reading }

const first = DifferenceId { hose: :b, number: 1 }

// The liters that moved, were ticketed and were unexplained.
fn Shift.figures(self, hose: Hose) -> Text {
  totals = @hoses[Int(hose)].totals()
  [totals.moved, totals.ticketed, totals.unexplained].map(each => "{each.to_int(:down)}").join(" ")
}

test "the hoses have separate deliveries" {
  var books = new_books()
  _ = books.carry_out(:start(:a, plane("N1")), noon)
  _ = books.carry_out(:start(:b, plane("N1")), noon)
  books.record(:a, reading(100), :watched)
  books.record(:b, reading(40), :missed(1m))
  expect books.carry_out(:finish(:b), noon) == :ticket_issued(TicketId { hose: :b, number: 1 })
  expect books.carry_out(:finish(:a), noon) == :ticket_issued(TicketId { hose: :a, number: 1 })
  expect books.current_shift().figures(:a) == "300 300 0"
  expect books.current_shift().figures(:b) == "40 0 40"
}

test "a shift closes only when each delivery is finished and each question answered" {
  var books = new_books()
  _ = books.carry_out(:start(:a, plane("N1")), noon)
  expect books.carry_out(:close_shift("Ann"), noon) fails CannotClose.unfinished(:a)
  _ = books.carry_out(:finish(:a), noon)

  books.record(:b, reading(40), :doubtful(:time_unknown))
  expect books.carry_out(:close_shift("Ann"), noon) fails CannotClose.unfinished(:b)
  _ = books.carry_out(:settle(CheckId { hose: :b, number: 1 }, 40, false, "Ann"), noon)
  expect books.carry_out(:close_shift("Ann"), noon) fails CannotClose.unfinished(:b)
  _ = books.carry_out(:leave(first, "Ann"), noon)
  expect books.carry_out(:close_shift("Ann"), noon) == :shift_closed(1)
}

test "explaining an earlier shift's fuel counts in this one, and leaves that one alone" {
  var books = new_books()
  books.record(:b, reading(40), :missed(1m))
  _ = books.carry_out(:leave(first, "Ann"), noon)
  _ = books.carry_out(:close_shift("Ann"), noon)
  closed = books.closed_shifts[0]

  _ = books.carry_out(:assign(first, plane("N1"), 30, "Bo"), noon)
  expect books.closed_shifts == [closed] and closed.figures(:b) == "40 0 40"
  expect books.current_shift().figures(:b) == "0 30 -30"
}

test "a closed shift lists its write-offs, unless its release had none" {
  var books = new_books()
  books.record(:b, reading(40), :doubtful(:time_unknown))
  _ = books.carry_out(:settle(CheckId { hose: :b, number: 1 }, 0, true, "Ann"), noon)

  var replayed = copy books
  _ = books.carry_out(:close_shift("Ann"), noon)
  _ = replayed.carry_out(:close_shift("Ann"), noon, release: :before_write_offs)
  expect books.closed_shifts[0].hoses[1].written_off == [40]
  expect replayed.closed_shifts[0].hoses[1].written_off.is_empty()
}
