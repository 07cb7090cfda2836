import ./account { Change }
import ./helpers { new_books, noon, plane, reading }
import ./receipts { Draft, Replacement }

const a_t1 = TicketId { hose: :a, number: 1 }
const a_d1 = DifferenceId { hose: :a, number: 1 }

// N1 got 100 liters before an outage, and the crew confirmed 250 of the 300 that moved in it.
fn after_an_outage() -> Books {
  var all = new_books()
  _ = all.carry_out(:start(:a, plane("N1")), noon)
  all.record(:a, reading(9900), :watched)
  all.record(:a, reading(200), :missed(1m))
  _ = all.carry_out(:assign(a_d1, plane("N1"), 250, "Ann"), noon + 2m)
  _ = all.carry_out(:finish(:a), noon + 3m)
  all
}

test "a ticket shows what was metered and who confirmed the rest" {
  expect ticket(after_an_outage(), a_t1) == """
    FUEL TICKET A-T1
    Aircraft     N1
    Issued       1970-01-01 12:03:00Z
    Started      1970-01-01 12:00:00Z at count 9800
    Ended        1970-01-01 12:03:00Z at count 200
    Interrupted  fuel that moved meanwhile is included only if confirmed below
    Metered      100.0 L
    Confirmed    250.0 L of A-D1, by Ann at 1970-01-01 12:02:00Z
    Total        350.0 L

    """
  expect ticket(after_an_outage(), TicketId { hose: :b, number: 1 }) is none
}

test "a correction and its original name each other" {
  var all = after_an_outage()
  before = ticket(all, a_t1) else ""
  _ = all.carry_out(:correct(a_t1, Change { liters: 345.5 }, "sample", "Bo"), noon + 9m)
  expect ticket(all, a_t1) == before + "This ticket no longer counts. It was corrected by A-T2.\n"

  corrected = ticket(all, TicketId { hose: :a, number: 2 }) else ""
  expect corrected.contains(
    "Corrects     A-T1, by Bo at 1970-01-01 12:09:00Z\nReason       sample\n"
  )
  expect corrected.ends_with("Taken off    4.5 L\nTotal        345.5 L\n")
}

test "an open shift's summary shows what's in progress and what's not counted yet" {
  var all = after_an_outage()
  _ = all.carry_out(:start(:b, plane("N2")), noon)
  all.record(:b, reading(20), :watched)
  all.record(:b, reading(0), :doubtful(:too_fast))
  expect summary(all, all.current_shift()) == """
    SHIFT 1 SUMMARY
    Opened 1970-01-01 12:00:00Z
    Still open

                   Hose A  Hose B  Total
    Opening count    9800       0
    Closing count     200       0
    Liters moved    400.0    20.0  420.0
    Ticketed        350.0     0.0  350.0
    Unexplained      50.0     0.0   50.0
    In progress       0.0    20.0   20.0

    Tickets
    A-T1  N1  350.0 L

    Unexplained
    A-D1  50.0 L  300.0 L moved from 1970-01-01 12:00:00Z to 1970-01-01 12:00:00Z, in an outage; not answered

    Counter checks
    B-C1  count 20 to 0: not settled, so its fuel isn't counted yet

    """
}

test "a late correction is in the shift that made it" {
  var all = after_an_outage()
  _ = all.carry_out(:leave(a_d1, "Ann"), noon)
  _ = all.carry_out(:close_shift("Ann"), noon + 1h)
  first = summary(all, all.closed_shifts[0])

  _ = all.carry_out(:correct(a_t1, Change { from: 1 }, "gauge", "Bo"), noon + 2h)
  _ = all.carry_out(:close_shift("Bo"), noon + 3h)
  expect summary(all, all.closed_shifts[0]) == first
  expect summary(all, all.closed_shifts[1]) == """
    SHIFT 2 SUMMARY
    Opened 1970-01-01 13:00:00Z
    Closed by Bo at 1970-01-01 15:00:00Z

                   Hose A  Hose B  Total
    Opening count     200       0
    Closing count     200       0
    Liters moved      0.0     0.0    0.0
    Ticketed         50.0     0.0   50.0
    Unexplained     -50.0     0.0  -50.0

    Tickets
    A-T2  N1  50.0 L  corrects A-T1: 400.0 L in place of 350.0 L for N1

    Unexplained
    A  -50.0 L  from earlier shifts, now on tickets

    """
}

test "a summary lists its shift's receipts after its tickets, with the amounts aligned right" {
  var all = after_an_outage()
  _ = all.carry_out(:assign(a_d1, plane("D-AIXA"), 7.5, "Ann"), noon)
  _ = all.carry_out(:leave(a_d1, "Ann"), noon)
  _ = all.carry_out(:receipt(Draft { tickets: [a_t1], density: 0.8 }, "Ann"), noon)
  a_t2 = TicketId { hose: :a, number: 2 }
  replaces = Replacement { original: ReceiptId { number: 1 }, reason: "x" }
  _ = all.carry_out(:receipt(Draft { tickets: [a_t2], density: 0.8, replaces }, "Ann"), noon)
  expect summary(all, all.current_shift()).contains("""
    A-T2  D-AIXA    7.5 L

    Receipts
    R1  N1      350.0 L  280 kg
    R2  D-AIXA    7.5 L    6 kg  replaces R1

    Unexplained
    """)

  _ = all.carry_out(:close_shift("Ann"), noon)
  expect not summary(all, all.current_shift()).contains("Receipts")
}
