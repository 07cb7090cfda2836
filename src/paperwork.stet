// The text of tickets, receipts and shift summaries.
import time
import unicode
import ./account { Account, Check, Difference }
import ./books { Books }
import ./liters { Liters, figure }
import ./names { CheckId, DifferenceId, Hose, ReceiptId, TicketId }
import ./receipts { Receipt }
import ./shifts { HoseShift, Shift }
import ./tickets { Signature }

// In UTC, as aviation's times are.
pub fn timestamp(at: Moment) -> Text { "{time.date(at)} {time.format(at)[11..19]}Z" }

pub fn amount(liters: Liters) -> Text { "{figure(liters)} L" }

fn mass(issued: Receipt) -> Text { "{issued.kilograms()} kg" }

fn signed(by: Signature) -> Text { "by {by.crew} at {timestamp(by.at)}" }

const warning_row: List<Text> = [
  "Warning",
  "meter unreadable at the end, so the total may be short",
]

// Returns none if there's no such ticket.
pub fn ticket(all: Books, id: TicketId) -> Text? {
  hose = id.hose
  filed = try all.account(hose).tickets.get(id.number - 1)
  issued = filed.ticket
  var rows: List<List<Text>> = [
    ["Aircraft", "{issued.aircraft}"],
    ["Issued", timestamp(issued.issued)],
  ]
  if issued.correction is some(correction) {
    rows.push([
      "Corrects",
      "{TicketId { hose, number: correction.original }}, {signed(correction.by)}",
    ])
    rows.push(["Reason", correction.reason])
  }

  if issued.run is some(run) {
    rows.push(["Started", "{timestamp(run.started)} at count {run.start_count}"])
    rows.push(["Ended", "{timestamp(run.ended)} at count {run.end_count}"])
    if run.was_interrupted {
      rows.push(["Interrupted", "fuel that moved meanwhile is included only if confirmed below"])
    }

    rows.push(["Metered", amount(issued.load.metered)])
  }

  for confirmation in issued.load.confirmations {
    source = DifferenceId { hose, number: confirmation.difference }
    rows.push(["Confirmed", "{amount(confirmation.liters)} of {source}, {signed(confirmation.by)}"])
  }

  if issued.load.taken_off > 0 { rows.push(["Taken off", amount(issued.load.taken_off)]) }
  if issued.run?.was_unreadable == true { rows.push(warning_row) }
  rows.push(["Total", amount(issued.load.liters)])

  var text = "FUEL TICKET {id}\n{unicode.format_table(rows, [])}"
  if filed.corrected_by is some(number) {
    text.add("This ticket no longer counts. It was corrected by {TicketId { hose, number }}.\n")
  }

  text
}

// Returns none if there's no such receipt.
pub fn receipt(all: Books, id: ReceiptId) -> Text? {
  filed = try all.receipts.issued.get(id.number - 1)
  issued = filed.receipt
  var rows: List<List<Text>> = [["Aircraft", "{issued.aircraft}"]]
  if issued.flight is some(flight) { rows.push(["Flight", "{flight}"]) }
  rows.push(["Issued", signed(issued.by)])
  if issued.replaces is some(replacement) {
    rows.push(["Replaces", "{replacement.original}"])
    rows.push(["Reason", replacement.reason])
  }

  for item in issued.items { rows.push(["{item.ticket}", amount(item.liters)]) }
  if issued.items.any(item => item.has_warning) { rows.push(warning_row) }
  rows.push(["Total", amount(issued.total())])
  rows.push(["Density", "{issued.density} kg/L"])
  rows.push(["Mass", mass(issued)])

  var text = "FUEL RECEIPT {id}\n{unicode.format_table(rows, [])}"
  if filed.replaced_by is some(later) {
    text.add("This receipt no longer counts. It was replaced by {later}.\n")
  } else if filed.is_out_of_date(all.accounts) {
    text.add("This receipt is out of date, since a ticket on it was corrected.\n")
  }

  text
}

pub fn summary(all: Books, shift: Shift) -> Text {
  var text = "SHIFT {shift.number} SUMMARY\nOpened {timestamp(shift.opened)}\n"
  text.add(if shift.closed is some(by) { "Closed {signed(by)}\n" } else { "Still open\n" })
  for hose in Hose.all {
    if shift.was_unreadable[Int(hose)] {
      text.add("Hose {hose}'s meter was unreadable at the close, so its figures may be short\n")
    }
  }

  text.add("\n{totals_table(shift)}")

  var ticket_rows = List<List<Text>>(), difference_rows = List<List<Text>>()
  var check_lines = ""
  for hose in Hose.all {
    (part, hose_account) = (shift.hoses[Int(hose)], all.account(hose))
    ticket_rows.append(ticket_list(hose, hose_account, part))
    difference_rows.append(difference_list(hose, part))
    for at in part.opening.checks..part.closing.checks {
      written_off = part.written_off.get(at - part.opening.checks) else 0
      id = CheckId { hose, number: at + 1 }
      check_lines.add(check_line(id, hose_account.checks[at], written_off))
    }
  }

  text
    + section("Tickets", unicode.format_table(ticket_rows, [:left, :left, :right]))
    + section("Receipts", receipt_table(all, shift))
    + section("Unexplained", unicode.format_table(difference_rows, [:left, :right]))
    + section("Counter checks", check_lines)
}

fn section(title: Str, body: Str) -> Text {
  if body.is_empty() { "" } else { "\n{title}\n{body}" }
}

fn totals_table(shift: Shift) -> Text {
  [a, b] = shift.hoses
  var rows: List<List<Text>> = [
    ["", "Hose A", "Hose B", "Total"],
    ["Opening count", "{a.opening.count}", "{b.opening.count}"],
    ["Closing count", "{a.closing.count}", "{b.closing.count}"],
    totals_row("Liters moved", shift, part => part.totals().moved),
    totals_row("Ticketed", shift, part => part.totals().ticketed),
    totals_row("Unexplained", shift, part => part.totals().unexplained),
  ]

  if shift.closed is none {
    rows.push(totals_row("In progress", shift, part => part.totals().in_progress))
  }

  if a.written_off.sum() + b.written_off.sum() > 0 {
    rows.push(totals_row("Written off", shift, part => part.written_off.sum()))
  }

  unicode.format_table(rows, [:left, :right, :right, :right])
}

fn totals_row(label: Str, shift: Shift, field: fn(HoseShift) -> Liters) -> List<Text> {
  (a, b) = (field(shift.hoses[0]), field(shift.hoses[1]))
  [label, figure(a), figure(b), figure(a + b)]
}

// A correction is listed with what it changed, so that the column adds up to the shift's total.
fn ticket_list(hose: Hose, hose_account: Account, part: HoseShift) -> List<List<Text>> {
  var rows = List<List<Text>>()
  for at in part.opening.tickets..part.closing.tickets {
    issued = hose_account.tickets[at].ticket
    var row: List<Text> = ["{TicketId { hose, number: at + 1 }}", "{issued.aircraft}"]
    if issued.correction?.original is some(number) {
      original = hose_account.tickets[number - 1].ticket
      row.push(amount(issued.load.liters - original.load.liters))
      row.push(
        "corrects {TicketId { hose, number }}: {amount(issued.load.liters)} in place of "
          + "{amount(original.load.liters)} for {original.aircraft}"
      )
    } else {
      row.push(amount(issued.load.liters))
    }

    rows.push(row)
  }

  rows
}

fn receipt_table(all: Books, shift: Shift) -> Text {
  var rows = List<List<Text>>()
  for at, filed in all.receipts.issued {
    issued = filed.receipt
    if issued.shift != shift.number { continue }
    id = ReceiptId { number: at + 1 }
    var row: List<Text> = ["{id}", "{issued.aircraft}", amount(issued.total()), mass(issued)]
    if issued.replaces?.original is some(original) { row.push("replaces {original}") }
    rows.push(row)
  }

  unicode.format_table(rows, [:left, :left, :right, :right])
}

fn difference_list(hose: Hose, part: HoseShift) -> List<List<Text>> {
  var rows = List<List<Text>>()
  for at, difference in part.differences {
    if difference.unexplained == 0 { continue }
    id = DifferenceId { hose, number: part.opening.differences + at + 1 }
    answer = if difference.left_by is some(by) { "left by {by.crew}" } else { "not answered" }
    rows.push(["{id}", amount(difference.unexplained), "{origin(hose, difference)}; {answer}"])
  }

  earlier = part.totals().unexplained - part.differences.sum(difference => difference.unexplained)
  if earlier != 0 {
    rows.push(["{hose}", amount(earlier), "from earlier shifts, now on tickets"])
  }

  rows
}

// Says how a difference came about.
pub fn origin(hose: Hose, difference: Difference) -> Text {
  total = amount(difference.liters)
  period = "from {timestamp(difference.from)} to {timestamp(difference.until)}"
  match difference.source {
    :taken_off_ticket(number) => "{total} was taken off {TicketId { hose, number }}"
    :check(number) => "{total} moved {period}, by the crew's answer to {CheckId { hose, number }}"
    :readings if difference.unseen == 0 => "{total} moved {period}, with no delivery running"
    :readings if difference.unseen == difference.liters => "{total} moved {period}, in an outage"
    :readings => "{total} moved {period}, {amount(difference.unseen)} of it in an outage"
  }
}

pub fn check_line(id: CheckId, check: Check, written_off: Liters) -> Text {
  answer = match check.settlement {
    none => "not settled, so its fuel isn't counted yet"
    some(settlement) => {
      basis = if settlement.was_reset { " after a reset" } else { "" }
      "settled as {amount(settlement.liters)}{basis}, {signed(settlement.by)}"
    }
  }

  ending = if written_off > 0 { "; {amount(written_off)} written off" } else { "" }
  "{id}  count {check.from.count} to {check.to.count}: {answer}{ending}\n"
}
