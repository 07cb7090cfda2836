import ./account { Change }
import ./helpers { new_books, noon, plane, reading }

const ann = Signature { crew: "Ann", at: noon }
const r1 = ReceiptId { number: 1 }

fn ids(text: Str) -> List<TicketId> {
  text.words().map(word => TicketId.read(word) else panic("that's a ticket"))
}

fn draft(tickets: Str) -> Draft {
  Draft { tickets: in_order(ids(tickets)) else panic("each is named once"), density: 0.802 }
}

// N1 has 110 liters on A-T1, and 20 on B-T1.
fn fueled() -> [Account; 2] {
  var accounts = new_books().accounts
  for at, count in [9910, 20] {
    accounts[at].start(plane("N1"), noon)
    accounts[at].record(reading(count), :watched)
    _ = accounts[at].finish(noon)
  }

  accounts
}

test weigh {
  0, 0.802                  => 0
  20, 0.725                 => 15  // 14.5 goes up.
  0.625, 0.7999             => 0   // Rounding to grams first would make this a half.
  2_000_000_000_000, 0.8999 => 1_799_800_000_000
}

test "tickets go A before B, then by number, and each just once" {
  expect in_order(ids("B-T1 A-T10 A-T9")) == ids("A-T9 A-T10 B-T1")
  expect in_order(ids(each("", "A-T1 B-T1 a-t1"))) is none
}

test "a receipt adds up both hoses' tickets" {
  var all = Receipts.new()
  expect all.issue(draft("A-T1 B-T1"), fueled(), ann, 1) == r1
  expect all.issued[0].receipt.total() == 130 and all.issued[0].receipt.kilograms() == 104
}

test "a ticket and all its corrections are the same fuel, and the other hose's isn't" {
  var all = Receipts.new(), accounts = fueled()
  _ = accounts[0].correct(1, Change { liters: 100 }, "x", ann)
  _ = all.issue(draft("A-T2"), accounts, ann, 1)
  _ = accounts[0].correct(2, Change { aircraft: plane("N2") }, "x", ann)
  _ = accounts[0].correct(3, Change { liters: 0 }, "x", ann)
  expect all.issue(draft("A-T4"), accounts, ann, 1) fails Refusal.already_on(_, ReceiptId {
    number: 1,
  })

  expect all.issue(draft("B-T1"), accounts, ann, 1) == ReceiptId { number: 2 }
}

fn in_place_of_r1(tickets: Str) -> Draft {
  Draft { ..draft(tickets), replaces: Replacement { original: r1, reason: "x" } }
}

test "a receipt is replaced once, and the fuel that's left off is free" {
  var all = Receipts.new()
  _ = all.issue(draft("A-T1 B-T1"), fueled(), ann, 1)
  r2 = all.issue(in_place_of_r1("A-T1"), fueled(), ann, 1)
  expect all.issued[0].replaced_by == r2
  expect all.issue(in_place_of_r1("B-T1"), fueled(), ann, 1) fails Refusal.already_replaced(_, _)
  expect all.issue(draft("B-T1"), fueled(), ann, 1) == ReceiptId { number: 3 }
}

test "a replacement can't take another receipt's fuel" {
  var all = Receipts.new()
  for ticket in ["A-T1", "B-T1"] { _ = all.issue(draft(ticket), fueled(), ann, 1) }
  before = all
  expect all.issue(in_place_of_r1("A-T1 B-T1"), fueled(), ann, 1) fails Refusal.already_on(_, _)
  expect all == before
}
