// A receipt gives one figure for the tickets of a whole fueling. It moves no fuel. This uses no
// ports, and a refused call changes nothing.
import bytes { Bytes }
import ./account { Account }
import ./liters { Liters }
import ./names { Aircraft, Flight, Hose, Number, ReceiptId, TicketId, Words }
import ./tickets { Signature }

part receipt_rules

// In kilograms per liter.
pub type Density = Decimal(4) where 0.6 <= it <= 0.9

// Hose A's come before B's, and then they go by number, so none is there twice.
pub type TicketIds = List<TicketId>
  where it.size > 0 and every at in 1..it.size { rank(it[at - 1]) < rank(it[at]) }

fn rank(id: TicketId) -> (Int, Int) { (Int(id.hose), id.number) }

// Returns none if there's no ticket, or one is named twice.
pub fn in_order(ids: [TicketId]) -> TicketIds? { TicketIds.of(ids.sorted_by(rank)) }

pub data Replacement { original: ReceiptId, reason: Words }

// What the crew asks for.
pub data Draft {
  tickets: TicketIds,
  density: Density,
  flight: Flight? = none,
  replaces: Replacement? = none,
}

// One ticket on a receipt.
pub data Item {
  ticket: TicketId,
  fuel: TicketId,  // The first ticket for that fuel, before any corrections.
  liters: Liters,
  has_warning: Bool,
}

pub data Receipt {
  aircraft: Aircraft,
  flight: Flight?,
  by: Signature,
  shift: Number,
  replaces: Replacement?,
  items: List<Item>,
  density: Density,
}

pub fn Receipt.total(self) -> Liters { @items.sum(item => item.liters) }

pub fn Receipt.kilograms(self) -> Int {
  // It's the nearest kilogram to the exact product, which has seven places, and halves go up.
  claim if @total() >= 0 {
    -5_000_000 < result * 10_000_000 - @total().units * @density.units <= 5_000_000
  }

  weigh(@total(), @density)
}

fn weigh(liters: Liters, density: Density) -> Int {
  rounded = liters.mul_to_places(density, 0, :half_up) else panic("a liter is under a kilogram")
  rounded.to_int(:down)
}

// A receipt counts until a later one replaces it.
pub data Filed { receipt: Receipt, replaced_by: ReceiptId? = none }

pub type Receipts { pub readonly issued: List<Filed> = [] }
  // **A receipt is never changed or erased,** and one that's been replaced never counts again.
  claim every method { @keeps(old self) }

  // It only stops counting for a later one that names it.
  claim every at, filed in @issued {
    if filed.replaced_by?.number is some(later) {
      at < later - 1 < @issued.size
        and @issued[later - 1].receipt.replaces?.original.number == at + 1
    }
  }

pub Receipts is Bytes

pub type Refusal =
  | no_such_ticket(TicketId)
  | corrected(TicketId, by: Number)
  | different_aircraft(Aircraft, Aircraft)
  | delivery_is_open(Hose)
  | question_is_open(Hose)
  | already_on(TicketId, ReceiptId)
  | no_such_receipt(ReceiptId)
  | already_replaced(ReceiptId, by: ReceiptId)

pub fn Receipts.new() -> Receipts { Receipts {} }

pub fn Receipts.issue(
  edit self,
  draft: Draft,
  accounts: [Account; 2],
  by: Signature,
  shift: Number,
) -> ReceiptId {
  claim succeeds == (old self).can_issue(draft, accounts)
  claim if fails { identical(self, old self) }
  claim if succeeds {
    @has_issued(old self, draft, accounts, by, shift) and result.number == @issued.size
  }

  claim if (old self).have_no_fuel_twice() { @have_no_fuel_twice() }
  claim if (old self).agree_with(accounts) { @agree_with(accounts) }

  aircraft = look_up(accounts, draft.tickets[0]).ticket.aircraft
  items = draft.tickets.map(id => Item.of(accounts, id, aircraft))

  // The aircraft may have more fuel than its tickets show yet.
  for hose in Hose.all {
    if accounts[Int(hose)].delivery?.aircraft == aircraft { fail Refusal.delivery_is_open(hose) }
    if accounts[Int(hose)].has_question() { fail Refusal.question_is_open(hose) }
  }

  Draft { density, flight, replaces, .. } = draft
  @check_free(items, replaces?.original)

  id = ReceiptId { number: @issued.size + 1 }
  if replaces?.original is some(original) {
    edit filed = @issued.get(original.number - 1) else fail Refusal.no_such_receipt(original)
    if filed.replaced_by is some(later) { fail Refusal.already_replaced(original, later) }
    filed.replaced_by = id
  }

  @issued.push(Filed { receipt: Receipt { aircraft, flight, by, shift, replaces, items, density } })
  id
}

fn look_up(accounts: [Account; 2], id: TicketId) -> read account.Filed {
  accounts[Int(id.hose)].tickets.get(id.number - 1) else fail Refusal.no_such_ticket(id)
}

fn first_ticket(accounts: [Account; 2], id: TicketId) -> TicketId {
  TicketId { ..id, number: accounts[Int(id.hose)].first_ticket(id.number) }
}

fn Item.of(accounts: [Account; 2], id: TicketId, aircraft: Aircraft) -> Item {
  claim succeeds == counts_for(accounts, id, aircraft)
  claim if succeeds {
    result.ticket == id and result.agrees_with(accounts, aircraft)
  }

  filed = look_up(accounts, id)
  if filed.corrected_by is some(later) { fail Refusal.corrected(id, later) }
  if filed.ticket.aircraft != aircraft {
    fail Refusal.different_aircraft(aircraft, filed.ticket.aircraft)
  }

  Item {
    ticket: id,
    fuel: first_ticket(accounts, id),
    liters: filed.ticket.load.liters,
    has_warning: filed.ticket.run?.was_unreadable == true,
  }
}

// Fails if any of this fuel is on a receipt that counts, other than the one being replaced.
fn Receipts.check_free(self, items: [Item], replaced: ReceiptId?) {
  claim succeeds == every item in items { @is_free(item.fuel, replaced) }

  wanted = Map.of(items, item => (item.fuel, item.ticket))
  for at, filed in @issued {
    id = ReceiptId { number: at + 1 }
    if filed.replaced_by is not none or replaced == id { continue }
    for item in filed.receipt.items {
      if wanted.get(item.fuel) is some(ticket) { fail Refusal.already_on(ticket, id) }
    }
  }
}

// Whether it counts, and one of its tickets no longer does.
pub fn Filed.is_out_of_date(self, accounts: [Account; 2]) -> Bool {
  @replaced_by is none and @receipt.items.any(item => {
    accounts[Int(item.ticket.hose)].tickets.get(item.ticket.number - 1)?.corrected_by is not none
  })
}

pub fn Receipts.out_of_date(self, accounts: [Account; 2]) -> List<ReceiptId> {
  claim result.is_empty() == @are_up_to_date(accounts)

  var ids = List<ReceiptId>()
  for at, filed in @issued {
    if filed.is_out_of_date(accounts) { ids.push(ReceiptId { number: at + 1 }) }
  }

  ids
}

// The receipt that a new ticket leaves out of date, by correcting fuel that's on it.
pub fn Receipts.outdated_by(self, id: TicketId, accounts: [Account; 2]) -> ReceiptId? {
  fuel = first_ticket(accounts, id)
  if fuel == id { return none }

  at = try @issued.find_where(filed => {
    filed.replaced_by is none and filed.receipt.items.any(item => item.fuel == fuel)
  })

  ReceiptId { number: at + 1 }
}
