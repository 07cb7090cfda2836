// When a receipt is accepted, and what it then says. These are only for proofs.
part of receipts

pub spec fn Receipts.can_issue(self, draft: Draft, accounts: [Account; 2]) -> Bool {
  aircraft = on_file(accounts, draft.tickets[0])?.ticket.aircraft else return false
  is_settled = every hose in 0..2 {
    accounts[hose].delivery?.aircraft != aircraft and accounts[hose].is_all_answered()
  }

  are_current = every id in draft.tickets {
    on_file(accounts, id) is some(filed)
      and filed.corrected_by is none
      and filed.ticket.aircraft == aircraft
  }

  are_free = every at, filed in @issued {
    filed.replaced_by is not none
      or draft.replaces?.original.number == at + 1
      or every id in draft.tickets { not filed.receipt.has_fuel(fuel_of(accounts, id)) }
  }

  can_replace = match draft.replaces?.original {
    some(id) => @issued.get(id.number - 1) is some(filed) and filed.replaced_by is none
    none => true
  }

  is_settled and are_current and are_free and can_replace
}

// **Every receipt that counts lists only tickets that count.**
pub spec fn Receipts.are_up_to_date(self, accounts: [Account; 2]) -> Bool {
  every filed in @issued {
    filed.replaced_by is not none
      or every item in filed.receipt.items { on_file(accounts, item.ticket)?.corrected_by is none }
  }
}

spec fn on_file(accounts: [Account; 2], id: TicketId) -> account.Filed? {
  accounts[Int(id.hose)].tickets.get(id.number - 1)
}

spec fn fuel_of(accounts: [Account; 2], id: TicketId) -> TicketId {
  TicketId { ..id, number: account.first_of(accounts[Int(id.hose)].tickets, id.number) }
}

spec fn Receipt.has_fuel(self, fuel: TicketId) -> Bool {
  any item in @items { item.fuel == fuel }
}
