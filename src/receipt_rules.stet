// When a receipt is accepted, and what it then says. These are only for proofs.
part of receipts

pub spec fn Receipts.can_issue(self, draft: Draft, accounts: [Account; 2]) -> Bool {
  aircraft = on_file(accounts, draft.tickets[0])?.ticket.aircraft else return false
  is_settled = every hose in 0..2 {
    accounts[hose].delivery?.aircraft != aircraft and accounts[hose].is_all_answered()
  }

  are_current = every id in draft.tickets { counts_for(accounts, id, aircraft) }
  are_free = every id in draft.tickets { @is_free(fuel_of(accounts, id), draft.replaces?.original) }
  can_replace = match draft.replaces?.original {
    some(id) => @issued.get(id.number - 1) is some(filed) and filed.replaced_by is none
    none => true
  }

  is_settled and are_current and are_free and can_replace
}

spec fn counts_for(accounts: [Account; 2], id: TicketId, aircraft: Aircraft) -> Bool {
  on_file(accounts, id) is some(filed)
    and filed.corrected_by is none
    and filed.ticket.aircraft == aircraft
}

spec fn Receipts.is_free(self, fuel: TicketId, replaced: ReceiptId?) -> Bool {
  every at, filed in @issued {
    filed.replaced_by is not none or replaced?.number == at + 1 or not filed.receipt.has_fuel(fuel)
  }
}

// The new receipt says just what the crew asked, and no other changes but the one that it replaces.
pub spec fn Receipts.has_issued(
  self,
  was: Receipts,
  draft: Draft,
  accounts: [Account; 2],
  by: Signature,
  shift: Number,
) -> Bool {
  added = @issued.last() else return false
  receipt = added.receipt
  @issued.size == was.issued.size + 1
    and added.replaced_by is none
    and receipt.flight == draft.flight
    and receipt.by == by
    and receipt.shift == shift
    and receipt.replaces == draft.replaces
    and receipt.density == draft.density
    and receipt.items.size == draft.tickets.size
    and (every at, item in receipt.items {
      item.ticket == draft.tickets[at] and item.agrees_with(accounts, receipt.aircraft)
    })
    and every at, filed in was.issued {
      @issued[at].receipt == filed.receipt
        and if draft.replaces?.original.number == at + 1 {
          @issued[at].replaced_by?.number == @issued.size
        } else {
          @issued[at].replaced_by == filed.replaced_by
        }
    }
}

pub spec fn Receipts.keeps(self, was: Receipts) -> Bool {
  @issued.size >= was.issued.size and every at, filed in was.issued {
    @issued[at].receipt == filed.receipt
      and (filed.replaced_by is none or @issued[at].replaced_by == filed.replaced_by)
  }
}

// **No fuel is on two receipts that count.**
pub spec fn Receipts.have_no_fuel_twice(self) -> Bool {
  every at, one in @issued {
    every other_at, other in @issued {
      if at != other_at and one.replaced_by is none and other.replaced_by is none {
        every item in one.receipt.items { not other.receipt.has_fuel(item.fuel) }
      }
    }
  }
}

// **A receipt has exactly its tickets' liters, all for its aircraft.**
pub spec fn Receipts.agree_with(self, accounts: [Account; 2]) -> Bool {
  every filed in @issued {
    every item in filed.receipt.items { item.agrees_with(accounts, filed.receipt.aircraft) }
  }
}

spec fn Item.agrees_with(self, accounts: [Account; 2], aircraft: Aircraft) -> Bool {
  on_file(accounts, @ticket)?.ticket is some(ticket)
    and ticket.aircraft == aircraft
    and @liters == ticket.load.liters
    and @has_warning == (ticket.run is some(run) and run.was_unreadable)
    and @fuel == fuel_of(accounts, @ticket)
}

pub proof fn total_is_exact(all: Receipts, accounts: [Account; 2], at: Size) {
  require all.agree_with(accounts), at < all.issued.size

  spec receipt = all.issued[at].receipt
  claim receipt.total()
    == receipt.items.sum(item => on_file(accounts, item.ticket)?.ticket.load.liters else 0)
}

pub proof fn agreement_lasts(all: Receipts, was: [Account; 2], now: [Account; 2]) {
  require every hose in 0..2 { account.keeps_tickets(was[hose].tickets, now[hose].tickets) }
  claim if all.agree_with(was) { all.agree_with(now) }

  prove every id: TicketId {
    if on_file(was, id) is not none { fuel_of(now, id) == fuel_of(was, id) }
  } by {
    account.first_stays(was[Int(id.hose)].tickets, now[Int(id.hose)].tickets, id.number)
  }
}

// **Every receipt that counts lists only tickets that count.**
pub spec fn Receipts.are_up_to_date(self, accounts: [Account; 2]) -> Bool {
  every filed in @issued {
    filed.replaced_by is not none
      or every item in filed.receipt.items { on_file(accounts, item.ticket)?.corrected_by is none }
  }
}

spec fn on_file(accounts: [Account; 2], id: TicketId) -> account.Filed? {
  accounts[Int(id.hose)].tickets.get(id.number - 1)
}

spec fn fuel_of(accounts: [Account; 2], id: TicketId) -> TicketId {
  TicketId { ..id, number: account.first_of(accounts[Int(id.hose)].tickets, id.number) }
}

spec fn Receipt.has_fuel(self, fuel: TicketId) -> Bool {
  any item in @items { item.fuel == fuel }
}
