// Tells the crew what each hose is doing, and asks the questions that are waiting for them.
import ./account { Account, Check, Difference }
import ./books { Books }
import ./liters { figure }
import ./names { CheckId, DifferenceId, Hose, ReceiptId }
import ./paperwork { amount, timestamp }

pub fn of_hose(all: Books, hose: Hose) -> Text {
  state = all.account(hose)
  var text = "Hose {hose} at count {state.last.count}: {activity(hose, state)}"
  for at, check in state.checks {
    if check.settlement is none {
      text.add(ask_about_check(CheckId { hose, number: at + 1 }, check, state))
    }
  }

  for at, difference in state.differences {
    if difference.needs_answer() {
      text.add(ask_about_difference(DifferenceId { hose, number: at + 1 }, difference))
    }
  }

  text
}

fn activity(hose: Hose, state: Account) -> Text {
  delivery = state.delivery else return "no delivery\n"
  so_far = amount(delivery.load.liters)
  if not delivery.is_held { return "fueling {delivery.aircraft}, {so_far} so far\n" }

  """
    {delivery.aircraft} is ON HOLD at {so_far}, and gets no more fuel
        If the hose is still on it:  fuelrec resume {hose}
        If it isn't:                 fuelrec finish {hose}

    """
}

// It suggests no aircraft, since the crew has to say which one got the fuel.
fn ask_about_difference(id: DifferenceId, difference: Difference) -> Text {
  """
      {id}: where did {amount(difference.unexplained)} go?
        {paperwork.origin(id.hose, difference)}.
        Into an aircraft:  fuelrec assign {id} AIRCRAFT --liters L --by NAME
        Nobody knows:      fuelrec leave {id} --by NAME

    """
}

fn ask_about_check(id: CheckId, check: Check, state: Account) -> Text {
  (from, to) = (check.from, check.to)
  least = state.counter.advance(from.count, to.count)
  turn = amount(state.counter.turn())
  (why, answer) = match check.doubt {
    :could_have_turned => ("There was time for the counter to go all the way round.", figure(least))
    :time_unknown => ("The clock is wrong, so the counter may have gone round.", figure(least))
    // This is usually a reset, whose `least` is nearly a whole turn. Nobody should copy that.
    :too_fast => ("The pump can't move that much in the time.", "L")
  }

  """
      {id}: how much fuel moved from {timestamp(from.at.date)} to {timestamp(to.at.date)}?
        Count {from.count} to {to.count} is {amount(least)}, and a full turn is {turn} more.
        {why}
        If the counter is right:      fuelrec settle {id} --liters {answer} --by NAME
        If it was reset or replaced:  fuelrec settle {id} --liters L --reset --by NAME

    """
}

pub fn of_receipts(all: Books) -> Text {
  all.receipts.out_of_date(all.accounts).map(ask_to_replace).join("")
}

pub fn ask_to_replace(id: ReceiptId) -> Text {
  command = "fuelrec receipt TICKET... --density D [--flight F]"

  """
    {id} is out of date, since a ticket on it was corrected.
        To replace it:  {command} --replaces {id} --reason TEXT --by NAME

    """
}
