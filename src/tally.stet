// A log that has lost its end looks like one whose last write met a power cut. So the number of
// orders that the journal should have is kept beside it.
import error
import io

// Even a tally of 0 says that the journal has opening counts. With none, it's taken as it is.
pub data Tally { orders: Int? }

pub fn file(folder: Path) -> Path { "{folder}/orders_done" }

pub fn read(folder: Path) -> Tally {
  text = io.read(file(folder)) catch io.Error { reason: :missing, .. } {
    return Tally { orders: none }
  }

  orders = text.trim().parse_digits(10) else fail error.failed(
    "the records' file orders_done is damaged; remove it to trust the journal as it is",
    :damaged,
    :store,
  )

  Tally { orders }
}

// What it counts is already in the log, so a signal to stop mustn't keep it from being saved.
pub fn save(folder: Path, orders: Int) {
  claim if succeeds { io.save returned _ }

  as_cleanup(() => io.save(file(folder), "{orders}\n")) catch e { fail error.other("{e}") }
}

// Refuses a journal with too few orders. `found` is none if it has no books. It can be ahead of the
// tally, by an order that the crew was never told of.
pub fn Tally.check(self, found: Int?) {
  expected = @orders else return
  if found is some(orders) and orders >= expected { return }
  lost: Literal = if expected > 0 { "orders" } else { "its opening counts" }
  fail error.failed(
    "the journal is damaged and has lost {lost}; restore it, or remove orders_done to accept that",
    :damaged,
    :store,
  )
}
