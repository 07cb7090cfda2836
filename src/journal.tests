import sim
import system { FakeDisk, FakeLog }
import ./account { Change }
import ./helpers { new_books, noon, plane, reading }
import ./names { CheckId, DifferenceId, Flight, ReceiptId, TicketId }
import ./receipts { Draft, Replacement }

with Fs, Disk, FileInfo, FileControl = FakeDisk.new(), Log = FakeLog.new()

fn Journal.give(edit self, order: Order, is_unreadable: [Bool; 2] = [false, false]) -> Outcome {
  @carry_out(order, noon, [600, 600], is_unreadable)
}

// Makes every kind of entry that's still written.
fn work_a_shift(edit journal: Journal) {
  _ = journal.give(:start(:a, plane("N9")))
  journal.record(:a, reading(9900), :watched)
  _ = journal.give(:rename(:a, plane("N1")))
  journal.record(:a, reading(50), :missed(1m))
  _ = journal.give(:resume(:a))
  _ = journal.give(:assign(DifferenceId { hose: :a, number: 1 }, plane("N1"), 100, "Ann"))
  _ = journal.give(:leave(DifferenceId { hose: :a, number: 1 }, "Ann"))
  _ = journal.give(:finish(:a), is_unreadable: [true, false])
  journal.record(:b, reading(0), :doubtful(:time_unknown))
  _ = journal.give(:settle(CheckId { hose: :b, number: 1 }, 0, false, "Ann"))
  journal.record(:a, reading(80), :doubtful(:could_have_turned))
  _ = journal.give(:settle(CheckId { hose: :a, number: 1 }, 0, true, "Ann"))
  _ = journal.give(:correct(TicketId { hose: :a, number: 1 }, Change { liters: 5 }, "x", "Bo"))
  draft = Draft { tickets: [TicketId { hose: :a, number: 2 }], density: 0.8 }
  replaces = Replacement { original: ReceiptId { number: 1 }, reason: "x" }
  _ = journal.give(:receipt(Draft { ..draft, flight: Flight.read("LH400") }, "Ann"))
  _ = journal.give(:receipt(Draft { ..draft, replaces }, "Bo"))
  _ = journal.give(:close_shift("Ann"), is_unreadable: [true, false])
}

test "the books outlast a power cut" {
  var journal = Journal.open("data", new_books)
  work_a_shift(edit journal)
  Disk.restart(each(0..4))
  expect read("data") == journal.books
}

test "a snapshot drops old readings, and keeps the rest" {
  var journal = Journal.open("data", new_books)
  journal.log.set_checkpoint_size(1)
  work_a_shift(edit journal)
  for count in 1..200 { journal.record(:b, reading(count), :watched) }

  var records = 0
  wal.read("data", name, _ => {
    records += 1
    true
  })

  expect records < 100
  expect read("data") == journal.books
}

test "a refused order isn't saved" {
  var journal = Journal.open("data", new_books)
  expect journal.give(:finish(:a)) fails account.Refusal.no_delivery
  expect read("data") == new_books()
}

test "an order with no name isn't saved, whatever sent it" {
  var journal = Journal.open("data", new_books)
  expect journal.give(:close_shift("\u{200b}")) fails account.Refusal.needs_a_name
  expect read("data") == new_books()
}

test "a full disk is reported" {
  var journal = Journal.open("data", new_books)
  Fs.free_bytes = 0
  expect journal.give(:start(:a, plane("N1"))) fails NotSaved { .. }
}

test "there are no books before the first start" { expect read("data") is none }

test "a record that can't follow the others is refused" {
  var saved: Books? = none
  expect not replay(edit saved, bytes.encode(Entry.order(:finish(:a), noon)))
  expect not replay(edit saved, bytes.encode(Entry.reading(:a, reading(0), :watched)))
  saved = new_books()
  expect not replay(edit saved, bytes.encode(Entry.order(:finish(:a), noon)))
  expect not replay(edit saved, bytes.encode(Entry.reading(:a, reading(10_000), :watched)))
  expect not replay(edit saved, "junk")
}

test "a restart has every order that was confirmed, whatever failed while a snapshot was made" {
  // The long name makes a snapshot due.
  orders: List<Order> = [:close_shift("Ann".repeat(1000)), :start(:a, plane("N1"))]
  var states: List<Books> = [new_books()]
  for order in orders {
    var next = states[states.size - 1]
    _ = next.carry_out(order, noon)
    states.push(next)
  }

  _ = Journal.open("data", new_books)
  var confirmed = 0
  simulate(() => {
    var journal = Journal.open("data", new_books) catch _ { return }
    journal.log.set_checkpoint_size(1)
    for order in orders {
      _ = journal.give(order) catch _ { return }
      confirmed += 1
    }
  })

  // An order that failed may still have been saved.
  Disk.restart(Sim.below(9))
  restarted = Journal.open("data", () => panic("the books were lost"))
  expect states[confirmed..].first_items(2).has(restarted.books)
}

type Offset = Int where 0 <= it <= 4095

type Damage =
  | cut_at(Offset)
  | zeroed_from(Offset)
  | changed_at(Offset)
  | put_back_to_older_copy
  | removed

type Damaged = first_file | second_file | both_files

// Returns none if the file is gone. An offset counts only the bytes before its padding.
fn damaged(take contents: List<u8>, older: [u8], damage: Damage) -> List<u8>? {
  used = (contents.find_last_where(byte => byte != 0) else return contents) + 1
  match damage {
    :cut_at(offset) => contents.truncate(offset % used)
    :zeroed_from(offset) => for at in offset % used..used { contents[at] = 0 }
    :changed_at(offset) => contents[offset % used] ^= 1
    :put_back_to_older_copy => return copy older
    :removed => return none
  }

  contents
}

fn open_or_read(is_reopened: Bool) -> Books? {
  if is_reopened { Journal.open("data", new_books).books } else { read("data") }
}

test "whatever happens to the journal's files, it has every order that was done or is refused" (
  damage: Damage,
  which: Damaged,
  has_checkpoints: Bool,
  is_reopened: Bool,
) {
  var journal = Journal.open("data", new_books)
  if has_checkpoints { journal.log.set_checkpoint_size(1) }
  older = copy Fs.files
  work_a_shift(edit journal)
  Disk.restart(0)

  paths: List<Text> = match which {
    :first_file => ["data/journal.0"]
    :second_file => ["data/journal.1"]
    :both_files => ["data/journal.0", "data/journal.1"]
  }

  for path in paths {
    match damaged(Fs.files[path], older[path], damage) {
      some(contents) => Fs.files[path] = contents
      none => _ = Fs.files.swap_remove(path)
    }
  }

  found = open_or_read(is_reopened) catch error.Error { cause: :damaged, .. } { return }

  expect found == journal.books
}

// What a start finds beside the journal. A crash during an order leaves the tally one behind.
type TallyState = as_saved | missing | behind

type Event = order | reading | snapshot | restart(TallyState)
type History = List<Event> where it.size <= 8

fn live_through(history: History) -> Books {
  var journal = Journal.open("data", new_books)
  for event in history {
    match event {
      :order => _ = journal.give(:close_shift("Ann"))
      :reading => journal.record(:b, reading(0), :watched)
      :snapshot => {
        // The long name makes one due.
        journal.log.set_checkpoint_size(1)
        _ = journal.give(:close_shift("Ann".repeat(300)))
      }
      :restart(state) => {
        Disk.restart(0)
        match state {
          :as_saved => {}
          :missing => io.remove(tally.file("data"))
          :behind => io.save(tally.file("data"), "{max(journal.books.orders_done - 1, 0)}")
        }

        journal = Journal.open("data", new_books)
      }
    }
  }

  journal.books
}

test "after any history, a journal that's cut keeps its start and its orders, or is left alone" (
  history: History,
  offset: Offset,
) {
  kept = live_through(history)
  Disk.restart(0)
  for path in ["data/journal.0", "data/journal.1"] {
    is_in_use = Fs.files[path].size > 64
    if is_in_use {
      Fs.files[path] = damaged(Fs.files[path], [], :cut_at(offset)) else []
    }
  }

  before = copy Fs.files
  restarted = Journal.open(
    "data",
    () => panic("it began afresh"),
  ) catch error.Error { cause: :damaged, .. } {
    expect Fs.files == before
    return
  }

  expect restarted.books == kept
}

test "a first start can be repeated, wherever it was stopped" {
  simulate(() => sim.with_crashes(() => {
    _ = Journal.open("data", new_books) catch _ { return }
  }))

  Disk.restart(Sim.below(9))
  expect Journal.open("data", new_books).books == new_books()
}

test "the recorder starts without the journal's spare file, which holds nothing" {
  kept = live_through([:order])
  io.remove("data/journal.1")
  expect Journal.open("data", new_books).books == kept
}

test "a start with no room to secure the journal puts none of it in the tally" {
  var journal = Journal.open("data", new_books)
  _ = journal.give(:close_shift("Ann".repeat(100_000)))
  Disk.restart(0)
  io.remove(tally.file("data"))
  Fs.free_bytes = 100_000
  expect Journal.open("data", new_books) fails NotSaved { .. }
  expect tally.read("data").orders is none
}

test "a settlement that an earlier release saved still counts, though the pump had no time for it" {
  var journal = Journal.open("data", new_books)
  journal.record(:a, reading(9799), :doubtful(:too_fast))
  order = Order.settle(CheckId { hose: :a, number: 1 }, 59_999, false, "Ann")
  journal.save(:order_with_caveats(order, noon, Caveats { lists_write_offs: true }))
  Disk.restart(0)
  expect open_or_read(each(false, true))?.accounts[0].moved == 59_999
}
