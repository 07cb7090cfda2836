// Keeps the books on disk, as a snapshot and the entries since. Each entry is synced before its
// call returns.
import bytes { Bytes }
import error
import io
import server/wal
import ./account { Finding, Reading }
import ./books { Books, Caveats, Order, Outcome }
import ./names { Hose }

const name = "journal"

// A log that has lost its end looks like one whose last write met a power cut. So the number of
// orders that it should have is kept beside it.
fn tally_file(folder: Path) -> Path { "{folder}/orders_done" }

// A reading is saved with what was made of it, so that a replay doesn't depend on the settings.
type Entry =
  | snapshot(Books)
  | reading(Hose, Reading, Finding)
  | order(Order, Moment)  // Only earlier releases wrote this.
  | order_with_caveats(Order, Moment, Caveats)

Entry is Bytes { is_saved = true }

// Whatever is saved reads back as it was, even a snapshot.
claim every entry: Entry { bytes.try_decode<Entry>(bytes.encode(entry)) == entry }

// The books in memory are ahead of the disk, so the recorder has to stop. Its next start then
// treats whatever wasn't saved as it would after any other crash.
pub data NotSaved { cause: error.Error }

pub unique type Journal { folder: Path, log: wal.BlockingLog, pub readonly books: Books }
  claim every method except [record, carry_out] { @books == old @books }

// Locks the journal until the program ends. If it's new, it begins with `first_books`.
pub fn Journal.open<E>(folder: Path, first_books: fn() -> Books fails E) -> Journal {
  var saved: Books? = none
  log = wal.open_blocking(folder, name, record => replay(edit saved, record))
  check_whole(saved, read_tally(folder))
  if take saved is some(books) { return Journal { folder, log, books } }

  var journal = Journal { folder, log, books: first_books() }
  journal.save(:snapshot(journal.books))
  journal
}

// Reads the books without changing anything. It's none if the recorder never got to save any.
pub fn read(folder: Path) -> Books? {
  tally = read_tally(folder)  // First, since a recorder may be adding to both.
  var saved: Books? = none
  wal.read(
    folder,
    name,
    record => replay(edit saved, record),
  ) catch error.Error { cause: :missing, .. } {}
  check_whole(saved, tally)
  saved
}

fn read_tally(folder: Path) -> Int {
  text = io.read(tally_file(folder)) catch io.Error { reason: :missing, .. } { return 0 }
  text.trim().parse_digits(10) else fail error.failed(
    "the records' file orders_done is damaged; remove it to trust the journal as it is",
    :damaged,
    :store,
  )
}

// The journal can be ahead of the tally, by an order that the crew was never told of.
fn check_whole(saved: Books?, tally: Int) {
  if (saved?.orders_done else 0) >= tally { return }
  fail error.failed(
    "the journal is damaged and has lost orders; restore it, or remove orders_done to accept that",
    :damaged,
    :store,
  )
}

// Returns false if the record can't follow those before it.
fn replay(edit saved: Books?, record: [u8]) -> Bool {
  entry = bytes.try_decode<Entry>(record) else return false
  match take entry {
    :snapshot(snapshot) => saved = snapshot
    :reading(hose, reading, finding) => {
      edit current = saved else return false
      if reading.count >= current.account(hose).counter.rollover { return false }
      current.record(hose, reading, finding)
    }
    :order(order, at) => return replay_order(edit saved, order, at, Caveats {})
    :order_with_caveats(order, at, caveats) => return replay_order(edit saved, order, at, caveats)
  }

  true
}

fn replay_order(edit saved: Books?, order: Order, at: Moment, caveats: Caveats) -> Bool {
  edit current = saved else return false
  _ = current.carry_out(order, at, caveats) catch _ { return false }
  true
}

// For the claims: the books that a restart makes of a record, after those that made `saved`.
fn replayed(take saved: Books?, record: [u8]) -> Books? {
  if replay(edit saved, record) { saved } else { none }
}

pub fn Journal.record(edit self, hose: Hose, reading: Reading, finding: Finding) {
  claim @books.has_recorded(old @books, hose, reading, finding)

  // It appends one record, and replaying that makes the same change.
  claim wal.BlockingLog.append.calls.size <= 1
  claim if succeeds {
    last wal.BlockingLog.append(_, record) returned _ and replayed(old @books, record) == @books
  }

  @books.record(hose, reading, finding)
  @save(:reading(hose, reading, finding))
}

pub fn Journal.carry_out(
  edit self,
  order: Order,
  now: Moment,
  caveats: Caveats = Caveats {},
) -> Outcome {
  claim if succeeds {
    @books.has_carried_out(old @books, order, now, caveats) and @books.can_show(result)
  }

  claim if succeeds { @books.took_only_known_liters(old @books, order) }
  claim @books.has_same_readings(old @books)

  // **What the crew was told is done stays done.** There's no outcome until there's a record on
  // disk whose replay makes the same change.
  claim wal.BlockingLog.append.calls.size <= 1
  claim if succeeds {
    last wal.BlockingLog.append(_, record) returned _ and replayed(old @books, record) == @books
  }

  // A refused order leaves no trace, and only the disk can fail any other.
  claim if (old @books).admits(order) and (old @books).allows(order) {
    succeeds or fails NotSaved
  } else {
    fails and @books == old @books and wal.BlockingLog.append never called
  }

  @books.admit(order)
  outcome = @books.carry_out(order, now, caveats)
  @save(:order_with_caveats(order, now, caveats))
  outcome
}

fn Journal.save(edit self, entry: Entry) {
  claim wal.BlockingLog.append.calls.size <= 1
  claim if succeeds {
    last wal.BlockingLog.append(_, record) returned _ and bytes.spells(record, entry)
  }

  // The tally is saved for each order, and only once the log has that order.
  claim if succeeds and entry is :order_with_caveats(_, _, _) { io.save returned _ }
  claim before io.save(_, _) { wal.BlockingLog.append returned _ }

  // A checkpoint takes the place of all the earlier records, so it has to give the books by itself.
  claim before put_snapshot(record, _) { replayed(none, record) == old @books }

  @log.append(bytes.encode(entry)) catch cause { fail NotSaved { cause } }

  // The order is done, so a signal to stop mustn't keep it out of the tally.
  if entry is :order_with_caveats(_, _, _) {
    as_cleanup(() => io.save(tally_file(@folder), "{@books.orders_done}\n")) catch e {
      fail NotSaved { cause: error.other("{e}") }
    }
  }

  // A snapshot has every ticket, but only the latest readings, which keeps a restart quick.
  @log.checkpoint_if_due(put => {
    claim put_snapshot called

    put_snapshot(bytes.encode(Entry.snapshot(@books)), put)
  })
}

// A claim can't name the calls of `put` itself.
fn put_snapshot(record: [u8], put: fn([u8])) { put(record) }
