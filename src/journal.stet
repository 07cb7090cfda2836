// Keeps the books on disk, as a snapshot and the entries since. Each entry is synced before its
// call returns.
import bytes { Bytes }
import error
import io
import server/wal
import ./account { Finding, Reading }
import ./books { Books, Order, Outcome }
import ./meter { Flow }
import ./names { Hose }
import ./shifts { Release }
import ./tally { Tally }

const name = "journal"

// A reading is saved with what was made of it, so that a replay doesn't depend on the settings.
type Entry =
  | snapshot(Books)
  | reading(Hose, Reading, Finding)
  | order(Order, Moment)  // Only earlier releases wrote this.
  | order_with_caveats(Order, Moment, Caveats)

// What's saved with an order, so that its replay issues the same paper. Saved records fix these
// names and defaults, which are those of a release that saved neither.
data Caveats { is_unreadable: [Bool; 2] = [false, false], lists_write_offs: Bool = false }

fn Caveats.release(self) -> Release {
  if @lists_write_offs { :current } else { :before_write_offs }
}

Entry is Bytes { is_saved = true }

// Whatever is saved reads back as it was, even a snapshot.
claim every entry: Entry { bytes.try_decode<Entry>(bytes.encode(entry)) == entry }

// The books in memory are ahead of the disk, so the recorder has to stop. Its next start then
// treats whatever wasn't saved as it would after any other crash.
pub data NotSaved { cause: error.Error }

pub unique type Journal {
  folder: Path,
  log: wal.BlockingLog,
  pub readonly books: Books,
  pub readonly is_new: Bool,  // It had no books when it was opened.
}
  claim every method except [record, carry_out] { @books == old @books }

// Locks the journal until the program ends. If it's new, it begins with `first_books`.
pub fn Journal.open<E>(folder: Path, first_books: fn() -> Books fails E) -> Journal {
  // All that a start finds is in the tally, without waiting for an order.
  claim if succeeds { tally.save(orders: result.books.orders_done) returned _ }

  expected = tally.read(folder)
  refuse_if_cut(folder, expected)
  (saved, log) = load(expected, visit => wal.open_blocking(folder, name, visit))

  // The tally mustn't count a record that a power cut could still take back.
  if not log.is_ok() { fail NotSaved { cause: error.other("the disk is full") } }

  is_new = saved is none
  var journal = Journal { folder, log, books: saved else first_books(), is_new }
  if is_new { journal.save(:snapshot(journal.books)) }
  tally.save(folder, journal.books.orders_done) catch cause { fail NotSaved { cause } }
  journal
}

// Reads the books without changing anything. It's none if the recorder never got to save any. A log
// that lacks a file gives no records, so only the tally can tell it from one that was never begun.
pub fn read(folder: Path) -> Books? {
  expected = tally.read(folder)  // First, since a recorder may be adding to both.
  load(expected, visit => scan(folder, visit)).0
}

// Replays the records that `walk` visits, and holds the books to the tally. It returns them with
// `walk`'s own result.
fn load<T>(expected: Tally, walk: fn(fn([u8]) -> Bool) -> T fails error.Error) -> (Books?, T) {
  var saved: Books? = none
  walked = walk(record => replay(edit saved, record))
  expected.check(saved?.orders_done)
  (saved, walked)
}

// Visits the log's records without opening it. Returns false if one of its two files is missing.
fn scan(folder: Path, visit: fn([u8]) -> Bool) -> Bool {
  wal.read(folder, name, visit) catch error.Error { cause: :missing, .. } { return false }
  true
}

// Opening a log rewrites one that was cut, so this refuses it first. It only counts the orders,
// since a replay takes most of a restart's time. Any other fault is left to the opening, which
// replaces a missing spare file and has advice for damage.
fn refuse_if_cut(folder: Path, expected: Tally) {
  if expected.orders is none { return }

  var found: Int? = none
  has_log = scan(
    folder,
    record => count_orders(edit found, record),
  ) catch error.Error { cause: :damaged, .. } {
    return
  }

  if has_log { expected.check(found) }
}

// Returns false if the record is no entry.
fn count_orders(edit orders: Int?, record: [u8]) -> Bool {
  match bytes.try_decode<Entry>(record) else return false {
    :snapshot(snapshot) => orders = snapshot.orders_done
    :reading(_, _, _) => {}
    :order(_, _) | :order_with_caveats(_, _, _) => orders = orders.map(count => count + 1)
  }

  true
}

// Returns false if the record can't follow those before it.
fn replay(edit saved: Books?, record: [u8]) -> Bool {
  entry = bytes.try_decode<Entry>(record) else return false
  match take entry {
    :snapshot(snapshot) => saved = snapshot
    :reading(hose, reading, finding) => {
      edit current = saved else return false
      if reading.count >= current.account(hose).counter.rollover { return false }
      current.record(hose, reading, finding)
    }
    :order(order, at) => return replay_order(edit saved, order, at, Caveats {})
    :order_with_caveats(order, at, caveats) => return replay_order(edit saved, order, at, caveats)
  }

  true
}

fn replay_order(edit saved: Books?, order: Order, at: Moment, caveats: Caveats) -> Bool {
  edit current = saved else return false
  _ = current.carry_out(order, at, caveats.is_unreadable, caveats.release()) catch _ {
    return false
  }

  true
}

// For the claims: the books that a restart makes of a record, after those that made `saved`.
fn replayed(take saved: Books?, record: [u8]) -> Books? {
  if replay(edit saved, record) { saved } else { none }
}

pub fn Journal.record(edit self, hose: Hose, reading: Reading, finding: Finding) {
  claim @books.has_recorded(old @books, hose, reading, finding)

  // It appends one record, and replaying that makes the same change.
  claim wal.BlockingLog.append.calls.size <= 1
  claim if succeeds {
    last wal.BlockingLog.append(_, record) returned _ and replayed(old @books, record) == @books
  }

  @books.record(hose, reading, finding)
  @save(:reading(hose, reading, finding))
}

// Takes a new order, by today's rules.
pub fn Journal.carry_out(
  edit self,
  order: Order,
  now: Moment,
  max_flows: [Flow; 2],
  is_unreadable: [Bool; 2],
) -> Outcome {
  claim if succeeds {
    @books.has_carried_out(old @books, order, now, is_unreadable, :current)
      and @books.can_show(result)
  }

  claim if succeeds { @books.took_only_known_liters(old @books, order) }
  claim @books.has_same_readings(old @books)

  // **What the crew was told is done stays done.** There's no outcome until there's a record on
  // disk whose replay makes the same change.
  claim wal.BlockingLog.append.calls.size <= 1
  claim if succeeds {
    last wal.BlockingLog.append(_, record) returned _ and replayed(old @books, record) == @books
  }

  // A refused order leaves no trace, and only the disk can fail any other.
  claim if (old @books).allows_as_new(order, max_flows) {
    succeeds or fails NotSaved
  } else {
    fails and @books == old @books and wal.BlockingLog.append never called
  }

  @books.enforce_new_order_rules(order, max_flows)
  outcome = @books.carry_out(order, now, is_unreadable)
  @save(:order_with_caveats(order, now, Caveats { is_unreadable, lists_write_offs: true }))
  outcome
}

fn Journal.save(edit self, entry: Entry) {
  claim wal.BlockingLog.append.calls.size <= 1
  claim if succeeds {
    last wal.BlockingLog.append(_, record) returned _ and bytes.spells(record, entry)
  }

  // The tally is saved for each order, and only once the log has that order.
  claim if succeeds and entry is :order_with_caveats(_, _, _) { io.save returned _ }
  claim before io.save(_, _) { wal.BlockingLog.append returned _ }

  // A checkpoint takes the place of all the earlier records, so it has to give the books by itself.
  claim before put_snapshot(record, _) { replayed(none, record) == old @books }

  @log.append(bytes.encode(entry)) catch cause { fail NotSaved { cause } }
  if entry is :order_with_caveats(_, _, _) {
    tally.save(@folder, @books.orders_done) catch cause { fail NotSaved { cause } }
  }

  // A snapshot has every ticket, but only the latest readings, which keeps a restart quick.
  @log.checkpoint_if_due(put => {
    claim put_snapshot called

    put_snapshot(bytes.encode(Entry.snapshot(@books)), put)
  })
}

// A claim can't name the calls of `put` itself.
fn put_snapshot(record: [u8], put: fn([u8])) { put(record) }
