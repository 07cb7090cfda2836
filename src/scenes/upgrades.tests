// Records that earlier releases wrote, on a simulated truck. If one of these tests fails, an
// upgrade would change a truck's old papers, so don't write the records again.
import server/scenarios { kill, read_file, wait, write_file }
import ./damaged_journals { cut_journal, expect_refused_as_damaged, journal_contents }
import ./receipting { receipt_gist, thirty_liters }
import ./rig { crew, settings_of, switch_on, totals, with_truck }

with scenarios

// The first release wrote this journal, which is a snapshot and then every kind of entry.
const old_records = embed "../old_records/"

// A release with laxer rules wrote this one. Shift 1 is in its snapshot, and shift 2 is in the
// entries after that. Each has an `assign` and a `correct --from` with no liters, names with no
// letter, and a `settle --reset` for less than the counts show.
const lax_records = embed "../lax_records/"

// The last release without receipts issued A-T1 to N1 for 30 liters, and closed shift 1.
const receiptless_records = embed "../receiptless_records/"

fn unpack(records: [(Str, [u8])], folder: Str = "data") {
  for (name, contents) in records { write_file("{folder}/{name}", contents) }
}

test "the first release's records still say the same" {
  with_truck(:b_in_liters, () => {
    unpack(old_records, "old")
    printed =
      ["status", "summary 1", "summary 2", "ticket B-T2"].map(query => crew("--data old {query}"))
    expect read_file("old/printed.txt") == printed.join("")
  })
}

test "the first release's orders are protected as soon as the recorder has started on them" {
  with_truck(:b_in_liters, () => {
    unpack(old_records)
    write_file(
      "truck.json",
      settings_of(:b_in_liters).replace("1000000", "10000").replace("0.1", "1"),
    )
    write_file("meters/a", "7")
    _ = switch_on()
    kill()

    // This keeps the snapshot, and loses the last order.
    ends = journal_contents().filter_map(saved => saved?.find_bytes("N4"))
    cut_journal(ends[0])
    expect_refused_as_damaged()
  })
}

test "records from before the rules were tightened still say the same" {
  is_running = each(false, true)
  with_truck(:b_in_liters, () => {
    unpack(lax_records)
    if is_running { _ = switch_on() }

    var printed = crew("summary 1") + crew("summary 2")
    for number in 1..=8 { printed.add(crew("ticket A-T{number}")) }
    expect read_file("data/printed.txt") == printed
  })
}

test "a shift that a release without write-offs left open shows what it wrote off" {
  with_truck(:b_in_liters, () => {
    unpack(lax_records)
    summary = crew("summary")
    expect totals(summary) == "0.0 0.0 0.0" and summary.ends_with("; 50.0 L written off\n")
  })
}

test "records from before there were receipts still say the same, and can have one" {
  with_truck(:b_in_tenths, () => {
    unpack(receiptless_records)
    write_file("meters/a", "1300\n")
    wait(1m)
    _ = switch_on()
    expect receipt_gist(crew("receipt A-T1 --density 0.802 --by Ann")) == thirty_liters
    expect read_file("data/printed.txt") == crew("ticket A-T1") + crew("summary 1")

    closed = crew("close --by Ann")
    expect closed.starts_with("SHIFT 2 ") and totals(closed) == "0.0 0.0 0.0"
    expect closed.ends_with("\n\nReceipts\nR1  N1  30.0 L  24 kg\n")
  })
}
