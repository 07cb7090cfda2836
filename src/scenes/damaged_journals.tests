// A journal that's damaged or cut short, on a simulated truck.
import server/scenarios {
  kill, read_file, read_file_bytes, remove_file, run_command, start_command, write_file,
}
import ./rig { crew, on_new_records, pump, switch_on, while_fueling_on_a, with_truck }

with scenarios

const journal_files: List<Text> = ["data/journal.0", "data/journal.1", "data/journal.torn"]

pub fn journal_contents() -> List<List<u8>?> { journal_files.map(path => read_file_bytes(path)) }

// Either file may be the one in use. The other has only 64 bytes.
pub fn cut_journal(size: Size) {
  for path in journal_files {
    if read_file_bytes(path) is some(saved) { write_file(path, saved.first_items(size)) }
  }
}

pub fn expect_refused_as_damaged() {
  before = journal_contents()
  for command in ["record truck.json", "record truck.json", "status"] {
    process = start_command(command)
    expect process.wait_for_exit(5s) == 3 and process.stderr().contains("damaged")
    expect journal_contents() == before
  }
}

test "a damaged journal is reported, and isn't started afresh" {
  with_truck(:b_in_liters, () => {
    _ = switch_on()
    _ = crew("start A N123AB")
    _ = crew("finish A")
    kill()

    var saved = read_file_bytes("data/journal.0") else panic("that's the first of its two files")
    at = saved.find_bytes("N123AB") else panic("the order is in the journal")
    saved[at] = 'M'
    write_file("data/journal.0", saved)

    result = run_command(each("record truck.json", "ticket A-T1"))
    expect result.exit_code == 3 and result.stderr.contains("damaged")
    expect run_command("record truck.json").stderr.contains("Keep both files")
    expect read_file_bytes("data/journal.0") == saved
  })
}

test "a journal that was cut short is reported, and its ticket numbers aren't used again" {
  with_truck(:b_in_liters, () => {
    _ = switch_on()
    for aircraft in ["N111", "N222", "N333"] {
      _ = crew("start A {aircraft}")
      _ = crew("finish A")
    }

    kill()
    saved = read_file_bytes("data/journal.0") else panic("that's the first of its two files")
    at = saved.find_bytes("N222") else panic("the order is in the journal")
    write_file("data/journal.0", saved[..at])

    process = start_command(each("record truck.json", "ticket A-T3"))
    expect process.wait_for_exit(5s) == 3 and process.stderr().contains("damaged")
  })
}

test "a journal that has lost its opening counts is refused, though no order was ever given" {
  on_new_records(:b_in_tenths, _ => {
    pump("a", 1400, 1s)
    kill()
    cut_journal(100)
    expect_refused_as_damaged()
  })
}

test "without its tally of orders, a journal is taken as it is" {
  with_truck(:b_in_liters, () => {
    _ = switch_on()
    _ = crew("start A N1")
    kill()
    write_file("data/orders_done", each("2\n", "", "junk"))
    result = run_command("record truck.json")
    expect result.exit_code == 3 and result.stderr.contains("orders_done")

    remove_file("data/orders_done")
    expect switch_on().stdout().contains("fueling N1")
    _ = crew("finish A")
    expect read_file("data/orders_done") == "2\n"
  })
}

test "removing the tally accepts a loss for just the next start" {
  while_fueling_on_a(() => {
    issued = crew("finish A")
    kill()
    remove_file("data/orders_done")
    _ = switch_on()
    expect crew("ticket A-T1") == issued

    kill()
    cut_journal(300)
    expect_refused_as_damaged()

    remove_file("data/orders_done")
    _ = switch_on()
    expect not crew("summary").contains("A-T1")
  })
}

test "a missing spare file is reported as lost orders, until a start mends it" {
  while_fueling_on_a(() => {
    issued = crew("finish A")
    kill()
    remove_file("data/journal.1")
    result = run_command("ticket A-T1")
    expect result.exit_code == 3 and result.stderr.contains("has lost orders")

    _ = switch_on()
    kill()
    expect crew("ticket A-T1") == issued
  })
}
