// A journal that's cut short, on a simulated truck.
import server/scenarios { kill, read_file_bytes, remove_file, start_command, write_file }
import ./rig { crew, on_new_records, pump, settings_of, switch_on, while_fueling_on_a, with_truck }

with scenarios

const journal_files: List<Text> = ["data/journal.0", "data/journal.1", "data/journal.torn"]

fn journal_contents() -> List<List<u8>?> { journal_files.map(path => read_file_bytes(path)) }

// Either file may be the one in use. The other has only 64 bytes.
fn cut_journal(size: Size) {
  for path in journal_files {
    if read_file_bytes(path) is some(saved) { write_file(path, saved.first_items(size)) }
  }
}

fn expect_refusals() {
  before = journal_contents()
  for command in ["record truck.json", "record truck.json", "status"] {
    process = start_command(command)
    expect process.wait_for_exit(5s) == 3 and process.stderr().contains("damaged")
    expect journal_contents() == before
  }
}

const old_records = embed "../old_records/"

test "the first release's orders are protected as soon as the recorder has started on them" {
  with_truck(:b_in_liters, () => {
    for (name, contents) in old_records { write_file("data/{name}", contents) }
    write_file(
      "truck.json",
      settings_of(:b_in_liters).replace("1000000", "10000").replace("0.1", "1"),
    )
    write_file("meters/a", "7")
    _ = switch_on()
    kill()

    // This keeps the snapshot, and loses the last order.
    ends = journal_contents().filter_map(saved => saved?.find_bytes("N4"))
    cut_journal(ends[0])
    expect_refusals()
  })
}

test "so are the opening counts, though no order was ever given" {
  on_new_records(:b_in_tenths, _ => {
    pump("a", 1400, 1s)
    kill()
    cut_journal(100)
    expect_refusals()
  })
}

test "removing the tally accepts a loss for just the next start" {
  while_fueling_on_a(() => {
    issued = crew("finish A")
    kill()
    remove_file("data/orders_done")
    _ = switch_on()
    expect crew("ticket A-T1") == issued

    kill()
    cut_journal(300)
    expect_refusals()

    remove_file("data/orders_done")
    _ = switch_on()
    expect not crew("summary").contains("A-T1")
  })
}
