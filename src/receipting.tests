// Receipts, on a simulated truck with README.md's settings.
import server/scenarios { read_file, wait, write_file }
import ./main
import ./rig { crew, readme_json, switch_on, with_truck }

with scenarios

// The last release without receipts wrote this, so don't write it again. It issued A-T1 to N1 for
// 30 liters, and closed shift 1.
const receiptless_records = embed "receiptless_records/"

test "records from before there were receipts still say the same" {
  with_truck(main.main, () => {
    for (name, contents) in receiptless_records { write_file("data/{name}", contents) }
    write_file("truck.json", readme_json)
    write_file("meters/a", "1300\n")
    wait(1m)
    _ = switch_on()
    expect read_file("data/printed.txt") == crew("ticket A-T1") + crew("summary 1")
  })
}
