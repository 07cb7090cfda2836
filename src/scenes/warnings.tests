// What tickets and summaries say about fuel that they may lack, on a simulated truck.
import server/scenarios { kill, power_loss, remove_file, start_command, write_file }
import ./rig {
  MeterFault, break_meter, crew, on_new_records, pump, refusal, rows, switch_on, warning_row,
  while_fueling_on_a,
}

with scenarios

const close_warning = "Hose A's meter was unreadable at the close, so its figures may be short"

// N1 has had 30 liters, and hose A's meter has just died.
fn with_a_dead_meter(scene: fn()) {
  while_fueling_on_a(() => {
    remove_file("meters/a")
    scene()
  })
}

test "a ticket and a summary that ended on a dead meter say so for good" {
  with_a_dead_meter(() => {
    issued = crew("finish A")
    expect rows(issued).last_items(2) == [warning_row, "Total 30.0 L"]
    closed = crew("close --by Ann")
    expect closed.lines()[2].starts_with("Closed by Ann")
    expect closed.lines()[3..5] == [close_warning, ""]

    pump("a", 2100, 10s)
    kill()
    _ = switch_on()
    expect crew("ticket A-T1") == issued and crew("summary 1") == closed

    corrected = crew(`correct A-T1 --from A-D1 --liters 110 --reason "meter cable" --by Bo`)
    expect corrected.starts_with("FUEL TICKET A-T2\n")
    expect rows(corrected).last_items(2) == [warning_row, "Total 110.0 L"]
    expect not crew("close --by Bo").contains("unreadable")
  })
}

test "a meter that's back in time leaves no warning" {
  with_a_dead_meter(() => {
    pump("a", 1300, 10s)
    expect not crew("finish A").contains("unreadable")
    expect not crew("close --by Ann").contains("unreadable")
  })
}

test "a file that's empty for a moment leaves no warning, but one that stays so is unreadable" {
  nothing = each("", "\n")
  while_fueling_on_a(() => {
    write_file("meters/a", nothing)
    caller = start_command("finish A")
    pump("a", 1400, 50ms)
    expect rows(caller.stdout()).last_items(2) == ["Metered 40.0 L", "Total 40.0 L"]
    expect rows(crew("receipt A-T1 --density 0.80200 --by Ann")).last_items(4)
      == ["A-T1 40.0 L", "Total 40.0 L", "Density 0.8020 kg/L", "Mass 32 kg"]

    write_file("meters/a", nothing)
    expect refusal("start A N2").contains("its file holds no count")
  })
}

// Each order waits for an empty file, and meanwhile the other hose's wild count would become a
// counter check.
type InstantFault = MeterFault where it is not :empty

test "however a meter fails, just its own hose's paper warns of that" (faults: [InstantFault?; 2]) {
  on_new_records(:b_in_liters, _ => {
    for hose in ["A", "B"] { _ = crew("start {hose} N1") }
    for at, meter in ["a", "b"] {
      if faults[at] is some(fault) { break_meter(meter, fault) }
    }

    for hose in ["A", "B"] { _ = crew("finish {hose}") }
    closed = crew("close --by Ann")

    power_loss()
    expect crew("summary 1") == closed
    for at, hose in ["A", "B"] {
      has_failed = faults[at] is not none
      expect rows(crew("ticket {hose}-T1")).has(warning_row) == has_failed
      expect closed.contains("Hose {hose}'s meter was unreadable") == has_failed
    }
  })
}
