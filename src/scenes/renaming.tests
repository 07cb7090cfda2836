// Renaming an open delivery, on a simulated truck with README.md's settings.
import server/scenarios { kill, power_loss, remove_file, run_command, wait }
import ./rig {
  crew, on_new_records, pump, refusal, rows, switch_on, totals, warning_row, while_fueling_on_a,
  while_on_hold_on_a, with_truck,
}

with scenarios

// A ticket's rows on one line, without those that have times.
fn ticket_gist(ticket: Str) -> Text {
  rows(ticket).filter(row => row.cut(' ').0 is not "Issued" | "Started" | "Ended").join("; ")
}

test "a mistyped registration leaves no trace on paper" {
  on_new_records(:b_in_tenths, _ => {
    _ = crew("start A N123BA")
    pump("a", 1300, 1s)
    expect crew("rename a n123ab") == "Hose A at count 1300: fueling N123AB, 30.0 L so far\n"
    expect refusal("rename a n123ab").contains("already for that aircraft")

    pump("a", 1500, 1s)
    ticket = crew("finish A")
    expect ticket_gist(ticket) == "FUEL TICKET A-T1; Aircraft N123AB; Metered 50.0 L; Total 50.0 L"
    expect ticket.contains(" at count 1000\nEnded ")

    summary = crew("close --by Ann")
    expect totals(summary) == "50.0 50.0 0.0" and not summary.contains("N123BA")
    expect summary.ends_with("\nTickets\nA-T1  N123AB  50.0 L\n")
  })
}

test "a renamed delivery holds up its new aircraft's receipt, and then goes on it" {
  on_new_records(:b_in_tenths, _ => {
    _ = crew("start A D-AIXA")
    _ = crew("start B D-AIAX")
    for count in [1400, 1800, 2100] { pump("a", count, 1s) }
    for count in 50..=200 by 50 { pump("b", count, 1s) }
    expect crew("finish A").starts_with("FUEL TICKET A-T1\n")

    _ = crew("rename B D-AIXA")
    expect refusal("receipt A-T1 --density 0.802 --by Ann").contains("delivery open on hose B")

    _ = crew("finish B")
    receipt = crew("receipt A-T1 B-T1 --density 0.802 --by Ann")
    expect receipt.starts_with("FUEL RECEIPT R1\n")
    expect rows(receipt).has("Total 130.0 L") and rows(receipt).has("Mass 104 kg")
  })
}

test "the latest rename outlasts a crash, and none is taken while the recorder is down" {
  is_power_cut = each(false, true)
  while_fueling_on_a(() => {
    _ = crew("rename A N2")
    _ = crew("rename A N3")
    if is_power_cut { power_loss() } else { kill() }
    expect run_command("rename A N4").exit_code == 3

    wait(3s)
    _ = switch_on()
    expect crew("status").starts_with("Hose A at count 1300: fueling N3, 30.0 L so far\n")
    pump("a", 1400, 1s)
    expect crew("status").starts_with("Hose A at count 1400: fueling N3, 40.0 L so far\n")
  })
}

test "a renamed delivery stays on hold, with its question open" {
  while_on_hold_on_a(() => {
    shown = crew("rename A N2")
    expect shown.contains("N2 is ON HOLD at 30.0 L") and shown.contains("A-D1: where did 80.0 L go")

    _ = crew("leave A-D1 --by Ann")
    _ = crew("resume A")
    pump("a", 2200, 1s)
    ticket = ticket_gist(crew("finish A"))
    expect ticket.starts_with("FUEL TICKET A-T1; Aircraft N2;") and ticket.ends_with("Total 40.0 L")
    expect totals(crew("close --by Ann")) == "120.0 40.0 80.0"
  })
}

test "a rename needs no meter, and leaves the other hose alone" {
  on_new_records(:b_in_tenths, _ => {
    for hose in ["A", "B"] { _ = crew("start {hose} N1") }
    pump("a", 1300, 1s)
    remove_file("meters/a")
    _ = crew("rename A N2")
    expect crew("status").contains("Hose B at count 0: fueling N1,")
    expect ticket_gist(crew("finish A"))
      == "FUEL TICKET A-T1; Aircraft N2; Metered 30.0 L; {warning_row}; Total 30.0 L"
  })
}

test "a rename needs a hose, a registration and an open delivery" {
  on_new_records(:b_in_tenths, _ => {
    expect refusal("rename A N2").contains("no delivery open")
    _ = crew("start A N1")
    expect refusal("rename B N2").contains("no delivery open")
    for wrong in ["rename A", "rename C N2", `rename A "N 2"`] {
      expect run_command(wrong).exit_code == 2
    }

    ticket = crew("finish A")
    expect refusal("rename A N2").contains("no delivery open")
    expect crew("ticket A-T1") == ticket and rows(ticket).has("Aircraft N1")
  })
}

test "the help lists `rename`" {
  with_truck(:b_in_tenths, () => { expect crew("--help").contains("rename HOSE AIRCRAFT") })
}

test "only the new aircraft's fuel joins a renamed delivery" {
  while_on_hold_on_a(() => {
    _ = crew("rename A N2")
    pump("a", 2200, 1s)
    expect refusal("assign A-D1 N1 --by Ann").contains("now has 90.0 L")
    expect crew("assign A-D1 N2 --by Ann") == "Hose A at count 2200: fueling N2, 120.0 L so far\n"
  })
}

test "a rename doesn't let an aircraft be assigned the same difference twice" {
  while_on_hold_on_a(() => {
    order = "assign A-D1 N2 --liters 20 --by Ann"
    ticket = crew(order)
    expect crew("rename A N2").contains("N2 is ON HOLD at 30.0 L")
    expect refusal(order).contains("already has its share")
    expect crew("ticket A-T1") == ticket
  })
}

test "fuel that was confirmed for one aircraft goes to another only under someone's name" {
  liters = each(20, 80)  // The delivery stays on hold, or resumes.
  while_on_hold_on_a(() => {
    _ = crew("assign A-D1 N1 --liters {liters} --by Ann")
    expect refusal("rename A N2").contains("finish it and correct its ticket")

    _ = crew("finish A")
    corrected = rows(crew("correct A-T1 --aircraft N2 --reason typo --by Bo"))
    expect corrected.has("Aircraft N2") and corrected.has("Total {30 + liters}.0 L")
  })
}
