// Receipts, on a simulated truck with README.md's settings.
import server/scenarios { kill, remove_file, run_command, write_file }
import ../paperwork { timestamp }
import ./rig {
  crew, on_new_records, pump, refusal, rows, switch_on, totals, warning_row, while_fueling_on_a,
  while_on_hold_on_a,
}

with scenarios

const usual = "--density 0.802 --by Ann"

// A receipt's rows on one line, without the time that it was issued.
pub fn receipt_gist(receipt: Str) -> Text {
  rows(receipt).filter(row => not row.starts_with("Issued by ")).join("; ")
}

// D-AIXA gets 110 liters from hose A and 20 from B. Returns its receipt.
fn issue_r1() -> Text {
  for hose in ["A", "B"] { _ = crew("start {hose} D-AIXA") }
  for count in [1400, 1800, 2100] { pump("a", count, 1s) }
  for count in 50..=200 by 50 { pump("b", count, 1s) }
  _ = crew("finish A")
  expect refusal("receipt A-T1 {usual}").contains("delivery open on hose B")
  _ = crew("finish B")
  crew("receipt b-t1 A-T1 --flight lh400 {usual}")
}

test "both hoses' tickets go on one receipt, which outlasts a crash" {
  on_new_records(:b_in_tenths, _ => {
    issued = issue_r1()
    expect receipt_gist(issued)
      == "FUEL RECEIPT R1; Aircraft D-AIXA; Flight LH400; A-T1 110.0 L; "
        + "B-T1 20.0 L; Total 130.0 L; Density 0.8020 kg/L; Mass 104 kg"
    expect refusal("receipt b-t1 A-T1 --flight lh400 {usual}").contains("R1")

    kill()
    expect crew("ticket R1") == issued
    _ = switch_on()
    expect crew("ticket r1") == issued
  })
}

test "a correction leaves a receipt out of date, and the shift open, until it's replaced" {
  on_new_records(:b_in_tenths, _ => {
    issued = issue_r1()
    corrected = run_command("correct A-T1 --liters 106 --reason x --by Ann")
    expect corrected.stdout == crew("ticket A-T2")
    for told in [corrected.stderr, crew("status")] {
      expect told.contains("R1 is out of date") and told.contains("--replaces R1")
    }

    expect crew("ticket R1")
      == issued + "This receipt is out of date, since a ticket on it was corrected.\n"
    expect refusal("close --by Ann").contains("R1")
    expect refusal("receipt A-T2 {usual}").contains("R1")
    expect refusal("receipt A-T1 B-T1 --replaces R1 --reason x {usual}")
      .contains("A-T1 no longer counts")

    replace = `receipt A-T2 B-T1 --flight LH400 --replaces R1 --reason "fuel sample" --by Bo`
    replacement = crew("{replace} --density 0.802")
    expect replacement == """
      FUEL RECEIPT R2
      Aircraft  D-AIXA
      Flight    LH400
      Issued    by Bo at {timestamp(Clock.now())}
      Replaces  R1
      Reason    fuel sample
      A-T2      106.0 L
      B-T1      20.0 L
      Total     126.0 L
      Density   0.8020 kg/L
      Mass      101 kg

      """
    expect refusal("{replace} --density 0.802").contains("R2")
    expect crew("ticket R1") == issued + "This receipt no longer counts. It was replaced by R2.\n"

    closed = crew("close --by Ann")
    expect totals(closed) == "130.0 126.0 4.0"
    expect closed.contains("""
      Receipts
      R1  D-AIXA  130.0 L  104 kg
      R2  D-AIXA  126.0 L  101 kg  replaces R1

      """)
  })
}

test "fuel that's moved to another aircraft in a later shift stays on its receipt until it's freed" {
  on_new_records(:b_in_tenths, _ => {
    _ = issue_r1()
    first = crew("close --by Ann")
    for change in ["B-T1 --aircraft N3", "B-T2 --aircraft N2"] {
      expect run_command("correct {change} --reason x --by Ann").stderr
        .contains("R1 is out of date")
    }

    expect refusal("receipt B-T3 {usual}").contains("R1")
    expect refusal("receipt A-T1 B-T3 --replaces R1 --reason x {usual}")
      .contains("different aircraft")
    expect refusal("close --by Ann").contains("R1")

    expect receipt_gist(crew("receipt A-T1 --replaces R1 --reason x {usual}"))
      == "FUEL RECEIPT R2; Aircraft D-AIXA; Replaces R1; Reason x; A-T1 110.0 L; Total 110.0 L; "
        + "Density 0.8020 kg/L; Mass 88 kg"
    expect receipt_gist(crew("receipt B-T3 --density 0.725 --by Ann"))
      == "FUEL RECEIPT R3; Aircraft N2; B-T3 20.0 L; Total 20.0 L; Density 0.7250 kg/L; Mass 15 kg"
    expect rows(crew("close --by Ann")).last_items(3)
      == ["Receipts", "R2 D-AIXA 110.0 L 88 kg replaces R1", "R3 N2 20.0 L 15 kg"]
    expect crew("summary 1") == first
  })
}

test "a receipt waits for the crew's answers, and its mass is rounded once" {
  while_on_hold_on_a(() => {
    expect crew("finish A").ends_with(" 30.0 L\n")
    expect refusal("receipt A-T1 {usual}").contains("hose A has a question")

    _ = crew("assign A-D1 N1 --liters 80 --by Ann")
    expect receipt_gist(crew("receipt A-T2 A-T1 --density 0.78 --by Ann"))
      == "FUEL RECEIPT R1; Aircraft N1; A-T1 30.0 L; A-T2 80.0 L; Total 110.0 L; "
        + "Density 0.7800 kg/L; Mass 86 kg"
  })
}

test "a receipt has its ticket's warning, and doesn't wait for another aircraft" {
  on_new_records(:b_in_tenths, _ => {
    _ = crew("start A N1")
    _ = crew("start B N2")
    pump("a", 1300, 1s)
    remove_file("meters/a")
    _ = crew("finish A")
    expect receipt_gist(crew("receipt A-T1 --density 0.6 --by Ann"))
      == "FUEL RECEIPT R1; Aircraft N1; A-T1 30.0 L; {warning_row}; Total 30.0 L; "
        + "Density 0.6000 kg/L; Mass 18 kg"

    expect receipt_gist(crew("receipt A-T1 --density 0.9 --replaces R1 --reason x --by Ann"))
      == "FUEL RECEIPT R2; Aircraft N1; Replaces R1; Reason x; A-T1 30.0 L; {warning_row}; "
        + "Total 30.0 L; Density 0.9000 kg/L; Mass 27 kg"

    _ = crew("correct A-T1 --liters 0 --reason x --by Ann")
    expect receipt_gist(crew("receipt A-T2 --replaces R2 --reason void {usual}"))
      == "FUEL RECEIPT R3; Aircraft N1; Replaces R2; Reason void; A-T2 0.0 L; {warning_row}; "
        + "Total 0.0 L; Density 0.8020 kg/L; Mass 0 kg"
    expect crew("ticket R1")
      .ends_with(" 18 kg\nThis receipt no longer counts. It was replaced by R2.\n")
  })
}

test "a wrong command line or a refusal uses up no number" {
  while_fueling_on_a(() => {
    _ = crew("finish A")
    for density in ["0.5999", "0.9001", "0.80205", "802"] {
      expect run_command("receipt A-T1 --density {density} --by Ann").exit_code == 2
    }

    expect run_command("receipt A-T1 --by Ann").exit_code == 2
    expect run_command("receipt A-T1 --density 0.802 --by .").exit_code == 2
    for wrong in ["", "A-T1 a-t1", "R1", `A-T1 --flight "LH 400"`] {
      expect run_command("receipt {wrong} {usual}").exit_code == 2
    }

    for half in ["--replaces R1", "--reason x"] {
      expect run_command("receipt A-T1 {half} {usual}").exit_code == 2
    }

    expect refusal("receipt A-T1 --replaces R1 --reason x {usual}").contains("no receipt R1")
    expect refusal("receipt A-T2 {usual}").contains("no ticket A-T2")
    expect refusal("ticket R1").contains("no receipt R1")
    expect receipt_gist(crew("receipt A-T1 {usual}")) == thirty_liters
  })
}

pub const thirty_liters =
  "FUEL RECEIPT R1; Aircraft N1; A-T1 30.0 L; Total 30.0 L; Density 0.8020 kg/L; Mass 24 kg"

test "a receipt can have all that both meters may ever move" {
  on_new_records(:b_in_tenths, _ => {
    kill()
    write_file("meters/b", "500000\n")
    pump("a", 500_000, 2s)
    _ = switch_on()
    for hose in ["A", "B"] {
      _ = crew("settle {hose}-C1 --liters 1000000000000 --reset --by Ann")
      _ = crew("assign {hose}-D1 N1 --liters 1000000000000 --by Ann")
    }

    expect receipt_gist(crew("receipt A-T1 B-T1 --density 0.8999 --by Ann"))
      .ends_with("Total 2000000000000.0 L; Density 0.8999 kg/L; Mass 1799800000000 kg")
  })
}
