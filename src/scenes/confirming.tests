// What the crew may confirm, on a simulated truck.
import shlex
import unicode
import server/scenarios { kill, run_command }
import ./rig { crew, on_new_records, pump, refusal, switch_on, totals, while_on_hold_on_a }

with scenarios

test "a finished aircraft isn't charged for the next one's fuel" {
  while_on_hold_on_a(() => {
    expect crew("finish A").ends_with("Total        30.0 L\n")
    for count in 2300..=7100 by 200 { pump("a", count, 0s) }
    expect refusal("assign A-D1 N1 --by Ann").contains("580.0 L")
    expect refusal("correct A-T1 --from A-D1 --reason rest --by Ann").contains("580.0 L")

    corrected = crew("correct A-T1 --from A-D1 --liters 110 --reason rest --by Ann")
    expect corrected.starts_with("FUEL TICKET A-T2\n")
    expect corrected.ends_with("Total        110.0 L\n")
    expect crew("status").contains("A-D1: where did 500.0 L go?")
  })
}

test "only the aircraft that's being fueled can be confirmed without liters" {
  while_on_hold_on_a(() => {
    pump("a", 2400, 1s)
    expect refusal("assign A-D1 N2 --by Ann").contains("110.0 L")
    expect crew("assign A-D1 N1 --by Ann").contains("fueling N1, 140.0 L so far")
    expect totals(crew("summary")) == "140.0 0.0 0.0"
  })
}

test "the command that `status` suggests works for any aircraft" {
  aircraft = each("N1", "N2")
  while_on_hold_on_a(() => {
    status = crew("status")
    (_, some(rest)) = status.cut_text("Into an aircraft:  fuelrec ") else panic("A-D1 is open")
    _ = crew(rest.cut('\n').0.replace("AIRCRAFT", aircraft).replace(" L ", " 80 "))
    expect not crew("status").contains("where did")
  })
}

test "an aircraft whose ticket was corrected to another can be given the rest" {
  on_new_records(:b_in_liters, _ => {
    kill()
    pump("a", 1900, 2s)
    _ = switch_on()
    mistake = "assign A-D1 N1 --liters 30 --by Ann"
    expect crew(mistake).starts_with("FUEL TICKET A-T1\n")
    _ = refusal(mistake)
    expect crew("correct A-T1 --aircraft N2 --reason typo --by Ann")
      .starts_with("FUEL TICKET A-T2\n")

    issued = crew("assign A-D1 N1 --liters 40 --by Ann")
    expect issued.starts_with("FUEL TICKET A-T3\n") and issued.ends_with("Total      40.0 L\n")
    _ = refusal("assign A-D1 N1 --liters 20 --by Ann")
    expect totals(crew("summary")) == "90.0 70.0 20.0"
  })
}

test "a name that shows nobody is a wrong command line" {
  name = each("\u{200b}", "\u{2800}", "\u{3164}", ".")
  on_new_records(:b_in_liters, _ => {
    expect run_command("close --by {name}").exit_code == 2
    expect crew("summary").starts_with("SHIFT 1 ")
  })
}

test "a name can be in any script, or a number" {
  name = each("李", "007", "O'Neil")
  on_new_records(:b_in_liters, _ => {
    expect crew("close --by \"{name}\"").contains("Closed by {name} at")
  })
}

// The first and last of each range that has the Unicode property.
fn samples(property: Str) -> Text {
  var text = ""
  for code in unicode.property_ranges(property) else panic("that's a property") {
    if Char.of(u32(code)) is some(c) and not c.is_unsafe_to_print() { text.push_char(c) }
  }

  text
}

table Signing | line: Str {
  assign      | "assign A-D1 N1"
  leave       | "leave A-D1"
  settle      | "settle A-C1 --liters 0"
  correct     | "correct A-T1 --liters 0 --reason ."
  receipt     | "receipt A-T1 --density 0.8"
  close       | "close"
}

test "every order that's signed needs a visible letter or digit, and no more" {
  signing = each(Signing.all)
  nobodies: List<Text> = ["Default_Ignorable_Code_Point", "Z", "M", "P", "S"].map(samples)
    + ["\u{115f}\u{1160}\u{3164}\u{ffa0}", "\u{13441}\u{13442}"]  // Blank, but classed as letters.

  on_new_records(:b_in_liters, _ => {
    for nobody in nobodies {
      refused = run_command("{signing.line} {shlex.join(["--by={nobody}"])}")
      expect refused.exit_code == 2 and refused.stderr.contains("--by")
      for visible in ["é", "ש", "٧"] {
        // With no question open, only `close` has anything to do.
        expect run_command("{signing.line} {shlex.join(["--by={nobody}{visible}"])}").exit_code
          == if signing is :close { 0 } else { 1 }
      }
    }
  })
}
