// The name after `--by`, on a simulated truck.
import shlex
import unicode
import server/scenarios { run_command }
import ./rig { crew, on_new_records }

with scenarios

test "a name that shows nobody is a wrong command line" {
  name = each("\u{200b}", "\u{2800}", "\u{3164}", ".")
  on_new_records(:b_in_liters, _ => {
    expect run_command("close --by {name}").exit_code == 2
    expect crew("summary").starts_with("SHIFT 1 ")
  })
}

test "a name can be in any script, or a number" {
  name = each("李", "007", "O'Neil")
  on_new_records(:b_in_liters, _ => {
    expect crew("close --by \"{name}\"").contains("Closed by {name} at")
  })
}

// The first and last of each range that has the Unicode property.
fn samples(property: Str) -> Text {
  var text = ""
  for code in unicode.property_ranges(property) else panic("that's a property") {
    if Char.of(u32(code)) is some(c) and not c.is_unsafe_to_print() { text.push_char(c) }
  }

  text
}

table Signing | line: Str {
  assign      | "assign A-D1 N1"
  leave       | "leave A-D1"
  settle      | "settle A-C1 --liters 0"
  correct     | "correct A-T1 --liters 0 --reason ."
  receipt     | "receipt A-T1 --density 0.8"
  close       | "close"
}

test "every order that's signed needs a visible letter or digit, and no more" {
  signing = each(Signing.all)
  nobodies: List<Text> = ["Default_Ignorable_Code_Point", "Z", "M", "P", "S"].map(samples)
    + ["\u{115f}\u{1160}\u{3164}\u{ffa0}", "\u{13441}\u{13442}"]  // Blank, but classed as letters.

  on_new_records(:b_in_liters, _ => {
    for nobody in nobodies {
      refused = run_command("{signing.line} {shlex.join(["--by={nobody}"])}")
      expect refused.exit_code == 2 and refused.stderr.contains("--by")
      for visible in ["é", "ש", "٧"] {
        // With no question open, only `close` has anything to do.
        expect run_command("{signing.line} {shlex.join(["--by={nobody}{visible}"])}").exit_code
          == if signing is :close { 0 } else { 1 }
      }
    }
  })
}
