// What the crew may confirm, on a simulated truck.
import server/scenarios { kill, run_command }
import ./rig {
  crew, on_new_records, pump, refusal, switch_on, totals, while_on_hold_on_a, with_truck,
}

with scenarios

test "a finished aircraft isn't charged for the next one's fuel" {
  while_on_hold_on_a(() => {
    expect crew("finish A").ends_with("Total        30.0 L\n")
    for count in 2300..=7100 by 200 { pump("a", count, 0s) }
    expect refusal("assign A-D1 N1 --by Ann").contains("580.0 L")
    expect refusal("correct A-T1 --from A-D1 --reason rest --by Ann").contains("580.0 L")

    corrected = crew("correct A-T1 --from A-D1 --liters 110 --reason rest --by Ann")
    expect corrected.starts_with("FUEL TICKET A-T2\n")
    expect corrected.ends_with("Total        110.0 L\n")
    expect crew("status").contains("A-D1: where did 500.0 L go?")
  })
}

test "only the aircraft that's being fueled can be confirmed without liters" {
  while_on_hold_on_a(() => {
    pump("a", 2400, 1s)
    expect refusal("assign A-D1 N2 --by Ann").contains("110.0 L")
    expect crew("assign A-D1 N1 --by Ann").contains("fueling N1, 140.0 L so far")
    expect totals(crew("summary")) == "140.0 0.0 0.0"
  })
}

test "the command that `status` suggests works for any aircraft" {
  aircraft = each("N1", "N2")
  while_on_hold_on_a(() => {
    status = crew("status")
    (_, some(rest)) = status.cut_text("Into an aircraft:  fuelrec ") else panic("A-D1 is open")
    _ = crew(rest.cut('\n').0.replace("AIRCRAFT", aircraft).replace(" L ", " 80 "))
    expect not crew("status").contains("where did")
  })
}

test "an aircraft whose ticket was corrected to another can be given the rest" {
  on_new_records(:b_in_liters, _ => {
    kill()
    pump("a", 1900, 2s)
    _ = switch_on()
    mistake = "assign A-D1 N1 --liters 30 --by Ann"
    expect crew(mistake).starts_with("FUEL TICKET A-T1\n")
    _ = refusal(mistake)
    expect crew("correct A-T1 --aircraft N2 --reason typo --by Ann")
      .starts_with("FUEL TICKET A-T2\n")

    issued = crew("assign A-D1 N1 --liters 40 --by Ann")
    expect issued.starts_with("FUEL TICKET A-T3\n") and issued.ends_with("Total      40.0 L\n")
    _ = refusal("assign A-D1 N1 --liters 20 --by Ann")
    expect totals(crew("summary")) == "90.0 70.0 20.0"
  })
}

test "fuel that the crew doesn't confirm stays off the ticket" {
  with_truck(:b_in_liters, () => {
    _ = switch_on()
    _ = crew("start B N1")
    kill()
    pump("b", 100, 1m)
    _ = switch_on()
    _ = crew("resume B")
    pump("b", 110, 1s)

    finished = run_command("finish B")
    expect finished.stdout.ends_with("Total        10.0 L\n")
    expect finished.stderr.contains("B-D1: where did 100.0 L go?")
    expect crew("assign B-D1 N2 --liters 60 --by Ann").ends_with("Total      60.0 L\n")
    _ = crew("leave B-D1 --by Ann")
    _ = crew("correct B-T1 --liters 15 --from B-D1 --aircraft N3 --reason gauge --by Ann")
    expect totals(crew("close --by Ann")) == "110.0 75.0 35.0"
  })
}
