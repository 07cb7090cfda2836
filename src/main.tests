// Starting the recorder, and the command line, on a simulated truck. scenes/ has the other
// subjects.
import server/scenarios { CommandResult, kill, remove_file, run_command, write_file }
import ./scenes/rig {
  crew, pump, refusal, settings_of, switch_on, totals, while_fueling_on_a, with_truck,
}

with scenarios

test "the recorder reports fuel that moved while it was down" {
  with_truck(:b_in_liters, () => {
    first = switch_on()
    expect first.stdout() == "Hose A at count 999000: no delivery\nHose B at count 0: no delivery\n"

    kill()
    pump("a", 2000, 1m)
    expect switch_on().stdout().contains("A-D1: where did 300.0 L go?")
  })
}

test "only one recorder uses a folder" {
  with_truck(:b_in_liters, () => {
    _ = switch_on()
    expect run_command("record truck.json")
      == CommandResult { exit_code: 3, stderr: "fuelrec: another recorder is using data\n" }
  })
}

table BadSetting | good: Str            | bad: Str   | message: Str {
  no_rollover    | `"rollover": 10000,` | ""         | "rollover"
  too_fine       | "0.1"                | "0.0001"   | "liters_per_count"
  too_short      | "10000,"             | "20,"      | "could go all the way round"
  one_meter      | "meters/b"           | "meters/a" | "the same count_file"
}

test "settings that can't work are refused" {
  setting = each(BadSetting.all)
  with_truck(:b_in_liters, () => {
    write_file("truck.json", settings_of(:b_in_liters).replace(setting.good, setting.bad))
    result = run_command("record truck.json")
    expect result.exit_code == 2 and result.stderr.contains(setting.message)
  })
}

test "a counter's scale can't change under its records" {
  with_truck(:b_in_liters, () => {
    _ = switch_on()
    kill()
    write_file("truck.json", settings_of(:b_in_liters).replace("0.1", "0.2"))
    result = run_command("record truck.json")
    expect result.exit_code == 3 and result.stderr.contains("0.100 liters per count")
  })
}

test "the first start needs both meters, and later ones don't" {
  with_truck(:b_in_liters, () => {
    remove_file("meters/a")
    result = run_command("record truck.json")
    expect result.exit_code == 3 and result.stderr.contains("needs a first reading")

    write_file("meters/a", "5")
    _ = switch_on()
    kill()
    write_file("meters/a", each("", "-1", "1000000", "12 34"))
    process = switch_on()
    expect process.stdout().contains("Hose A's meter can't be read")

    pump("a", 25, 1s)
    expect process.stdout().contains("A-D1: where did 2.0 L go?")
  })
}

test "the records can be read while the recorder is down" {
  with_truck(:b_in_liters, () => {
    expect run_command("status")
      == CommandResult { exit_code: 3, stderr: "fuelrec: there are no records in data\n" }

    _ = switch_on()
    pump("b", 12, 1s)
    kill()
    expect run_command("status").stdout.contains("B-D1: where did 12.0 L go?")
    expect run_command("summary").stdout.contains("Unexplained       0.0    12.0   12.0")
    expect run_command("summary 1") == run_command("summary")
    expect run_command("summary 2").exit_code == 1
    expect run_command("ticket A-T1").exit_code == 1
    expect run_command("ticket A-D1").exit_code == 2
  })
}

test "the crew is told when the recorder or a meter isn't working" {
  with_truck(:b_in_liters, () => {
    _ = switch_on()
    idle = "Hose A at count 999000: no delivery\nHose B at count 0: no delivery\n"
    expect run_command("status") == CommandResult { stdout: idle }

    write_file("meters/b", "ERR")
    expect run_command("status").stderr == "Hose B's meter can't be read: its file holds no count\n"

    kill()
    stopped = "The recorder isn't running. This is what it last saved.\n"
    expect run_command("status") == CommandResult { stdout: idle, stderr: stopped }
  })
}

test "a shift with an interrupted delivery, from start to close" {
  with_truck(:b_in_liters, () => {
    _ = switch_on()
    expect crew("start a n123ab") == "Hose A at count 999000: fueling N123AB, 0.0 L so far\n"
    pump("a", 999_300, 1s)

    // The counter rolls over while the recorder is down.
    kill()
    pump("a", 2300, 1m)
    expect run_command("finish A").stderr.contains("nothing was done")
    expect switch_on().stdout().contains("N123AB is ON HOLD at 30.0 L")
    expect run_command("close --by Ann").exit_code == 1
    expect crew("assign A-D1 N123AB --by Ann").contains("fueling N123AB, 330.0 L so far")

    pump("a", 2500, 1s)
    issued = crew("finish A")
    expect issued.contains("Metered      50.0 L\nConfirmed    300.0 L of A-D1, by Ann")
    expect issued.ends_with("Total        350.0 L\n") and crew("ticket A-T1") == issued

    expect crew("correct A-T1 --liters 346 --reason sample --by Bo").contains("Corrects     A-T1")
    expect crew("ticket A-T1").starts_with(issued)
    closed = crew("close --by Bo")
    expect totals(closed) == "350.0 346.0 4.0" and crew("summary 1") == closed
  })
}

test "an order books the fuel up to that moment, without waiting for the next reading" {
  with_truck(:b_in_liters, () => {
    _ = switch_on()
    write_file("meters/b", "3")
    _ = crew("start B N1")
    write_file("meters/b", "8")
    _ = crew("finish B")
    expect totals(crew("summary")) == "8.0 5.0 3.0"
  })
}

table Mistake   | command: Str                                   | exit_code: Int | message: Str {
  busy_hose     | "start A N2"                                   | 1              | "has a delivery open"
  idle_hose     | "finish B"                                     | 1              | "has no delivery open"
  running       | "resume A"                                     | 1              | "isn't on hold"
  no_difference | "assign A-D1 N1 --by Ann"                      | 1              | "no such difference"
  too_much      | "assign B-D1 N1 --liters 9.001 --by Ann"       | 1              | "only 9.0 L"
  no_liters     | "assign B-D1 N1 --by Ann"                      | 1              | "now has 9.0 L"
  no_check      | "settle A-C1 --liters 0 --by Ann"              | 1              | "no such counter check"
  no_ticket     | "correct B-T1 --liters 0 --reason x --by Ann"  | 1              | "no such ticket"
  other_hose    | "correct A-T1 --from B-D1 --reason x --by Ann" | 1              | "through hose A"
  unsigned      | "assign B-D1 N1"                               | 2              | "--by"
  negative      | "assign B-D1 N1 --liters -1 --by Ann"          | 2              | "--liters"
  third_hose    | "start C N1"                                   | 2              | "must be A or B"
}

test "a mistake is explained, and changes nothing" {
  mistake = each(Mistake.all)
  with_truck(:b_in_liters, () => {
    _ = switch_on()
    _ = crew("start A N1")
    pump("b", 9, 1s)
    before = crew("summary")
    result = run_command(mistake.command)
    expect result.exit_code == mistake.exit_code and result.stderr.contains(mistake.message)
    expect crew("summary") == before
  })
}

test "a close, a correction or an assignment that can't be done says why" {
  while_fueling_on_a(() => {
    expect refusal("close --by Ann").contains("hose A has a delivery or a question open")
    _ = crew("finish A")

    correct = "correct A-T1 --reason x --by Ann"
    expect refusal("{correct} --liters 30").contains("that wouldn't change the ticket")
    expect refusal("{correct} --liters 31").contains("so add --from")
    expect crew("{correct} --liters 26").starts_with("FUEL TICKET A-T2\n")
    expect refusal("{correct} --liters 26").contains("corrected by this hose's T2")
    expect refusal("assign A-D1 N2 --liters 0 --by Ann").contains("no more fuel")
  })
}
