// These tests run the real main on a simulated truck.
import server/scenarios { CommandResult, kill, remove_file, run_command, wait, write_file }
import ./rig { pump, switch_on, truck_json, with_truck }

with scenarios

test "the recorder reports fuel that moved while it was down" {
  with_truck(main, () => {
    first = switch_on()
    expect first.stdout() == "Hose A at count 999000: no delivery\nHose B at count 0: no delivery\n"

    kill()
    pump("a", 2000, 1m)
    expect switch_on().stdout().contains("A-D1: where did 300.0 L go?")
  })
}

test "a signal stops the recorder" {
  with_truck(main, () => {
    process = switch_on()
    process.signal(each(:term, :int, :hup))
    expect process.wait_for_exit(1s) == 0
  })
}

test "only one recorder uses a folder" {
  with_truck(main, () => {
    _ = switch_on()
    expect run_command("record truck.json")
      == CommandResult { exit_code: 3, stderr: "fuelrec: another recorder is using data\n" }
  })
}

table BadSetting | good: Str            | bad: Str   | message: Str {
  no_rollover    | `"rollover": 10000,` | ""         | "rollover"
  too_fine       | "0.1"                | "0.0001"   | "liters_per_count"
  too_short      | "10000,"             | "20,"      | "could go all the way round"
  one_meter      | "meters/b"           | "meters/a" | "the same count_file"
}

test "settings that can't work are refused" {
  setting = each(BadSetting.all)
  with_truck(main, () => {
    write_file("truck.json", truck_json.replace(setting.good, setting.bad))
    result = run_command("record truck.json")
    expect result.exit_code == 2 and result.stderr.contains(setting.message)
  })
}

test "a counter's scale can't change under its records" {
  with_truck(main, () => {
    _ = switch_on()
    kill()
    write_file("truck.json", truck_json.replace("0.1", "0.2"))
    result = run_command("record truck.json")
    expect result.exit_code == 3 and result.stderr.contains("0.100 liters per count")
  })
}

test "the first start needs both meters, and later ones don't" {
  with_truck(main, () => {
    remove_file("meters/a")
    result = run_command("record truck.json")
    expect result.exit_code == 3 and result.stderr.contains("needs a first reading")

    write_file("meters/a", "5")
    _ = switch_on()
    kill()
    write_file("meters/a", each("", "-1", "1000000", "12 34"))
    process = switch_on()
    expect process.stdout().contains("Hose A's meter can't be read")

    pump("a", 25, 1s)
    expect process.stdout().contains("A-D1: where did 2.0 L go?")
  })
}

test "the records can be read while the recorder is down" {
  with_truck(main, () => {
    expect run_command("status")
      == CommandResult { exit_code: 3, stderr: "fuelrec: there are no records in data\n" }

    _ = switch_on()
    pump("b", 12, 1s)
    kill()
    expect run_command("status").stdout.contains("B-D1: where did 12.0 L go?")
    expect run_command("summary").stdout.contains("Unexplained       0.0    12.0   12.0")
    expect run_command("summary 1") == run_command("summary")
    expect run_command("summary 2").exit_code == 1
    expect run_command("ticket A-T1").exit_code == 1
    expect run_command("ticket A-D1").exit_code == 2
  })
}

test "the crew is told when the recorder or a meter isn't working" {
  with_truck(main, () => {
    _ = switch_on()
    idle = "Hose A at count 999000: no delivery\nHose B at count 0: no delivery\n"
    expect run_command("status") == CommandResult { stdout: idle }

    write_file("meters/b", "ERR")
    expect run_command("status").stderr == "Hose B's meter can't be read: its file holds no count\n"

    kill()
    stopped = "The recorder isn't running. This is what it last saved.\n"
    expect run_command("status") == CommandResult { stdout: idle, stderr: stopped }
  })
}
