// A simulated truck, for the tests that run the real main.
import server/scenarios {
  HostProcess, becomes_true, kill, remove_file, run_command, start_command, wait, write_file,
}
import ../main

// The two trucks differ only in hose B. The one that counts tenths has README.md's settings.
pub table Truck | rollover: Int | liters_per_count: Str | max_liters_per_minute: Int {
  b_in_tenths   | 1_000_000     | "0.1"                 | 200
  b_in_liters   | 10_000        | "1"                   | 300
}

// Hose A counts tenths, with a turn of 100,000 liters, at up to 20 liters a second.
pub fn settings_of(truck: Truck) -> Text {
  """
    \{
      "hose_a": \{
        "count_file": "meters/a",
        "rollover": 1000000,
        "liters_per_count": 0.1,
        "max_liters_per_minute": 1200
      },
      "hose_b": \{
        "count_file": "meters/b",
        "rollover": {truck.rollover},
        "liters_per_count": {truck.liters_per_count},
        "max_liters_per_minute": {truck.max_liters_per_minute}
      }
    }
    """
}

pub const boot_id_file = "/proc/sys/kernel/random/boot_id"

// The recorder has never run. Hose A is at count 999,000, so that it soon rolls over, and B is
// at 0.
pub fn with_truck(truck: Truck, scene: fn()) {
  settings = settings_of(truck)
  files: [(Str, [u8])] = [
    ("truck.json", settings),
    ("meters/a", "999000\n"),
    ("meters/b", "0\n"),
    (boot_id_file, "first\n"),
  ]

  scenarios.run(main.main, autostart: false, settings: ["FUELREC_DATA=data"], files: files, scene)
}

// Starts the recorder, and waits until it has reconciled both hoses.
pub fn switch_on() -> HostProcess {
  process = start_command("record truck.json")
  expect becomes_true(10s, () => process.stdout().contains("Hose B"))
  process
}

// The recorder is running on new records, with hose A at count 1000 and B at 0.
pub fn on_new_records(truck: Truck, scene: fn(HostProcess)) {
  with_truck(truck, () => {
    write_file("meters/a", "1000\n")
    scene(switch_on())
  })
}

// N1 has had 30 liters from hose A, which is at count 1300. Hose B counts tenths.
pub fn while_fueling_on_a(scene: fn()) {
  on_new_records(:b_in_tenths, _ => {
    _ = crew("start A N1")
    pump("a", 1300, 1s)
    scene()
  })
}

// After a crash, N1 is on hold at 30 liters, A-D1 has 80, and hose A is at count 2100.
pub fn while_on_hold_on_a(scene: fn()) {
  while_fueling_on_a(() => {
    kill()
    pump("a", 2100, 2s)
    _ = switch_on()
    scene()
  })
}

// N1 has had 10 liters from hose B, which counts liters and is at count 10.
pub fn while_fueling_on_b(scene: fn(HostProcess)) {
  with_truck(:b_in_liters, () => {
    process = switch_on()
    _ = crew("start B N1")
    pump("b", 10, 1s)
    scene(process)
  })
}

// Lets the time pass, and then has the meter show the count for long enough to be read.
pub fn pump(meter: Str, count: Int, time: Duration) {
  wait(time)
  write_file("meters/{meter}", "{count}\n")
  wait(1s)
}

// A wild count can be read, but the pump had no time to reach it.
pub type MeterFault = missing | empty | junk | past_the_rollover | wild_count

pub fn break_meter(meter: Str, fault: MeterFault) {
  file = "meters/{meter}"
  match fault {
    :missing => remove_file(file)
    :empty => write_file(file, "")
    :junk => write_file(file, "ERR")
    :past_the_rollover => write_file(file, "1000000")
    :wild_count => write_file(file, "7000")
  }
}

// Runs a command that has to succeed, and returns its output.
pub fn crew(command: Str) -> Text {
  result = run_command(command)
  expect result.exit_code == 0
  result.stdout
}

pub fn status_and_summary() -> Text { crew("status") + crew("summary") }

// The order has to be refused, and to change nothing. Returns its message.
pub fn refusal(command: Str) -> Text {
  before = status_and_summary()
  result = run_command(command)
  expect result.exit_code == 1 and status_and_summary() == before
  result.stderr
}

// The lines, without the padding of their columns.
pub fn rows(text: Str) -> List<Text> { text.lines().map(line => line.words().list().join(" ")) }

pub const warning_row = "Warning meter unreadable at the end, so the total may be short"

// The liters that moved, were ticketed and were unexplained in a summary, for both hoses together.
pub fn totals(summary: Str) -> Text {
  ["Liters moved ", "Ticketed ", "Unexplained "]
    .map(label => {
      row = summary.lines().first_where(line => line.starts_with(label)) else panic("no {label}")
      copy (row.words().last() else panic("a row has figures"))
    })
    .join(" ")
}
