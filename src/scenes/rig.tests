// A simulated truck, for the tests that run the real main.
import server/scenarios { HostProcess, becomes_true, run_command, start_command, wait, write_file }

// Hose A counts tenths, with a turn of 100,000 liters, at up to 20 liters a second. Hose B counts
// liters, with a turn of 10,000, at up to 5 a second.
pub const truck_json = `
  {
    "hose_a": {
      "count_file": "meters/a",
      "rollover": 1000000, "liters_per_count": 0.1, "max_liters_per_minute": 1200
    },
    "hose_b": {
      "count_file": "meters/b",
      "rollover": 10000, "liters_per_count": 1, "max_liters_per_minute": 300
    }
  }
  `

pub const boot_id_file = "/proc/sys/kernel/random/boot_id"

pub fn with_truck(main: concurrent fn() -> u8, scene: fn()) {
  files: [(Str, [u8])] = [
    ("truck.json", truck_json),
    ("meters/a", "999000\n"),
    ("meters/b", "0\n"),
    (boot_id_file, "first\n"),
  ]

  scenarios.run(main, autostart: false, settings: ["FUELREC_DATA=data"], files: files, scene)
}

// Starts the recorder, and waits until it has reconciled both hoses.
pub fn switch_on() -> HostProcess {
  process = start_command("record truck.json")
  expect becomes_true(10s, () => process.stdout().contains("Hose B"))
  process
}

// The recorder is running on new records, with hose A at count 1000.
pub fn from_count_1000(main: concurrent fn() -> u8, scene: fn()) {
  with_truck(main, () => {
    write_file("meters/a", "1000\n")
    _ = switch_on()
    scene()
  })
}

// README.md's settings, where hose B counts tenths too, at up to 200 liters a minute.
pub const readme_json = `
  {
    "hose_a": {
      "count_file": "meters/a",
      "rollover": 1000000, "liters_per_count": 0.1, "max_liters_per_minute": 1200
    },
    "hose_b": {
      "count_file": "meters/b",
      "rollover": 1000000, "liters_per_count": 0.1, "max_liters_per_minute": 200
    }
  }
  `

// The recorder is running on new records and README.md's settings, with hose A at count 1000.
pub fn on_readme_truck(main: concurrent fn() -> u8, scene: fn(HostProcess)) {
  with_truck(main, () => {
    write_file("truck.json", readme_json)
    write_file("meters/a", "1000\n")
    scene(switch_on())
  })
}

// Lets the time pass, and then has the meter show the count for long enough to be read.
pub fn pump(meter: Str, count: Int, time: Duration) {
  wait(time)
  write_file("meters/{meter}", "{count}\n")
  wait(1s)
}

// Runs a command that has to succeed, and returns its output.
pub fn crew(command: Str) -> Text {
  result = run_command(command)
  expect result.exit_code == 0
  result.stdout
}

// The order has to be refused, and to change nothing. Returns its message.
pub fn refusal(command: Str) -> Text {
  before = crew("status") + crew("summary")
  result = run_command(command)
  expect result.exit_code == 1 and crew("status") + crew("summary") == before
  result.stderr
}

// The lines, without the padding of their columns.
pub fn rows(text: Str) -> List<Text> { text.lines().map(line => line.words().list().join(" ")) }

// The liters that moved, were ticketed and were unexplained in a summary, for both hoses together.
pub fn totals(summary: Str) -> Text {
  ["Liters moved ", "Ticketed ", "Unexplained "]
    .map(label => {
      row = summary.lines().first_where(line => line.starts_with(label)) else panic("no {label}")
      copy (row.words().last() else panic("a row has figures"))
    })
    .join(" ")
}
