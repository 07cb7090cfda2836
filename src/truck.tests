import sim
import system { FakeDisk }
import unix { Process }

with Fs, Disk, FileInfo, FileControl = FakeDisk.new()

// Reads a meter that shows this text, and takes this long to answer.
fn read_showing(text: Str, time: Duration) -> Reading {
  fitting = Fitting {
    count_file: "a",
    rollover: 100,
    liters_per_count: 1,
    max_liters_per_minute: 60,
  }

  Fs.files["a"] = copy text.bytes
  Process.read_clock.answer_next(0)
  Process.read_clock.answer_next(time.micros() * 1000)
  fitting.read(Fitting { ..fitting, count_file: "b" }, "x")
}

test "a count that took over a second to read isn't used" {
  expect read_showing("99\n", 1s).count == 99
  expect read_showing("99\n", 1001ms) fails Unreadable { reason: "it was too slow" }
}

test "a file that holds anything but one possible count is unreadable" {
  text = each("", "100", "-1", "+1", "1.5", "1 2", "0x1", "99999999999999999999")
  expect read_showing(text, 0s) fails Unreadable { .. }
}

type Milliseconds = Int where 0 <= it <= 400

test "an empty file is unreadable just if it stays so for a fifth of a second" (
  empty_for: Milliseconds,
) {
  sim.set_max_delay(0ms)
  (answer, _) = tasks.all(
    () => ("{read_showing("", 0s).count}") catch e { e.reason },
    () => {
      _ = tasks.sleep(1ms * empty_for)
      Fs.files["a"] = copy "7".bytes
    },
  )

  // Right at the limit, either may come first.
  if empty_for != 200 {
    expect answer == if empty_for < 200 { "7" } else { "its file holds no count" }
  }
}
