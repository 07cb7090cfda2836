import system { FakeDisk }
import unix { Process }

with Fs, Disk, FileInfo, FileControl = FakeDisk.new()

// Reads a meter that shows this text, and takes this long to answer.
fn read_showing(text: Str, time: Duration) -> Reading {
  fitting = Fitting {
    count_file: "a",
    rollover: 100,
    liters_per_count: 1,
    max_liters_per_minute: 60,
  }

  Fs.files["a"] = copy text.bytes
  Process.read_clock.answer_next(0)
  Process.read_clock.answer_next(time.micros() * 1000)
  fitting.read(Fitting { ..fitting, count_file: "b" }, "x")
}

test "a count that took over a second to read isn't used" {
  expect read_showing("99\n", 1s).count == 99
  expect read_showing("99\n", 1001ms) fails Unreadable { reason: "it was too slow" }
}

test "a file that holds anything but one possible count is unreadable" {
  text = each("", "100", "-1", "+1", "1.5", "1 2", "0x1", "99999999999999999999")
  expect read_showing(text, 0s) fails Unreadable { .. }
}
