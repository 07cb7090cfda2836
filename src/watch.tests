import ./meter { Count, Counter }
import ./stamp { Stamp }

// 10 liters a second, and a turn takes 1,000 s.
const small = Meter { counter: Counter { rollover: 10_000, liters_per_count: 1 }, max_flow: 600 }

fn at(time: Duration, count: Count) -> Reading {
  Reading { count, at: Stamp { boot: "x", uptime: time, date: Moment.epoch() + time } }
}

// It saved a count of 100 at the start.
fn watching() -> Watch {
  var watch = Watch.new(small, is_restart: true)
  _ = watch.judge(at(0s, 100), at(0s, 100))
  watch
}

test "however quick a restart is, its first reading wasn't watched" {
  var watch = Watch.new(small, is_restart: true)
  expect watch.judge(at(0s, 100), at(100ms, 101)) == :save(:missed(100ms))
  expect watch.judge(at(100ms, 101), at(600ms, 105)) == :save(:watched)
}

test "a pause of over five seconds is an outage" {
  var watch = watching()
  expect watch.judge(at(0s, 100), at(5s, 110)) == :save(:watched)
  expect watch.judge(at(5s, 110), at(10001ms, 120)) == :save(:missed(5001ms))
  expect watch.judge(at(10001ms, 120), at(1h, 120)) == :save(:doubtful(:could_have_turned))
}

test "an idle meter is saved once a minute, and is watched in between" {
  var watch = watching()
  for second in 1..60 {
    expect watch.judge(at(0s, 100), at(1s * second, 100)) == :nothing_new
  }

  expect watch.judge(at(0s, 100), at(60s, 100)) == :save(:watched)
}

test "one impossible count is a misread" {
  var watch = watching()
  expect watch.judge(at(0s, 100), at(500ms, each(0, 99, 900))) == :misread
  expect watch.judge(at(0s, 100), at(1s, 108)) == :save(:watched)
}

test "an impossible count that stays is for the crew to check" {
  var watch = watching()
  expect watch.judge(at(0s, 100), at(500ms, 0)) == :misread
  expect watch.judge(at(0s, 100), at(1s, 0)) == :save(:doubtful(:too_fast))
}

test "the first change after a restart is an outage's if it's over 2.5 seconds' flow" {
  (count, finding) = each((125, Finding.watched), (126, Finding.missed(2s)))
  var watch = watching()
  expect watch.judge(at(0s, 100), at(2s, count)) == :save(finding)
  expect watch.judge(at(2s, count), at(4s, count + 40)) == :save(:watched)
}

test "a misread doesn't hide that the meter was unreadable before a restart's first change" {
  var watch = watching()
  watch.note_unreadable("it's gone")
  expect watch.judge(at(0s, 100), at(500ms, 900)) == :misread
  expect watch.judge(at(0s, 100), at(1s, 101)) == :save(:missed(1s))
}

test "a fault has the latest reason, and lasts until a good count" {
  var watch = watching()
  watch.note_unreadable("it's gone")
  expect watch.fault == "it's gone"
  _ = watch.judge(at(0s, 100), at(500ms, 900))
  expect watch.fault == "its count jumped to 900"
  _ = watch.judge(at(0s, 100), at(1s, 100))
  expect watch.fault is none
}

test "a resume makes the next reading an outage's only if the meter had a fault" {
  (count, finding) = each((100, Finding.watched), (900, Finding.missed(1s)))
  var watch = watching()
  _ = watch.judge(at(0s, 100), at(500ms, count))
  watch.note_resume()
  expect watch.judge(at(0s, 100), at(1s, 101)) == :save(finding)
}

test "a counter that can turn between two readings can't be followed" {
  expect can_follow(small) and not can_follow(Meter { ..small, max_flow: 90_000 })
}
