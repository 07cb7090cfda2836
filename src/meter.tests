// Five digits of tenths, so a turn is 10,000 liters, which takes 1,000 s at 10 liters a second.
const small = Meter { counter: Counter { rollover: 100_000, liters_per_count: 0.1 }, max_flow: 600 }

test "the advance allows for a rollover" {
  expect small.counter.advance(500, 500) == 0
  expect small.counter.advance(500, 623) == 12.3
  expect small.counter.advance(99_999, 0) == 0.1
  expect small.counter.advance(99_000, 2000) == 300
  expect small.counter.advance(500, 499) == 9999.9
}

test "what the pump can't have moved is doubted" {
  // A minute, two seconds of lag and one count.
  expect small.doubt(0, 6201, 1m) is none
  expect small.doubt(0, 6202, 1m) == :too_fast
  expect small.doubt(99_000, 2000, 1m) is none
  expect small.doubt(500, 499, 1m) == :too_fast
}

test "an outage that's long enough for a full turn is doubted, even if the count is the same" {
  expect small.doubt(500, 500, 997s) is none
  expect small.doubt(500, 500, 998s) == :could_have_turned
  expect small.doubt(500, 600, 998s) is none
  expect small.doubt(500, 600, forever) == :could_have_turned
}

test "nothing is certain without the elapsed time" {
  expect small.doubt(500, 500, none) == :time_unknown
}

test "matches a dial that's turned one count at a time" {
  dial = Meter { counter: Counter { rollover: 7, liters_per_count: 1 }, max_flow: 60 }
  for from in 0..7 {
    for to in 0..7 {
      for seconds in 0..15 {
        var shown = from, fitting = List<Int>()
        for ticks in 0..=seconds + 3 {
          if shown == to { fitting.push(ticks) }
          shown = if shown == 6 { 0 } else { shown + 1 }
        }

        doubt = dial.doubt(from, to, 1s * seconds)
        match fitting {
          [] => expect doubt == :too_fast
          [only] => expect doubt is none and dial.counter.advance(from, to) == Liters(only)
          else => expect doubt == :could_have_turned
        }
      }
    }
  }
}

test "turns are limited to the maximum flow, with its slack" {
  expect small.limit_turns(50_000.1, 1998s) == 20_000.1
  expect small.limit_turns(50_000.2, 1998s) == 10_000.2
  expect small.limit_turns(59_999, 0s) == 9999
  expect Meter { ..small, max_flow: 1_000_000 }.limit_turns(max_volume, forever) == max_volume
}
