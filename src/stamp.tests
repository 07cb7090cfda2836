fn at(boot: Str, uptime: Duration, date: Duration) -> Stamp {
  Stamp { boot, uptime, date: Moment.epoch() + date }
}

test "within one boot, the date is ignored" {
  expect at("x", 70s, 1h).since(at("x", 10s, 9h)) == 60s
  expect at("x", 10s, 9h).since(at("x", 10s, 1h)) == 0s
}

test "across a reboot, the date is all that there is" {
  expect at("y", 20s, 10h).since(at("x", 5h, 9h)) == 1h
}

test "a date that leaves no time for the reboot is wrong" {
  expect at("y", 20s, 0s).since(at("x", 5h, 9h)) is none
  expect at("y", 20s, 9h + 19s).since(at("x", 5h, 9h)) is none
  expect at("y", 20s, 9h + 20s).since(at("x", 5h, 9h)) == 20s
}

test "an uptime that runs backward is wrong, whatever the date says" {
  expect at("x", 9s, 10h).since(at("x", 10s, 9h)) is none
}

test "a date that's far in the future is taken as it is" {
  centuries = 24h * 365 * 900
  expect at("y", 20s, centuries).since(at("x", 5h, 0s)) == centuries
  expect at("y", 20s, 0s).since(at("x", 5h, centuries)) is none
}
