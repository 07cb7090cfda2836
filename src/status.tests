import ./helpers { new_books, noon, plane, reading }

test "a hose with no questions takes one line" {
  var all = new_books()
  _ = all.carry_out(:start(:a, plane("N1")), noon)
  all.record(:a, reading(9900), :watched)
  expect of_hose(all, :a) == "Hose A at count 9900: fueling N1, 100.0 L so far\n"
  expect of_hose(all, :b) == "Hose B at count 0: no delivery\n"
}

test "after an outage, the crew is asked about the delivery and the difference" {
  var all = new_books()
  _ = all.carry_out(:start(:a, plane("N1")), noon)
  all.record(:a, reading(100), :missed(1m))
  all.record(:a, reading(105), :watched)
  expect of_hose(all, :a) == """
    Hose A at count 105: N1 is ON HOLD at 0.0 L, and gets no more fuel
        If the hose is still on it:  fuelrec resume A
        If it isn't:                 fuelrec finish A
      A-D1: where did 305.0 L go?
        305.0 L moved from 1970-01-01 12:00:00Z to 1970-01-01 12:00:00Z, 300.0 L of it in an outage.
        Into an aircraft:  fuelrec assign A-D1 AIRCRAFT --liters L --by NAME
        Nobody knows:      fuelrec leave A-D1 --by NAME

    """
}

test "a check suggests the counter's amount, unless that's impossible" {
  var all = new_books()
  all.record(:a, reading(100), :doubtful(each(:could_have_turned, :time_unknown)))
  expect of_hose(all, :a)
    .contains("Count 9800 to 100 is 300.0 L, and a full turn is 10000.0 L more")
  expect of_hose(all, :a).contains("settle A-C1 --liters 300.0 --by NAME")

  all.record(:a, reading(99), :doubtful(:too_fast))
  expect of_hose(all, :a).contains("settle A-C2 --liters L --by NAME")
}
