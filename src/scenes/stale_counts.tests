// A count file that's left over from before a restart, on a simulated truck.
import server/scenarios { kill, remove_file, wait }
import ./rig {
  MeterFault, break_meter, crew, on_new_records, pump, rows, switch_on, while_fueling_on_a,
}

with scenarios

fn restart() {
  kill()
  wait(8s)
  _ = switch_on()
}

fn drop_out(time: Duration, back_at: Int) {
  remove_file("meters/a")
  pump("a", back_at, time)
}

fn expect_hold(aircraft: Str, metered: Str, difference: Str) {
  status = crew("status")
  expect status.contains("{aircraft} is ON HOLD at {metered} L")
  expect status.contains("A-D1: where did {difference} L go?")
}

test "an outage's fuel needs confirming, even if the count file shows it late" {
  while_fueling_on_a(() => {
    restart()
    wait(1s)
    drop_out(4s, 2500)
    expect_hold("N1", "30.0", "120.0")

    _ = crew("assign A-D1 N1 --by Ann")
    issued = rows(crew("finish A"))
    [metered, confirmed, total] = issued.last_items(3) else panic("a ticket is longer")
    expect metered == "Metered 30.0 L" and total == "Total 150.0 L"
    expect confirmed.starts_with("Confirmed 120.0 L of A-D1, by Ann")
  })
}

test "a small first change after a restart needs confirming, if the file was gone just before" {
  while_fueling_on_a(() => {
    restart()
    wait(1s)
    drop_out(2s, 1500)
    expect_hold("N1", "30.0", "20.0")
  })
}

test "a large first change after a restart needs confirming, though the file was never gone" {
  while_fueling_on_a(() => {
    restart()
    pump("a", 1890, 1s)
    wait(1s)
    expect_hold("N1", "30.0", "59.0")
  })
}

test "a late count holds even a delivery that began after the restart" {
  while_fueling_on_a(() => {
    _ = crew("finish A")
    restart()
    _ = crew("start A N2")
    drop_out(2s, 1500)
    expect_hold("N2", "0.0", "20.0")
  })
}

test "each hose's first change after a restart is judged by itself, and by its own flow" {
  count = each(83, 84)
  on_new_records(:b_in_tenths, _ => {
    _ = crew("start A N1")
    _ = crew("start B N2")
    restart()
    pump("a", 1100, 1s)
    pump("b", count, 0s)
    wait(1s)

    status = crew("status")
    expect status.starts_with("Hose A at count 1100: fueling N1, 10.0 L so far\nHose B")
    if count == 83 {
      expect status.ends_with("fueling N2, 8.3 L so far\n")
    } else {
      expect status.contains("N2 is ON HOLD at 0.0 L")
      expect status.contains("B-D1: where did 8.4 L go?")
    }
  })
}

test "a rename while the file is gone doesn't let a late count onto the delivery" {
  while_fueling_on_a(() => {
    restart()
    remove_file("meters/a")
    _ = crew("rename A N2")
    pump("a", 1500, 2s)
    expect_hold("N2", "30.0", "20.0")
  })
}

test "once its count has changed since a restart, a meter may drop out for a moment" {
  while_fueling_on_a(() => {
    restart()
    pump("a", 1400, 1s)
    drop_out(2s, 1800)
    expect crew("status").starts_with("Hose A at count 1800: fueling N1, 80.0 L so far\nHose B")
    expect rows(crew("finish A")).last_items(2) == ["Metered 80.0 L", "Total 80.0 L"]
  })
}

test "a meter may drop out for a moment after the first start, which ends no outage" {
  on_new_records(:b_in_tenths, _ => {
    _ = crew("start A N1")
    drop_out(2s, 1400)
    expect crew("status").contains("fueling N1, 40.0 L so far")
  })
}

type ReadFault = MeterFault where it is not :wild_count

fn fail_for_a_second(fault: ReadFault) {
  break_meter("a", fault)
  wait(1s)
}

// What can happen while the file still has its old count. None of it shows that the count is good.
type Interlude = unreadable(ReadFault) | wild_count | new_delivery | restart | pause

type Interludes = List<Interlude> where it.size <= 4

// Any more, and the pump might be too slow for it, which is a counter check.
type Tenths = Int where 1 <= it <= 600

fn play(interlude: Interlude, old_count: Int) {
  match interlude {
    :unreadable(fault) => fail_for_a_second(fault)
    :wild_count => break_meter("a", :wild_count)
    :new_delivery => _ = crew("finish A") + crew("start A N1")
    :restart => restart()
    :pause => drop_out(6s, old_count)
  }

  _ = crew("status")
  pump("a", old_count, 0s)
}

test "a count that's late charges at most 2.5 seconds' flow unconfirmed, and none after a fault" (
  was_partly_shown: Bool,
  interludes: Interludes,
  just_before: ReadFault?,
  late: Tenths,
) {
  on_new_records(:b_in_tenths, _ => {
    _ = crew("start A N1")
    old_count = if was_partly_shown { 1100 } else { 1000 }
    kill()
    pump("a", old_count, 8s)
    _ = switch_on()
    if was_partly_shown { _ = crew("resume A") + crew("leave A-D1 --by Ann") }

    for interlude in interludes { play(interlude, old_count) }
    if just_before is some(fault) { fail_for_a_second(fault) }
    pump("a", old_count + late, 0s)
    wait(1s)

    (status, liters) = (crew("status"), "{late / 10}.{late % 10} L")
    if late <= 500 and just_before is none {
      expect status.contains("fueling N1, {liters} so far\nHose B")
    } else {
      expect status.contains("N1 is ON HOLD at 0.0 L") and status.contains("where did {liters} go?")
    }
  })
}
