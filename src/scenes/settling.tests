// How many turns of a counter the crew can add, on a simulated truck.
import server/scenarios { kill, move_clock, power_loss, wait, write_file }
import ./rig {
  boot_id_file, crew, on_new_records, pump, refusal, settings_of, switch_on, totals, with_truck,
}

with scenarios

test "a count that went back can be settled for what it shows, but no turn more" {
  (answer, liters) =
    each(("99999.9", "99999.9"), ("0 --reset", "0.0"), ("599999.9 --reset", "599999.9"))
  on_new_records(:b_in_tenths, _ => {
    pump("a", 999, 1s)
    wait(1s)
    expect refusal("settle A-C1 --liters 599999.9 --by Ann").contains(" 99999.9 L")
    _ = crew("settle A-C1 --liters {answer} --by Ann")
    expect totals(crew("summary")) == "{liters} 0.0 {liters}"
    expect refusal("settle A-C1 --liters 599999.9 --by Ann").contains("already been answered")
  })
}

// A turn of hose A's counter is 200 liters, which takes 10 seconds.
fn short_counter_settings() -> Text { settings_of(:b_in_tenths).replace_first("1000000", "2000") }

fn with_a_short_counter(scene: fn()) {
  with_truck(:b_in_tenths, () => {
    write_file("truck.json", short_counter_settings())
    write_file("meters/a", "1000\n")
    _ = switch_on()
    scene()
  })
}

test "an outage can be settled for just the turns that it had time for" {
  with_a_short_counter(() => {
    kill()
    pump("a", 1100, 11s)
    _ = switch_on()
    expect refusal("settle A-C1 --liters 410 --by Ann").contains(" 210.0 L")
    expect refusal("settle A-C1 --liters 400 --by Ann").contains("the counter allows 10.0 L")
    expect crew("settle A-C1 --liters 210 --by Ann").contains("A-D1: where did 210.0 L go?")
  })
}

test "a settlement's turns are limited by the flow in today's settings" {
  with_a_short_counter(() => {
    kill()
    pump("a", 1100, 11s)
    expect switch_on().stdout().contains("A-C1: how much fuel moved")

    kill()
    write_file("truck.json", short_counter_settings().replace("1200", "600"))
    _ = switch_on()
    expect refusal("settle A-C1 --liters 210 --by Ann").contains("the most is 10.0 L")
    expect crew("settle A-C1 --liters 10 --by Ann").contains("A-D1: where did 10.0 L go?")
  })
}

test "the time that a meter was seen idle before an impossible count allows no turn" {
  with_a_short_counter(() => {
    pump("a", 999, 50s)
    wait(1s)
    expect refusal("settle A-C1 --liters 399.9 --by Ann").contains(" 199.9 L")
  })
}

test "an unknown time allows any number of turns" {
  with_a_short_counter(() => {
    power_loss()
    move_clock(-24h)
    write_file(boot_id_file, "second\n")
    _ = switch_on()
    expect crew("settle A-C1 --liters 2000000 --by Ann").contains("where did 2000000.0 L go?")
  })
}
