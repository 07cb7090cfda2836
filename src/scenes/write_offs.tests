// What a reset writes off, on a simulated truck.
import server/scenarios { kill, power_loss }
import ./rig { crew, on_new_records, pump, rows, switch_on }

with scenarios

// The counter went from 1000 to 1900, which is 90 liters, or a turn more.
fn after_two_hours_off(scene: fn()) {
  on_new_records(:b_in_liters, _ => {
    power_loss()
    pump("a", 1900, 2h)
    _ = switch_on()
    _ = crew("settle B-C1 --liters 0 --by Ann")
    scene()
  })
}

fn mentions_a_write_off(summary: Str) -> Bool { summary.lower_ascii().contains("written off") }

test "a reset for less than the counter shows is written off, for good" {
  after_two_hours_off(() => {
    _ = crew("settle A-C1 --liters 20 --reset --by Ann")
    open = crew("summary")
    expect open.contains("Z; 70.0 L written off\nB-C1 ")
    expect rows(open)[7..13] == [
      "Liters moved 20.0 0.0 20.0",
      "Ticketed 0.0 0.0 0.0",
      "Unexplained 20.0 0.0 20.0",
      "In progress 0.0 0.0 0.0",
      "Written off 70.0 0.0 70.0",
      "",
    ]

    _ = crew("leave A-D1 --by Ann")
    closed = crew("close --by Ann")
    expect rows(closed)[9..12] == ["Unexplained 20.0 0.0 20.0", "Written off 70.0 0.0 70.0", ""]
    expect closed.contains("Z; 70.0 L written off\nB-C1 ")
    expect not mentions_a_write_off(crew("close --by Ann"))

    power_loss()
    expect crew("summary 1") == closed
  })
}

test "a reset for as much as the counter shows writes nothing off" {
  liters = each(90, 95)
  after_two_hours_off(() => {
    _ = crew("settle A-C1 --liters {liters} --reset --by Ann")
    expect not mentions_a_write_off(crew("summary"))
  })
}

test "a reset for a count that the pump can't have reached writes nothing off" {
  on_new_records(:b_in_liters, _ => {
    kill()
    pump("a", 5, 2s)
    _ = switch_on()
    _ = crew("settle A-C1 --liters 0 --reset --by Ann")
    expect not mentions_a_write_off(crew("summary") + crew("close --by Ann"))
  })
}
