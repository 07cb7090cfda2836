// Meters that give no good count, on a simulated truck.
import file_details
import io
import server/scenarios {
  becomes_true, kill, main_host, remove_file, run_command, wait, write_file,
}
import ./rig {
  break_meter, crew, on_new_records, pump, settings_of, switch_on, totals, while_fueling_on_b,
  with_truck,
}

with scenarios

test "a dead meter can end a delivery, but not begin one" {
  while_fueling_on_b(_ => {
    remove_file("meters/b")
    finished = run_command("finish B")
    expect finished.stdout.ends_with("Total     10.0 L\n")
    expect finished.stderr.contains("Hose B's meter can't be read")
    expect run_command("start B N2").exit_code == 1

    pump("b", 30, 10s)
    expect totals(crew("summary")) == "30.0 10.0 20.0"
  })
}

test "fuel that moves while the meter doesn't answer needs confirming" {
  while_fueling_on_b(_ => {
    remove_file("meters/b")
    pump("b", 50, 10s)
    expect crew("status").contains("N1 is ON HOLD at 10.0 L")
  })
}

test "a meter that drops out for a moment doesn't interrupt a delivery, even during an order" {
  while_fueling_on_b(_ => {
    remove_file("meters/b")
    _ = crew("start A N2")
    pump("b", 18, 2s)
    expect crew("finish B").ends_with("Total     18.0 L\n")
  })
}

test "the recorder announces an unreadable meter once, and `status` has the latest reason" {
  on_new_records(:b_in_tenths, recorder => {
    break_meter("a", :missing)
    wait(1500ms)
    break_meter("a", :junk)
    wait(1500ms)
    expect run_command("status").stderr.contains("its file holds no count")

    pump("a", 1000, 0s)
    expect recorder.stdout().count("Hose A's meter can't be read") == 1
    expect recorder.stdout().count("Hose A's meter can be read again") == 1
  })
}

test "one wild count is ignored" {
  while_fueling_on_b(process => {
    write_file("meters/b", "7000")
    expect becomes_true(1s, () => process.stdout().contains("its count jumped to 7000"))
    pump("b", 12, 0s)
    expect crew("finish B").ends_with("Total     12.0 L\n")
  })
}

test "fuel that flowed on hold stays off a delivery that resumes while its meter can't be read" {
  while_fueling_on_b(_ => {
    kill()
    pump("b", 50, 1m)
    _ = switch_on()

    // The meter drops out for two seconds, in which 8 liters flow before the crew's order.
    remove_file("meters/b")
    wait(2s)
    (order, total) = each(("resume B", 10), ("assign B-D1 N1 --by Ann", 50))
    _ = crew(order)
    pump("b", 58, 0s)
    expect crew("status").contains("N1 is ON HOLD at {total}.0 L")
  })
}

test "a delivery that resumes while its meter can't be read goes on if no fuel has moved" {
  while_fueling_on_b(_ => {
    kill()
    pump("b", 50, 1m)
    _ = switch_on()
    remove_file("meters/b")
    _ = crew("resume B")
    pump("b", 50, 1s)
    pump("b", 55, 0s)
    expect crew("status").contains("fueling N1, 15.0 L so far")
  })
}

test "one meter's fuel isn't booked to both hoses, even if its file appears after the start" {
  with_truck(:b_in_liters, () => {
    write_file("meters/a", "0")
    _ = switch_on()
    kill()

    write_file("truck.json", settings_of(:b_in_liters).replace("meters/b", "meters/a"))
    remove_file("meters/a")
    _ = switch_on()
    pump("a", 10, 1s)
    expect not crew("status").contains("B-D1")
  })
}

test "no fuel is booked while both hoses' files lead to one meter, whenever that begins" {
  (linked, target) = each(("a", "b"), ("b", "a"))
  is_before_start = each(false, true)
  with_truck(:b_in_liters, () => {
    write_file("meters/a", "0")
    _ = switch_on()
    remove_file("meters/{linked}")
    remove_file("meters/{target}")
    main_host().run_function(
      () => file_details.make_symlink_below(io.Folder.open_to_edit("meters"), linked, target)
    )
    if is_before_start {
      kill()
      _ = switch_on()
    }

    pump(target, 10, 1s)
    expect totals(crew("summary")) == "0.0 0.0 0.0"
    expect run_command("start A N1").stderr.contains("both hoses have the same count_file")

    // Once that's mended, the fuel goes to its own hose.
    main_host().run_function(() => io.remove("meters/{linked}"))
    pump(linked, 0, 1s)
    expect totals(crew("summary")) == if target == "a" { "1.0 0.0 1.0" } else { "10.0 0.0 10.0" }
  })
}
