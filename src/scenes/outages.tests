// Each way that the recorder can lose sight of the meters, on a simulated truck.
import file_details
import io
import unix { Process }
import server/scenarios {
  becomes_true, kill, main_host, move_clock, power_loss, remove_file, run_command, set_disk_fault,
  wait, write_file,
}
import ./rig { boot_id_file, crew, pump, switch_on, totals, while_fueling_on_b, with_truck }

// A scene's uptime runs on through a power cut, where a real one starts again.
shared type Rebootable { booted: Int = 0 }

Rebootable is Process {
  fn read_clock(self, which: unix.SystemClock) -> Int { Process.read_clock(which) - @booted }

  forward pid, user, group, identity, groups, is_alive, resource_limit, priority, host_name
  forward program_name, program_path, system, uname, cpu_count, cpus, resource_usage
}

with scenarios, Process = Rebootable {}

fn boot_again() {
  Process.booted += Process.read_clock(:since_boot)
  write_file(boot_id_file, "boot at {Process.booted}\n")
}

test "a delivery resumes by itself after a reboot in which no fuel moved" {
  while_fueling_on_b(_ => {
    power_loss()
    wait(2m)
    boot_again()
    expect switch_on().stdout().contains("fueling N1, 10.0 L so far")
    pump("b", 20, 1s)
    expect crew("finish B").ends_with("Total     20.0 L\n")
  })
}

test "an outage that's long enough to hide a turn of the counter isn't guessed at" {
  while_fueling_on_b(_ => {
    power_loss()
    pump("b", 50, 40m)
    boot_again()
    expect switch_on().stdout().contains("B-C1: how much fuel moved")
    expect totals(crew("summary")) == "10.0 0.0 0.0"

    expect run_command("settle B-C1 --liters 10000 --by Ann").stderr.contains("allows 40.0 L")
    expect crew("settle B-C1 --liters 10040 --by Ann").contains("B-D1: where did 10040.0 L go?")
    expect crew("finish B").ends_with("Total        10.0 L\n")
    expect totals(crew("summary")) == "10050.0 10.0 10040.0"
  })
}

test "a date that's set back matters only after a reboot" {
  while_fueling_on_b(_ => {
    kill()
    move_clock(-24h)
    pump("b", 50, 1m)
    expect switch_on().stdout().contains("B-D1: where did 40.0 L go?")

    power_loss()
    move_clock(-24h)
    boot_again()
    expect switch_on().stdout().contains("The clock is wrong")
  })
}

test "a date that jumps doesn't interrupt a delivery" {
  while_fueling_on_b(_ => {
    move_clock(each(-24h, 24h))
    pump("b", 20, 1s)
    expect crew("finish B").ends_with("Total     20.0 L\n")
  })
}

test "a reset that the pump had no time for isn't taken for a rollover" {
  while_fueling_on_b(_ => {
    kill()
    pump("b", 0, 1m)
    expect switch_on().stdout().contains("The pump can't move that much")
    _ = crew("settle B-C1 --liters 0 --reset --by Ann")
    _ = crew("resume B")
    pump("b", 5, 1s)
    _ = crew("finish B")
    expect totals(crew("close --by Ann")) == "15.0 15.0 0.0"
  })
}

test "fuel that moves while the recorder is frozen needs confirming" {
  while_fueling_on_b(_ => {
    main_host().pause(30s)
    pump("b", 50, 10s)
    wait(30s)
    expect crew("status").contains("N1 is ON HOLD at 10.0 L")
  })
}

test "so does fuel that moves while the meter doesn't answer" {
  while_fueling_on_b(_ => {
    remove_file("meters/b")
    pump("b", 50, 10s)
    expect crew("status").contains("N1 is ON HOLD at 10.0 L")
  })
}

test "a full disk stops the recorder, and it issues no ticket that it can't keep" {
  while_fueling_on_b(process => {
    set_disk_fault(each(:full, :error))
    finished = run_command("finish B")
    expect finished.exit_code == 3 and finished.stdout == ""
    expect process.wait_for_exit(5s) == 3 and process.stderr().contains("can't be written")

    set_disk_fault(:ok)
    pump("b", 50, 1m)
    _ = switch_on()
    expect crew("finish B").ends_with("Total        10.0 L\n")
    expect totals(crew("summary")) == "50.0 10.0 40.0"
  })
}

test "one wild count is ignored" {
  while_fueling_on_b(process => {
    write_file("meters/b", "7000")
    expect becomes_true(1s, () => process.stdout().contains("its count jumped to 7000"))
    pump("b", 12, 0s)
    expect crew("finish B").ends_with("Total     12.0 L\n")
  })
}

test "fuel that flowed on hold stays off a delivery that resumes while its meter can't be read" {
  while_fueling_on_b(_ => {
    kill()
    pump("b", 50, 1m)
    _ = switch_on()

    // The meter drops out for two seconds, in which 8 liters flow before the crew's order.
    remove_file("meters/b")
    wait(2s)
    (order, total) = each(("resume B", 10), ("assign B-D1 N1 --by Ann", 50))
    _ = crew(order)
    pump("b", 58, 0s)
    expect crew("status").contains("N1 is ON HOLD at {total}.0 L")
  })
}

test "a delivery that resumes while its meter can't be read goes on if no fuel has moved" {
  while_fueling_on_b(_ => {
    kill()
    pump("b", 50, 1m)
    _ = switch_on()
    remove_file("meters/b")
    _ = crew("resume B")
    pump("b", 50, 1s)
    pump("b", 55, 0s)
    expect crew("status").contains("fueling N1, 15.0 L so far")
  })
}

test "a meter that drops out for a moment doesn't interrupt a delivery, even during an order" {
  while_fueling_on_b(_ => {
    remove_file("meters/b")
    _ = crew("start A N2")
    pump("b", 18, 2s)
    expect crew("finish B").ends_with("Total     18.0 L\n")
  })
}

test "an order that the crew gave up on doesn't confirm fuel that was pumped after it" {
  while_fueling_on_b(_ => {
    kill()
    pump("b", 50, 1m)
    process = switch_on()

    // Ann confirms 40 liters, gets no reply, and fuels another aircraft.
    process.signal(:stop)
    expect run_command("assign B-D1 N1 --by Ann").exit_code == 3
    pump("b", 550, 5m)
    process.signal(:cont)
    wait(2s)
    expect crew("status").contains("N1 is ON HOLD at 10.0 L")
  })
}

test "no fuel is booked while both hoses' files lead to one meter, whenever that begins" {
  (linked, target) = each(("a", "b"), ("b", "a"))
  is_before_start = each(false, true)
  with_truck(:b_in_liters, () => {
    write_file("meters/a", "0")
    _ = switch_on()
    remove_file("meters/{linked}")
    remove_file("meters/{target}")
    main_host().run_function(
      () => file_details.make_symlink_below(io.Folder.open_to_edit("meters"), linked, target)
    )
    if is_before_start {
      kill()
      _ = switch_on()
    }

    pump(target, 10, 1s)
    expect totals(crew("summary")) == "0.0 0.0 0.0"
    expect run_command("start A N1").stderr.contains("both hoses have the same count_file")

    // Once that's mended, the fuel goes to its own hose.
    main_host().run_function(() => io.remove("meters/{linked}"))
    pump(linked, 0, 1s)
    expect totals(crew("summary")) == if target == "a" { "1.0 0.0 1.0" } else { "10.0 0.0 10.0" }
  })
}
