// Reboots, wrong clocks, and a recorder that's frozen or out of disk, on a simulated truck.
import unix { Process }
import server/scenarios {
  kill, main_host, move_clock, power_loss, run_command, set_disk_fault, wait, write_file,
}
import ./rig { boot_id_file, crew, pump, switch_on, totals, while_fueling_on_b }

// A scene's uptime runs on through a power cut, where a real one starts again.
shared type Rebootable { booted: Int = 0 }

Rebootable is Process {
  fn read_clock(self, which: unix.SystemClock) -> Int { Process.read_clock(which) - @booted }

  forward pid, user, group, identity, groups, is_alive, resource_limit, priority, host_name
  forward program_name, program_path, system, uname, cpu_count, cpus, resource_usage
}

with scenarios, Process = Rebootable {}

fn boot_again() {
  Process.booted += Process.read_clock(:since_boot)
  write_file(boot_id_file, "boot at {Process.booted}\n")
}

test "a delivery resumes by itself after a reboot in which no fuel moved" {
  while_fueling_on_b(_ => {
    power_loss()
    wait(2m)
    boot_again()
    expect switch_on().stdout().contains("fueling N1, 10.0 L so far")
    pump("b", 20, 1s)
    expect crew("finish B").ends_with("Total     20.0 L\n")
  })
}

test "an outage that's long enough to hide a turn of the counter isn't guessed at" {
  while_fueling_on_b(_ => {
    power_loss()
    pump("b", 50, 40m)
    boot_again()
    expect switch_on().stdout().contains("B-C1: how much fuel moved")
    expect totals(crew("summary")) == "10.0 0.0 0.0"

    expect run_command("settle B-C1 --liters 10000 --by Ann").stderr.contains("allows 40.0 L")
    expect crew("settle B-C1 --liters 10040 --by Ann").contains("B-D1: where did 10040.0 L go?")
    expect crew("finish B").ends_with("Total        10.0 L\n")
    expect totals(crew("summary")) == "10050.0 10.0 10040.0"
  })
}

test "a date that's set back matters only after a reboot" {
  while_fueling_on_b(_ => {
    kill()
    move_clock(-24h)
    pump("b", 50, 1m)
    expect switch_on().stdout().contains("B-D1: where did 40.0 L go?")

    power_loss()
    move_clock(-24h)
    boot_again()
    expect switch_on().stdout().contains("The clock is wrong")
  })
}

test "a date that jumps doesn't interrupt a delivery" {
  while_fueling_on_b(_ => {
    move_clock(each(-24h, 24h))
    pump("b", 20, 1s)
    expect crew("finish B").ends_with("Total     20.0 L\n")
  })
}

test "a reset that the pump had no time for isn't taken for a rollover" {
  while_fueling_on_b(_ => {
    kill()
    pump("b", 0, 1m)
    expect switch_on().stdout().contains("The pump can't move that much")
    _ = crew("settle B-C1 --liters 0 --reset --by Ann")
    _ = crew("resume B")
    pump("b", 5, 1s)
    _ = crew("finish B")
    expect totals(crew("close --by Ann")) == "15.0 15.0 0.0"
  })
}

test "fuel that moves while the recorder is frozen needs confirming" {
  while_fueling_on_b(_ => {
    main_host().pause(30s)
    pump("b", 50, 10s)
    wait(30s)
    expect crew("status").contains("N1 is ON HOLD at 10.0 L")
  })
}

test "a full disk stops the recorder, and it issues no ticket that it can't keep" {
  while_fueling_on_b(process => {
    set_disk_fault(each(:full, :error))
    finished = run_command("finish B")
    expect finished.exit_code == 3 and finished.stdout == ""
    expect process.wait_for_exit(5s) == 3 and process.stderr().contains("can't be written")

    set_disk_fault(:ok)
    pump("b", 50, 1m)
    _ = switch_on()
    expect crew("finish B").ends_with("Total        10.0 L\n")
    expect totals(crew("summary")) == "50.0 10.0 40.0"
  })
}
