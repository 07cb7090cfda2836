// A signal to stop, and the orders that meet one, on a simulated truck.
import sim
import tasks
import server/scenarios {
  HostProcess, read_file, run_command, set_disk_fault, start_command, wait, write_file,
}
import ./rig { crew, on_new_records, pump, rows, switch_on, with_truck }

with scenarios

test "a signal stops the recorder" {
  with_truck(:b_in_liters, () => {
    process = switch_on()
    process.signal(each(:term, :int, :hup))
    expect process.wait_for_exit(1s) == 0
  })
}

test "a signal in the middle of an order stops the recorder cleanly" {
  with_truck(:b_in_liters, () => {
    process = switch_on()
    write_file("meters/b", "3")

    // Longer delays can add up to the 5 seconds after which a signal ends the recorder outright.
    sim.set_max_delay(100ms)
    (result, _) = simulate(
      only: [],
      () => tasks.all(
        () => run_command("start B N1"),
        () => {
          wait(1ms * Sim.below(40))
          process.signal(:term)
        },
      ),
    )

    expect process.wait_for_exit(1m) == 0 and not process.stdout().contains("can't be read")
    if result.exit_code == 0 { expect crew("status").contains("fueling N1") }
  })
}

// Gives the order just as the meter stalls for 0.2 seconds, and sends the signal after `delay`.
fn stop_during(recorder: HostProcess, order: Str, slow_meter: Str = "a", delay: Duration = 100ms) {
  set_disk_fault(:stalled("meters/{slow_meter}"), optional: true)
  caller = start_command(order)
  wait(min(delay, 200ms))
  if delay >= 200ms {
    set_disk_fault(:ok)
    wait(delay - 200ms)
  }

  recorder.signal(:term)
  wait(max(200ms - delay, 0s))
  set_disk_fault(:ok)
  expect recorder.wait_for_exit(5s) == 0 and caller.wait_for_exit(1s) is not none
}

test "a stop doesn't shorten a ticket, or blame a meter that's in order" {
  on_new_records(:b_in_tenths, recorder => {
    _ = crew("start B N1")
    pump("b", 50, 1s)
    write_file("meters/b", "100")
    stop_during(recorder, "finish B")

    issued = run_command("ticket B-T1")
    is_whole = rows(issued.stdout).last_items(2) == ["Metered 10.0 L", "Total 10.0 L"]
    expect is_whole or (issued.exit_code == 1 and crew("status").contains("fueling N1"))
  })
}

test "a stop doesn't mark a summary's meters as unreadable" {
  on_new_records(:b_in_tenths, recorder => {
    stop_during(recorder, "close --by Ann")
    expect not crew("summary 1").contains("unreadable")
  })
}

// `earlier` is how many of `start B N1` and `finish B` come first. 5 liters flow after each.
table StoppedOrder | line: Str                                     | earlier: Size {
  start            | "start B N1"                                  | 0
  rename           | "rename B N2"                                 | 1
  finish           | "finish B"                                    | 1
  assign           | "assign B-D1 N2 --liters 5 --by Ann"          | 2
  leave            | "leave B-D1 --by Ann"                         | 2
  correct          | "correct B-T1 --liters 1 --reason x --by Ann" | 2
  close            | "close --by Ann"                              | 0
}

type Milliseconds = Int where 0 <= it <= 300

// All that can be printed, without the times of day.
fn papers_without_times() -> Text {
  printed =
    ["status", "summary 1", "ticket B-T1", "ticket B-T2"].map(query => run_command(query).stdout)
  printed.join("").words().filter(word => not word.contains("Z")).join(" ")
}

// Returns the papers if the scene got an order done.
fn outcome(command: StoppedOrder, has_flowed: Bool, scene: fn(HostProcess)) -> Text? {
  var printed: Text? = none
  on_new_records(:b_in_tenths, recorder => {
    for at, order in ["start B N1", "finish B"][..command.earlier] {
      _ = crew(order)
      pump("b", 50 * (at + 1), 1s)
    }

    if has_flowed { write_file("meters/b", "{50 * (command.earlier + 1)}") }
    scene(recorder)
    if read_file("data/orders_done") != "{command.earlier}\n" { printed = papers_without_times() }
  })

  printed
}

test "whenever a stop comes, an order is done as it would have been otherwise, or not at all" (
  command: StoppedOrder,
  has_flowed: Bool,
  is_a_slow: Bool,
  delay: Milliseconds,
) {
  stopped = outcome(command, has_flowed, recorder => {
    stop_during(recorder, command.line, if is_a_slow { "a" } else { "b" }, 1ms * delay)
  })

  if stopped is not none {
    expect stopped == outcome(command, has_flowed, _ => { _ = run_command(command.line) })
  }
}
