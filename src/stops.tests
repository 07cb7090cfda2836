// Orders that meet a signal to stop, on a simulated truck.
import unix { SignalKind }
import server/scenarios {
  HostProcess, run_command, set_disk_fault, start_command, wait, write_file,
}
import ./main
import ./rig { crew, on_readme_truck, pump, rows }

with scenarios

// Gives the order just as the meter stalls for 0.2 seconds, and sends the signal after `delay`.
fn stop_during(
  recorder: HostProcess,
  order: Str,
  slow_meter: Str = "a",
  delay: Duration = 100ms,
  signal: SignalKind = :term,
) {
  set_disk_fault(:stalled("meters/{slow_meter}"), optional: true)
  caller = start_command(order)
  wait(min(delay, 200ms))
  if delay >= 200ms {
    set_disk_fault(:ok)
    wait(delay - 200ms)
  }

  recorder.signal(signal)
  wait(max(200ms - delay, 0s))
  set_disk_fault(:ok)
  expect recorder.wait_for_exit(5s) == 0 and caller.wait_for_exit(1s) is not none
}

test "a stop doesn't shorten a ticket, or blame a meter that's in order" {
  on_readme_truck(main.main, recorder => {
    _ = crew("start B N1")
    pump("b", 50, 1s)
    write_file("meters/b", "100")
    stop_during(recorder, "finish B")

    issued = run_command("ticket B-T1")
    if issued.exit_code == 0 {
      expect rows(issued.stdout).last_items(2) == ["Metered 10.0 L", "Total 10.0 L"]
    } else {
      expect issued.exit_code == 1 and crew("status").contains("fueling N1")
    }
  })
}

test "nor does it mark a summary" {
  on_readme_truck(main.main, recorder => {
    stop_during(recorder, "close --by Ann")
    expect not crew("summary 1").contains("unreadable")
  })
}
