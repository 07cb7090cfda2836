// Orders that wait for a recorder which isn't getting on with its work.
import server/scenarios { kill, run_command, set_disk_fault, start_command, wait }
import ./rig { crew, pump, status_and_summary, switch_on, while_fueling_on_b, with_truck }

with scenarios

test "an order that the crew gave up on doesn't confirm fuel that was pumped after it" {
  while_fueling_on_b(_ => {
    kill()
    pump("b", 50, 1m)
    process = switch_on()

    // Ann confirms 40 liters, gets no reply, and fuels another aircraft.
    process.signal(:stop)
    expect run_command("assign B-D1 N1 --by Ann").exit_code == 3
    pump("b", 550, 5m)
    process.signal(:cont)
    wait(2s)
    expect crew("status").contains("N1 is ON HOLD at 10.0 L")
  })
}

// Each would be accepted, with or without the open questions, as its last column says.
table DelayedOrder | line: Str                                     | has_questions: Bool {
  start            | "start A N2"                                  | false
  resume           | "resume B"                                    | true
  finish           | "finish B"                                    | true
  assign           | "assign B-D1 N1 --by Ann"                     | true
  leave            | "leave B-D1 --by Ann"                         | true
  settle           | "settle B-C1 --liters 0 --reset --by Ann"     | true
  correct          | "correct B-T1 --liters 5 --reason x --by Ann" | true
  close            | "close --by Ann"                              | false
}

type Stall = frozen | stuck_on_a_meter
type Seconds = Int where 0 <= it <= 60

// Leaves hose B with a ticket, a held delivery, a difference and a check.
fn raise_questions() {
  _ = crew("start B N3")
  pump("b", 10, 1s)
  _ = crew("finish B")
  _ = crew("start B N1")
  pump("b", 0, 1s)
  pump("b", 5, 1s)
}

test "an order is carried out within 10 seconds or never" (
  command: DelayedOrder,
  stall: Stall,
  seconds: Seconds,
) {
  with_truck(:b_in_liters, () => {
    recorder = switch_on()
    if command.has_questions { raise_questions() }
    before = status_and_summary()

    match stall {
      :frozen => recorder.signal(:stop)
      :stuck_on_a_meter => set_disk_fault(:stalled("meters/b"), optional: true)
    }

    began = Clock.monotonic()
    caller = start_command(command.line)
    wait(1s * seconds + 500ms)
    recorder.signal(:cont)
    set_disk_fault(:ok)
    expect caller.wait_for_exit(2s) is not none

    // A simulated stall outlasts its wait by up to 2 seconds, so its length has to be measured.
    is_in_time = if stall is :frozen { seconds < 10 } else { Clock.monotonic() - began <= 10s }
    wait(2s)
    expect (status_and_summary() != before) == is_in_time
    expect (caller.exit_code() == 0) == is_in_time
  })
}
