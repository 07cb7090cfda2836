// Crashes at any moment, and crews who act at once.
import sim
import tasks
import server/scenarios { kill, power_loss, run_command, start_command }
import ./rig { crew, pump, rows, switch_on, totals, while_fueling_on_b }

with scenarios

// The recorder is down, and 40 liters have moved on hose B since it saw 10 go into N1.
fn while_down(scene: fn()) {
  while_fueling_on_b(_ => {
    kill()
    pump("b", 50, 1m)
    scene()
  })
}

test "a crash while reconciling neither loses fuel nor tickets it" {
  while_down(() => {
    simulate(() => {
      _ = start_command("record truck.json")
      pump("b", 55, 1s)
    })

    power_loss()
    _ = switch_on()
    expect crew("finish B").ends_with("Total        10.0 L\n")
    expect totals(crew("summary")) == "55.0 10.0 45.0"
  })
}

// Returns what each order that was done printed.
fn run_until_one_fails(orders: [Text]) -> List<Text> {
  var done = List<Text>()
  for order in orders {
    result = run_command(order)
    if result.exit_code != 0 { break }
    done.push(result.stdout)
  }

  done
}

test "whatever fails, what the crew was told is kept, and repeating an order doesn't double it" {
  orders: List<Text> = [
    "assign B-D1 N1 --liters 15 --by Ann",
    "finish B",
    "correct B-T1 --liters 22 --reason sample --by Ann",
  ]

  while_down(() => {
    _ = switch_on()
    replies = simulate(() => run_until_one_fails(orders))

    power_loss()
    _ = switch_on()
    for at, order in orders {
      again = run_command(order).exit_code
      if at < replies.size { expect again == 1 } else { expect again is 0 | 1 }
    }

    for at in 1..replies.size { expect crew("ticket B-T{at}").starts_with(replies[at]) }
    expect totals(crew("summary")) == "50.0 22.0 28.0"
    expect run_command("ticket B-T3").exit_code == 1
  })
}

test "of three people who claim the same fuel at once, one gets it" {
  while_down(() => {
    _ = switch_on()
    codes = simulate(only: [], () => {
      tasks.map_index(3, at => run_command("assign B-D1 G{at} --liters 30 --by Ann").exit_code)
    })

    expect codes.sorted() == [0, 1, 1]
    expect totals(crew("summary")) == "50.0 30.0 10.0"
  })
}

test "whatever fails, a rename that was done is kept, and it moves no liters" {
  while_down(() => {
    _ = switch_on()
    was_done = simulate(() => run_command("rename B N2").exit_code == 0)

    power_loss()
    _ = switch_on()
    was_saved = crew("status").contains("N2 is ON HOLD at 10.0 L")
    expect was_saved or not was_done
    expect run_command("rename B N2").exit_code == if was_saved { 1 } else { 0 }
    expect rows(crew("finish B")).has("Aircraft N2")
    expect totals(crew("summary")) == "50.0 10.0 40.0"
  })
}

test "fuel that's confirmed while someone else renames goes to the aircraft that was named for it" {
  while_down(() => {
    _ = switch_on()
    orders: List<Text> = ["assign B-D1 N1 --liters 15 --by Ann", "rename B N2"]
    codes = simulate(only: [], () => tasks.map_index(2, at => run_command(orders[at]).exit_code))

    _ = crew("finish B")
    (_, some(listed)) = crew("summary").cut_text("\nTickets\n") else panic("there's a ticket")
    tickets = rows(listed.cut_text("\n\n").0)
    if codes == [0, 0] {
      expect tickets == ["B-T1 N1 15.0 L", "B-T2 N2 10.0 L"]
    } else {
      expect codes == [0, 1] and tickets == ["B-T1 N1 25.0 L"]
    }
  })
}

// N1's 10 liters are on B-T1, and no question is open.
fn with_a_ticket(scene: fn()) {
  while_down(() => {
    _ = switch_on()
    _ = crew("finish B")
    _ = crew("leave B-D1 --by Ann")
    scene()
  })
}

const receipt_orders: List<Text> = [
  "receipt B-T1 --density 0.8 --by Ann",
  "receipt B-T1 --density 0.7 --replaces R1 --reason x --by Ann",
]

test "whatever fails, a receipt that was printed is kept, and none is issued twice" {
  with_a_ticket(() => {
    replies = simulate(() => run_until_one_fails(receipt_orders))

    power_loss()
    _ = switch_on()
    for at, order in receipt_orders {
      was_saved = run_command("ticket R{at + 1}").exit_code == 0
      expect was_saved or at >= replies.size
      expect run_command(order).exit_code == if was_saved { 1 } else { 0 }
    }

    for at, printed in replies { expect crew("ticket R{at + 1}").starts_with(printed) }
    expect crew("ticket R1").ends_with("replaced by R2.\n")
    expect run_command("ticket R3").exit_code == 1
  })
}

test "of three people who issue or replace the same receipt at once, one does" {
  with_a_ticket(() => {
    codes = simulate(only: [], () => receipt_orders.map(order => {
      tasks.map_index(3, _ => run_command(order).exit_code).sorted()
    }))

    expect codes == [[0, 1, 1], [0, 1, 1]]
    expect run_command("ticket R3").exit_code == 1
  })
}
