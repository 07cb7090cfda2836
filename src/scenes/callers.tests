// Who may give orders. The simulated kernel is told whom to name as each caller.
import sockets { Credentials, Sockets }
import unix { Process }
import server/scenarios { run_command }
import ./rig { crew, switch_on, with_truck }

const own_id = 1000

// A scene runs as root, which would hide a mix-up of root and the recorder's own user.
shared type OrdinaryUser {}

OrdinaryUser is Process {
  fn user(self) -> Int { own_id }

  forward pid, group, identity, groups, is_alive, resource_limit, priority, host_name, read_clock
  forward program_name, program_path, system, uname, cpu_count, cpus, resource_usage
}

with scenarios, Process = OrdinaryUser {}

table Visitor   | user: Int? | group: Int | is_admitted: Bool {
  own_user      | own_id     | 50         | true
  root          | 0          | 50         | true
  in_same_group | 1001       | own_id     | false
  in_root_group | 1001       | 0          | false
  unknown       | none       | 0          | false
}

test "only the recorder's own user and root can give an order" {
  visitor = each(Visitor.all)
  with_truck(:b_in_liters, () => {
    _ = switch_on()
    Sockets.peer_credentials.answer_next(match visitor.user {
      some(user) => :known(Credentials { process: 7, user, group: visitor.group })
      none => :unknown
    })

    expect run_command("start A N1").exit_code == if visitor.is_admitted { 0 } else { 3 }
    expect crew("status").contains("fueling N1") == visitor.is_admitted

    // The recorder still serves the next caller.
    expect crew("start B N2").contains("fueling N2")
  })
}
