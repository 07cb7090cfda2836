// fuelrec [--data FOLDER] COMMAND
//
// `record` is the recorder itself, which runs for as long as the truck's computer does. The
// other commands call it.
import cli
import error
import io
import settings
import sockets
import system
import ./account { Change }
import ./books { Order }
import ./control
import ./desk { Query, Reply }
import ./journal
import ./liters { Volume }
import ./names {
  Aircraft, CheckId, DifferenceId, Flight, Hose, Name, Number, PaperId, ReceiptId, TicketId, Words,
}
import ./receipts { Density, Draft, Replacement }
import ./recorder
import ./stamp
import ./truck { Truck }

// Records a fuel truck's deliveries, and reconciles them with its meters after a crash.
data Options {
  data: cli.File?,  // the folder of records, in place of FUELREC_DATA or /var/lib/fuelrec
  command: Command,
}

type Command =
  // run the recorder, with the truck's settings in this JSON file
  | record(settings: cli.File)
  // show each hose, and the questions for the crew
  | status
  // begin a delivery on hose A or B
  | start(hose: Hose, aircraft: Aircraft)
  // change the aircraft of a delivery that's open
  | rename(hose: Hose, aircraft: Aircraft)
  // end a delivery, and print its ticket
  | finish(hose: Hose)
  // go on with a delivery that's on hold, without confirming any fuel
  | resume(hose: Hose)
  // confirm that a difference went into an aircraft
  | assign(difference: DifferenceId, aircraft: Aircraft, Assign)
  // leave a difference unexplained
  | leave(difference: DifferenceId, Signed)
  // say how much fuel moved, where the counter doesn't tell
  | settle(check: CheckId, Settle)
  // issue a ticket in place of another
  | correct(ticket: TicketId, Correct)
  // issue one receipt for an aircraft's tickets, in liters and kilograms
  | receipt(tickets: List<TicketId>, Receipt)
  // print a ticket or a receipt again
  | ticket(ticket: PaperId)
  // print the summary of this shift so far, or of an earlier one
  | summary(shift: Number?)
  // close the shift, and print its summary
  | close(Signed)

data Signed {
  by: Name,  // who says so
}

data Assign {
  liters: Volume?,  // how much; required unless the aircraft's delivery is open on that hose
  by: Name,         // who confirms it
}

data Settle {
  liters: Volume,  // how much moved
  reset: Bool,     // the meter was reset or replaced, so its counts don't apply
  by: Name,        // who says so
}

data Correct {
  aircraft: Aircraft?,  // the right aircraft
  liters: Volume?,      // the right total; required with --from
  from: DifferenceId?,  // the difference that any more fuel comes from
  reason: Words,        // why, for the ticket
  by: Name,             // who says so
}

data Receipt {
  density: Density,      // in kilograms per liter
  flight: Flight?,       // the flight number
  replaces: ReceiptId?,  // the receipt that this one takes the place of
  reason: Words?,        // why; required with --replaces
  by: Name,              // who issues it
} where (replaces is none) == (reason is none), "--replaces and --reason go together"

Options is cli.Cli { data as "--data FOLDER", command as "COMMAND" }
Signed is cli.Cli { by as "--by NAME" }
Assign is cli.Cli { liters as "--liters L", by as "--by NAME" }
Settle is cli.Cli { liters as "--liters L", by as "--by NAME" }

Correct is cli.Cli {
  liters as "--liters L", from as "--from DIFFERENCE", by as "--by NAME"
}

Receipt is cli.Cli {
  density as "--density D",
  flight as "--flight F",
  replaces as "--replaces RECEIPT",
  by as "--by NAME"
}

table Exit    | code: u8 {
  refused     | 1
  bad_usage   | 2
  unavailable | 3
  output_lost | 4
}

fn complain(exit: Exit, message: Str) -> u8 {
  io.report(exit.code, "fuelrec: {system.unquoted_line(message)}")
}

fn load_truck() -> Truck {
  settings.load(() => {
    :record(file) = cli.given<Options>().command else panic("only `record` has settings")
    settings.read_json<Truck>(file.path())
  })
}

fn record(folder: Path) -> u8 {
  fitted = load_truck() catch e { return complain(:bad_usage, "{e}") }
  if fitted.mistake() is some(mistake) { return complain(:bad_usage, mistake) }

  system.private_file_modes()
  (exit_code, _) = sockets.until_signal([:term, :int, :hup], 5s, () => {
    recorder.run(folder, fitted) catch e {
      return complain(:unavailable, match e {
        error.Error { cause: :busy, .. } => "another recorder is using {folder.display()}"
        error.Error(failure) => failure.operator_message()
        journal.NotSaved(failure) => "stopped, since the journal can't be written: {failure.cause}"
        recorder.CannotStart(failure) => failure.reason
        io.Error(failure) => "{failure}"
      })
    }

    0
  })

  exit_code
}

fn show(reply: Reply) -> u8 {
  match reply {
    :done(text, notice) => {
      io.write_stdout(text) catch e { return complain(:output_lost, "output was lost: {e}") }
      if not notice.is_empty() { io.print_error(notice.trim_end()) }
      0
    }
    :refused(reason) => complain(:refused, reason)
  }
}

fn look_up(folder: Path, query: Query) -> u8 {
  reply = control.call(folder, :query(query)) catch e {
    return match e {
      control.NotRunning(_) => look_up_saved(folder, query)
      control.NoReply(_) => complain(:unavailable, "the recorder didn't reply")
    }
  }

  show(reply)
}

fn look_up_saved(folder: Path, query: Query) -> u8 {
  saved = journal.read(folder) catch e {
    return complain(:unavailable, match e {
      error.Error(failure) => failure.operator_message()
      io.Error(failure) => "{failure}"
    })
  }

  all = saved else return complain(:unavailable, "there are no records in {folder.display()}")
  show(desk.answer(all, query, "The recorder isn't running. This is what it last saved."))
}

fn give(folder: Path, order: Order) -> u8 {
  reply = control.call(folder, :order(order, stamp.uptime())) catch e {
    return complain(:unavailable, match e {
      control.NotRunning(failure) =>
        "the recorder can't be reached, so nothing was done: {failure.cause}"
      control.NoReply(_) =>
        "the recorder didn't reply, so see `fuelrec summary` for whether that was done"
    })
  }

  show(reply)
}

fn correct(folder: Path, id: TicketId, options: Correct) -> u8 {
  if options.from is some(source) and source.hose != id.hose {
    return complain(:refused, "{id} can only have fuel that went through hose {id.hose}")
  }

  change = Change { aircraft: options.aircraft, liters: options.liters, from: options.from?.number }
  give(folder, :correct(id, change, options.reason, options.by))
}

fn receipt(folder: Path, ids: [TicketId], options: Receipt) -> u8 {
  tickets = receipts.in_order(ids)
    else return complain(:bad_usage, "a receipt needs one or more tickets, each named once")

  replaces = match (options.replaces, options.reason) {
    (some(original), some(reason)) => Replacement { original, reason }
    else => none
  }

  draft = Draft { tickets, density: options.density, flight: options.flight, replaces }
  give(folder, :receipt(draft, options.by))
}

fn main() -> u8 {
  options = cli.read<Options>("fuelrec") catch e { return cli.report(e) }
  from_variable = settings.path("FUELREC_DATA") catch e { return complain(:bad_usage, "{e}") }
  folder = options.data?.path() else from_variable else "/var/lib/fuelrec"
  match options.command {
    :record(_) => record(folder)
    :status => look_up(folder, :status)
    :start(hose, aircraft) => give(folder, :start(hose, aircraft))
    :rename(hose, aircraft) => give(folder, :rename(hose, aircraft))
    :finish(hose) => give(folder, :finish(hose))
    :resume(hose) => give(folder, :resume(hose))
    :assign(id, aircraft, given) => give(folder, :assign(id, aircraft, given.liters, given.by))
    :leave(id, given) => give(folder, :leave(id, given.by))
    :settle(id, given) => give(folder, :settle(id, given.liters, given.reset, given.by))
    :correct(id, given) => correct(folder, id, given)
    :receipt(ids, given) => receipt(folder, ids, given)
    :close(given) => give(folder, :close_shift(given.by))
    :ticket(:ticket(id)) => look_up(folder, :ticket(id))
    :ticket(:receipt(id)) => look_up(folder, :receipt(id))
    :summary(shift) => look_up(folder, :summary(shift))
  }
}
