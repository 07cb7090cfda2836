// fuelrec [--data FOLDER] COMMAND
//
// `record` is the recorder itself, which runs for as long as the truck's computer does. The
// other commands call it.
import cli
import error
import io
import settings
import sockets
import system
import ./control
import ./desk { Query, Reply }
import ./journal
import ./names { Number, TicketId }
import ./recorder
import ./truck { Truck }

// Records a fuel truck's deliveries, and reconciles them with its meters after a crash.
data Options {
  data: cli.File?,  // the folder of records, in place of FUELREC_DATA or /var/lib/fuelrec
  command: Command,
}

type Command =
  | record(settings: cli.File)  // run the recorder, with the truck's settings in this JSON file
  | status                      // show each hose, and the questions for the crew
  | ticket(ticket: TicketId)    // print a ticket again
  | summary(shift: Number?)     // print the summary of this shift so far, or of an earlier one

Options is cli.Cli { data as "--data FOLDER", command as "COMMAND" }

table Exit    | code: u8 {
  refused     | 1
  bad_usage   | 2
  unavailable | 3
  output_lost | 4
}

fn complain(exit: Exit, message: Str) -> u8 {
  io.report(exit.code, "fuelrec: {system.unquoted_line(message)}")
}

fn load_truck() -> Truck {
  settings.load(() => {
    :record(file) = cli.given<Options>().command else panic("only `record` has settings")
    settings.read_json<Truck>(file.path())
  })
}

fn record(folder: Path) -> u8 {
  fitted = load_truck() catch e { return complain(:bad_usage, "{e}") }
  if fitted.mistake() is some(mistake) { return complain(:bad_usage, mistake) }

  system.private_file_modes()
  (exit_code, _) = sockets.until_signal([:term, :int, :hup], 5s, () => {
    recorder.run(folder, fitted) catch e {
      return complain(:unavailable, match e {
        error.Error { cause: :busy, .. } => "another recorder is using {folder.display()}"
        error.Error(failure) => failure.operator_message()
        journal.NotSaved(failure) => "stopped, since the journal can't be written: {failure.cause}"
        io.Error(failure) => "{failure}"
      })
    }

    0
  })

  exit_code
}

fn show(reply: Reply) -> u8 {
  match reply {
    :done(text, notice) => {
      io.write_stdout(text) catch e { return complain(:output_lost, "output was lost: {e}") }
      if not notice.is_empty() { io.print_error(notice.trim_end()) }
      0
    }
    :refused(reason) => complain(:refused, reason)
  }
}

fn look_up(folder: Path, query: Query) -> u8 {
  reply = control.call(folder, :query(query)) catch e {
    return match e {
      control.NotRunning(_) => look_up_saved(folder, query)
      control.NoReply(_) => complain(:unavailable, "the recorder didn't reply")
    }
  }

  show(reply)
}

fn look_up_saved(folder: Path, query: Query) -> u8 {
  saved = journal.read(folder) catch e { return complain(:unavailable, e.operator_message()) }
  all = saved else return complain(:unavailable, "there are no records in {folder.display()}")
  show(desk.answer(all, query, "The recorder isn't running. This is what it last saved."))
}

fn main() -> u8 {
  options = cli.read<Options>("fuelrec") catch e { return cli.report(e) }
  from_variable = settings.path("FUELREC_DATA") catch e { return complain(:bad_usage, "{e}") }
  folder = options.data?.path() else from_variable else "/var/lib/fuelrec"
  match options.command {
    :record(_) => record(folder)
    :status => look_up(folder, :status)
    :ticket(id) => look_up(folder, :ticket(id))
    :summary(shift) => look_up(folder, :summary(shift))
  }
}
