# fuelrec
The recorder for an aircraft fuel truck with two hoses, A and B, on Linux. It follows each hose meter's lifetime counter, and issues tickets, receipts and shift summaries. After a crash it compares the counters, the elapsed time and the maximum flow with its records. Then it resumes the delivery, or asks the crew where the fuel went. It never guesses.

Build it with `stet release -o out/fuelrec`, and put out/ on your PATH.

## Try it
Two plain files stand in for the meters. Run this in an empty folder.

```sh
export FUELREC_DATA=records
cat > truck.json <<END
{
  "hose_a": {"count_file": "a", "rollover": 1000000, "liters_per_count": 0.1, "max_liters_per_minute": 1200},
  "hose_b": {"count_file": "b", "rollover": 1000000, "liters_per_count": 0.1, "max_liters_per_minute": 200}
}
END
echo 999500 > a; echo 0 > b
fuelrec record truck.json & sleep 1

fuelrec start A N123AB
echo 999800 > a; sleep 1               # 30 liters flow.
kill -KILL $!                          # The computer dies,
sleep 3; echo 600 > a                  # and 80 more flow, through a rollover.
fuelrec record truck.json & sleep 1    # "A-D1: where did 80.0 L go?"

fuelrec assign A-D1 N123AB --by Ann    # The delivery resumes at 110 liters.
fuelrec finish A                       # Prints ticket A-T1.
fuelrec correct A-T1 --liters 106 --reason "fuel sample" --by Bo
fuelrec receipt A-T2 --density 0.802 --flight LH400 --by Bo   # R1: 106 liters, 85 kg.
fuelrec close --by Bo                  # 110 moved, 106 ticketed, 4 unexplained.
kill $!
```

## On a truck
Have the system start `fuelrec record SETTINGS` at boot, and again whenever it ends. Each `count_file` holds its meter's count in decimal, as /sys/bus/counter/devices/counter0/count0/count does. `rollover` is the first count that the meter can't show, which is that driver's `ceiling` plus 1. The records are in `--data`, or FUELREC_DATA, or /var/lib/fuelrec. The crew's commands reach the recorder by a socket there, and have to run as its user or as root.

If you write a bridge that keeps a count file for a meter, keep that file where a reboot clears it, such as /run, and remove it whenever it's out of date. The recorder can't tell an old count from a pump that's standing still. Replace the file by renaming a new one over it. One that's rewritten in place is empty for a moment, and the meter counts as unreadable if that lasts a fifth of a second.

| Command | What it does |
|-|-|
| `status` | Shows each hose, and each question or out-of-date receipt with the commands that deal with it |
| `start HOSE AIRCRAFT`, `finish HOSE` | Begins a delivery, or ends it and prints its ticket |
| `rename HOSE AIRCRAFT` | Changes the aircraft of an open delivery. If `assign` has already added fuel to it, finish it and use `correct` instead |
| `resume HOSE` | Goes on with a delivery that's on hold, and confirms no fuel |
| `assign A-D1 AIRCRAFT --liters L --by NAME` | Confirms that those liters of a difference went into an aircraft. If its delivery is open on that hose, leave out `--liters` to confirm them all |
| `leave A-D1 --by NAME` | Leaves a difference unexplained |
| `settle A-C1 --liters L --by NAME [--reset]` | Says how much moved, where the counter doesn't tell. Without `--reset`, that's the least that the counts show, plus only such turns as the pump had time for. If it's less than the counts show, the summary has the rest as written off |
| `correct A-T1 --reason TEXT --by NAME [--aircraft A] [--liters L [--from A-D1]]` | Issues a ticket in place of another. L is its new total |
| `receipt TICKET... --density D --by NAME [--flight F] [--replaces R1 --reason TEXT]` | Issues one receipt for an aircraft's tickets, in liters and kilograms. D is 0.6 to 0.9 kg/L. If one of them is corrected, the receipt is out of date, and has to be replaced before the shift can close. A replacement inherits nothing |
| `ticket A-T1`, `ticket R1`, `summary [SHIFT]` | Prints a ticket, a receipt or a summary. Like `status`, these work while the recorder is down |
| `close --by NAME` | Closes the shift, and prints its summary |

The exit code is 1 for a refusal, 2 for a wrong command line or settings, 3 if the recorder or its records can't be used, and 4 if output was lost.

## At a restart
| The counter, the time and the flow allow | What happens |
|-|-|
| Only no movement | The delivery resumes. After more than 10 minutes, it's put on hold instead |
| One amount, perhaps through a rollover | That's booked as an unexplained *difference*, and the delivery is put on hold |
| Several amounts, or none, or the clock is plainly wrong | Nothing is booked until the crew settles a *counter check*, and the delivery is put on hold |

The same goes for any 5 seconds without a reading, as when the computer is suspended or a meter doesn't answer. Within one boot, time comes from the kernel's uptime, so setting the date does no harm. Across a reboot there's only the date, so the computer needs a clock that runs while it's off. A slow date could hide a turn of the counter, or resume a delivery that should be on hold.

A count file may be out of date at a restart, and show the outage's fuel late. So the first change from the count that a meter showed at the restart is a difference too, and puts any delivery on hold, if it's more than 2.5 seconds' maximum flow or the meter has been unreadable since its last good count. **A limit remains:** a smaller first change, up to 50 liters at 1200 a minute, goes on the ticket unconfirmed even if it flowed in the outage. Later changes are trusted as usual, so a file that catches up in several steps can charge more than that.

A real reset in a long outage can write off nearly a whole turn of the counter. If a count of 5000 is reset to 0 overnight, the pump had time to get there through a rollover, so `settle --liters 0 --reset` writes off a turn less 5000 counts, though no fuel moved.

## What's proved
The proofs are about the *books*, which are the recorder's own record of fuel, tickets and shifts, and about *orders*, the commands that change them. Three limits apply to all of them:
- **Printing is only tested.** That goes for every ticket, receipt, summary, warning and status. So is turning a command line into an order, and carrying it and its reply between the command and the recorder.
- **The meters and the clock are trusted.** The pump has to keep to its maximum flow, the meter mustn't be swapped or reset, and the clock mustn't lose time. The count file has to be up to date, or fuel that it shows late can go on a ticket unconfirmed. Loading the settings, noticing that two hoses share a file, and asking Linux for the time and the boot, are only tested.
- **No proof says that the recorder can't crash.**

**The liters balance.** On each hose, the liters on tickets that count, those unexplained and those of an open delivery always add up to the movement that's been booked. A shift can close just when no delivery or question is open and no receipt is out of date. The next shift opens where it closed, and a closed shift's figures never change.

**A rollover never loses or invents fuel.** However often the counter rolled over between two readings, the recorder books the true movement or asks the crew. It asks just when the time is unknown, or when the time and the flow allow no amount or several. It then books what the crew answers. Without `--reset` that has to fit the two counts, and it can add turns only if the time is unknown or that hose's maximum flow allows the total. The least that the counts show is accepted whatever the time, since the clock may be wrong. Settlements that an earlier release took aren't covered, and the amount that a refusal names is only tested. A count is ignored only if it's impossible and within a second of a good one.

**Unseen fuel needs the crew's word.** A delivery gets fuel by itself only while it isn't on hold, and only between two readings at most 5 seconds apart, with no restart between them. Any other fuel on a ticket has a confirmation with a name. Each hose is read from its own file, and a reading that takes over a second isn't used. Both meters are read before each order. If a delivery resumes while its meter can't be read, it doesn't get the next reading's fuel by itself. Nor does it get a first change after a restart that's over 2.5 seconds' maximum flow, or that follows a failed reading. That the recorder notes a restart, and remembers it through any orders until that change, is only tested.

**The crew gives the amount.** Fuel goes from a difference onto a ticket only if the order gives the liters, or the ticket's new total. They can be left out only when the fuel joins an open delivery. Orders that an earlier release took aren't covered.

**An order does just what was asked.** The named hose gets the named aircraft and liters, a new delivery starts empty at the meter's latest count, and the other hose is left alone. The books accept an order just when its rule in src/account_rules.stet, src/receipt_rules.stet or src/books.stet allows it. The recorder also refuses one that has waited over 10 seconds or meets a stop, and a `start` on a meter that can't be read. An order that it refuses changes nothing.

**A rename changes only an open delivery's aircraft.** Its start, its liters and any hold stay as they were, and so do the movement, the questions, the tickets and the receipts. The delivery keeps that aircraft until it's renamed again, and its ticket names it. A delivery that has confirmed fuel can't be renamed, so the new aircraft gets no fuel that the recorder didn't see.

**A ticket or a shift that ended without a good count is marked.** It's marked just if the meter couldn't be read at that `finish` or `close`, or its count was being ignored as impossible. A correction keeps its original's mark, and no mark is added or removed later.

**No order goes by readings that a stop cut short.** An order is only carried out if the recorder, after reading both meters for it, found that it hadn't been told to stop. That a signal tells it so, and that a later one doesn't change the paper, are only tested.

**A reset's shortfall is recorded, if the pump had time for it.** Where the crew settles a check for less than its counts show, the shift has just that shortfall as written off, and keeps it once it's closed. But if the counts looked too fast for the pump, nothing is written off, even if the fuel was real and the clock was slow. Adding up the write-offs is only tested.

**No ticket or receipt is ever changed or removed** from the books. One stops counting only for a later one that names it.

**A receipt matches its tickets.** It has just those that the order named, all for its aircraft, and its total is exactly theirs. Its mass is that total times its density, to the nearest kilogram, halves up. When a shift closes, every receipt that counts lists only tickets that count. Sorting the tickets, refusing one that's named twice, and saying which receipts are out of date are only tested.

**No ticket is on two receipts that count,** where a ticket and all its corrections are taken as one. But liters that a correction took off can go on another ticket and its receipt, while the out-of-date receipt still shows them.

**An order is saved before the crew is told that it's done.** It's saved in the *journal*, the books' copy on disk, and after a failed save the recorder sends no more replies. Reading back what was saved gives the same books, if that finishes and is by the same version of the program. That a restart gets everything back from the disk, in order, is only tested. So is refusing a journal that has lost orders or its opening counts. The first release's records get that protection once today's recorder has started on them. Nothing notices if the whole folder is replaced by an older copy.

**Only the recorder's own user or root can call it,** going by what the kernel says of the caller. Nothing checks that the name after `--by` is theirs.

## What's only tested
Besides what's named above: the exit codes, which characters make a name, that an earlier release's records open and print as they did, how often the meters are read and saved, the wait for an empty count file, and the first start of a new journal.

The tests run the whole program on a simulated truck, with kills, power cuts, bad disks, wrong clocks and crews who act at once. They compare it with a plain model of both hoses that has every order, and they replay journals that earlier releases wrote. Callers who are another user are only simulated. The scripts in test/ use real processes and signals. It hasn't been tried on a real meter.

## What's checked as it runs
A snapshot's totals are checked whenever it's loaded. A journal is refused as damaged if it has an order that the books refuse, or a count that the counter can't show.
