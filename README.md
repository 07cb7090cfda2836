# fuelrec
The recorder for an aircraft fuel truck with two hoses, A and B, on Linux. It follows each hose meter's lifetime counter, and issues tickets, receipts and shift summaries. After a crash it compares the counters, the elapsed time and the maximum flow with its records. Then it resumes the delivery, or asks the crew where the fuel went. It never guesses.

Build it with `stet release -o out/fuelrec`, and put out/ on your PATH.

## Try it
Two plain files stand in for the meters. Run this in an empty folder.

```sh
export FUELREC_DATA=records
cat > truck.json <<END
{
  "hose_a": {"count_file": "a", "rollover": 1000000, "liters_per_count": 0.1, "max_liters_per_minute": 1200},
  "hose_b": {"count_file": "b", "rollover": 1000000, "liters_per_count": 0.1, "max_liters_per_minute": 200}
}
END
echo 999500 > a; echo 0 > b
fuelrec record truck.json & sleep 1

fuelrec start A N123AB
echo 999800 > a; sleep 1               # 30 liters flow.
kill -KILL $!                          # The computer dies,
sleep 3; echo 600 > a                  # and 80 more flow, through a rollover.
fuelrec record truck.json & sleep 1    # "A-D1: where did 80.0 L go?"

fuelrec assign A-D1 N123AB --by Ann    # The delivery resumes at 110 liters.
fuelrec finish A                       # Prints ticket A-T1.
fuelrec correct A-T1 --liters 106 --reason "fuel sample" --by Bo
fuelrec receipt A-T2 --density 0.802 --flight LH400 --by Bo   # R1: 106 liters, 85 kg.
fuelrec close --by Bo                  # 110 moved, 106 ticketed, 4 unexplained.
kill $!
```

## On a truck
Have the system start `fuelrec record SETTINGS` at boot, and again whenever it ends. Each `count_file` holds its meter's count in decimal, as /sys/bus/counter/devices/counter0/count0/count does. `rollover` is the first count that the meter can't show, which is that driver's `ceiling` plus 1. The records are in `--data`, or FUELREC_DATA, or /var/lib/fuelrec. The crew's commands reach the recorder by a socket there, and have to run as its user or as root.

If you write a bridge that keeps a count file for a meter, keep that file where a reboot clears it, such as /run, and remove it whenever it's out of date. The recorder can't tell an old count from a pump that's standing still.

| Command | What it does |
|-|-|
| `status` | Shows each hose, and each question or out-of-date receipt with the commands that deal with it |
| `start HOSE AIRCRAFT`, `finish HOSE` | Begins a delivery, or ends it and prints its ticket |
| `rename HOSE AIRCRAFT` | Changes the aircraft of an open delivery. If `assign` has already added fuel to it, finish it and use `correct` instead |
| `resume HOSE` | Goes on with a delivery that's on hold, and confirms no fuel |
| `assign A-D1 AIRCRAFT --liters L --by NAME` | Confirms that those liters of a difference went into an aircraft. If its delivery is open on that hose, leave out `--liters` to confirm them all |
| `leave A-D1 --by NAME` | Leaves a difference unexplained |
| `settle A-C1 --liters L --by NAME [--reset]` | Says how much moved, where the counter doesn't tell. If that's less than the counts show, the summary has the rest as written off |
| `correct A-T1 --reason TEXT --by NAME [--aircraft A] [--liters L [--from A-D1]]` | Issues a ticket in place of another. L is its new total |
| `receipt TICKET... --density D --by NAME [--flight F] [--replaces R1 --reason TEXT]` | Issues one receipt for an aircraft's tickets, in liters and kilograms. D is 0.6 to 0.9 kg/L. If one of them is corrected, the receipt is out of date, and has to be replaced before the shift can close. A replacement inherits nothing |
| `ticket A-T1`, `ticket R1`, `summary [SHIFT]` | Prints a ticket, a receipt or a summary. Like `status`, these work while the recorder is down |
| `close --by NAME` | Closes the shift, and prints its summary |

The exit code is 1 for a refusal, 2 for a wrong command line or settings, 3 if the recorder or its records can't be used, and 4 if output was lost.

## At a restart
| The counter, the time and the flow allow | What happens |
|-|-|
| Only no movement | The delivery resumes. After more than 10 minutes, it's put on hold instead |
| One amount, perhaps through a rollover | That's booked as an unexplained *difference*, and the delivery is put on hold |
| Several amounts, or none, or the clock is plainly wrong | Nothing is booked until the crew settles a *counter check*, and the delivery is put on hold |

The same goes for any 5 seconds without a reading, as when the computer is suspended or a meter doesn't answer. Within one boot, time comes from the kernel's uptime, so setting the date does no harm. Across a reboot there's only the date, so the computer needs a clock that runs while it's off. A slow date could hide a turn of the counter, or resume a delivery that should be on hold.

A real reset in a long outage can write off nearly a whole turn of the counter. If a count of 5000 is reset to 0 overnight, the pump had time to get there through a rollover, so `settle --liters 0 --reset` writes off a turn less 5000 counts, though no fuel moved.

## What's proved
**The liters balance.** On each hose, the liters on current tickets, those unexplained and those of an open delivery always add up to the movement that's been booked. A shift closes just when no delivery or question is open and no receipt is out of date, so it has only the first two. The next shift opens where it closed, and a closed shift's figures never change. Printing them is only tested.

**A rollover never loses or invents fuel.** However often the counter rolled over between two readings, the recorder books the true movement or asks the crew. It asks just when the time is unknown, or allows no amount or several, and books nothing until they answer. It drops a count only if that's impossible and within a second of a good one. This supposes that the pump keeps to its maximum flow, that the meter wasn't swapped or reset, that its file is up to date, and that the clock didn't lose time. That clock is the uptime within one boot, and the date across a reboot.

**Unseen fuel needs the crew's word.** A reading counts as watched only if the same process read that meter at most 5 seconds before. A delivery gets no other reading's fuel, and none while it's on hold. Any other fuel on a ticket has a confirmation with a name. This too supposes that the meter's file is up to date, since fuel that it shows late can count as watched. Both meters are read before each order, and if a delivery resumes without a good count, the next one doesn't count as watched. Each hose's readings come from its own file, and took at most a second. Loading the settings, noticing that two hoses share a file, and asking Linux for the time and the boot, are only tested.

**The crew gives the amount.** Unless it joins an open delivery, fuel leaves a difference only in the amount that the order named, or that brings a ticket to the total that it named. That doesn't cover orders that an earlier release took.

**An order does just what was asked.** The books accept each order just when its rule in src/account_rules.stet, src/receipt_rules.stet or src/books.stet allows it. The named hose gets the named aircraft and liters, a new delivery starts empty at the meter's latest count, and the other hose is left alone. An order is refused if it was given more than 10 seconds before the recorder got to it. The recorder replies "refused" only if the order changed nothing. Turning a command line into an order, and carrying it and its reply over the socket, are only tested.

**A rename changes only an open delivery's aircraft.** Its start, its liters and any hold stay as they were, and so do the movement, the questions, the tickets and the receipts. The delivery keeps that aircraft until it's renamed again, and its ticket names it. The new aircraft gets no fuel that the recorder didn't see, since a delivery that has confirmed fuel can't be renamed (see NOTES.md's open question). A rename is saved like any other order, as described below.

**Paper that lacked a good count is marked.** The ticket from a `finish` is marked just if its meter's reading before that order was no good, and so is each hose of a shift at its `close`. A correction keeps its original's mark, and no mark is added or removed later. Printing the warnings is only tested.

**No fuel is written off unseen.** Where the crew settles a check for less than its counts show, the shift has just that shortfall as written off, unless the pump couldn't have moved that much. A closed shift keeps the write-offs that it closed with. Adding them up and printing them are only tested.

**No ticket or receipt is ever changed or removed** from the books. One stops counting only for a later one that names it.

**A receipt matches its tickets.** It has just those that the order named, all for its aircraft, and its total is exactly theirs. Its mass is that total times its density, to the nearest kilogram, halves up. When a shift closes, every receipt that counts lists only tickets that count. Sorting the tickets, refusing one that's named twice, printing a receipt, listing it on the summary and saying which are out of date are only tested.

**No fuel is on two receipts that count,** where a ticket and all its corrections are the same fuel. Liters that a correction took off, and that then went on another ticket, count as that ticket's fuel. So they can be on its receipt while the out-of-date one still shows them.

**What the crew was told is in the journal.** The recorder replies "done" to an order only once the journal has taken a record of it, and sends no reply after a save has failed. Replaying an order's or a reading's record on the books from before it gives the books from after it, and replaying a checkpoint's snapshot gives the books by itself. That supposes that the replay finishes, and is by the same version of the program. The proof stops at the library server/wal: that a restart gets those records back from the disk, all of them and in order, is only tested. So is refusing a journal that has lost some orders. Nothing notices if the whole folder is replaced by an older copy.

**A caller is admitted only if** the kernel says that it's the recorder's own user or root.

No proof says that the recorder can't crash.

## What's only tested
Besides what's named above: the exit codes, which characters make a name, that an earlier release's records open and print as they did, how often the meters are read and saved, and the first start of a new journal.

The tests run the whole program on a simulated truck, with kills, power cuts, bad disks, wrong clocks and crews who act at once. They compare it with a plain model of both hoses that has every order, and they replay journals that earlier releases wrote. Callers who are another user are only simulated. The scripts in test/ use real processes and signals. It hasn't been tried on a real meter.

## What's checked as it runs
A snapshot's totals are checked whenever it's loaded. A journal is refused as damaged if it has an order that the books refuse, or a count that the counter can't show.
