# fuelrec
fuelrec is the recorder for an aircraft fuel truck with two hoses, A and B, and it runs on Linux. It keeps track of which aircraft got how much fuel, and prints a ticket for each delivery, a receipt for a whole fueling and a summary of each shift.

Each hose has a meter with a lifetime counter, which keeps running when the computer dies. After a crash, the recorder compares the counters with its records. If no fuel has moved, the delivery resumes. If some has, the recorder asks the crew where it went, since the hose may have been moved to another aircraft.

The program and this page use a few words in their own way:
- A *difference* is fuel that went through a meter, and that no delivery accounts for. It's unexplained until the crew assigns it to an aircraft. Hose A's first is A-D1, as its first ticket is A-T1.
- A delivery is *on hold* when the recorder can't be sure that the hose is still on its aircraft. It gets no more fuel until the crew resumes it.
- A counter *rolls over* when it passes its highest count and starts again from 0. A *turn* is the fuel that takes it all the way round.
- A *counter check*, such as A-C1, asks the crew how much fuel moved, where two counts don't tell. Checks and differences are the recorder's *questions*.
- The *books* are the recorder's own record of fuel, tickets and shifts, and the *journal* is their copy on disk. An *order* is a command that changes them.

## Try it
Build the program with `stet release -o out/fuelrec`, and put out/ on your PATH. Then run this as a script in an empty folder. Two plain files, `a` and `b`, stand in for the meters.

```sh
export FUELREC_DATA=records
cat > truck.json <<END
{
  "hose_a": {"count_file": "a", "rollover": 1000000, "liters_per_count": 0.1, "max_liters_per_minute": 1200},
  "hose_b": {"count_file": "b", "rollover": 1000000, "liters_per_count": 0.1, "max_liters_per_minute": 200}
}
END
echo 999500 > a; echo 0 > b
fuelrec record truck.json & sleep 1

fuelrec start A N123AB
echo 999800 > a; sleep 1               # 30 liters flow.
kill -KILL $!                          # The computer dies,
sleep 3; echo 600 > a                  # and 80 more flow, through a rollover.
fuelrec record truck.json & sleep 1    # It asks "A-D1: where did 80.0 L go?"

fuelrec assign A-D1 N123AB --by Ann    # The delivery resumes at 110 liters.
fuelrec finish A                       # This prints ticket A-T1.
fuelrec correct A-T1 --liters 106 --reason "fuel sample" --by Bo
fuelrec receipt A-T2 --density 0.802 --flight LH400 --by Bo   # R1 has 106 liters, or 85 kg.
fuelrec close --by Bo
kill $!
```

The last order prints the shift's summary. Its table shows that the 4 liters which Bo took off the ticket are now unexplained.

```text
               Hose A  Hose B  Total
Opening count  999500       0
Closing count     600       0
Liters moved    110.0     0.0  110.0
Ticketed        106.0     0.0  106.0
Unexplained       4.0     0.0    4.0
```

## The crew's commands
| Command | What it does |
|-|-|
| `status` | Shows each hose, and each question or out-of-date receipt with the commands that deal with it. |
| `start HOSE AIRCRAFT` | Begins a delivery. |
| `finish HOSE` | Ends a delivery, and prints its ticket. |
| `rename HOSE AIRCRAFT` | Changes the aircraft of an open delivery. If `assign` has already added fuel to it, finish it and use `correct` instead, so that someone signs for the new aircraft. |
| `resume HOSE` | Goes on with a delivery that's on hold, and confirms no fuel. |
| `assign A-D1 AIRCRAFT --liters L --by NAME` | Confirms that those liters of a difference went into an aircraft. If its delivery is open on that hose, even on hold, they join it, and you can leave out `--liters` to confirm all that's there now. Otherwise they get a ticket of their own. |
| `leave A-D1 --by NAME` | Leaves a difference unexplained. |
| `settle A-C1 --liters L --by NAME [--reset]` | Answers a counter check. L is the least that the counts show, plus only such turns as the pump had time for. If the meter was reset, `--reset` allows any amount, and the summary lists a shortfall from the counts as *written off*. |
| `correct A-T1 --reason TEXT --by NAME [--aircraft A] [--liters L [--from A-D1]]` | Issues a ticket in place of another. L is its new total, and any more fuel comes from a difference. |
| `receipt TICKET... --density D --by NAME [--flight F] [--replaces R1 --reason TEXT]` | Issues one receipt for an aircraft's tickets, in liters and kilograms. D is 0.6 to 0.9 kg/L. If one of the tickets is corrected, the receipt is *out of date*, and has to be replaced before the shift can close. A replacement inherits nothing. |
| `ticket A-T1`, `ticket R1`, `summary [SHIFT]` | Prints a ticket, a receipt or a summary. Like `status`, these work while the recorder is down. |
| `close --by NAME` | Closes the shift, and prints its summary. |

The exit code is 1 for a refusal, 2 for a wrong command line or settings, 3 if the recorder or its records can't be used, and 4 if output was lost.

## On a truck
Have the system start `fuelrec record SETTINGS` at boot, and again whenever it ends. The records are in the folder that `--data` names, or else FUELREC_DATA, or else /var/lib/fuelrec. The crew's commands reach the recorder by a socket there, and have to run as its user or as root.

In the settings, each `count_file` holds its meter's count in decimal, as /sys/bus/counter/devices/counter0/count0/count does. `rollover` is the first count that the meter can't show, which is that driver's `ceiling` plus 1.

If a program of yours keeps the count file for a meter, put that file where a reboot clears it, such as /run, and remove it whenever it's out of date. The recorder can't tell an old count from a pump that's standing still. Replace the file by renaming a new one over it. One that's rewritten in place is empty for a moment, and the meter counts as unreadable if that lasts a fifth of a second.

## After an outage
An *outage* is a restart, or more than 5 seconds without a reading, as when the computer is suspended or a meter doesn't answer. The recorder then works out what the counter, the elapsed time and the maximum flow allow.
- If they allow only that no fuel moved, the delivery resumes. After more than 10 minutes, it's put on hold instead.
- If they allow just one amount, perhaps through a rollover, that's booked as a difference, and the delivery is put on hold.
- If they allow several amounts or none, or the clock is plainly wrong, nothing is booked until the crew settles a counter check. The delivery is put on hold.

Within one boot, time comes from the kernel's uptime, so setting the date does no harm. Across a reboot there's only the date, so the computer needs a clock that runs while it's off. A slow date could hide a turn of the counter, or resume a delivery that should be on hold.

A count file may be out of date at a restart, and show the outage's fuel late. So the first change from the count that a meter showed at the restart is a difference too, and puts any delivery on hold, if it's more than 2.5 seconds' maximum flow or the meter has been unreadable since its last good count.

## Known limits
- After a restart, a first change of up to 2.5 seconds' flow, which is 50 liters at 1200 a minute, can go on the ticket unconfirmed even if it flowed in the outage. Later changes are trusted as usual, so a file that catches up in several steps can charge more than that.
- A count that dips for over a second and then returns books fuel that never flowed. A meter that runs backward raises check after check.
- A real reset in a long outage can write off nearly a whole turn. If a count of 5000 is reset to 0 overnight, the pump had time to get there through a rollover, so `settle --liters 0 --reset` writes off a turn less 5000 counts, though no fuel moved.
- A settlement can't be corrected.
- D-AIXA and DAIXA are two aircraft.
- A name or a reason can't have a tab or a right-to-left mark.
- After a lost reply to `start` or `rename`, it's `status` that shows what happened, though the message suggests `summary`.
- If its socket is removed, the recorder takes no orders until it's restarted.
- The journal has two files, of which one is a spare. With the recorder down, a missing spare is reported as lost orders. Starting the recorder mends it.

## What's proved
Stet's prover has shown that the rules below hold for every input. The proofs are about the books and the recorder's decisions, and not about the printed text. The next section lists the jobs around them that are only tested. Two limits apply to all of the rules:
- **The meters and the clock are trusted.** The pump has to keep to its maximum flow, the meter mustn't be swapped or reset, and the clock mustn't lose time. The count file has to be up to date, or fuel that it shows late can go on a ticket unconfirmed.
- **No proof says that the recorder can't crash.**

**The liters balance.** On each hose, the liters on tickets that count, those unexplained and those of an open delivery always add up to the movement that's been booked. A shift can close just when no delivery or question is open and no receipt is out of date. The next shift opens where it closed, and a closed shift's figures never change.

**No ticket or receipt is ever changed or removed** from the books. One stops counting only for a later one that names it.

**A rollover never loses or invents fuel.** However often the counter rolled over between two readings, the recorder books the true movement or asks the crew. It asks just when the time is unknown, or when the time and the flow allow no amount or several. A count is ignored only if it's impossible and within a second of a good one.

**A settlement books what the crew answers.** Without `--reset` that has to fit the two counts, and it can add turns only if the time is unknown or that hose's maximum flow allows the total. The least that the counts show is accepted whatever the time, since the clock may be wrong. Settlements that an earlier release took aren't covered.

**A reset's shortfall is recorded, if the pump had time for it.** Where the crew settles a check for less than its counts show, the shift has just that shortfall as written off, and keeps it once it's closed. But if the counts looked too fast for the pump, nothing is written off, even if the fuel was real and the clock was slow.

**Unseen fuel needs the crew's word.** A delivery gets fuel by itself only while it isn't on hold, and only between two readings at most 5 seconds apart, with no restart between them. Any other fuel on a ticket has a confirmation with a name. Each hose is read from its own file, and a reading that takes over a second isn't used. If a delivery resumes while its meter can't be read, it doesn't get the next reading's fuel by itself. Nor does it get a first change after a restart that's over 2.5 seconds' maximum flow, or that follows a failed reading, so long as the recorder remembers that restart.

**The crew gives the amount.** Fuel goes from a difference onto a ticket only if the order gives the liters, or the ticket's new total. They can be left out only when the fuel joins an open delivery. Orders that an earlier release took aren't covered.

**An order does just what was asked.** The named hose gets the named aircraft and liters, a new delivery starts empty at the meter's latest count, and the other hose is left alone. The books accept an order just when its rule in src/account_rules.stet, src/receipt_rules.stet or src/books.stet allows it. The recorder also refuses one that has waited over 10 seconds or meets a signal to stop, and a `start` on a meter that can't be read. An order that it refuses changes nothing.

**No order goes by readings that a stop cut short.** An order is only carried out if the recorder, after reading both meters for it, found that it hadn't been told to stop.

**A rename changes only an open delivery's aircraft.** Its start, its liters and any hold stay as they were, and so do the movement, the questions, the tickets and the receipts. The delivery keeps that aircraft until it's renamed again, and its ticket names it. A delivery that has confirmed fuel can't be renamed, so the new aircraft gets no fuel that the recorder didn't see.

**A ticket or a shift that ended without a good count is marked.** It's marked just if the meter couldn't be read at that `finish` or `close`, or its count was being ignored as impossible. A correction keeps its original's mark, and no mark is added or removed later.

**A receipt matches its tickets.** It has just those that the order named, all for its aircraft, and its total is exactly theirs. Its mass is that total times its density, to the nearest kilogram, halves up. When a shift closes, every receipt that counts lists only tickets that count.

**No ticket is on two receipts that count,** where a ticket and all its corrections are taken as one. But liters that a correction took off can go on another ticket and its receipt, while the out-of-date receipt still shows them.

**An order is saved in the journal before the crew is told that it's done.** After a failed save, the recorder sends no more replies. Reading back what was saved gives the same books, if that finishes and is by the same version of the program. Nothing notices if the whole folder is replaced by an older copy.

**Only the recorder's own user or root can call it,** going by what the kernel says of the caller. Nothing checks that the name after `--by` is theirs.

## What's only tested
- **Printing is only tested.** That goes for every ticket, receipt, summary, warning and status. It includes adding up the write-offs, saying which receipts are out of date, and the amount that a refusal names.
- **The command line is only tested.** That covers turning it into an order, which characters make a name, sorting a receipt's tickets, refusing one that's named twice, carrying the order and its reply between the command and the recorder, and the exit codes.
- **Setting up and timing the meters are only tested.** That covers loading the settings, noticing that two hoses share a file, asking Linux for the time and the boot, how often the meters are read and saved, and the wait for an empty count file.
- **Noticing a restart or a stop is only tested.** The recorder has to note a restart, and remember it through any orders until the count first changes. A signal has to tell it to stop, and one that comes after an order's readings mustn't change the paper.
- **Opening the journal is only tested.** That covers the first start, getting everything back from the disk in order, and printing an earlier release's records as they were. It also covers refusing a journal that has lost orders or its opening counts. The first release's records get that protection once today's recorder has started on them.

The tests run the whole program on a simulated truck, with kills, power cuts, bad disks, wrong clocks and crews who act at once. They compare it with a plain model of both hoses that has every order, and they replay journals that earlier releases wrote. Callers who are another user are only simulated. The scripts in test/ use real processes and signals. The program hasn't been tried on a real meter.

`stet prove --thorough` checks the proofs, and `stet test --thorough --scripts` runs all the tests.

## What's checked as it runs
The journal begins with a snapshot of the books, whose totals are checked whenever it's loaded. A journal is refused as damaged if it has an order that the books refuse, or a count that the counter can't show.
