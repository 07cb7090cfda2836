# Notes

## Open questions
None.

## Rules that must always hold
1. **Every liter is accounted for, once.** On each hose, ticketed and unexplained liters, with those of a delivery in progress, equal the meter's movement exactly.
2. **No aircraft is charged for fuel that the recorder didn't see go into it,** unless a named member of the crew has confirmed it. That covers all fuel pumped while the computer was down. Unless it joins an open delivery, fuel leaves a difference only in an amount that the crew gave.
3. **A rollover never loses or invents fuel.** If the counters, the elapsed time and the maximum flow allow more than one amount, or none, the crew is asked.
4. **A ticket, a receipt or a closed summary is never changed or erased,** and never gains or loses a warning or a write-off. A correction or a replacement is a new paper that names the old one, and only the newest counts.
5. **A receipt's total is exactly that of its tickets,** all for its aircraft. When a shift closes, every receipt that counts lists only tickets that count.
6. **No fuel is on two receipts that count.** A ticket and all its corrections are the same fuel, even if the aircraft changed.
7. **A rename gives the new aircraft all that the delivery has metered, and meters later.** It never changes the liters that a meter has moved.
8. **What the crew was told is done stays done,** through a crash or a power cut. Even a journal that's cut short loses no ticket, and reuses no number, unless someone accepts that loss.
9. **Stopping the recorder never changes what a paper says.** An order during a stop is done just as it would have been otherwise, or not at all.
10. **An earlier release's records still open, with the same figures,** even if they hold orders that would now be refused. Their tickets and closed shifts print as they did.

## Other rules
These add to what SPEC.md and README.md say.

### Meters
- The meters are read twice a second and before each command. The maximum flow is allowed 2 seconds and one count of slack. An idle meter's count is saved once a minute, so an outage can seem up to a minute longer than it was.
- A count file that has only white space is taken as empty, and while it stays so, each command waits a fifth of a second for it. While both hoses' count files lead to one file, both meters are unreadable.
- The first change after a restart is measured from the first good count, and its 2.5 seconds have no slack. A count that's ignored as impossible doesn't make the meter unreadable for that rule, and the first start on new records is no restart.
- While its meter is unreadable, a delivery can finish, and a shift can close, at the last good count. The ticket then has a Warning row above Total, and the summary has a line for the hose under its Closed line. Any fuel since then becomes a difference when the meter is back. A delivery can also resume, but goes back on hold if the next good count has moved.
- The first start needs both meters, and after it a hose's `rollover` and `liters_per_count` can't change. After swapping a meter, start a new folder of records. Otherwise, if its count is the one amount that the pump could have moved, that's booked as unexplained. No command removes it, since one could also hide a theft.

### Deliveries and differences
- Fuel that flows with no delivery open, or while one is on hold, joins one difference until the crew answers that one, or starts or resumes a delivery. Open questions don't stop a new delivery.
- Fuel stays with its hose, so a ticket can't take any from the other hose's differences. A difference that was left unexplained can be assigned later, even in another shift. An `assign` or `correct --from` that's refused for lack of `--liters` is told the liters now in the difference.
- `assign` resumes a held delivery only if it gives that aircraft all of the difference that's still growing. It's safe to repeat, since an aircraft that was assigned a difference is refused it again while its open delivery, or a ticket of its own that counts, even a void one, lists that difference as confirmed. More goes on by `correct --from`. An aircraft that got its share only by a correction isn't refused.
- `rename` works on hold or while the meter is unreadable, and is refused if the delivery is already for that aircraft. The delivery is then the new aircraft's for `assign` and `receipt` too, and no ticket or summary shows the earlier registration.
- The time that limits a settlement's turns is the one between the check's two saved readings, and the flow is the one in today's settings. A check for a count that was too fast allows no added turn.

### Papers
- Only a delivery's newest ticket can be corrected. Fuel that's taken off it becomes unexplained, and `--liters 0` voids it.
- A receipt moves no fuel, and no ticket has to have one. It takes tickets that count, even void ones or an earlier shift's. It's refused while their aircraft has a delivery open, even on hold, or either hose has a question unanswered, but not for another aircraft's delivery or an unreadable meter.
- A receipt lists hose A's tickets before B's, and then by number, and has the Warning row once if any of them does. Receipts are numbered across shifts, and each is on the summary of the shift that issued it, even once it's replaced.
- An out-of-date receipt counts until it's replaced. `status` says how to replace it, as does each `correct` of its fuel, on standard error, and a refused `close` names every such receipt. A replacement may have any tickets, aircraft, flight and density, and fuel that it leaves off is free for another receipt.
- An open shift's summary has a line for fuel in progress, which is neither ticketed nor unexplained. A late correction or assignment counts in the shift that makes it, whose ticketed or unexplained liters can then be negative. A repeated `close` closes an empty shift.
- A write-off is no part of the liters moved. It ends its check's line, and the shift's table has a last row, `Written off`, even while the shift is open. An earlier release's reset shows as one if its shift was still open at the upgrade.

### What the crew types
- A name needs a visible letter or decimal digit, of any script, or it's a wrong command line. A reason needs none, but has to be one line that isn't all white space.
- Liters are exact to 0.001, and a density to 0.0001. It's the value that's judged, so 0.80200 is 0.802. Times are in UTC. A flight is spelled like a registration, and both are kept in capitals.
- So that totals can't overflow, a counter has at most 12 digits, one turn of it is at most a trillion liters, and a settlement can't take a meter's total past that.

### Stops and the journal
- An order that got no reply was either done within its 10 seconds, or never will be.
- A signal to stop gives the recorder 5 seconds to finish what it's saving, and after that it ends as in a crash. A command that meets a stop may get no reply, and exit 3, whether or not it was done.
- If the journal can't be written, the recorder exits. Its next start reconciles as after a crash, as it does if only the latest readings were lost.
- The recorder won't start on a journal that's damaged, has lost its opening counts or has fewer orders than the file `orders_done` beside it says, and nothing is printed from one. Each start and each order saves that file, so removing it accepts a loss for just the next start. A refused start leaves a journal that was cut short as it is. But if one of its two files is missing too, they're rewritten first, and a torn end goes to `journal.torn`.
