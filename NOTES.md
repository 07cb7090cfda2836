# Notes

## Open questions
None.

## Rules that must always hold
1. **Every liter is accounted for, once.** On each hose, ticketed and unexplained liters, with those of a delivery in progress, equal the meter's movement exactly.
2. **No aircraft is charged for fuel that the recorder didn't see go into it,** unless a named member of the crew has confirmed it. That covers all fuel pumped while the computer was down.
3. **A rollover never loses or invents fuel.** If the counters, the elapsed time and the maximum flow allow more than one amount, or none, the crew is asked.
4. **A ticket is never changed or erased.** A correction is a new ticket that names the one it corrects, and only the newest counts.
5. **What the crew was told is done stays done,** through a crash or a power cut.
6. **Unless it joins an open delivery, fuel leaves a difference only in an amount that the crew gave.**
7. **A ticket or a closed summary, once issued, never gains or loses a warning or a write-off.**
8. **An earlier release's records still open, with the same figures,** even if they hold orders that would now be refused. Their tickets and closed shifts print as they did.
9. **No fuel is on two receipts that count.** A ticket and all its corrections are the same fuel, even if the aircraft changed.
10. **A receipt's total is exactly that of its tickets,** all for its aircraft.
11. **A receipt is never changed or erased.** It stops counting only for a later one that names it.
12. **When a shift closes, every receipt that counts lists only tickets that count.**
13. **A rename never changes the liters that a meter has moved,** or any ticket or receipt that's been issued.
14. **Once a rename is done, the fuel that the delivery has metered, and meters later, is the new aircraft's,** even after a crash.
15. **A ticket is never lost, or its number reused, through a journal that's cut short,** unless someone accepts that loss.
16. **Stopping the recorder never changes what a paper says.** An order during a stop is done just as it would have been otherwise, or not at all.

## Other rules
- Each meter is a file that holds its count in decimal. A bridge that keeps one has to remove it whenever it's out of date, since the recorder can't tell an old count from a pump that's standing still.
- The count that a meter showed at a restart is its first good one. Its first change from that is an outage's fuel if it's more than 2.5 seconds' maximum flow, with no slack, or if the meter has been unreadable since its last good count. A count that's ignored as impossible doesn't make it unreadable for this, and the first start on new records is no restart.
- Anyone who can run commands as the recorder's user may confirm fuel. The name that they give is recorded, and nothing checks that it's theirs.
- Where the counter doesn't tell how much moved, that stretch is left out of the movement until the crew gives the liters.
- If a meter is swapped during an outage, and its new count is the one amount that the pump could have moved, that's booked as unexplained. There's no command to remove it, since one could also hide a theft. After a planned swap, start a new folder of records.
- An unfinished delivery is neither ticketed nor unexplained, so a summary in the middle of a shift has a third line for it.
- The truck's clock is taken to run while it's off. If it doesn't, a night looks like seconds, so an open delivery resumes by itself and a turn of the counter can be missed.
- Fuel that flows with no delivery open, or while one is on hold, is unexplained too. It joins one difference until the crew answers that one, or starts or resumes a delivery.
- `rename` changes only the aircraft of an open delivery, which is then that aircraft's for `assign` and `receipt` too. It works on hold, or while the meter is unreadable, and neither resumes the delivery nor answers a question. No ticket or summary shows the earlier registration.
- `rename` is refused if the delivery is already for that aircraft.
- `rename` is also refused once `assign` has added fuel to the delivery, so that someone signs for the new aircraft. The crew finishes the delivery and corrects its ticket instead.
- `assign` adds to the hose's open delivery if that's for the same aircraft, and otherwise issues a ticket of its own. Only the first may leave out `--liters`, even if the delivery is on hold, and it then takes all that's in the difference at that moment. Any other `assign` or `correct --from` without it is refused, and told the liters now in the difference.
- `assign` resumes a held delivery only if it gives that aircraft all of the difference that's still growing.
- An aircraft that was already assigned a difference is refused it again while its open delivery, or one of its tickets that still count, lists that difference as confirmed. A void ticket counts for this. So it's safe to repeat the command, and more goes on by `correct --from`. An aircraft that got its share only by a correction can still be assigned that difference.
- A difference that was left unexplained can still be assigned, even in a later shift.
- Fuel stays with its hose. A ticket can't take any from the other hose's differences.
- Only a delivery's newest ticket can be corrected. Fuel that's taken off it becomes unexplained, and `--liters 0` voids it.
- A closed shift's summary never changes. A late correction or assignment counts in the shift that makes it, whose ticketed or unexplained liters can then be negative.
- The time that limits a settlement's turns is the one between the check's two saved readings, and the flow is the one in today's settings. A check for a count that was too fast allows no added turn.
- `settle --reset` takes one name. If it gives fewer liters than the least that the two counts show, the shortfall is *written off*, unless the check arose because the pump couldn't have moved that much. That's no part of the liters moved. The check's line then ends with it, and that shift's table has a last row, `Written off`, even while the shift is open.
- A reset that an earlier release recorded shows as written off if its shift was still open at the upgrade. The shift's other figures stay the same.
- A real reset in a long outage can write off nearly a whole turn. If a count of 5000 is reset to 0 overnight, the pump had time to get there through a rollover, so the least that the counts show is a turn less 5000 counts.
- A receipt moves no fuel, and no ticket has to have one. Receipts are numbered across shifts, and each is on the summary of the shift that issued it, even once it's replaced.
- A receipt takes tickets that count, even void ones or an earlier shift's. It's refused while their aircraft has a delivery open, even on hold, or either hose has a question unanswered. Another aircraft's delivery doesn't stop it, even on hold, and nor does an unreadable meter.
- A receipt lists hose A's tickets before B's, and then by number. It has the Warning row once if any of them does. Its mass is its total times its density, rounded once to whole kilograms, halves up.
- A density is 0.6 to 0.9, with at most four decimals. As with liters, it's the value that's judged, so 0.80200 is 0.802. A flight is spelled and capitalized like a registration.
- A receipt counts until it's replaced, even if it's out of date. Its replacement may have any tickets, aircraft, flight and density, and inherits nothing. Fuel that's left off is free for another receipt.
- A receipt that counts is *out of date* once one of its tickets is corrected. `status` then says so, and how to replace it. So does each `correct` of its fuel, on standard error, since that's no part of the ticket.
- Liters that a correction takes off a ticket, and that then go on another, are that other ticket's fuel. So they can go on its receipt while an out-of-date one still shows them.
- A shift can't close with a delivery open, a question unanswered or a receipt out of date. The refusal names every such receipt. Open questions don't stop a new delivery. A repeated `close` closes an empty shift.
- An order that the recorder doesn't get to within 10 seconds is refused, since the hose may have moved on by then. So a command that got no reply was either done in that time, or never will be.
- A delivery can't start while its meter is unreadable. It can finish, and a shift can close, at the last good count. That ticket and each correction of it then have a Warning row above Total, and that summary has a line for the hose under its Closed line. A count that's being ignored as impossible is no good count either. Any fuel since then becomes a difference when the meter is back.
- A delivery can resume while its meter is unreadable, but goes back on hold if the next good count has moved, since some of that fuel may be from the hold.
- The meters are read twice a second and before each command. An impossible count is ignored if it's gone within a second of the last good one. The maximum flow is allowed 2 seconds and one count of slack.
- A count file that has only white space is taken as empty. While it stays so, each command waits a fifth of a second for it.
- While both hoses' `count_file`s lead to one file, both meters count as unreadable.
- An idle meter's count is saved once a minute, so an outage can seem up to a minute longer than it was.
- The first start needs both meters. After it, a hose's `rollover` and `liters_per_count` can't change, so a different kind of meter needs a new folder of records.
- A signal to stop gives the recorder 5 seconds to finish what it's saving. After that it ends as in a crash. An order whose meters were still being read isn't done. Either way, its command may get no reply, and exit 3.
- If the journal can't be written, the recorder exits, and its next start reconciles as after a crash.
- The recorder won't start on a damaged journal, or on one that has lost its opening counts or has fewer orders than the file `orders_done` beside it says, and nothing is printed from one. Each start and each order saves that file, so removing it accepts a loss for just the next start. If only the latest readings are lost, their fuel is reconciled as after a crash.
- A start that's refused for a journal that was cut short leaves it as it is. But if one of its two files is missing too, they're rewritten first, and a torn end goes to `journal.torn`.
- A name needs a visible letter or decimal digit, of any script, or it's a wrong command line. A reason only has to be one line that isn't all white space.
- Liters are exact to 0.001, times are in UTC, and registrations are kept in capitals.
- So that totals can't overflow, a counter has at most 12 digits, one turn of it is at most a trillion liters, and a settlement can't take a meter's total past that.
