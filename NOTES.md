# Notes

## Open questions
SPEC.md is a brief, so these were decided without the owner.

1. **How are the meters wired?** Each one is taken to be a file that holds its count in decimal, as Linux's counter drivers give in sysfs. A register on a serial line needs a bridge that keeps such a file.
2. **Who may confirm fuel?** Anyone who can run commands as the recorder's user. The name that they give is recorded, and isn't checked.
3. **What if the counter doesn't tell how much moved?** After a long outage it may have gone all the way round, and a meter can be reset. The recorder doesn't guess. It leaves that stretch out of the movement, says so, and asks the crew for the liters.
4. **Where does an unfinished delivery count?** It's neither ticketed nor unexplained, so a summary in the middle of a shift has a third line for it. A shift can't close until that line is zero.

## Rules that must always hold
1. **Every liter is accounted for, once.** On each hose, ticketed and unexplained liters, with those of a delivery in progress, equal the meter's movement exactly.
2. **No aircraft is charged for fuel that the recorder didn't see go into it,** unless a named member of the crew has confirmed it. That covers all fuel pumped while the computer was down.
3. **A rollover never loses or invents fuel.** If the counters, the elapsed time and the maximum flow allow more than one amount, or none, the crew is asked.
4. **A ticket is never changed or erased.** A correction is a new ticket that names the one it corrects, and only the newest counts.
5. **What the crew was told is done stays done,** through a crash or a power cut.
