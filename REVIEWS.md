# Reviews

## 2027-01-08, at cef8a20
Three bugs were seen, all narrow. With a meter file that's up to date, a right clock and a whole journal, no ticket, receipt or total was wrong.

### What was tried
On the built program, with real processes:
- 14,000 random steps on both hoses, with renames, receipts, rollovers and kills. The summaries' columns added up to the fuel pumped, receipts matched their tickets, and every paper reprinted as issued.
- A small journal cut at each byte, and with a bit flipped in each byte. A journal removed, emptied or replaced while in use. Records behind a link, and two recorders on one folder.
- Count files that vanish, hang, become links, drop to 0 or run backward. A blocked standard output, 150 callers at once, and repeated orders.
- Odd liters, names, ids and settings, and a summary of 1,000 tickets beside the longest registration.

Reboots with a wrong date were tried on the simulated truck. Another user and a real meter weren't tried.

### Bugs
Each begins with new records, on README.md's settings, with hose A at count 1000.

**1. More of an outage's fuel goes on a ticket unconfirmed than NOTES.md allows.**
- Input: `start A N1`, pump to 1300 and kill the recorder. Start it 8 seconds later, with the file still at 1300, though 120 L flowed meanwhile. A second after that, remove the file, as a bridge does when it finds it out of date. After 4 more seconds, write 2500. Then `finish A`.
- Right answer: the crew is asked about the 120 L. SPEC.md wants their confirmation, and NOTES.md's exception for a leftover file is at most 2.5 seconds' maximum flow, which is 50 L.
- It did: A-T1 has `Metered 150.0 L`, with no question, Interrupted row or Warning row. If the file isn't removed, but goes straight from 1300 to 1890, those 59 L go on the ticket too.

**2. Before the first order, a journal that's cut short can be started afresh.**
- Input: give no order, and pump to 1400, so that `status` asks where A-D1's 40.0 L went. Kill the recorder, run `truncate -s 100 records/journal.0`, and start it again.
- Right answer: exit 3, or the 40 L is found again. NOTES.md says that the recorder won't start on a damaged journal, and that lost readings are reconciled. Cut to 0 bytes, it does exit 3.
- It did: it logged that 85 bytes were removed, and began new records at count 1400. `status` has no question, and the 40 L is gone.

**3. Some one-line reasons are refused as not being one line.**
- Input: `start A N1`, `finish A`, and `correct A-T1 --aircraft N2 --by Ann --reason TEXT`, where TEXT is Hebrew with a right-to-left mark (U+200F), or has a tab.
- Right answer: NOTES.md says that a reason only has to be one line that isn't all white space. So it's accepted, or else that rule and the message say what's barred.
- It did: exit 2, with "must be one line that isn't blank".

### For the owner to decide
Each of these was seen, and may be deliberate, but could hurt a user.
1. **Should a stale count file be able to charge an aircraft at all?** Even within NOTES.md's limit, 40 L from an outage went on a ticket as metered, with no mark.
2. **Should `settle` be held to the maximum flow?** After a count went from 1000 to 999 in 2 seconds, `settle A-C1 --liters 599999.9` was taken without `--reset` or a warning, and all of it could be ticketed.
3. **Should a settlement be correctable?** After a slip of `--liters 8000 --reset` for 800, a second `settle` is refused, and the liters moved stay wrong for good.
4. **Should a reset always show what it leaves out?** Where the counts look too fast, it writes nothing off. With a date 9 minutes slow after a reboot, a real 2,000 L looked too fast, and `settle --liters 0 --reset` left it in no total. Only the check's two counts show it.
5. **Can the date be trusted across a reboot?** A slow one booked 40 L where 10,040 L was possible. One that had nearly stopped resumed a delivery by itself after 8 hours.
6. **Should the crew be able to dispute fuel that never moved?** A file that showed 400, then 0 for 2 seconds, then 400 again, left 40 L unexplained for good. A reset in an outage that allows just one amount was booked as a rollover, with no check. On README.md's hose A, that would be nearly 100,000 L.
7. **Can a meter run backward, as in defueling?** A minute of that raised 60 checks, and each needs its own `settle` before the shift can close.
8. **Should `rename` work after `assign`?** A crew that confirms an outage's fuel before seeing the typo still gets two papers, which the ticket set out to end. (Since settled: the refusal stays.)
9. **Should a receipt wait while another still shows its liters?** After 60 L was taken off N123BA's ticket and assigned to N2, R1 had 110 L and R2 had 60 L, of 110 L pumped. R1 was marked out of date.
10. **Should `assign` refuse an aircraft that got its share by `correct --from`?** The same 10 L, given both ways, was charged twice out of a larger difference.
11. **Does it matter that an older copy of the folder goes unnoticed?** After one was restored, the number A-T1 was issued again, to another aircraft.

## 2027-01-08, second review, at 9bfac0f
Four more bugs were seen, all narrow. Each needs a damaged folder, a signal to stop or a lost reply. The code is the same as at the review above, so that one's bugs and questions still stand.

### What was tried
On the built program, with real processes, and where the first review didn't look:
- Upgrades from four earlier builds, after 170 to 240 random orders on each. Every ticket, receipt and closed summary printed as it had.
- Journals large enough for snapshots: 150 kills while saving, more while starting, 8 restarts in one delivery, each file removed or cut, and a zeroed block. Also a journal or an `orders_done` that can't be written, and a folder moved while in use.
- 400 signals to stop, each just after a `finish`, and more with a meter that's slow or hangs.
- One meter hung for 5 minutes while the other fueled, a kernel counter in /sys, links that are retargeted, and a count file that's rewritten in place.
- 97,550 deliveries, each with a receipt. A restart then took 10 seconds, and so did a summary with the recorder down. A `close` with 300 receipts out of date.
- Closed standard streams, odd command lines and odd folder names. A relative folder that begins with `@`, or is over about 100 bytes, stops the recorder at its start, with exit 3.

Reboots, another user and a real meter weren't tried.

### Bugs
Each begins with new records, on README.md's settings, with hose A at count 1000 and B at 0.

**1. After an upgrade, a journal that's cut short loses a ticket, and its number is issued again.**
- Input: on the first release (built at d0d1fc6), `start A N1`, pump to 1300 and `finish A`. Kill it, and start today's recorder, which prints A-T1. Give no order. Kill it, run `truncate -s 300 records/journal.0`, and start it again. Then `start A N2` and `finish A`.
- Right answer: exit 3 at that start, as it does when today's release took the same orders. NOTES.md says that the recorder won't start on a damaged journal, and its rules 4 and 5 keep a ticket for good.
- It did: it logged that some bytes were removed, and ran. N1's ticket was gone, its 30 L became a difference, and N2's ticket was also A-T1. The same happens on today's release alone, if `orders_done` was removed before an earlier start and no order has been given since.

**2. A signal to stop can issue a short ticket, which blames a meter that's in order.**
- Input: make A's count file a named pipe that answers in 0.2 seconds, or never. `start B N1`, and pump B to 50. Write 100 to B's file and give `finish B` at once. Send the recorder SIGTERM while it's reading A for that order.
- Right answer: B-T1 has 10.0 L and no Warning row, as it does without the signal, or else nothing is done. NOTES.md says that the meters are read before each command, and keeps that row for a meter that's unreadable. B's plain file was good throughout.
- It did: the command exited 3 with no reply, but B-T1 was issued with 5.0 L and "meter unreadable at the end". The other 5.0 L became a difference. A `close` at such a moment gave a summary that calls both meters unreadable. Neither mark can ever be removed. With two plain files, 400 tries didn't hit this.

**3. With the recorder down, a whole journal is said to have lost orders.**
- Input: `start A N1`, pump to 1300 and `finish A`. Kill the recorder, and remove records/journal.1, which is 64 bytes and holds no orders. Then `ticket A-T1`.
- Right answer: it prints the ticket, or says that a file is missing. No order was lost, and the recorder starts on that folder and prints A-T1.
- It did: exit 3, with "the journal is damaged and has lost orders; restore it, or remove orders_done to accept that". An older backup would really lose orders, and removing `orders_done` opens the way to bug 1.

**4. After a lost reply, the crew is sent to a page that can't tell them what happened.**
- Input: `start A N1`. Send the recorder SIGSTOP, give `rename A N2`, and send SIGTERM and then SIGCONT.
- Right answer: the message names a command that shows whether the rename was done, as `status` does.
- It did: "see `fuelrec summary` for whether that was done". It was done, but the summary is the same as before, byte for byte, and names neither aircraft.

### For the owner to decide
These go on from the list above.

12. **Should an orderly stop answer the order that it saves?** Of 400 signals sent within a millisecond of a `finish`, 334 left the ticket issued, but the command exited 3 and printed no ticket.
13. **Should a count file that's empty for an instant count as unreadable?** With a bridge that rewrote it in place every 10 ms, as `echo` does, 27 of 1,500 `start`s were refused, and 25 tickets got the Warning row for good. README.md doesn't tell a bridge to replace its file by renaming.
14. **Should the recorder notice that its socket is gone?** After records/socket was removed, it went on adding fuel to N1's delivery, which nobody could finish. `status` said "The recorder isn't running", and `record` said that another recorder was. It doesn't exit, so the system wouldn't restart it.
15. **Are D-AIXA and DAIXA one aircraft?** They're taken as two. A receipt for D-AIXA was issued while hose B was still fueling DAIXA, so it had only part of the fuel. A lone `-` is accepted as a registration too.
16. **Should a receipt wait for a meter that was unreadable at the `finish`?** NOTES.md says that it doesn't. R1 was issued for 30.0 L, with the Warning row, and the shift closed. When the meter came back, 20.0 L more turned up in the next shift, described as moved "with no delivery running", with nothing to link it to that ticket.
