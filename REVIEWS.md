# Reviews

## 2027-01-08, at cef8a20
Three bugs were seen, all narrow. With a meter file that's up to date, a right clock and a whole journal, no ticket, receipt or total was wrong.

### What was tried
On the built program, with real processes:
- 14,000 random steps on both hoses, with renames, receipts, rollovers and kills. The summaries' columns added up to the fuel pumped, receipts matched their tickets, and every paper reprinted as issued.
- A small journal cut at each byte, and with a bit flipped in each byte. A journal removed, emptied or replaced while in use. Records behind a link, and two recorders on one folder.
- Count files that vanish, hang, become links, drop to 0 or run backward. A blocked standard output, 150 callers at once, and repeated orders.
- Odd liters, names, ids and settings, and a summary of 1,000 tickets beside the longest registration.

Reboots with a wrong date were tried on the simulated truck. Another user and a real meter weren't tried.

### Bugs
Each begins with new records, on README.md's settings, with hose A at count 1000.

**1. More of an outage's fuel goes on a ticket unconfirmed than NOTES.md allows.**
- Input: `start A N1`, pump to 1300 and kill the recorder. Start it 8 seconds later, with the file still at 1300, though 120 L flowed meanwhile. A second after that, remove the file, as a bridge does when it finds it out of date. After 4 more seconds, write 2500. Then `finish A`.
- Right answer: the crew is asked about the 120 L. SPEC.md wants their confirmation, and NOTES.md's exception for a leftover file is at most 2.5 seconds' maximum flow, which is 50 L.
- It did: A-T1 has `Metered 150.0 L`, with no question, Interrupted row or Warning row. If the file isn't removed, but goes straight from 1300 to 1890, those 59 L go on the ticket too.

**2. Before the first order, a journal that's cut short can be started afresh.**
- Input: give no order, and pump to 1400, so that `status` asks where A-D1's 40.0 L went. Kill the recorder, run `truncate -s 100 records/journal.0`, and start it again.
- Right answer: exit 3, or the 40 L is found again. NOTES.md says that the recorder won't start on a damaged journal, and that lost readings are reconciled. Cut to 0 bytes, it does exit 3.
- It did: it logged that 85 bytes were removed, and began new records at count 1400. `status` has no question, and the 40 L is gone.

**3. Some one-line reasons are refused as not being one line.**
- Input: `start A N1`, `finish A`, and `correct A-T1 --aircraft N2 --by Ann --reason TEXT`, where TEXT is Hebrew with a right-to-left mark (U+200F), or has a tab.
- Right answer: NOTES.md says that a reason only has to be one line that isn't all white space. So it's accepted, or else that rule and the message say what's barred.
- It did: exit 2, with "must be one line that isn't blank".

### For the owner to decide
Each of these was seen, and may be deliberate, but could hurt a user.
1. **Should a stale count file be able to charge an aircraft at all?** Even within NOTES.md's limit, 40 L from an outage went on a ticket as metered, with no mark.
2. **Should `settle` be held to the maximum flow?** After a count went from 1000 to 999 in 2 seconds, `settle A-C1 --liters 599999.9` was taken without `--reset` or a warning, and all of it could be ticketed.
3. **Should a settlement be correctable?** After a slip of `--liters 8000 --reset` for 800, a second `settle` is refused, and the liters moved stay wrong for good.
4. **Should a reset always show what it leaves out?** Where the counts look too fast, it writes nothing off. With a date 9 minutes slow after a reboot, a real 2,000 L looked too fast, and `settle --liters 0 --reset` left it in no total. Only the check's two counts show it.
5. **Can the date be trusted across a reboot?** A slow one booked 40 L where 10,040 L was possible. One that had nearly stopped resumed a delivery by itself after 8 hours.
6. **Should the crew be able to dispute fuel that never moved?** A file that showed 400, then 0 for 2 seconds, then 400 again, left 40 L unexplained for good. A reset in an outage that allows just one amount was booked as a rollover, with no check. On README.md's hose A, that would be nearly 100,000 L.
7. **Can a meter run backward, as in defueling?** A minute of that raised 60 checks, and each needs its own `settle` before the shift can close.
8. **Should `rename` work after `assign`?** This is NOTES.md's open question. A crew that confirms an outage's fuel before seeing the typo still gets two papers, which the ticket set out to end.
9. **Should a receipt wait while another still shows its liters?** After 60 L was taken off N123BA's ticket and assigned to N2, R1 had 110 L and R2 had 60 L, of 110 L pumped. R1 was marked out of date.
10. **Should `assign` refuse an aircraft that got its share by `correct --from`?** The same 10 L, given both ways, was charged twice out of a larger difference.
11. **Does it matter that an older copy of the folder goes unnoticed?** After one was restored, the number A-T1 was issued again, to another aircraft.
