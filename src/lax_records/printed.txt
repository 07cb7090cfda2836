SHIFT 1 SUMMARY
Opened 1970-01-01 12:00:00Z
Closed by ​ at 1970-01-01 12:00:00Z

               Hose A  Hose B  Total
Opening count    1000       0
Closing count    4000       0
Liters moved    210.0     0.0  210.0
Ticketed        210.0     0.0  210.0
Unexplained       0.0     0.0    0.0

Tickets
A-T1  N1   30.0 L
A-T2  N2   30.0 L
A-T3  N1   50.0 L  corrects A-T1: 80.0 L in place of 30.0 L for N1
A-T4  N3  100.0 L

Counter checks
A-C1  count 3100 to 4000: settled as 0.0 L after a reset, by Ann at 1970-01-01 12:00:00Z
SHIFT 2 SUMMARY
Opened 1970-01-01 12:00:00Z
Closed by ​ at 1970-01-01 12:00:00Z

               Hose A  Hose B  Total
Opening count    4000       0
Closing count    7000       0
Liters moved    210.0     0.0  210.0
Ticketed        210.0     0.0  210.0
Unexplained       0.0     0.0    0.0

Tickets
A-T5  N1   30.0 L
A-T6  N2   30.0 L
A-T7  N1   50.0 L  corrects A-T5: 80.0 L in place of 30.0 L for N1
A-T8  N3  100.0 L

Counter checks
A-C2  count 6100 to 7000: settled as 0.0 L after a reset, by Ann at 1970-01-01 12:00:00Z
FUEL TICKET A-T1
Aircraft     N1
Issued       1970-01-01 12:00:00Z
Started      1970-01-01 12:00:00Z at count 1000
Ended        1970-01-01 12:00:00Z at count 2100
Interrupted  fuel that moved meanwhile is included only if confirmed below
Metered      30.0 L
Total        30.0 L
This ticket no longer counts. It was corrected by A-T3.
FUEL TICKET A-T2
Aircraft   N2
Issued     1970-01-01 12:00:00Z
Confirmed  30.0 L of A-D1, by . at 1970-01-01 12:00:00Z
Total      30.0 L
FUEL TICKET A-T3
Aircraft     N1
Issued       1970-01-01 12:00:00Z
Corrects     A-T1, by Ann at 1970-01-01 12:00:00Z
Reason       rest
Started      1970-01-01 12:00:00Z at count 1000
Ended        1970-01-01 12:00:00Z at count 2100
Interrupted  fuel that moved meanwhile is included only if confirmed below
Metered      30.0 L
Confirmed    50.0 L of A-D1, by Ann at 1970-01-01 12:00:00Z
Total        80.0 L
FUEL TICKET A-T4
Aircraft   N3
Issued     1970-01-01 12:00:00Z
Confirmed  100.0 L of A-D2, by Ann at 1970-01-01 12:00:00Z
Total      100.0 L
FUEL TICKET A-T5
Aircraft     N1
Issued       1970-01-01 12:00:00Z
Started      1970-01-01 12:00:00Z at count 4000
Ended        1970-01-01 12:00:00Z at count 5100
Interrupted  fuel that moved meanwhile is included only if confirmed below
Metered      30.0 L
Total        30.0 L
This ticket no longer counts. It was corrected by A-T7.
FUEL TICKET A-T6
Aircraft   N2
Issued     1970-01-01 12:00:00Z
Confirmed  30.0 L of A-D3, by . at 1970-01-01 12:00:00Z
Total      30.0 L
FUEL TICKET A-T7
Aircraft     N1
Issued       1970-01-01 12:00:00Z
Corrects     A-T5, by Ann at 1970-01-01 12:00:00Z
Reason       rest
Started      1970-01-01 12:00:00Z at count 4000
Ended        1970-01-01 12:00:00Z at count 5100
Interrupted  fuel that moved meanwhile is included only if confirmed below
Metered      30.0 L
Confirmed    50.0 L of A-D3, by Ann at 1970-01-01 12:00:00Z
Total        80.0 L
FUEL TICKET A-T8
Aircraft   N3
Issued     1970-01-01 12:00:00Z
Confirmed  100.0 L of A-D4, by Ann at 1970-01-01 12:00:00Z
Total      100.0 L
