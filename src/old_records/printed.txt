Hose A at count 7: fueling N4, 7.0 L so far
Hose B at count 70: no delivery
SHIFT 1 SUMMARY
Opened 1970-01-01 12:00:00Z
Closed by Ann at 1970-01-01 12:00:00Z

               Hose A  Hose B  Total
Opening count    9800       0
Closing count      50       0
Liters moved    250.0     0.0  250.0
Ticketed          5.0     0.0    5.0
Unexplained     245.0     0.0  245.0

Tickets
A-T1  N1   200.0 L
A-T2  N1  -195.0 L  corrects A-T1: 5.0 L in place of 200.0 L for N1

Unexplained
A-D1   50.0 L  150.0 L moved from 1970-01-01 12:00:00Z to 1970-01-01 12:00:00Z, in an outage; left by Ann
A-D2  195.0 L  195.0 L was taken off A-T1; left by Bo

Counter checks
B-C1  count 0 to 0: settled as 0.0 L, by Ann at 1970-01-01 12:00:00Z
SHIFT 2 SUMMARY
Opened 1970-01-01 12:00:00Z
Closed by Bo at 1970-01-01 22:00:00Z

               Hose A   Hose B    Total
Opening count      50        0
Closing count       0       70
Liters moved      0.0  10070.0  10070.0
Ticketed         20.0     70.5     90.5
Unexplained     -20.0   9999.5   9979.5

Tickets
A-T3  N3      20.0 L
B-T1  G-EUPT  60.0 L
B-T2  N2      10.5 L  corrects B-T1: 70.5 L in place of 60.0 L for G-EUPT

Unexplained
A      -20.0 L  from earlier shifts, now on tickets
B-D2  9999.5 L  10010.0 L moved from 1970-01-01 12:00:00Z to 1970-01-01 12:00:00Z, by the crew's answer to B-C2; left by Bo

Counter checks
A-C1  count 50 to 0: settled as 0.0 L after a reset, by Bo at 1970-01-01 20:00:00Z
B-C2  count 60 to 70: settled as 10010.0 L, by Bo at 1970-01-01 16:00:00Z
FUEL TICKET B-T2
Aircraft     N2
Issued       1970-01-01 18:00:00Z
Corrects     B-T1, by Ann at 1970-01-01 18:00:00Z
Reason       gauge
Started      1970-01-01 13:00:00Z at count 0
Ended        1970-01-01 17:00:00Z at count 70
Interrupted  fuel that moved meanwhile is included only if confirmed below
Metered      15.0 L
Confirmed    45.0 L of B-D1, by Bo at 1970-01-01 14:00:00Z
Confirmed    10.5 L of B-D2, by Ann at 1970-01-01 18:00:00Z
Total        70.5 L
