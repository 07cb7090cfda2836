FUEL TICKET A-T1
Aircraft  N1
Issued    2027-03-01 09:00:02Z
Started   2027-03-01 09:00:00Z at count 1000
Ended     2027-03-01 09:00:02Z at count 1300
Metered   30.0 L
Total     30.0 L
SHIFT 1 SUMMARY
Opened 2027-03-01 09:00:00Z
Closed by Ann at 2027-03-01 09:00:02Z

               Hose A  Hose B  Total
Opening count    1000       0
Closing count    1300       0
Liters moved     30.0     0.0   30.0
Ticketed         30.0     0.0   30.0
Unexplained       0.0     0.0    0.0

Tickets
A-T1  N1  30.0 L
