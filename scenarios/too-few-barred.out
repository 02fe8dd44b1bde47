1.000s  *   the network cuts off db1, db2
2.000s  m1  votes that db1 is down: it hasn't answered for 1s
2.000s  m2  votes that db1 is down: it hasn't answered for 1s
2.000s  m3  votes that db1 is down: it hasn't answered for 1s

Topology at 7.000s
db1     e0:1-139  primary in epoch 0
├─ db2  e0:1-139  replica
└─ db3  e0:1-19   replica; cut off from the primary

Nobody was promoted.
db1 is cut off from most running monitors, and no monitor is leading a failover. That has to bar 2 servers, and would reach at most 1.

Acknowledged: 139 writes (e0:1-139). db1 holds them all.
The last was at 6.965s, and the longest pause before then was 0.062s.
