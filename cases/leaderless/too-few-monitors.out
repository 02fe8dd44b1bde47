0.000s  *  messages take 5ms to 5ms
1.000s  *  the network cuts off a
1.000s  *  x crashes
1.000s  *  y crashes
2.000s  z  votes that a is down: it hasn't answered for 1s

Topology at 5.000s
a     e0:1-99  primary in epoch 0
├─ b  e0:1-19  replica; cut off from the primary
└─ c  e0:1-19  replica; cut off from the primary

Nobody was promoted.
a is cut off from most running monitors, and no monitor is leading a failover. That takes the votes of a majority, and 1 of 3 are running.

Acknowledged: 19 writes (e0:1-19). a holds them all.
The last was at 0.960s, and the longest pause before then was 0.060s.
Writes are stalled: each needs 1 replica, and a can reach 0.
