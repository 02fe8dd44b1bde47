0.000s  *  messages take 5ms to 5ms
1.000s  *  the network cuts off a, b
2.000s  x  votes that a is down: it hasn't answered for 1s
2.000s  y  votes that a is down: it hasn't answered for 1s
2.000s  z  votes that a is down: it hasn't answered for 1s

Topology at 5.000s
a     e0:1-99  primary in epoch 0
├─ b  e0:1-99  replica
└─ c  e0:1-19  replica; cut off from the primary

Nobody was promoted.
a is cut off from most running monitors, and no monitor is leading a failover. That has to bar 2 servers, and would reach at most 1.

Acknowledged: 99 writes (e0:1-99). a holds them all.
The last was at 4.960s, and the longest pause before then was 0.060s.
