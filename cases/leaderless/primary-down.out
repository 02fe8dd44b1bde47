0.000s  *  messages take 5ms to 5ms
1.000s  *  a crashes
1.000s  *  x crashes
1.000s  *  y crashes
2.000s  z  votes that a is down: it hasn't answered for 1s

Topology at 5.000s
a     e0:1-19  primary in epoch 0; down
├─ b  e0:1-19  replica
└─ c  e0:1-19  replica

Nobody was promoted.
a is down, and no monitor is leading a failover. That takes the votes of a majority, and 1 of 3 are running.

Acknowledged: 19 writes (e0:1-19). a holds them all.
The last was at 0.960s, and the longest pause before then was 0.060s.
