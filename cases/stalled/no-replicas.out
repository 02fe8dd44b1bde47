0.000s  *  messages take 5ms to 5ms
1.000s  *  the link between a and b is cut
1.000s  *  the link between a and c is cut

Topology at 5.000s
a     e0:1-99  primary in epoch 0
├─ b  e0:1-19  replica; cut off from the primary
└─ c  e0:1-19  replica; cut off from the primary

Nobody was promoted.

Acknowledged: 19 writes (e0:1-19). a holds them all.
The last was at 0.960s, and the longest pause before then was 0.060s.
Writes are stalled: each needs 1 replica, and a can reach 0.
