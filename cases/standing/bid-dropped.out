0.000s  *  messages take 5ms to 5ms
1.000s  *  the link between a and x is cut
1.000s  *  the link between a and y is cut
2.000s  x  votes that a is down: it hasn't answered for 1s
2.000s  y  votes that a is down: it hasn't answered for 1s
2.050s  *  the link between a and x is mended
2.100s  x  stands for epoch 1: 2 of 3 monitors say a is down
2.200s  x  takes back its vote: a answers again
2.200s  x  drops its bid for epoch 1, with 2 of 3

Topology at 3.000s
a     e0:1-59  primary in epoch 0
├─ b  e0:1-59  replica
└─ c  e0:1-59  replica

Nobody was promoted.

Acknowledged: 59 writes (e0:1-59). a holds them all.
The last was at 2.960s, and the longest pause before then was 0.060s.
