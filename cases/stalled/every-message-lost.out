0.000s  *  messages take 5ms to 5ms
1.000s  *  the network loses 100% of messages
2.000s  x  votes that a is down: it hasn't answered for 1s
2.000s  y  votes that a is down: it hasn't answered for 1s
2.000s  z  votes that a is down: it hasn't answered for 1s

Topology at 5.000s
a     e0:1-99  primary in epoch 0
├─ b  e0:1-19  replica
└─ c  e0:1-19  replica

Nobody was promoted.

Acknowledged: 19 writes (e0:1-19). a holds them all.
The last was at 0.960s, and the longest pause before then was 0.060s.
Writes are stalled: none has been acknowledged for 4.040s.
