0.000s  *  messages take 5ms to 5ms
1.000s  *  the network loses 100% of messages

Topology at 1.959s
a     e0:1-39  primary in epoch 0
├─ b  e0:1-19  replica
└─ c  e0:1-19  replica

Nobody was promoted.

Acknowledged: 19 writes (e0:1-19). a holds them all.
The last was at 0.960s, and the longest pause before then was 0.060s.
