0.000s  *  messages take 5ms to 5ms
0.000s  *  the network loses 100% of messages

Topology at 1.000s
a     e0:1-19  primary in epoch 0
├─ b  nothing  replica
└─ c  nothing  replica

Nobody was promoted.

No write was acknowledged.
Writes are stalled: none has been acknowledged for 1.000s.
