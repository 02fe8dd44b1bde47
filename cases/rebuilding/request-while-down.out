0.000s  *  messages take 5ms to 5ms
0.500s  *  someone tries a write straight on b
1.000s  *  b crashes
1.200s  *  an operator asks to rebuild b
1.400s  *  b restarts

Topology at 2.000s
a     e0:1-39  primary in epoch 0
├─ b  e0:1-39  replica; has 1 stray local write
└─ c  e0:1-39  replica

Nobody was promoted.

Acknowledged: 39 writes (e0:1-39). a holds them all.
The last was at 1.960s, and the longest pause before then was 0.060s.
