0.000s  *  messages take 5ms to 5ms
0.000s  *  d crashes
0.000s  *  e crashes
1.000s  *  the network cuts off x, y, z
2.000s  x  votes that a is down: it hasn't answered for 1s
2.000s  y  votes that a is down: it hasn't answered for 1s
2.000s  z  votes that a is down: it hasn't answered for 1s
2.200s  *  every link is mended
2.300s  x  takes back its vote: a answers again
2.300s  y  takes back its vote: a answers again
2.300s  z  takes back its vote: a answers again

Topology at 8.000s
a     e0:1-159  primary in epoch 0
├─ b  e0:1-159  replica
├─ c  e0:1-159  replica
├─ d  nothing   replica; down
└─ e  nothing   replica; down

Nobody was promoted.

Acknowledged: 159 writes (e0:1-159). a holds them all.
The last was at 7.960s, and the longest pause before then was 0.060s.
