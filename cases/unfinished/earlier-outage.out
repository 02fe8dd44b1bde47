 0.000s  *  messages take 5ms to 5ms
 1.000s  *  the network cuts off a
 2.000s  x  votes that a is down: it hasn't answered for 1s
 2.000s  y  votes that a is down: it hasn't answered for 1s
 2.000s  z  votes that a is down: it hasn't answered for 1s
 2.100s  x  stands for epoch 1: 3 of 3 monitors say a is down
 2.150s  *  every link is mended
 2.150s  *  the network cuts off x
 2.200s  x  is elected to lead epoch 1, by 3 of 3
 2.300s  y  takes back its vote: a answers again
 2.300s  z  takes back its vote: a answers again
 4.100s  x  gives up epoch 1: with 0 barred and 2 needed, it can't rule out a write that the rest acknowledged
 9.000s  *  x crashes
 9.000s  *  y crashes
 9.000s  *  a crashes
10.000s  z  votes that a is down: it hasn't answered for 1s

Topology at 12.000s
a     e0:1-179  primary in epoch 0; down
├─ b  e0:1-179  replica
└─ c  e0:1-179  replica

Nobody was promoted.
a is down, and no monitor is leading a failover. That takes the votes of a majority, and 1 of 3 are running.

Acknowledged: 179 writes (e0:1-179). a holds them all.
The last was at 8.960s, and the longest pause before then was 1.200s.
