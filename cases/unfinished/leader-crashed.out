0.000s  *  messages take 5ms to 5ms
1.000s  *  a crashes
2.000s  x  votes that a is down: it hasn't answered for 1s
2.000s  y  votes that a is down: it hasn't answered for 1s
2.000s  z  votes that a is down: it hasn't answered for 1s
2.100s  x  stands for epoch 1: 3 of 3 monitors say a is down
2.200s  x  is elected to lead epoch 1, by 3 of 3
2.210s  x  has barred b, which holds e0:1-19
2.210s  x  has barred c, which holds e0:1-19
2.250s  *  x crashes

Topology at 2.900s
a  e0:1-19  primary in epoch 0; down
b  e0:1-19  barred in epoch 1, and not yet rewired
c  e0:1-19  barred in epoch 1, and not yet rewired

Nobody was promoted.
The failover of epoch 1 is unfinished: its leader crashed or was restarted.
a is down, and no monitor is leading a failover. That takes the votes of a majority, and 2 of 3 are running.

Acknowledged: 19 writes (e0:1-19). a holds them all.
The last was at 0.960s, and the longest pause before then was 0.060s.
