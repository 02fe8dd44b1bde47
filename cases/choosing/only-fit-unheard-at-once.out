0.000s  *  messages take 5ms to 5ms
1.000s  *  a crashes
1.000s  *  the link between y and c is cut
1.000s  *  the link between z and c is cut
2.000s  x  votes that a is down: it hasn't answered for 1s
2.000s  y  votes that a is down: it hasn't answered for 1s
2.000s  z  votes that a is down: it hasn't answered for 1s
2.100s  x  stands for epoch 1: 3 of 3 monitors say a is down
2.200s  x  is elected to lead epoch 1, by 3 of 3
2.210s  x  has barred b, which holds e0:1-19
2.210s  x  has barred c, which holds e0:1-19
2.300s  x  chooses c, with 2 barred and 2 needed
             a: didn't answer in time
             b: passed over, as it's marked never promotable
             c: fit, lacking nothing
2.305s  c  is promoted in epoch 1, holding e0:1-19
2.525s  b  is rewired beneath c

Topology at 3.000s
c     e0:1-19 e1:1-13  primary in epoch 1
└─ b  e0:1-19 e1:5-13  replica; never promotable
a     e0:1-19          former primary, which hasn't heard of the failover; down

x chose c in epoch 1, as it's preferred:
  a: didn't answer in time
  b: passed over, as it's marked never promotable
  c: fit, lacking nothing
c is cut off from most running monitors, and no monitor is leading a failover. That has to bar 2 servers, and would reach at most 1.

Acknowledged: 28 writes (e0:1-19 e1:5-13). c holds them all.
The last was at 2.960s, and the longest pause before then was 1.600s.
