0.000s  *  messages take 5ms to 5ms
0.500s  *  c crashes
1.000s  *  a crashes
2.000s  x  votes that a is down: it hasn't answered for 1s
2.000s  y  votes that a is down: it hasn't answered for 1s
2.000s  z  votes that a is down: it hasn't answered for 1s
5.000s  *  c restarts
5.100s  x  stands for epoch 1: 3 of 3 monitors say a is down
5.200s  x  is elected to lead epoch 1, by 3 of 3
5.210s  x  has barred b, which holds e0:1-19
5.210s  x  has barred c, which holds e0:1-9
5.500s  x  chooses b, with 2 barred and 2 needed
             a: didn't answer in time
             b: fit, lacking nothing
             c: fit, lacking e0:10-19
5.505s  b  is promoted in epoch 1, holding e0:1-19
5.525s  c  is rewired beneath b

Topology at 7.000s
b     e0:1-19 e1:1-29  primary in epoch 1
└─ c  e0:1-19 e1:1-29  replica
a     e0:1-19          former primary, which hasn't heard of the failover; down

x chose b in epoch 1, as the first fit server with the fewest gaps:
  a: didn't answer in time
  b: fit, lacking nothing
  c: fit, lacking e0:10-19

Acknowledged: 48 writes (e0:1-19 e1:1-29). b holds them all.
The last was at 6.960s, and the longest pause before then was 4.600s.
