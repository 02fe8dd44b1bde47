0.000s  *  messages take 5ms to 5ms
1.000s  *  a crashes
1.000s  *  the link between y and c is cut
1.000s  *  the link between z and c is cut
2.000s  x  votes that a is down: it hasn't answered for 1s
2.000s  y  votes that a is down: it hasn't answered for 1s
2.000s  z  votes that a is down: it hasn't answered for 1s
2.100s  x  stands for epoch 1: 3 of 3 monitors say a is down
2.200s  x  is elected to lead epoch 1, by 3 of 3
2.210s  x  has barred b, which holds e0:1-19
2.210s  x  has barred c, which holds e0:1-19
2.500s  x  chooses b, with 2 barred and 2 needed
             a: didn't answer in time
             b: fit, lacking nothing
             c: passed over, as most monitors haven't heard from it
2.505s  b  is promoted in epoch 1, holding e0:1-19
2.625s  c  is rewired beneath b

Topology at 8.000s
b     e0:1-19 e1:1-109  primary in epoch 1
└─ c  e0:1-19 e1:1-109  replica
a     e0:1-19           former primary, which hasn't heard of the failover; down

x chose b in epoch 1, as the first fit server with the fewest gaps:
  a: didn't answer in time
  b: fit, lacking nothing
  c: passed over, as most monitors haven't heard from it

Acknowledged: 128 writes (e0:1-19 e1:1-109). b holds them all.
The last was at 7.960s, and the longest pause before then was 1.700s.
