0.000s  *  messages take 5ms to 5ms
1.000s  *  the network cuts off a
2.000s  x  votes that a is down: it hasn't answered for 1s
2.000s  y  votes that a is down: it hasn't answered for 1s
2.000s  z  votes that a is down: it hasn't answered for 1s
2.100s  x  stands for epoch 1: 3 of 3 monitors say a is down
2.200s  x  is elected to lead epoch 1, by 3 of 3
2.210s  x  has barred b, which holds e0:1-19
2.210s  x  has barred c, which holds e0:1-19
2.500s  x  chooses b, with 2 barred and 2 needed
             a: didn't answer in time
             b: fit, lacking nothing
             c: fit, lacking nothing
2.505s  b  is promoted in epoch 1, holding e0:1-19
2.525s  c  is rewired beneath b
4.000s  *  every link is mended
4.025s  a  is set aside: it holds writes that were never acknowledged and were left behind (e0:20-80)
5.000s  *  b crashes
5.200s  *  an operator asks to rebuild a
5.400s  *  someone tries a write straight on a
5.600s  *  a crashes
5.800s  *  a restarts
6.000s  x  votes that b is down: it hasn't answered for 1s
6.000s  y  votes that b is down: it hasn't answered for 1s
6.000s  z  votes that b is down: it hasn't answered for 1s
6.100s  y  stands for epoch 2: 3 of 3 monitors say b is down
6.200s  y  is elected to lead epoch 2, by 3 of 3
6.210s  y  has barred a, which holds e0:1-80 and 1 stray local write
6.210s  y  has barred c, which holds e0:1-19 e1:1-49
6.500s  y  chooses c, with 2 barred and 2 needed
             a: passed over, as it holds 1 stray local write and writes that were never acknowledged and were left behind (e0:20-80)
             b: didn't answer in time
             c: fit, lacking nothing
6.505s  c  is promoted in epoch 2, holding e0:1-19 e1:1-49
6.625s  a  is rebuilt beneath c, and quarantines e0:20-80 and 1 stray local write

Topology at 8.000s
c     e0:1-19 e1:1-49 e2:1-29  primary in epoch 2
└─ a  e0:1-19 e1:1-49 e2:1-29  replica
b     e0:1-19 e1:1-49          former primary, which hasn't heard of the failover; down

y chose c in epoch 2, as the first fit server with the fewest gaps:
  a: passed over, as it holds 1 stray local write and writes that were never acknowledged and were left behind (e0:20-80)
  b: didn't answer in time
  c: fit, lacking nothing

Quarantined:
  a: e0:20-80 and 1 stray local write

Acknowledged: 97 writes (e0:1-19 e1:1-49 e2:1-29). c holds them all.
The last was at 7.960s, and the longest pause before then was 1.700s.
