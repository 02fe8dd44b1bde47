 0.000s  *  messages take 5ms to 5ms
 1.000s  *  the network cuts off a
 2.000s  x  votes that a is down: it hasn't answered for 1s
 2.000s  y  votes that a is down: it hasn't answered for 1s
 2.000s  z  votes that a is down: it hasn't answered for 1s
 2.100s  x  stands for epoch 1: 3 of 3 monitors say a is down
 2.200s  x  is elected to lead epoch 1, by 3 of 3
 2.210s  x  has barred b, which holds e0:1-19
 2.210s  x  has barred c, which holds e0:1-19
 2.500s  x  chooses b, with 2 barred and 2 needed
              a: didn't answer in time
              b: fit, lacking nothing
              c: fit, lacking nothing
 2.505s  b  is promoted in epoch 1, holding e0:1-19
 2.525s  c  is rewired beneath b
 4.000s  *  every link is mended
 4.025s  a  is rebuilt beneath b, and quarantines e0:20-80
 8.000s  *  the network cuts off b
 9.000s  x  votes that b is down: it hasn't answered for 1s
 9.000s  y  votes that b is down: it hasn't answered for 1s
 9.000s  z  votes that b is down: it hasn't answered for 1s
 9.100s  y  stands for epoch 2: 3 of 3 monitors say b is down
 9.200s  y  is elected to lead epoch 2, by 3 of 3
 9.210s  y  has barred a, which holds e0:1-19 e1:1-109
 9.210s  y  has barred c, which holds e0:1-19 e1:1-109
 9.500s  y  chooses a, with 2 barred and 2 needed
              a: fit, lacking nothing
              b: didn't answer in time
              c: fit, lacking nothing
 9.505s  a  is promoted in epoch 2, holding e0:1-19 e1:1-109
 9.525s  c  is rewired beneath a
11.000s  *  every link is mended
11.025s  b  is rebuilt beneath a, and quarantines e1:110-170

Topology at 14.000s
a     e0:1-19 e1:1-109 e2:1-89  primary in epoch 2
├─ b  e0:1-19 e1:1-109 e2:1-89  replica
└─ c  e0:1-19 e1:1-109 e2:1-89  replica

y chose a in epoch 2, as the first fit server with the fewest gaps:
  a: fit, lacking nothing
  b: didn't answer in time
  c: fit, lacking nothing

Quarantined:
  a: e0:20-80
  b: e1:110-170

Acknowledged: 217 writes (e0:1-19 e1:1-109 e2:1-89). a holds them all.
The last was at 13.960s, and the longest pause before then was 1.600s.
