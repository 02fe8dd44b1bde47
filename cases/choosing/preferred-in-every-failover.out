0.000s  *  messages take 5ms to 5ms
1.000s  *  a crashes
2.000s  x  votes that a is down: it hasn't answered for 1s
2.000s  y  votes that a is down: it hasn't answered for 1s
2.000s  z  votes that a is down: it hasn't answered for 1s
2.100s  x  stands for epoch 1: 3 of 3 monitors say a is down
2.200s  x  is elected to lead epoch 1, by 3 of 3
2.210s  x  has barred b, which holds e0:1-19
2.210s  x  has barred c, which holds e0:1-19
2.500s  x  chooses c, with 2 barred and 2 needed
             a: didn't answer in time
             b: fit, lacking nothing
             c: fit, lacking nothing
2.505s  c  is promoted in epoch 1, holding e0:1-19
2.625s  b  is rewired beneath c
3.000s  *  a restarts
3.025s  a  is rewired beneath c
4.000s  *  c crashes
5.000s  x  votes that c is down: it hasn't answered for 1s
5.000s  y  votes that c is down: it hasn't answered for 1s
5.000s  z  votes that c is down: it hasn't answered for 1s
5.100s  y  stands for epoch 2: 3 of 3 monitors say c is down
5.200s  y  is elected to lead epoch 2, by 3 of 3
5.210s  y  has barred a, which holds e0:1-19 e1:1-29
5.210s  y  has barred b, which holds e0:1-19 e1:1-29
5.300s  y  chooses a, with 2 barred and 2 needed
             a: fit, lacking nothing
             b: fit, lacking nothing
             c: didn't answer in time
5.305s  a  is promoted in epoch 2, holding e0:1-19 e1:1-29
5.325s  b  is rewired beneath a

Topology at 6.000s
a     e0:1-19 e1:1-29 e2:1-13  primary in epoch 2
└─ b  e0:1-19 e1:1-29 e2:1-13  replica
c     e0:1-19 e1:1-29          former primary, which hasn't heard of the failover; down

y chose a in epoch 2, as it's preferred:
  a: fit, lacking nothing
  b: fit, lacking nothing
  c: didn't answer in time

Acknowledged: 61 writes (e0:1-19 e1:1-29 e2:1-13). a holds them all.
The last was at 5.960s, and the longest pause before then was 1.700s.
