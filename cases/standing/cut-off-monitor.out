0.000s  *  messages take 5ms to 5ms
1.000s  *  x crashes
1.000s  *  the link between y and b is cut
1.000s  *  the link between y and c is cut
1.000s  *  a crashes
2.000s  y  votes that a is down: it hasn't answered for 1s
2.000s  z  votes that a is down: it hasn't answered for 1s
2.700s  z  stands for epoch 1: 2 of 3 monitors say a is down
2.800s  z  is elected to lead epoch 1, by 2 of 3
2.810s  z  has barred b, which holds e0:1-19
2.810s  z  has barred c, which holds e0:1-19
3.100s  z  chooses b, with 2 barred and 2 needed
             a: didn't answer in time
             b: fit, lacking nothing
             c: fit, lacking nothing
3.105s  b  is promoted in epoch 1, holding e0:1-19
3.225s  c  is rewired beneath b

Topology at 5.000s
b     e0:1-19 e1:1-37  primary in epoch 1
└─ c  e0:1-19 e1:1-37  replica
a     e0:1-19          former primary, which hasn't heard of the failover; down

z chose b in epoch 1, as the first fit server with the fewest gaps:
  a: didn't answer in time
  b: fit, lacking nothing
  c: fit, lacking nothing

Acknowledged: 56 writes (e0:1-19 e1:1-37). b holds them all.
The last was at 4.960s, and the longest pause before then was 2.300s.
