0.000s  *  messages take 5ms to 5ms
1.000s  *  the network cuts off a
2.000s  x  votes that a is down: it hasn't answered for 1s
2.000s  y  votes that a is down: it hasn't answered for 1s
2.000s  z  votes that a is down: it hasn't answered for 1s
2.100s  x  stands for epoch 1: 3 of 3 monitors say a is down
2.150s  *  every link is mended
2.200s  x  is elected to lead epoch 1, by 3 of 3
2.210s  x  has barred a, which holds e0:1-44
2.210s  x  has barred b, which holds e0:1-19,43-44
2.210s  x  has barred c, which holds e0:1-19,43-44

Topology at 2.250s
a  e0:1-44        the last primary, barred in epoch 1
b  e0:1-19,43-44  barred in epoch 1, and not yet rewired
c  e0:1-19,43-44  barred in epoch 1, and not yet rewired

Nobody was promoted.
The failover of epoch 1 is unfinished: it's about to choose.

Acknowledged: 20 writes (e0:1-19,43). a holds them all.
The last was at 2.160s, and the longest pause before then was 1.200s.
