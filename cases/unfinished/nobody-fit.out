0.000s  *  messages take 5ms to 5ms
0.500s  *  someone tries a write straight on c
1.000s  *  a crashes
2.000s  x  votes that a is down: it hasn't answered for 1s
2.000s  y  votes that a is down: it hasn't answered for 1s
2.000s  z  votes that a is down: it hasn't answered for 1s
2.100s  x  stands for epoch 1: 3 of 3 monitors say a is down
2.200s  x  is elected to lead epoch 1, by 3 of 3
2.210s  x  has barred b, which holds e0:1-19
2.210s  x  has barred c, which holds e0:1-19 and 1 stray local write
4.100s  x  gives up epoch 1: no barred server is fit to be promoted
             a: didn't answer in time
             b: passed over, as it's marked never promotable
             c: passed over, as it holds 1 stray local write

Topology at 4.150s
a  e0:1-19  primary in epoch 0; down
b  e0:1-19  barred in epoch 1, and not yet rewired; never promotable
c  e0:1-19  barred in epoch 1, and not yet rewired; has 1 stray local write

Nobody was promoted.
The failover of epoch 1 is unfinished: no barred server is fit to be promoted.
  a: didn't answer in time
  b: passed over, as it's marked never promotable
  c: passed over, as it holds 1 stray local write
a is down, and no monitor is leading a failover. That takes the votes of a majority, and 3 of 3 are running.

Acknowledged: 19 writes (e0:1-19). a holds them all.
The last was at 0.960s, and the longest pause before then was 0.060s.
