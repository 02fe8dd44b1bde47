0.000s  *  messages take 5ms to 5ms
0.500s  *  someone tries a write straight on b
0.600s  *  someone tries a write straight on b
1.000s  *  an operator asks to rebuild a
1.000s  a  refuses to be rebuilt: it isn't set aside, and has no local writes
1.000s  *  an operator asks to rebuild b
1.000s  *  an operator asks to rebuild c
1.000s  c  refuses to be rebuilt: it isn't set aside, and has no local writes
1.005s  b  is rebuilt beneath a, and quarantines 2 stray local writes
2.000s  *  a crashes
3.000s  x  votes that a is down: it hasn't answered for 1s
3.000s  y  votes that a is down: it hasn't answered for 1s
3.000s  z  votes that a is down: it hasn't answered for 1s
3.100s  x  stands for epoch 1: 3 of 3 monitors say a is down
3.200s  x  is elected to lead epoch 1, by 3 of 3
3.210s  x  has barred b, which holds e0:1-39
3.210s  x  has barred c, which holds e0:1-39
3.500s  x  chooses b, with 2 barred and 2 needed
             a: didn't answer in time
             b: fit, lacking nothing
             c: fit, lacking nothing
3.505s  b  is promoted in epoch 1, holding e0:1-39
3.525s  c  is rewired beneath b

Topology at 5.000s
b     e0:1-39 e1:1-29  primary in epoch 1
└─ c  e0:1-39 e1:1-29  replica
a     e0:1-39          former primary, which hasn't heard of the failover; down

x chose b in epoch 1, as the first fit server with the fewest gaps:
  a: didn't answer in time
  b: fit, lacking nothing
  c: fit, lacking nothing

Quarantined:
  b: 2 stray local writes

Acknowledged: 68 writes (e0:1-39 e1:1-29). b holds them all.
The last was at 4.960s, and the longest pause before then was 1.600s.
