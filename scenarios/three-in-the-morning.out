0.500s  *    someone tries a write straight on db4
1.000s  *    the link between db1 and db2 is cut
1.100s  *    the link between db1 and db3 is cut
1.200s  *    the link between db1 and db3 is mended
1.400s  *    db1 crashes
2.400s  m1   votes that db1 is down: it hasn't answered for 1s
2.400s  m2   votes that db1 is down: it hasn't answered for 1s
2.400s  m3   votes that db1 is down: it hasn't answered for 1s
2.500s  m1   stands for epoch 1: 3 of 3 monitors say db1 is down
2.600s  m1   is elected to lead epoch 1, by 3 of 3
2.609s  m1   has barred db2, which holds e0:1-19
2.610s  m1   has barred db5, which holds e0:1-27
2.613s  m1   has barred db4, which holds e0:1-27 and 1 stray local write
2.613s  m1   has barred db3, which holds e0:1-21,24-27
2.900s  m1   chooses db3, with 4 barred and 4 needed
               db1: didn't answer in time
               db2: fit, lacking e0:20-27
               db3: fit, lacking e0:22-23
               db4: passed over, as it holds 1 stray local write
               db5: passed over, as it's marked never promotable
2.906s  m1   fetches e0:22-23 from db5
3.009s  db3  is promoted in epoch 1, holding e0:1-27
3.125s  db4  is set aside: it holds 1 stray local write
3.133s  db2  is rewired beneath db3
3.134s  db5  is rewired beneath db3

Topology at 5.000s
db3     e0:1-27 e1:1-39  primary in epoch 1
├─ db2  e0:1-27 e1:1-39  replica
└─ db5  e0:1-27 e1:1-39  replica; never promotable
db1     e0:1-27          former primary, which hasn't heard of the failover; down
db4     e0:1-27          set aside, as it holds 1 stray local write

m1 chose db3 in epoch 1, as the first fit server with the fewest gaps:
  db1: didn't answer in time
  db2: fit, lacking e0:20-27
  db3: fit, lacking e0:22-23
  db4: passed over, as it holds 1 stray local write
  db5: passed over, as it's marked never promotable

Acknowledged: 66 writes (e0:1-27 e1:1-39). db3 holds them all.
The last was at 4.958s, and the longest pause before then was 1.795s.
