1.000s  *    the network cuts off db1, db2, m1
2.000s  m2   votes that db1 is down: it hasn't answered for 1s
2.000s  m3   votes that db1 is down: it hasn't answered for 1s
2.400s  m2   stands for epoch 1: 2 of 3 monitors say db1 is down
2.500s  m2   is elected to lead epoch 1, by 2 of 3
2.504s  m2   has barred db4, which holds e0:1-19
2.505s  m2   has barred db5, which holds e0:1-19
2.515s  m2   has barred db3, which holds e0:1-19
2.800s  m2   chooses db3, with 3 barred and 3 needed
               db1: didn't answer in time
               db2: didn't answer in time
               db3: fit, lacking nothing
               db4: fit, lacking nothing
               db5: fit, lacking nothing
2.803s  db3  is promoted in epoch 1, holding e0:1-19
2.829s  db4  is rewired beneath db3
2.928s  db5  is rewired beneath db3
4.000s  *    every link is mended
4.022s  db2  is set aside: it holds writes that were never acknowledged and were left behind (e0:20-80)
4.029s  db1  is set aside: it holds writes that were never acknowledged and were left behind (e0:20-80)

Topology at 6.000s
db3     e0:1-19 e1:1-63  primary in epoch 1
├─ db4  e0:1-19 e1:1-63  replica
└─ db5  e0:1-19 e1:1-63  replica
db1     e0:1-80          set aside, as it holds writes that were never acknowledged and were left behind (e0:20-80)
db2     e0:1-80          set aside, as it holds writes that were never acknowledged and were left behind (e0:20-80)

m2 chose db3 in epoch 1, as the first fit server with the fewest gaps:
  db1: didn't answer in time
  db2: didn't answer in time
  db3: fit, lacking nothing
  db4: fit, lacking nothing
  db5: fit, lacking nothing

Acknowledged: 82 writes (e0:1-19 e1:1-63). db3 holds them all.
The last was at 5.961s, and the longest pause before then was 2.003s.
