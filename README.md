# Database Failover Jury

When a database's primary server fails, somebody has to choose a replica to take over, without losing a
write that a client was told is safe. This program simulates a jury of monitors that does that by itself.
You describe a cluster and the faults that befall it, and the program prints what the monitors did, which
server ended up as the primary, and why. It doesn't connect to any real database.

## How a failover works
The primary takes writes and sends them to its replicas. It *acknowledges* a write, telling the client that
it's safe, once enough replicas have stored it. The monitors watch the primary. When most of them say that
it's down, they elect one of themselves as the *leader* of a failover, which has four steps.

1. **The leader bars the servers.** A *barred* server has promised to take nothing more from the old primary,
   and has told the leader which writes it holds. The leader goes on only when so many are barred that the
   old primary can't get another write acknowledged.
2. **It chooses a successor.** A server's *gaps* are the writes that the successor has to hold, and that
   this server lacks. Its *strays* are writes that it holds and the successor won't: any *local writes*,
   which someone made straight on a replica, and any of an old primary's unacknowledged writes that the
   failover leaves out. A server is *fit* if its answer shows no strays, and it isn't marked never
   promotable. The leader normally chooses the fit server with the fewest gaps.
3. **It fills the successor's gaps** from the other servers, and then promotes it.
4. **The other servers are rewired** to follow the new primary. One that has strays is *set aside* instead,
   and can be *rebuilt* later, which moves its strays to a *quarantine* for a person to look at.

Each attempt at a failover has a number, called its *epoch*, and the first primary has epoch 0.

## Running a scenario
In this scenario, the primary `a` loses its link to `c`, and then crashes. `b` has every write, but may
never be promoted. These commands build the program and play the scenario:

```sh
stet build
tmp/main run - <<END
servers a b c
monitors x y z
never-promote b
at 500ms cut a c
at 1s crash a
end 4s
END
```

The program prints a timeline, and then a report. In both, `e0:1-19` means writes 1 to 19 of
epoch 0's primary.

```text
0.500s  *  the link between a and c is cut
1.000s  *  a crashes
2.000s  x  votes that a is down: it hasn't answered for 1s
2.000s  y  votes that a is down: it hasn't answered for 1s
2.000s  z  votes that a is down: it hasn't answered for 1s
2.100s  x  stands for epoch 1: 3 of 3 monitors say a is down
2.200s  x  is elected to lead epoch 1, by 3 of 3
2.208s  x  has barred c, which holds e0:1-9
2.211s  x  has barred b, which holds e0:1-19
2.500s  x  chooses c, with 2 barred and 2 needed
             a: didn't answer in time
             b: passed over, as it's marked never promotable
             c: fit, lacking e0:10-19
2.516s  x  fetches e0:10-19 from b
2.606s  c  is promoted in epoch 1, holding e0:1-19
2.638s  b  is rewired beneath c

Topology at 4.000s
c     e0:1-19 e1:1-27  primary in epoch 1
└─ b  e0:1-19 e1:1-27  replica; never promotable
a     e0:1-19          former primary, which hasn't heard of the failover; down

x chose c in epoch 1, as the first fit server with the fewest gaps:
  a: didn't answer in time
  b: passed over, as it's marked never promotable
  c: fit, lacking e0:10-19

Acknowledged: 46 writes (e0:1-19 e1:1-27). c holds them all.
The last was at 3.958s, and the longest pause before then was 1.706s.
```

The same scenario and seed always print the same. You can also play a file, such as one of the samples in
scenarios/, or have the program make up some faults:

```sh
tmp/main run scenarios/three-in-the-morning.txt
tmp/main run scenarios/split-brain.txt --seed 2    # other message delays
tmp/main chaos --seed 7 | tmp/main run -           # random faults
```

The program exits with 0 however the cluster fares. It exits with 1 for a mistake in the scenario, 2 for a
wrong option or an unreadable file, and 3 if it couldn't write a report or a scenario.

## Writing a scenario
Lines may come in any order, and `#` starts a comment. A node is a server or a monitor.

| Line | Meaning |
|-|-|
| `servers db1 db2 db3` | Required. The first is the primary. |
| `monitors m1 m2 m3` | Required. |
| `never-promote db3` | Replicas that may never be the primary. |
| `prefer db3 db2` | The servers that you'd like as the next primary, best first. |
| `acks 2` | How many replicas must store a write before it's acknowledged. The default is 1. A failover has to bar all but this many of the servers. |
| `at 1s crash db1`, `at 2s restart db1` | Stops or starts a node. |
| `at 1s cut db1 m1`, `at 2s mend db1 m1` | Breaks or mends one link, both ways. |
| `at 1s isolate db1 m1`, `at 2s heal` | Cuts a group off from the rest, or mends every link. |
| `at 1s stray db2` | Makes a local write on a replica. |
| `at 6s rebuild db2` | Asks to rebuild a server that's set aside or has local writes. |
| `auto-rebuild` | Rebuilds a server in place of setting it aside, unless it has local writes. |
| `at 0s lose 10%`, `at 0s repeat 5%` | The share of messages that are lost, or arrive twice. |
| `at 0s delay 1ms 80ms` | How long messages take. The default is 1ms to 10ms. |
| `end 10s` | When to stop. The default is 10s after the last action. |

## When a failover starts
A monitor stands for election once a majority says that the primary is down, and enough servers to finish
a failover have answered it within the last 1s.

If the run ends in trouble, the report says what's wrong. It names a failover that's unfinished, with the
reason. If no monitor is leading one, and the primary is down, barred or cut off from most running monitors,
it says what a failover needs. If the primary is running and isn't barred, but has too few replicas or
nothing has been acknowledged for 1s, it says that writes are stalled.

## Choosing a successor
With `prefer c b`, the leader chooses the earliest server on that line that has answered and is fit, however
many gaps it has. The line applies to every failover, and may name the first primary. It never starts a
failover, so a preferred server that comes back is a replica like any other.

The leader passes over a fit server, preferred or not, that a majority of the monitors haven't heard from
for 1s, as they would vote it down in turn. But if that would leave no fit server, it chooses as if they had
heard them all.

The leader usually waits a moment for slow servers before it chooses. It can skip that wait to choose the
first server on the `prefer` line, but sits it out if that server is passed over.

## Rebuilding a server
A rebuild makes a server a replica again. In scenarios/rebuild.txt, the primary `a` is cut off for a while,
and is set aside when it returns. Then `at 6s rebuild a` moves its strays to the quarantine, and the report
lists them:

    Quarantined:
      a: e0:20-80

A rebuild copies from a primary over the network. Until it can, the server keeps all that it holds, and
its row says `waiting to be rebuilt`. The request outlasts crashes, restarts and failovers, but a server
that's down never hears it. With `auto-rebuild`, only a server with local writes needs an operator.

## Limits
- Failovers finish while messages take up to 1s each way. Each attempt gets from 2s on a quick network to
  12s at that limit, however long the outage has lasted. On a slower network, a failover may bar a healthy
  primary, and not finish until messages are quicker.
- With only one monitor, `delay 400ms 800ms` alone can depose a healthy primary.
- A failover that can't finish may still stop a working cluster. Its leader may bar some servers, and then
  find that the rest have just failed or that none is fit, or it may fail itself.
- A failover starts later when most messages are lost, or when the monitors that are first in line reach too
  few servers. One that reaches enough, but no fit one, may use up several attempts in a row.
- Uneven delays, such as `delay 1ms 1s`, often get a running primary set aside, which stalls a cluster that
  has no server to spare. With `prefer`, `delay 1ms 80ms` is enough, and lost messages can also get it set
  aside. The remedy is `auto-rebuild`.
- A server that most monitors can't reach may still be chosen, if every fit server is like that, the links
  were cut less than 1s before, or the leader lacks those monitors' votes. Failovers can then repeat for as
  long as the cuts last.
- A successor that no replica can reach stays the primary, and writes stall.
- A rebuild needs a primary, so it can't help a cluster in which no server is fit to be one.
- The quarantine may list writes that a later failover brought back, so check before replaying them.
- Times have no limit, and a run takes as long as its scenario needs. One with thousands of failovers is
  slow, and prints a lot.

## What's proved
These hold for the nodes that the command runs, in a cluster of any size, whatever order they act in,
whenever they restart, and however messages are lost, delayed or repeated. They take it that a server's
disk and a monitor's votes survive a crash. A write is only its id, with no rows.

- **No acknowledged write is lost.** The server that's shown as the primary holds it, and so does each
  later primary and each replica that has joined one. No step or fault takes an acknowledgment back.
- **A server only holds writes that reached it.** A write starts at its epoch's primary, and spreads only
  in messages, from a node that holds it. So a successor's gaps were fetched before it took office.
- **No id is used for two writes,** even after a restart.
- **Promotion waits for barring.** Once a server is promoted, too few still listen to any earlier
  primary to acknowledge a new write of its.
- **A never-promotable replica is never the primary.**
- **A server with strays is never promoted,** and only joins a new primary by being rebuilt. But each
  failover decides afresh which unacknowledged writes to leave out. So a server that one failover set
  aside for such writes may be promoted by a later one, and bring them back.
- **No acknowledged write is ever quarantined,** whether it's acknowledged before the rebuild or after.
- **Nothing is erased.** Every write that a server ever had, local or not, it still holds or has in
  quarantine. Only a rebuild moves one there, and the quarantine only grows. Local writes have no ids,
  so it's their number that's kept.
- **A rebuild needs an operator's request,** or else `auto-rebuild` and no local writes. It quarantines
  just the strays, and never happens beneath a primary that the server is barred from, or by its own
  promotion. That it happens when it's due is only tested.
- **A failover needs a majority.** No server is barred, promoted or rewired in an epoch unless a majority
  elected a leader for it, and no epoch has two primaries.
- **A monitor only votes while it suspects the primary.** That goes for voting it down, and for electing
  a leader. It only stands for election once a majority of the monitors have voted that primary down.
  When it should suspect the primary, and how long a vote lasts, are only tested.
- **A monitor only stands if enough servers to finish have answered it within the last 1s,** and only a
  server's own message counts as its answer. That it does stand then is only tested.
- **Once enough servers are barred, a fit one is chosen if there is one.** One that the leader takes most
  monitors not to have heard from is only chosen if every fit server is like that, and is otherwise passed
  over. Of the fit servers that remain, it's the earliest on the `prefer` line. If none is there, it's the
  one with the fewest gaps, and a tie goes to the first on the `servers` line. Counting those gaps, and
  working out which servers most monitors haven't heard from, are only tested.
- **A leader only stops waiting early to choose the first preferred server,** or if every server has
  answered. If most monitors haven't heard from that one, it waits for any promotable server that they may
  have heard from. How long it waits otherwise is only tested.

The last two rules go by the answers that the leader has recorded. That it records each answer that comes in
time, and acts on them at its next tick, is only tested.

The proofs rule out harm, and don't show that a failover ever finishes. They stop at the nodes and their
messages: who is down or cut off is up to the simulation.

## What's only tested
The tests try these rules on hand-written faults and on hundreds of random scenarios. Recovery and rebuilds
are also tried with messages in a hostile order.

- **The cluster recovers.** Once the faults end, it gets a primary if any server is fit, and writes get
  acknowledged unless too many servers were set aside. That holds with or without a preference.
- **A failover finishes** at any delay up to 1s, and while cuts last if one monitor reaches the replicas and
  a majority.
- **A working cluster is left alone** by monitors that reach too few servers. A preference changes nothing
  until a leader chooses.
- **A successor that most monitors reach is promoted just once,** whichever other replicas they can't reach.
- **A rebuild happens when it's due,** and the server then catches up.
- **The report gives the true reason** for an unfinished failover, a missing leader and stalled writes.

The timers, the order in which monitors stand, the simulated network, reading a scenario and the rest of
what's printed are only tested too, mostly on hand-written cases. So is the rule that a node which is down
does nothing. Indexes and sums that the compiler can't prove safe are checked at run time.

## Working on the code
The code is in src/. A server's rules are in server.stet. A monitor's are in monitor.stet, which uses watch,
pace, turns, election, failover and succession. cluster.stet joins the nodes and states the main claims,
whose proofs are in src/proofs/. simulation.stet and network.stet drive the cluster. diagnosis.stet works
out what's wrong when a run ends, and narration.stet and topology.stet print the timeline and the report.
NOTES.md lists the rules that a change has to keep.

`stet prove --thorough` checks the proofs, and `stet test --thorough --scripts` runs the tests. They play
the example above, and each NAME.txt in scenarios/ and in the folders of cases/, which has to print exactly
the NAME.out beside it. To add a case, put such a pair in one of those folders.
