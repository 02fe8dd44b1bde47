# Database Failover Jury

Simulated monitors vote that a database primary is down and elect one of themselves to run the
failover. It bars the replicas from following the old primary, compares their transaction sets, picks
a successor and fills its gaps. The other replicas are rewired beneath it, or set aside if they hold
strays, until they're rebuilt. The command plays a list of faults, and prints what happened, the new
topology and why.

    stet build
    tmp/main run scenarios/three-in-the-morning.txt
    tmp/main run scenarios/split-brain.txt --seed 2    # other message delays
    tmp/main chaos --seed 7 | tmp/main run -           # random faults

The first of those prints a timeline, and then:

    Topology at 5.000s
    db3     e0:1-27 e1:1-39  primary in epoch 1
    ├─ db2  e0:1-27 e1:1-39  replica
    └─ db5  e0:1-27 e1:1-39  replica; never promotable
    db1     e0:1-27          former primary, which hasn't heard of the failover; down
    db4     e0:1-27          set aside, as it holds 1 stray local write

    m1 chose db3 in epoch 1, as the first fit server with the fewest gaps:
      db1: didn't answer in time
      db2: fit, lacking e0:20-27
      db3: fit, lacking e0:22-23
      db4: passed over, as it holds 1 stray local write
      db5: passed over, as it's marked never promotable

    Acknowledged: 66 writes (e0:1-27 e1:1-39). db3 holds them all.
    The last was at 4.958s, and the longest pause before then was 1.795s.

Each attempt at a failover has its own *epoch*, and `e1:1-39` means writes 1 to 39 of epoch 1's
primary. The same scenario and seed always print the same. It exits with 0 however the cluster fares,
1 for a mistake in the scenario, 2 for a wrong option or an unreadable file, and 3 if a report or a
scenario couldn't be written.

If the primary is running and isn't barred, but has too few replicas or nothing has been acknowledged for
1s, the report ends by saying that writes are stalled.

## When a failover starts
A monitor stands for election once a majority says that the primary is down, and enough servers to finish
a failover have answered it within the last 1s. If the primary is down, barred or cut off from most running
monitors, and none of them is leading, the report says what a failover needs. For
scenarios/too-few-barred.txt, that's:

    db1 is cut off from most running monitors, and no monitor is leading a failover. That has to bar 2 servers, and would reach at most 1.

A leader passes over a fit server that a majority of the monitors haven't heard from for 1s, as they would
vote it down in turn. But if that would leave no fit server, it chooses as if they had heard them all.

## Scenarios
Lines may come in any order, and `#` starts a comment. A node is a server or a monitor.

| Line | Meaning |
|-|-|
| `servers db1 db2 db3` | Required. The first is the primary. |
| `monitors m1 m2 m3` | Required. |
| `never-promote db3` | Replicas that may never be the primary. |
| `prefer db3 db2` | The servers that you'd like as the next primary, best first. |
| `acks 2` | How many replicas must store a write before it's acknowledged. The default is 1. A failover has to bar all but this many of the servers. |
| `at 1s crash db1`, `at 2s restart db1` | Stops or starts a node. |
| `at 1s cut db1 m1`, `at 2s mend db1 m1` | Breaks or mends one link, both ways. |
| `at 1s isolate db1 m1`, `at 2s heal` | Cuts a group off from the rest, or mends every link. |
| `at 1s stray db2` | Makes a local write on a replica. |
| `at 6s rebuild db2` | Asks to rebuild a server that's set aside or has local writes. |
| `auto-rebuild` | Rebuilds a server in place of setting it aside, unless it has local writes. |
| `at 0s lose 10%`, `at 0s repeat 5%` | The share of messages that are lost, or arrive twice. |
| `at 0s delay 1ms 80ms` | How long messages take. The default is 1ms to 10ms. |
| `end 10s` | When to stop. The default is 10s after the last action. |

## Preferring a successor
A leader normally chooses the fit server with the fewest gaps. With `prefer c b`, it chooses the earliest
on that line that has answered and is fit, however many gaps it has to fetch:

    x chose c in epoch 1, as it's preferred:
      a: didn't answer in time
      b: fit, lacking nothing
      c: fit, lacking e0:10-19

A preferred server is still passed over if it's never promotable, has strays, or most monitors haven't
heard from it. Once the first on the line has answered and is fit, and enough servers are barred, the
leader doesn't wait for slow ones. If that one is passed over, it sits out the usual wait.

The line applies to every failover, and may name the first primary. It never starts a failover, so a
preferred server that comes back is a replica like any other.

## Rebuilding a server
A rebuild makes a server a replica again, and moves its strays to a *quarantine* for a person to look
at. In scenarios/rebuild.txt, the primary `a` is cut off for a while, and then comes `at 6s rebuild a`:

    4.025s  a  is set aside: it holds writes that were never acknowledged and were left behind (e0:20-80)
    6.000s  *  an operator asks to rebuild a
    6.025s  a  is rebuilt beneath b, and quarantines e0:20-80

The report lists all that each server has quarantined:

    Quarantined:
      a: e0:20-80

A rebuild copies from a primary over the network. Until it can, the server keeps all that it holds, and
its row says `waiting to be rebuilt`. The request outlasts crashes and failovers, but a server that's
down never hears it. With `auto-rebuild`, only a server with local writes needs an operator.

## Limits
- **Failovers finish while messages take up to 1s each way.** Monitors time the network, and give each
  attempt from 2s on a quick one to 12s at that limit, however long the outage has lasted. On a slower
  network, a failover may bar a healthy primary, and not finish until messages are quicker.
- **A failover that can't finish may still stop a working cluster.** A monitor goes by answers that are up
  to 1s old, and doesn't know which servers are fit. So it may bar some, and then find that the rest have
  just failed or that none is fit, or it may fail itself. Writes can then stop until a later failover finishes.
- A monitor that reaches too few servers never stands, but keeps its place in the order, which costs 300ms
  on a quick network. One that reaches enough, but no fit one, still takes turns. Each turn lasts 2s, or 12s
  at the limit, and it may take several in a row if those ahead of it are down or can't stand.
- When most messages are lost, a monitor's answers keep lapsing, so a failover takes longer to start.
- A quick failover doesn't wait longer for slow servers. So when delays vary widely, as with
  `delay 1ms 1s`, a running primary is often set aside, which stalls a cluster that has no server to
  spare. As `prefer` can cut the wait to 100ms, with it that happens even at `delay 1ms 80ms`. The remedy
  is `auto-rebuild`.
- **A server that most monitors can't reach may still be chosen.** That happens if every fit server that
  answers the leader is like that, if the links were cut less than 1s before, or if the leader lacks those
  monitors' votes, which are how it learns what they hear. The server is then replaced in turn, if one of
  them reaches enough servers to stand. While the leaders have no better choice, or still lack those votes,
  failovers can repeat for as long as the links are cut.
- A leader doesn't know which servers reach each other. A successor that no replica can reach stays the
  primary, and writes stall.
- A rebuild needs a primary, so it can't help a cluster in which no server is fit to be one.
- Runs with thousands of failovers are slow, and print a lot, as each transaction set lists every epoch.

## What's proved
These hold for the nodes that the command runs, in a cluster of any size, whatever order they act in,
whenever they restart, and however messages are lost, delayed or repeated. They take it that a server's
disk and a monitor's votes survive a crash. A transaction is only its id, with no rows.

A server's *strays* are its local writes, and any old primary's writes that a failover leaves out. It's
*fit* if its answer to the leader shows no strays, and it isn't marked never promotable.

- **No acknowledged write is lost.** The server that's shown as the primary holds it, and so does each
  later primary and each replica that has joined one. No step or fault takes an acknowledgment back.
- **A server only holds writes that reached it.** A write starts at its epoch's primary, and spreads only
  in messages, from a node that holds it. So a successor's gaps were fetched before it took office.
- **No id is used for two writes,** even after a restart.
- **Promotion waits for barring.** Once a server is promoted, too few still listen to any earlier
  primary to acknowledge a new write of its.
- **A never-promotable replica is never the primary.**
- **A server with strays is never promoted,** and only joins a new primary by being rebuilt. But each
  failover decides afresh which unacknowledged writes to leave out. So a server that one failover set
  aside for such writes may be promoted by a later one, and bring them back.
- **No acknowledged write is ever quarantined,** whether it's acknowledged before the rebuild or after.
- **Nothing is erased.** Every write that a server ever had, local or not, it still holds or has in
  quarantine. Only a rebuild moves one there, and the quarantine only grows. Local writes have no ids,
  so it's their number that's kept.
- **A rebuild needs an operator's request,** or else `auto-rebuild` and no local writes. It quarantines
  just the strays, and never happens beneath a primary that the server is barred from, or by its own
  promotion. That it happens when it's due is only tested.
- **A failover needs a majority.** No server is barred, promoted or rewired in an epoch unless a majority
  elected a leader for it, and no epoch has two primaries.
- **A monitor only votes while it suspects the primary.** That goes for voting it down, and for electing
  a leader. It only stands for election once a majority of the monitors have voted that primary down.
  When it should suspect the primary, and how long a vote lasts, are only tested.
- **A monitor only stands if enough servers to finish have answered it within the last 1s,** and only a
  server's own message counts as its answer. That it does stand then is only tested.
- **Once enough servers are barred, a fit one is chosen if there is one.** One that the leader takes most
  monitors not to have heard from is only chosen if every fit server is like that, and is otherwise passed
  over. Of the fit servers that remain, it's the earliest on the `prefer` line. If none is there, it's the
  one with the fewest gaps, and a tie goes to the first on the `servers` line. Counting those gaps, and
  working out which servers most monitors haven't heard from, are only tested.
- **A leader only stops waiting early to choose the first preferred server,** or if every server has
  answered. If most monitors haven't heard from that one, it waits for any promotable server that they may
  have heard from. How long it waits otherwise is only tested.

Those last two go by the answers that the leader has recorded. That it records each answer that comes in
time, and acts on them at its next tick, is only tested.

The proofs rule out harm, and don't show that a failover ever finishes. They stop at the nodes and their
messages: who is down or cut off is up to the simulation.

## What's only tested
- That once the faults end, the cluster gets a primary if any server is fit, and writes get acknowledged
  unless too many servers were set aside. That's tried on hand-written faults, on 200 random scenarios
  and after 300 runs with messages in a hostile order, which also audit the servers as they go.
- That failovers finish on a slow network, and while cuts last if one monitor reaches the replicas and a
  majority. That's tried on 200 random scenarios, with delays of up to 1s.
- That a rebuild happens when it's due, and that the server then catches up. That's tried on hand-written
  faults, 100 random scenarios and 300 more runs in a hostile order.
- That the cluster recovers with a preference too. That's tried on hand-written faults, 160 random scenarios
  and 300 more runs in a hostile order. On 50 scenarios, it changes nothing until a leader chooses.
- That monitors which reach too few servers leave a working cluster alone, and that a successor which most
  monitors reach is promoted just once. That's tried on 60 and 200 random scenarios.
- The timers, and the order in which monitors stand.
- The simulated network, and that a node which is down does nothing.
- Reading a scenario, and all that's printed.

Indexes and sums that the compiler can't prove safe are checked at run time.

## The code
In src/, a server's rules are in server.stet. A monitor's are in monitor.stet, which uses watch, pace,
election, failover and succession. cluster.stet joins the nodes and states the main claims, whose
proofs are in src/proofs/. simulation.stet and network.stet drive it.
