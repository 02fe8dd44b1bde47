# Notes

## Open questions
- How long should a leader wait if the first preferred server is the only fit one so far, and most monitors
  haven't heard from it? The ticket says that it "chooses as today", which is at once, but a slow server
  may yet be a successor that the monitors would keep. For now it sits out the usual wait, unless each
  server that hasn't answered is never promotable, or is one that most monitors haven't heard from either.

## Rules that must always hold
1. No acknowledged write is lost: every successor holds it. An acknowledgment is never forgotten, a
   server only holds a write that it made or was sent, and no id is used for two writes.
2. Nobody is promoted until so many servers are barred that the old primary can't get another write
   acknowledged.
3. A replica that's marked as never promotable is never promoted, however current or preferred it is.
4. A server with strays is never promoted, and only joins a new primary by being rebuilt. A failover
   itself never rolls writes back, even if setting a server aside stalls the cluster.
5. No failover starts unless a majority of the monitors vote for it, and no epoch has two primaries.
   A monitor only votes while it suspects the primary.
6. Once the faults end, the cluster gets a primary again, if any server is fit to be one. That holds while
   messages take up to 1s each way. It also holds while cuts last, if some monitor reaches enough servers
   and a majority that suspects the primary.
7. The same scenario and seed always print the same.
8. If a run ends with a running, unbarred primary, and 1s or more without an acknowledgment, the report
   says that writes are stalled.
9. A rebuild never quarantines a write that has been acknowledged, or that is acknowledged later.
10. Nothing is erased. Every write that a server ever had, local or not, it still holds or has in
    quarantine, and only a rebuild moves one there. The quarantine survives crashes and only grows, and
    nothing is supplied from it.
11. A server is only rebuilt if an operator asked, or under `auto-rebuild` if it has no local writes.
    It's never rebuilt beneath a primary that it's barred from, or by its own promotion.
12. A preference alone never disturbs a healthy primary.
13. No monitor stands unless enough servers to finish a failover have lately answered it.
14. Once enough servers are barred, a fit one is chosen if there is one, whoever has heard from it.

## Other rules
- A client writes every 50ms to each server that takes itself for the primary. Writes are independent,
  so they may be stored and acknowledged out of order. A primary resends missing ones every 500ms.
- Monitors probe every 100ms, and vote a primary down after 1s of silence. A vote lasts 500ms.
- A barred server never returns to its old reign. So monitors also vote down a primary that answers, if
  a failover has barred some server and hasn't finished.
- Each monitor times the network by its probes and votes, and keeps a moving average of the round trip.
  One of over 2s counts as 2s. Its timers follow that average, and never the number of failed attempts.
- A monitor only stands if as many servers as a failover has to bar have answered it, fit or not, less
  than 1s ago. Any message from a server counts. Its gap starts once it has both those answers and a
  majority against the primary, and again if either lapses. It needs no answers to vote, or to go on with
  a bid or a failover that it has begun.
- Monitors stand for election one gap apart, in an order that rotates with each epoch. A candidate that
  this moves to the back waits one gap more. The gap is 300ms, or for a retry 1.5 round trips and 150ms
  if that's longer.
- A candidate has 2s for its election and its failover, or six round trips if that's longer, and then
  another may try. If the primary has since answered or been replaced, and no failover is unfinished, the
  next attempt isn't a retry, and only waits out the 2s.
- A leader waits up to 300ms for every server's report, and longer if too few are barred or none is fit.
  From 2s into its turn, that wait is 1.5 round trips if that's longer. A quick failover doesn't wait
  longer for slow servers, so a running primary whose report misses the wait may be set aside.
- That wait ends at the first tick at which enough servers are barred, and the first on the `prefer` line
  is among them and is fit. Its strays are judged by the reports that have come by then. Whenever it's
  passed over, for any reason, the leader sits out the usual wait.
- A leader passes over a fit server, preferred or not, that a majority of all the monitors haven't heard
  from for 1s. If that would leave none, it passes over none of them, and calls them fit.
- It goes by what it has heard itself, and by each other monitor's last vote against the primary, for the
  500ms that the vote lasts. A monitor with no such vote isn't counted against any server.
- A leader chooses the earliest of the remaining fit servers on the `prefer` line, or if there's none,
  the one with the fewest gaps. A tie on gaps goes to the first on the `servers` line.
- It's no mistake to name a server in both `prefer` and `never-promote`. It's always passed over.
- The old primary counts as barred if it answers, and may be chosen again. A preferred server comes before
  it, even if it's healthy again by then. If it has only just come back, the votes may still say that most
  monitors haven't heard from it, and it's passed over like any other.
- A server that's never promotable or has local writes still acknowledges writes while it's a replica,
  counts as barred, and supplies the successor's gaps. Local writes are never copied.
- The old primary may acknowledge a write after the promotion, but only one that enough replicas stored
  before they were barred. The successor holds such a write.
- A write that was never acknowledged is kept if it's held by a barred server of the latest primary that
  any barred server followed. Otherwise it's left out, and a server that turns up with it is set aside
  like one with local writes. A later failover can bring it back only if none of the servers that it
  bars has joined a primary that left it out.
- Without a rebuild, a server that was set aside rejoins only if a later primary holds all that it holds,
  so never after a local write.
- A running server accepts `rebuild` if it's set aside or has local writes, and otherwise refuses. On one
  that's down or already waiting, it does nothing. A server takes itself to be set aside until it joins
  or leads a reign, even if a later primary already holds all that it does.
- A waiting server keeps all that it holds, and is barred, passed over and asked for gaps like any other.
  The request outlasts crashes, restarts and failovers, and ends when it's rebuilt, rewired or promoted.
- A waiting server is rebuilt when it would be rewired if it had no strays and had never been set aside.
  That quarantines all the strays that it has by then, including local writes made after the request.
- A waiting replica that still follows its primary is rebuilt by the next write or heartbeat to reach it,
  which quarantines only its local writes. If that primary has been replaced without their hearing of it,
  the replica may still be set aside later, and then needs another rebuild.
- A quarantined write isn't held and isn't a stray. If a later primary holds it, the server gets it like
  any other, and it stays listed. It's listed once, however often it's quarantined.
- A primary that the monitors hear isn't down, even if its replicas don't hear it. Writes wait.
- A replica with local writes keeps following its primary until the next failover.
- `stray` on a primary is an ordinary write, and on a server that's down it does nothing.
- A restarted primary takes no writes until a replica answers it.
- A restarted monitor drops any campaign or failover that it was running. `restart` works on a running
  node too.
- A successor is promoted even if too few replicas are left to acknowledge its writes, and the report
  says that writes are stalled.
- The topology shows each server's strays as they are at the end. The timeline and the reasons for the
  choice show them as they were at the time.
- A leader that gives up when it could have chosen says that its turn ended before it chose, even if it was
  a later epoch that ended it. One that could choose and is still leading is about to choose if every server
  has answered, and is otherwise waiting for slow servers. One that can't choose says why not.
- The report names the latest unfinished failover, but skips one that barred nobody if a write has been
  acknowledged since it ended. It ends when its leader gives up, crashes or is restarted. A server counts as
  barred even if its answer was lost. An earlier failover that did bar a server is still named.
- The report says that no monitor is leading a failover if none is, and the primary is down, is barred, or
  has no link to more than half of the running monitors. It gives the first of those that applies.
- A running monitor has lost the primary if it has no link to it, or the primary is down or barred. If those
  are a majority of all the monitors, and none of them has links to enough running servers, that line says
  how many a failover has to bar, and the most that one of them reaches. Otherwise it counts the monitors.
- If too few replicas are running, joined and linked, the report calls writes stalled at once, and gives
  that reason. Otherwise it gives the time since the last acknowledgment, or since the start.
- Actions with the same time happen in the order of their lines.
- A message is lost if its link is cut when it's sent or when it arrives, or if its receiver is down.
