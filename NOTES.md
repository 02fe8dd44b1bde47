# Notes

## Rules that must always hold
1. No acknowledged write is lost: every successor holds it. An acknowledgment is never forgotten, a
   server only holds a write that it made or was sent, and no id is used for two writes.
2. Nobody is promoted until so many servers are barred that the old primary can't get another write
   acknowledged.
3. A replica that's marked as never promotable is never promoted, however current or preferred it is.
4. A server with strays is never promoted, and only joins a new primary by being rebuilt. A failover
   itself never rolls writes back, even if setting a server aside stalls the cluster.
5. No failover starts unless a majority of the monitors vote for it, and no epoch has two primaries.
   A monitor only votes while it suspects the primary, so a preference alone never disturbs a healthy one.
6. No monitor stands unless enough servers to finish a failover have lately answered it.
7. Once enough servers are barred, a fit one is chosen if there is one, whoever has heard from it.
8. Once the faults end, the cluster gets a primary again, if any server is fit to be one. That holds while
   messages take up to 1s each way. It also holds while cuts last, if some monitor reaches enough servers
   and a majority that suspects the primary.
9. Nothing is erased. Every write that a server ever had, local or not, it still holds or has in
   quarantine, and only a rebuild moves one there. The quarantine survives crashes and only grows, and
   nothing is supplied from it. It never has a write that is acknowledged, before the rebuild or after.
10. A server is only rebuilt if an operator asked, or under `auto-rebuild` if it has no local writes.
    It's never rebuilt beneath a primary that it's barred from, or by its own promotion.
11. If a run ends with a running, unbarred primary, and 1s or more without an acknowledgment, the report
    says that writes are stalled.
12. The same scenario and seed always print the same.

## Other rules
### Actions and messages
- Actions with the same time happen in the order of their lines.
- A message is lost if its link is cut when it's sent or when it arrives, or if its receiver is down.
- `restart` works on a running node too. A restarted primary takes no writes until a replica answers it,
  and a restarted monitor drops any campaign or failover that it was running.
- `stray` on a primary is an ordinary write, and on a server that's down it does nothing.

### Writes
- A client writes every 50ms to each server that takes itself for the primary. Writes are independent,
  so they may be stored and acknowledged out of order. A primary resends missing ones every 500ms.
- A replica that has local writes keeps following its primary until the next failover. Like one that's
  never promotable, it acknowledges writes, counts as barred, and supplies the successor's gaps. Local
  writes are never copied.
- The old primary may acknowledge a write after the promotion, but only one that enough replicas stored
  before they were barred.
- A write that was never acknowledged is kept if it's held by a barred server of the latest primary that
  any barred server followed. Otherwise it's left out. A later failover can bring it back only if none of
  the servers that it bars has joined a primary that left it out.

### Voting and standing
- Monitors probe every 100ms, and vote a primary down once it hasn't answered them for 1s, whether or not
  its replicas hear it. A vote lasts 500ms.
- A barred server never returns to its old primary's reign. So monitors also vote down a primary that
  answers, if a failover has barred some server and hasn't finished.
- Each monitor times the network by its probes and votes, and keeps a moving average of the round trip.
  One of over 2s counts as 2s.
- The answers that a monitor needs to stand are any messages from servers, fit or not, that are less than
  1s old. It needs none to vote, or to go on with a bid or a failover that it has begun.
- Monitors stand one stagger apart, in an order that rotates with each epoch, and one that can't stand keeps
  its place. A candidate that the rotation moves to the back waits one stagger more. The stagger is 300ms, or
  for a retry 1.5 round trips and 150ms if that's longer. A monitor's wait starts once it has both its answers
  and a majority against the primary, and again if either lapses.
- A candidate's turn, for its election and its failover, is 2s, or six round trips if that's longer, and
  then another may try. If the primary has since answered or been replaced, and no failover is unfinished,
  the next attempt isn't a retry, and only waits out the 2s.

### Choosing a successor
- A leader waits up to 300ms for every server's report, and longer if too few are barred or none is fit.
  From 2s into its turn, that wait is 1.5 round trips if that's longer.
- The wait ends early at the first tick at which the first preferred server would be chosen, going by the
  reports that have come. But if most monitors haven't heard from that server, it only ends early once each
  server that hasn't answered is never promotable, or is one that most monitors haven't heard from either.
- To tell which servers a majority of all the monitors haven't heard from, a leader goes by what it has
  heard itself, and by each other monitor's last vote against the primary, while that vote lasts. A monitor
  with no such vote isn't counted against any server. If it passes over none of them, it calls them fit.
- The old primary counts as barred if it answers, and may be chosen again. A preferred server comes before
  it, even if it's healthy again by then. If it has only just come back, the votes may still say that most
  monitors haven't heard from it, and it's passed over.
- A server may be named in both `prefer` and `never-promote`.
- A successor is promoted even if too few replicas are left to acknowledge its writes.

### Setting aside and rebuilding
- Without a rebuild, a server that was set aside rejoins only if a later primary holds all that it holds,
  so never after a local write. It takes itself to be set aside until it joins or leads a reign, even if a
  later primary already holds all that it does.
- A running server refuses `rebuild` unless it's set aside or has local writes, and a second request adds
  nothing. While it waits, it's still barred, passed over and asked for gaps. The request ends when it's
  rebuilt, rewired or promoted.
- A waiting server is rebuilt when it would be rewired if it had no strays and had never been set aside.
  That quarantines all the strays that it has by then, including local writes made after the request.
- A waiting replica that still follows its primary is rebuilt by the next write or heartbeat to reach it,
  which quarantines only its local writes. If that primary has been replaced without their hearing of it,
  the replica may still be set aside later, and then needs another rebuild.
- A quarantined write isn't held and isn't a stray. If a later primary holds it, the server gets it like
  any other. It's listed once, however often it's quarantined.

### The report
- The topology shows each server's strays as they are at the end. The timeline and the reasons for the
  choice show them as they were at the time.
- The report names the latest unfinished failover that's still running or still matters. One ends when its
  leader gives up, crashes or is restarted. It then matters while a server is barred in its epoch, even if
  that server's answer was lost. If none is, it only matters while no write has been acknowledged since it
  ended, and the primary is down or another unfinished failover has barred a server.
- A leader that gives up when it could have chosen says that its turn ended before it chose, even if it was
  a later epoch that ended it. One that could choose and is still leading is about to choose if every server
  has answered, and is otherwise waiting for slow servers. One that can't choose says why not.
- When no monitor is leading, the report calls the primary down, barred, or cut off from most running
  monitors, whichever applies first. A running monitor has lost the primary if it has no link to it, or the
  primary is down or barred. If those are a majority of all the monitors, and none of them has links to
  enough running servers, the report says how many a failover has to bar, and the most that one of them
  reaches. Otherwise it counts the running monitors.
- If too few replicas are running, joined and linked, the report calls writes stalled at once, and gives
  that reason. Otherwise it gives the time since the last acknowledgment, or since the start.
