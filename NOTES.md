# Notes

## Open questions
SPEC.md is a short brief, so these were decided here.

- **May the old primary acknowledge a write after the promotion?** Only a write that enough replicas
  stored before they were barred, whose receipts were still on the way. No protocol can prevent
  that, and the successor holds such a write.
- **What becomes of a write that was never acknowledged?** It's kept if a barred server of the latest
  primary holds it. Otherwise it's left out for good, and a server that turns up with it is set aside
  like one with local writes.
- **Does a server that was set aside ever come back?** Nothing here rebuilds it or erases its data. It
  rejoins only if a later primary holds all that it holds, so never after a local write.
- **Is a primary down if the monitors hear it, but its replicas don't?** No. Writes wait.

## Rules that must always hold
1. No acknowledged write is lost: every successor holds it.
2. Nobody is promoted until so many servers are barred that the old primary can't get another write
   acknowledged.
3. A replica that's marked as never promotable is never promoted, however current it is.
4. A replica with stray writes is never promoted or rewired, and nothing is erased from it.
5. No failover starts unless a majority of the monitors vote for it, and no epoch has two primaries.
6. Once the faults end, the cluster gets a primary again, if any server is fit to be one.
