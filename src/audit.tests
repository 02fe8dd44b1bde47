// Checks the rules in NOTES.md from the outside, on plain sets, by comparing a cluster's states.
import ./cluster { Cluster }
import ./layout { ServerId }
import ./server { Server }
import ./transactions { Epoch, TransactionSet }

pub fn members(set: TransactionSet) -> Set<(Int, Int)> {
  var all = Set<(Int, Int)>()
  for run in set.runs {
    for number in run.first..=run.last { all.add((run.epoch, number)) }
  }

  all
}

pub type Audit { previous: List<Server>, primaries: Map<Epoch, ServerId> = Map() }

pub fn Audit.new(cluster: Cluster) -> Audit { Audit { previous: cluster.servers } }

pub fn Audit.check(edit self, cluster: Cluster) {
  latest_primary = cluster.servers[cluster.latest_primary()]
  for id, server in cluster.servers {
    before = @previous[id]
    expect members(server.held).has_all(members(before.held))
    expect server.local_writes >= before.local_writes
    expect members(server.acknowledged).has_all(members(before.acknowledged))

    // Whoever has moved on to a later primary holds all that this server ever acknowledged before
    // it.
    for (epoch, number) in members(server.acknowledged) {
      expect members_have(server.held, epoch, number)
      expect members_have(latest_primary.held, epoch, number)
      for other in cluster.servers {
        if other.reign.epoch > epoch { expect members_have(other.held, epoch, number) }
      }
    }

    voters = cluster.monitors.count(monitor => monitor.election.epoch >= server.barrier)
    expect voters > cluster.monitors.size - voters

    if server.reign == before.reign { continue }
    expect before.local_writes == 0
    expect cluster.layout.is_promotable[server.reign.primary]
    expect @primaries.get_or_insert(server.reign.epoch, server.reign.primary)
      == server.reign.primary

    // An old primary needs itself and `acks` replicas.
    expect cluster.servers.count(other => other.barrier < server.reign.epoch)
      < 1 + cluster.layout.acks
    expect server.reign.epoch <= server.barrier
  }

  @previous = cluster.servers
}

fn members_have(set: TransactionSet, epoch: Int, number: Int) -> Bool {
  set.runs.any(run => run.epoch == epoch and run.first <= number <= run.last)
}
