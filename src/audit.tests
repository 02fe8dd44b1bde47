// Checks the rules in NOTES.md from the outside, on plain sets, by comparing a cluster's states.
import ./cluster { Cluster }
import ./layout { ServerId }
import ./scenario
import ./server { Server }
import ./simulation { Simulation }
import ./transactions { Epoch, TransactionSet }

pub fn members(set: TransactionSet) -> Set<(Int, Int)> {
  var all = Set<(Int, Int)>()
  for run in set.runs {
    for number in run.first..=run.last { all.add((run.epoch, number)) }
  }

  all
}

// Plays a scenario. After each interval it audits the cluster, and makes the caller's own check.
pub fn play_audited(text: Str, seed: Int, interval: Duration, check: fn(Simulation)) -> Simulation {
  var run = Simulation(scenario.parse(text), seed)
  has_operator = run.scenario.cues.any(cue => cue.action is :rebuild(_))
  var audit = Audit(run.cluster, has_operator)
  while run.now < run.scenario.end {
    run.run_until(min(run.now + interval, run.scenario.end))
    audit.check(run.cluster)
    check(run)
  }

  run
}

pub type Audit {
  previous: List<Server>,
  has_operator: Bool,  // Whether anyone asks for rebuilds in this run.
  primaries: Map<Epoch, ServerId> = Map(),
}

pub fn Audit.new(cluster: Cluster, has_operator: Bool = false) -> Audit {
  Audit { previous: cluster.servers, has_operator }
}

pub fn Audit.check(edit self, cluster: Cluster) {
  latest_primary = cluster.servers[cluster.latest_primary()]
  for id, server in cluster.servers {
    before = @previous[id]
    @check_nothing_erased(before, server)
    expect members(server.acknowledged).has_all(members(before.acknowledged))

    // Whoever has moved on to a later primary holds all that this server ever acknowledged before
    // it.
    for (epoch, number) in members(server.acknowledged) {
      expect members_have(server.held, epoch, number)
      expect members_have(latest_primary.held, epoch, number)
      for other in cluster.servers {
        expect not members_have(other.quarantine.abandoned, epoch, number)
        if other.reign.epoch > epoch { expect members_have(other.held, epoch, number) }
      }
    }

    voters = cluster.monitors.count(monitor => monitor.election.epoch >= server.barrier)
    expect voters > cluster.monitors.size - voters

    if server.reign == before.reign { continue }
    expect before.local_writes <= server.quarantine.local_writes - before.quarantine.local_writes
    expect cluster.layout.is_promotable[server.reign.primary]
    expect @primaries.get_or_insert(server.reign.epoch, server.reign.primary)
      == server.reign.primary

    // An old primary needs itself and `acks` replicas.
    expect cluster.servers.count(other => other.barrier < server.reign.epoch)
      < 1 + cluster.layout.acks
    expect server.reign.epoch <= server.barrier
  }

  @previous = cluster.servers
}

fn Audit.check_nothing_erased(self, before: Server, server: Server) {
  quarantined = members(server.quarantine.abandoned)
  expect quarantined.has_all(members(before.held).difference(members(server.held)))
  expect quarantined.has_all(members(before.quarantine.abandoned))

  moved = server.quarantine.local_writes - before.quarantine.local_writes
  expect moved >= 0 and server.local_writes + moved >= before.local_writes

  if not @has_operator {
    expect moved == 0 and (quarantined.is_empty() or server.layout.auto_rebuild)
  }
}

fn members_have(set: TransactionSet, epoch: Int, number: Int) -> Bool {
  set.runs.any(run => run.epoch == epoch and run.first <= number <= run.last)
}
