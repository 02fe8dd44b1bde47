import ./audit { Audit }
import ./scenario
import ./simulation { Simulation }
import ./topology

// Audits a made-up scenario as it goes, and returns how many promotions there were.
fn survive(seed: Int) -> Int {
  var run = Simulation(scenario.parse(write_scenario(seed)), seed), audit = Audit(run.cluster)
  while run.now < run.scenario.end {
    run.run_until(min(run.now + 250ms, run.scenario.end))
    audit.check(run.cluster)
    expect not topology.describe(run).contains("has lost")
  }

  expect_recovered(run)
  run.timeline.count(entry => entry.happening is :event(_, :promoted(_, _)))
}

fn expect_recovered(run: Simulation) {
  servers = run.cluster.servers
  primary = servers[run.cluster.latest_primary()]

  // The last primary is always fit to take over from itself, unless it has had a local write since.
  if not primary.is_primary() {
    expect primary.local_writes > 0
    expect topology.describe(run).contains("no barred server is fit")
    return
  }

  var replicas = 0
  for server in servers {
    if server.reign == primary.reign {
      // Messages take up to 80ms, so two writes may be on their way.
      expect not server.is_barred() and primary.held.without(server.held).count() <= 2
      replicas += Int(server.id != primary.id)
    } else {
      expect server.set_aside_in == primary.reign.epoch
    }
  }

  if replicas >= run.scenario.layout.acks {
    expect run.last_acknowledgment is some(last) and run.now - last < 300ms
  }
}

test "the cluster keeps the rules under random faults, and recovers when they end" {
  set_time_limit(120s)
  promotions = List.filled_by(200, seed => survive(seed))
  expect promotions.count(count => count >= 2) >= 50
}

test "any seed makes a valid scenario" (seed: Int) {
  expect scenario.parse(write_scenario(seed)) succeeds
}
