import ./audit { play_audited }
import ./helpers { random_preference }
import ./scenario
import ./simulation { Entry, Simulation }
import ./topology

// Plays a made-up scenario, with any lines that an operator adds, and audits it as it goes.
fn survive(seed: Int, operator_lines: Str = "") -> Simulation {
  run = play_audited(write_scenario(seed) + operator_lines, seed, 250ms, so_far => {
    expect not topology.describe(so_far).contains("has lost")
  })

  expect_recovered(run)
  run
}

fn expect_recovered(run: Simulation) {
  servers = run.cluster.servers
  primary = servers[run.cluster.latest_primary()]

  // The last primary is always fit to take over from itself, unless it has had a local write since.
  if not primary.is_primary() {
    expect primary.local_writes > 0
    expect topology.describe(run).contains("no barred server is fit")
    return
  }

  var replicas = 0
  for server in servers {
    if server.reign == primary.reign {
      // Messages take up to 80ms, so two writes may be on their way.
      expect not server.is_barred() and primary.held.without(server.held).count() <= 2
      replicas += Int(server.id != primary.id)
    } else {
      expect server.set_aside_in == primary.reign.epoch
    }
  }

  if replicas >= run.scenario.layout.acks {
    expect run.last_acknowledgment is some(last) and run.now - last < 300ms
  }
}

test "the cluster keeps the rules under random faults, and recovers when they end" {
  set_time_limit(120s)
  promotions = List.filled_by(200, seed => {
    survive(seed).timeline.count(entry => entry.happening is :event(_, :promoted(_, _)))
  })

  expect promotions.count(count => count >= 2) >= 50
}

// Requests at random times during the faults, and one for each server after them.
fn random_rebuilds(seed: Int) -> Text {
  made_up = scenario.parse(write_scenario(seed))
  var rng = random.new(seed), text = ""
  if seed % 2 == 0 { text.add("auto-rebuild\n") }
  for name in made_up.names.servers {
    for _ in 0..10 {
      text.add("at {rng.below(made_up.end.ms())}ms rebuild {name}\n")
    }

    text.add("at {made_up.end} rebuild {name}\n")
  }

  text + "end {made_up.end + 2s}"
}

test "rebuilds keep the rules under random faults, and bring back every server if there's a primary" {
  set_time_limit(120s)
  var rebuilds = 0
  for seed in 0..100 {
    run = survive(seed, random_rebuilds(seed))
    rebuilds += run.timeline.count(entry => entry.happening is :event(_, :rebuilt(_, _)))
    primary = run.cluster.servers[run.cluster.latest_primary()]
    if not primary.is_primary() { continue }
    for server in run.cluster.servers {
      expect server.reign == primary.reign
        and server.local_writes == 0
        and not server.awaits_rebuild
    }
  }

  expect rebuilds >= 100
}

fn random_prefer_line(seed: Int) -> Text {
  var rng = random.new(seed)
  servers = scenario.parse(write_scenario(seed)).names.servers
  "prefer {random_preference(edit rng, servers).join(" ")}\n"
}

test "preferences keep the rules under random faults, and each choice follows them" {
  set_time_limit(120s)
  var honored = 0, passed_over = 0
  for seed in 0..100 {
    rebuilds = if seed % 3 == 0 { random_rebuilds(seed) } else { "" }
    run = survive(seed, random_prefer_line(seed) + rebuilds)
    for entry in run.timeline {
      :event(_, :chose(reign, standings)) = entry.happening else continue
      answered = run.scenario.layout.preferred.filter(server => standings[server] is not :no_report)
      best = answered.first_where(server => standings[server] is :fit(_)) else continue
      expect reign.primary == best
      if best == answered[0] { honored += 1 } else { passed_over += 1 }
    }
  }

  expect honored >= 50 and passed_over >= 20
}

fn timeline_before_choice(text: Str, seed: Int) -> List<Entry> {
  timeline = simulation.run(scenario.parse(text), seed).timeline
  choice = timeline.find_where(entry => entry.happening is :event(_, :chose(_, _)))
  timeline[..(choice else timeline.size)]
}

test "a preference changes nothing until a leader chooses a successor" {
  set_time_limit(120s)
  for seed in 0..50 {
    text = write_scenario(seed)
    plain = timeline_before_choice(text, seed)
    preferring = timeline_before_choice(text + random_prefer_line(seed), seed)
    expect plain.first_items(preferring.size) == preferring

    // It can only bring the choice forward, in a failover that was under way.
    expect preferring == plain
      or preferring.any(entry => entry.happening is :event(_, :barred(_, _)))
  }
}

test "any seed makes a valid scenario" (seed: Int) {
  expect scenario.parse(write_scenario(seed)) succeeds
}
