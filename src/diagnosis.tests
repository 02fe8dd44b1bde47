import random
import ./narration
import ./outages { FaultTimes, random_outage }
import ./reports { steady, unfinished_epoch }
import ./topology { describe }

// A failover meets trouble just as it starts. Later the primary may crash, with or without the
// monitors for another.
fn two_outages(seed: Int) -> Text {
  var rng = random.new(seed)
  at = 2s + 50ms * rng.between(2, 7)
  var text = "{steady}at 1s isolate a\n"
  troubles = ["isolate x", "isolate x c", "crash x", "restart x"]
  if rng.chance(0.7) { text.add("at {at - 50ms * rng.below(2)} heal\n") }
  text.add("at {at} {troubles[rng.below(troubles.size)]}\n")
  if rng.chance(0.5) { text.add("at {at} crash z\n") }

  times = FaultTimes { count: 6, start: at, longest_lull: 2s, unit: 50ms, aftermath: 2s }
  text + times.draw(edit rng, _ => {
    ["heal", "crash a", "crash a", "restart a", "crash x", "crash y", "restart x", "isolate y"]
  })
}

// This watches the nodes themselves, and doesn't use the timeline.
test "a failover is only blamed while it runs, if it barred a server, or until a write gets through" {
  set_time_limit(120s)
  var forgotten = 0
  for seed in 0..300 {
    var run = Simulation(scenario.parse(two_outages(seed)), seed)
    var has_barred = Set<Epoch>(), count_at_end = Map<Epoch, Int>(), led = Set<Epoch>()

    // Each step then ends just after the faults and the ticks, and before any message arrives.
    run.run_until(1ms)
    while run.now < run.scenario.end {
      run.run_until(run.now + 50ms)
      count = run.cluster.servers.sum(server => server.acknowledged.count())
      for server in run.cluster.servers { has_barred.add(server.barrier) }
      were_led = replace(edit led, Set.of(running_failovers(run).map(failover => failover.epoch)))
      for epoch in were_led.union(led) { count_at_end[epoch] = count }

      primary = run.cluster.servers[run.cluster.latest_primary()]
      epochs = count_at_end.keys().filter(epoch => epoch > primary.reign.epoch)
      to_blame = epochs.filter(epoch => has_barred.has(epoch) or count_at_end.get(epoch) == count)
      blamed = unfinished_epoch(describe(run))
      if blamed is some(epoch) { expect to_blame.has(epoch) }
      if run.down.has(:server(primary.id)) {
        expect blamed == to_blame.max()
        forgotten += Int(blamed != epochs.max())
      }
    }
  }

  expect forgotten >= 400
}

// The servers answer the leader just before its turn ends, or before it hears of a later one.
fn late_answers(seed: Int) -> Text {
  var rng = random.new(seed)
  text = "{steady}at 1s isolate a\nat 2.15s isolate x\n"
  faults = ["", "at 1s crash a", "at 0s stray b", "never-promote b c\nat 1s crash a", "prefer c"]
  "{text}{faults[rng.below(faults.size)]}\nat {rng.between(3500, 4100)}ms heal\nend 5s"
}

test "a leader is only said to wait while it leads and a server hasn't answered" {
  set_time_limit(120s)
  var reasons = Set<Text>()
  for seed in 0..200 {
    text = if seed % 2 == 0 { late_answers(seed) } else { random_outage(seed) }
    var run = Simulation(scenario.parse(text), seed)
    while run.now < run.scenario.end {
      run.run_until(run.now + 50ms)
      report = describe(run)
      epoch = unfinished_epoch(report) else continue
      failover = running_failovers(run).first_where(failover => failover.epoch == epoch)
      unanswered = failover.map(running => running.reports.count(entry => entry is none))
      if report.contains("waiting a moment") { expect unanswered is some(count) and count > 0 }
      if report.contains("about to choose") { expect unanswered == 0 and failover?.plan is none }
      if report.contains("turn ended") { expect failover is none }
      for reason in ["waiting a moment", "about to choose", "turn ended"] {
        if report.contains(reason) { reasons.add(reason) }
      }
    }

    timeline = narration.timeline(run.timeline, run.scenario)
    expect not timeline.contains("waiting a moment") and not timeline.contains("about to choose")
  }

  expect reasons.size == 3
}
