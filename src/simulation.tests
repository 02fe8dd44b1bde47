import random
import ./audit { Audit, play_audited }
import ./helpers { random_preference, set_of }
import ./outages { FaultTimes, random_outage }

const three = "servers db1 db2 db3\nmonitors m1 m2 m3\n"
const five = "servers db1 db2 db3 db4 db5\nmonitors m1 m2 m3\nacks 2\n"

// Each of these is played with several seeds, and audited as it goes.
fn play(text: Str) -> Simulation {
  play_audited(text, each(1..=3), 50ms, _ => {})
}

// Which primary each server is under, counting from 1, or else why it's under none.
fn Simulation.shape(self) -> Text {
  @cluster.servers
    .map(server => {
      if @down.has(:server(server.id)) { return Text("down") }
      if server.set_aside_in is not none { return "aside" }
      if server.is_barred() { "barred" } else { "{server.reign.primary + 1}" }
    })
    .join(" ")
}

fn Simulation.acknowledged_by(self, name: Int) -> Text {
  @cluster.servers[name - 1].acknowledged.text()
}

fn Simulation.has_event(self, matches: fn(Event) -> Bool) -> Bool {
  @timeline.any(entry => entry.happening is :event(_, event) and matches(event))
}

test "a healthy cluster is left alone" {
  run = play("{three}end 5s")
  expect run.shape() == "1 1 1" and run.timeline.is_empty()
  expect run.acknowledged_by(1) == "e0:1-99"
}

test "a crashed primary is replaced, and rejoins as a replica" {
  expect play("{three}at 1s crash db1").shape() == "down 2 2"
  expect play("{three}at 1s crash db1\nat 5s restart db1").shape() == "2 2 2"
}

test "a short outage is no reason for a failover" {
  expect play("{three}at 1s crash db1\nat 1.5s restart db1").shape() == "1 1 1"
}

test "a minority of the monitors can't depose the primary" {
  expect play("{three}at 1s cut db1 m1").shape() == "1 1 1"
  expect play("{three}at 1s crash db1\nat 1s crash m2\nat 1s crash m3").shape() == "down 1 1"
}

test "a cut-off primary gets nothing acknowledged, and is set aside when it returns" {
  run = play("{three}at 1s isolate db1 m1\nat 5s heal")
  expect run.shape() == "aside 2 2" and run.acknowledged_by(1) == "e0:1-19"
}

test "a primary that keeps too few replicas is replaced" {
  run = play("{five}at 1s isolate db1 db2")
  expect run.shape() == "1 1 3 3 3" and run.acknowledged_by(1) == "e0:1-19"
}

test "nobody is barred while the old primary keeps enough replicas out of the monitors' reach" {
  run = play("{five}at 1s isolate db1 db2 db3\nend 10s")
  expect run.shape() == "1 1 1 1 1" and run.acknowledged_by(1) == "e0:1-199"
}

// The monitors lose db1 first, so db2 and db3 have lately answered the one that stands.
const late_partition = "at 0s cut db1 m1\nat 0s cut db1 m2\nat 1s isolate db1 db2 db3\n"

test "promotion waits while the old primary keeps enough replicas" {
  run = play("{five}{late_partition}end 10s")
  expect run.shape() == "1 1 1 barred barred" and run.acknowledged_by(1) == "e0:1-199"
  expect run.has_event(event => event == :gave_up(1, :too_few_barred(2)))

  // The old primary is the most current, so it takes over from itself.
  healed = play("{five}{late_partition}at 10s heal")
  expect healed.shape() == "1 1 1 1 1" and healed.cluster.servers[0].reign.epoch > 0
}

test "the successor's gaps are filled from a replica that can't be promoted" {
  obstacle = each("never-promote db2", "at 0s stray db2")
  run = play("{three}{obstacle}\nat 1s cut db1 db3\nat 2s crash db1")
  expect run.cluster.latest_primary() == 2
  expect run.cluster.servers[2].inherited.text() == "e0:1-39"
}

test "nobody is promoted while the only servers that hold the gaps are down" {
  faults = "{three}never-promote db2\nat 1s cut db1 db3\nat 2s crash db1\nat 3.45s crash db2\n"
  run = play("{faults}end 8s")
  expect run.shape() == "down down barred" and run.cluster.servers[2].held.text() == "e0:1-19"
  expect run.has_event(event => {
    event is :gave_up(1, :gaps_unfilled(missing)) and missing.text() == "e0:20-39"
  })

  mended = play("{faults}at 8s restart db2\nend 13s")
  expect mended.shape() == "down 3 3" and mended.cluster.servers[2].inherited.text() == "e0:1-39"
}

test "with nobody fit, nobody is promoted" {
  run = play("{three}never-promote db2\nat 0s stray db3\nat 1s crash db1")
  expect run.shape() == "down barred barred"
}

test "another monitor finishes the job, whenever the leader dies" {
  at = 2s + 50ms * each(0..16)
  expect play("{three}at 1s crash db1\nat {at} crash m1\nend 7s").shape() == "down 2 2"
}

test "a successor that dies at any point is replaced in turn" {
  at = 2s + 50ms * each(0..16)
  run = play("{five}at 1s crash db1\nat {at} crash db2\nend 7s")

  // Which survivor is the most current depends on what db2's last messages reached.
  next = run.cluster.latest_primary() + 1
  expect next >= 3 and run.shape() == "down down {next} {next} {next}"
}

test "a monitor that can't reach the servers doesn't block the others" {
  expect play("{three}at 1s crash db1\nat 1s cut m1 db2\nat 1s cut m1 db3").shape() == "down 2 2"
}

test "a second failover doesn't bring back what the first abandoned" {
  run = play("{five}at 1s isolate db1 db2\nat 5s crash db3\nat 5s heal")
  expect run.shape() == "aside aside down 4 4"
  expect run.cluster.servers[3].held.of_epoch(0).text() == "e0:1-19"
}

// db3 takes office, but dies before anyone joins it.
test "an abandoned write comes back if no barred server had joined the reign that left it out" {
  run = play(
    "{five}at 1s isolate db1 db2\nat 1s cut db3 db4\nat 1s cut db3 db5\nat 3s crash db3\nat 3s heal"
  )

  expect run.cluster.servers[2].inherited.text() == "e0:1-19"
  expect run.shape() == "1 1 down 1 1" and run.cluster.servers[0].inherited.has_all(set_of([20]))
}

test "a scenario's loss, repeats and delays are the network's, even at its very end" {
  run = play("{three}at 1s lose 7%\nat 1s repeat 9%\nat 1s delay 20ms 30ms\nend 1s")
  expect run.network.loss == 7 and run.network.repeats == 9
  expect run.network.least_delay == 20ms and run.network.most_delay == 30ms
}

test "a message is lost if its link is cut, or its receiver is down, when it arrives" {
  // The first write leaves at 50ms, and arrives at 90ms.
  slow = "{three}at 0s delay 40ms 40ms\nend 95ms\n"
  run = play("{slow}at 60ms {each("cut db1 db2", "crash db2")}")
  expect run.cluster.servers.map(server => server.held.count()) == [1, 0, 1]
}

test "the cluster keeps no message that has arrived or was lost" {
  run = play(
    "{three}at 0s lose 30%\nat 0s repeat 30%\nat 1s cut db1 db2\nend 2.099s\nat 2s lose 100%"
  )
  expect run.cluster.next_ticket > 100 and run.cluster.in_flight.is_empty()
}

test "a failover can't finish while messages take 5s, and does once they're quicker" {
  slow = "{three}at 1s crash db1\nat 1s delay 5s 5s\n"
  expect play("{slow}end 20s").cluster.latest_primary() == 0
  expect play("{slow}at 20s delay 200ms 200ms").shape() == "down 2 2"
}

test "on a slow network, a monitor that can't reach the servers leaves the failover to the other" {
  faults = "at 0s delay 150ms 150ms\nat 2s crash db1\nat 2s cut m1 db2\nat 2s cut m1 db3"
  expect play("servers db1 db2 db3\nmonitors m1 m2\n{faults}").shape() == "down 2 2"
}

test "whichever monitor can reach the servers gets to lead, at any delay up to 250ms" {
  set_time_limit(120s)
  count = each(1..=5)
  able = each(0..count)
  delay = each(10ms, 100ms, 150ms, 200ms, 250ms)
  monitors = List.filled_by(count, id => "m{id}")
  var text = "servers db1 db2 db3\nmonitors {monitors.join(" ")}\nend 20s\n"
  text.add("at 0s delay {delay} {delay}\nat 2s crash db1\n")

  // With a bare majority running, a single rival splits the vote.
  crashes = each(0, (count - 1) / 2)
  for distance in 1..count {
    other = monitors[(able + distance) % count]
    text.add("at 2s cut {other} db2\nat 2s cut {other} db3\n")
    if distance <= crashes { text.add("at 2s crash {other}\n") }
  }

  expect run(scenario.parse(text), 1).shape() == "down 2 2"
}

test "monitors that reach enough servers, but none that's fit, make way for the one that does" {
  set_time_limit(120s)
  count = each(2..=5)
  able = each(0..count)
  delay = each(10ms, 150ms, 250ms, 1s)
  monitors = List.filled_by(count, id => "m{id}")
  var text = "servers a b c\nmonitors {monitors.join(" ")}\nacks 2\nnever-promote c\n"
  text.add("at 0s delay {delay} {delay}\nat 5s crash a\nend {10s + 15s * count}\n")
  for distance in 1..count {
    text.add("at 0s cut {monitors[(able + distance) % count]} b\n")
  }

  expect run(scenario.parse(text), 1).cluster.latest_primary() == 1
}

// From `start` to the end of the run, the primary stays the same and every second brings an
// acknowledgment.
fn keeps_writing(text: Str, start: Duration, seed: Int = 1) -> Bool {
  var run = Simulation(scenario.parse(text), seed), audit = Audit(run.cluster)
  run.run_until(start)
  reign = run.cluster.servers[run.cluster.latest_primary()].reign
  while run.last_acknowledgment is some(last) and run.now - last < 1s {
    if run.now >= run.scenario.end {
      audit.check(run.cluster)
      return run.cluster.servers.all(server => server.barrier <= reign.epoch)
    }

    run.run_until(run.now + 1s)
  }

  false
}

test "on a slow network, writes are acknowledged again by 60s, and keep flowing" {
  set_time_limit(120s)
  delay = each(500ms, 1s)
  fault = each("at 2s isolate a\nat 4s heal", "at 2s crash a")
  text = "servers a b c\nmonitors x y z\nat 0s delay {delay} {delay}\n{fault}\nend 300s"
  expect keeps_writing(text, 60s)
}

// A steady or a varying delay of up to 1s, from the start or from 5s.
fn random_delay(edit rng: random.Rng) -> Text {
  most = if rng.chance(0.5) { 50 * rng.between(1, 20) } else { rng.between(1, 1000) }
  least = if rng.chance(0.6) { most } else { rng.between(0, most) }
  "at {5 * rng.below(2)}s delay {least}ms {most}ms\n"
}

fn cluster_with(monitors: Int) -> Text {
  "servers a b c\nmonitors {List.filled_by(monitors, id => "m{id}").join(" ")}\n"
}

fn slow_failover(seed: Int) -> Text {
  var rng = random.new(seed)
  faults = [
    "at 5s crash a",
    "at 5s isolate a\nat 9s heal",
    "never-promote b\nat 3s cut a c\nat 5s crash a",  // Filling gaps takes another round trip.
  ]

  cluster_with(rng.between(1, 5)) + random_delay(edit rng) + "{faults[rng.below(3)]}\nend 55s"
}

test "a failover finishes, and stays finished, at any delay up to 1s" {
  set_time_limit(120s)
  for seed in 0..100 { expect keeps_writing(slow_failover(seed), 40s, seed) }
}

test "the only monitor that reaches the replicas gets to lead, though it's cut off from two others" {
  set_time_limit(120s)
  cuts = ["m3 m4", "m3 m5", "m4 m5", "m1 b", "m2 c", "m3 c", "m4 b"]
  text = "servers a b c\nmonitors m1 m2 m3 m4 m5\nat 0s delay 150ms 150ms\nat 2s crash a\nend 30s\n"
    + cuts.map(link => "at 2s cut {link}\n").join("")
  for seed in 1..=100 { expect run(scenario.parse(text), seed).shape() == "down 2 2" }
}

// One monitor reaches both replicas and a majority. Each of the others misses a replica or both,
// and any other link between monitors may be cut.
fn random_cuts(edit rng: random.Rng, count: Int) -> Text {
  var monitors = List.filled_by(count, id => "m{id}"), text = ""
  rng.shuffle(edit monitors)
  for at in 1..count {
    is_ally = at <= count / 2
    missed = ["b", "c", "c", "b c"][rng.below(4)]
    for server in missed.words() { text.add("at 0s cut {monitors[at]} {server}\n") }
    for other in Int(is_ally)..at {
      if rng.chance(0.4) { text.add("at 0s cut {monitors[at]} {monitors[other]}\n") }
    }
  }

  text + "never-promote c\n"
}

test "a monitor that reaches the replicas and a majority finishes a failover, whatever else is cut" {
  set_time_limit(120s)
  for seed in 0..60 {
    var rng = random.new(seed)
    count = rng.between(2, 7)
    text = cluster_with(count) + random_delay(edit rng) + random_cuts(edit rng, count)

    // Every other monitor may have a turn first.
    deadline = 10s + 15s * count
    faults = "{text}at 5s crash a\nend {deadline + 15s}"
    if 2 * text.count(" b\n") > count {
      // A majority can't hear the successor, and may vote it down in turn.
      expect run(scenario.parse(faults), seed).cluster.latest_primary() == 1
    } else {
      expect keeps_writing(faults, deadline, seed)
    }
  }
}

test "recovery is as quick after a long outage as after a short one" {
  set_time_limit(120s)
  back = each(5s, 61s, 600s)
  faults = "at 1s crash a\nat 1s crash b\nat {back} restart b\nend {back + 30s}"

  // In the first nobody stands until b is back, and in the second one leader after another gives
  // up.
  servers = each("servers a b c", "servers a b c d\nacks 2\nnever-promote c d")
  expect keeps_writing("{servers}\nmonitors x y z\n{faults}", back + 3s)
}

test "on a slow, uneven network, a running primary isn't set aside for answering last" {
  faults = "acks 2\nat 0s delay 500ms 1s\nat 2s isolate db1\nat 4s heal\nend 45s"
  expect keeps_writing("{three}{faults}", 40s, seed: each(1..=5))
}

test "a slow failover keeps every server that it can reach, however many acks a write needs" {
  set_time_limit(120s)
  for seed in 0..40 {
    var rng = random.new(seed)
    servers = List.filled_by(rng.between(2, 5), id => "db{id}")
    text = "servers {servers.join(" ")}\nmonitors x y z\nacks {rng.between(1, servers.size - 1)}\n"
      + "at 0s delay {rng.between(500, 900)}ms 1s\nat 5s isolate db0\nat 8s heal\nend 45s"
    result = run(scenario.parse(text), seed)
    expect result.cluster.servers.all(server => not server.is_barred())
  }
}

test "auto-rebuild leaves a server with local writes to an operator, whatever else it holds" {
  faults = "{five}auto-rebuild\nat 1s isolate db1 db2\nat 2s stray db2\nat 4s heal\nend 6s\n"
  run = play(faults)
  expect run.shape() == "3 aside 3 3 3" and run.cluster.servers[1].quarantine.abandoned.is_empty()
  expect play("{faults}at 5s rebuild db2").shape() == "3 3 3 3 3"
}

test "with auto-rebuild, a quick failover on an uneven network doesn't stall the cluster" {
  set_time_limit(120s)
  faults = "{three}acks 2\nat 0s delay 1ms 1s\nat 2s isolate db1\nat 4s heal\nend 45s\n"
  var stalls = 0
  for seed in 1..=20 {
    stalls += Int(run(scenario.parse(faults), seed).shape().contains("aside"))
    expect keeps_writing("{faults}auto-rebuild", 40s, seed)
  }

  // Without it, most of these do.
  expect stalls > 10
}

test "a preference alone never disturbs a healthy primary" {
  faults = each("", "at 1s cut db1 m1", "at 1s crash db3\nat 3s restart db3")
  run = play("{three}prefer db3 db2\n{faults}\nend 6s")
  expect run.shape() == "1 1 1" and not run.has_event(event => event is :stood(_, _, _))
  expect run.acknowledged_by(1) == "e0:1-119"
}

test "a preferred server's answer isn't enough while the old primary keeps enough replicas" {
  run = play("{five}prefer db5\n{late_partition}end 10s")
  expect run.shape() == "1 1 1 barred barred" and run.acknowledged_by(1) == "e0:1-199"
}

test "a preferred server that dies at any point in a failover doesn't hold up the next" {
  at = 2s + 50ms * each(0..16)
  run = play("{five}prefer db5 db4\nat 1s crash db1\nat {at} crash db5\nend 7s")
  expect run.shape() == "down 4 4 4 down"
}

test "a failover with a preference finishes, and stays finished, at any delay up to 1s" {
  set_time_limit(120s)
  for seed in 0..60 {
    line = ["prefer c", "prefer b c", "prefer a c"][seed % 3]
    expect keeps_writing("{line}\n{slow_failover(seed)}", 40s, seed)
  }
}

// This goes by the links and the crashes, and not by what any monitor has recorded.
test "a monitor only stands if enough servers to finish were in its reach within the last 1s" {
  set_time_limit(120s)
  var bids = 0
  for seed in 0..600 {
    var run = Simulation(scenario.parse(random_outage(seed)), seed)
    var last_reached = Map<(Node, Int), Duration>()
    servers = run.cluster.servers.size
    while run.now < run.scenario.end {
      seen = run.timeline.size
      run.run_until(run.now + 100ms)
      for entry in run.timeline[seen..] {
        :event(monitor, :stood(_, _, _)) = entry.happening else continue
        reached = last_reached.count((link, at) => link.0 == monitor and entry.at - at <= 1s)
        expect servers - reached <= run.scenario.layout.acks
        bids += 1
      }

      for id in 0..run.cluster.monitors.size {
        for server in 0..servers {
          if run.network.connects(:monitor(id), :server(server))
              and not run.down.has(:server(server)) {
            last_reached[(:monitor(id), server)] = run.now
          }
        }
      }
    }
  }

  expect bids >= 300
}

// Enough servers run to acknowledge writes, but too few for a failover, and the faults are all the
// monitors'.
fn troubled_monitors(seed: Int) -> Text {
  var rng = random.new(seed)
  servers = List.filled_by(rng.between(4, 7), id => "db{id}")
  monitors = List.filled_by(rng.between(1, 5), id => "m{id}")
  acks = rng.between(1, (servers.size - 2) / 2)
  var text = "servers {servers.join(" ")}\nmonitors {monitors.join(" ")}\nacks {acks}\n"
  for server in servers.last_items(acks + 1) { text.add("at 0s crash {server}\n") }

  times = FaultTimes { count: 12, start: 0s, longest_lull: 1.5s, unit: 1ms, aftermath: 3s }
  text + times.draw(edit rng, (edit dice) => {
    monitor = monitors[dice.below(monitors.size)]
    ["heal", "isolate {monitors.join(" ")}", "cut {monitor} db0", "restart {monitor}"]
  })
}

test "while too few servers run for a failover, no fault of the monitors stops the writes" {
  set_time_limit(120s)
  for seed in 0..60 {
    result = run(scenario.parse(troubled_monitors(seed)), seed)
    expect max(result.longest_pause, result.current_pause()) < 100ms
  }
}

test "a monitor that can't reach the servers only holds up a failover by its stagger" {
  count = each(2..=7)
  able = each(0..count)
  var text = cluster_with(count) + "at 0s delay 5ms 5ms\nat 1s crash a\n"
  crashes = each(0, (count - 1) / 2)
  for distance in 1..count {
    other = "m{(able + distance) % count}"
    text.add(if distance <= crashes { "at 1s crash {other}\n" } else { "at 1s cut {other} c\n" })
  }

  // With no other fault, the first monitor promotes b at 2.505s.
  expect run(scenario.parse("{text}end {2505ms + 300ms * able}"), 1).cluster.latest_primary() == 1
}

fn Simulation.promoted(self) -> List<ServerId> {
  @timeline.filter_map(entry => {
    if entry.happening is :event(_, :promoted(reign, _)) { reign.primary } else { none }
  })
}

test "a server that most monitors can't reach isn't promoted, whether it's preferred or wins the tie" {
  (line, far, near) = each(("prefer db3", "db3", 1), ("", "db2", 2))
  run = play("{three}{line}\nat 1s crash db1\nat 1s cut m2 {far}\nat 1s cut m3 {far}\nend 20s")
  expect run.promoted() == [near]
}

// The primary crashes, and any of the links between monitors and replicas are cut for good, but one
// monitor keeps all of its own.
fn unreachable_replicas(seed: Int) -> Text {
  var rng = random.new(seed)
  servers = List.filled_by(rng.between(3, 6), id => "db{id}")
  monitors = List.filled_by(rng.between(2, 6), id => "m{id}")
  var text = "servers {servers.join(" ")}\nmonitors {monitors.join(" ")}\n"
  text.add("acks {rng.between(1, servers.size - 2)}\nat 1s crash db0\nend 12s\n")
  if rng.chance(0.5) {
    text.add("prefer {random_preference(edit rng, servers).join(" ")}\n")
  }

  if rng.chance(0.3) {
    text.add("never-promote {servers[rng.between(1, servers.size - 1)]}\n")
  }

  able = rng.below(monitors.size)
  for server in servers[1..] {
    is_remote = rng.chance(0.5)
    for id, monitor in monitors {
      if id != able and rng.chance(if is_remote { 0.9 } else { 0.1 }) {
        text.add("at 0s cut {monitor} {server}\n")
      }
    }
  }

  text
}

// This goes by the links, and not by what any monitor has been told.
test "a leader promotes a server that the monitors will keep if it can, and otherwise any that's fit" {
  set_time_limit(120s)
  var spared = 0, forced = 0
  for seed in 0..200 {
    result = run(scenario.parse(unreachable_replicas(seed)), seed)
    layout = result.scenario.layout
    choice = result.timeline.first_where(entry => entry.happening is :event(_, :chose(_, _)))
    some(:event(leader, :chose(reign, _))) = choice?.happening else panic("a server is chosen")
    fit = List.filled_by(layout.server_count() - 1, at => ServerId(at + 1)).filter(server => {
      layout.is_promotable[server] and result.network.connects(leader, :server(server))
    })

    kept = fit.filter(server => {
      cuts = result.cluster.monitors.count(monitor => {
        not result.network.connects(:monitor(monitor.election.id), :server(server))
      })

      cuts <= layout.monitor_count - cuts
    })

    // No server has gaps, so the rest is down to the order of the lines.
    candidates = if kept.is_empty() { fit } else { kept }
    expect (layout.preferred + candidates).first_where(server => candidates.has(server))
      == reign.primary
    if kept.is_empty() {
      forced += 1
    } else {
      expect result.promoted() == [reign.primary]
      spared += Int(kept != fit)
    }
  }

  expect spared >= 50 and forced >= 20
}
