import random
import ./audit { Audit, members }
import ./helpers { layout_of, random_preference, set_of }

fn Cluster.step(edit self, step: Step, now: Duration = 0s) {
  var log = List<Event>()
  @apply(step, now, edit log)
}

// Delivers each message once, apart from those that `is_held` picks, which stay in flight.
fn Cluster.flush(edit self, now: Duration, is_held: fn(Message) -> Bool) {
  while @in_flight.keys().sorted().first_where(t => not is_held(@message(t))) is some(ticket) {
    @step(:deliver(ticket), now)
    @discard(ticket)
  }
}

test "a receipt that arrives after the promotion is for a write that the successor holds" {
  var cluster = Cluster(layout_of(3))
  cluster.step(:client_write(0))
  for tenths in 0..20 {
    for id in 0..3 { cluster.step(:tick(id), 100ms * tenths) }
    cluster.flush(100ms * tenths, message => message is :to_server(0, _))
  }

  expect cluster.latest_primary() == 1 and cluster.servers[0].acknowledged.is_empty()
  cluster.step(:client_write(0))
  cluster.flush(2s, message => message is :to_server(0, :bar(_, _)))
  expect cluster.servers[0].acknowledged == set_of([1])
  expect cluster.servers[1].held == set_of([1])
}

data Upheaval { promotions: Int, quarantines: Int }

// Runs the nodes in a random order. Messages to the nodes that are cut off pile up, and arrive much
// later, out of order and repeated. Then the faults end. Returns how many promotions there were
// before that, and how many servers had quarantined a primary's writes.
fn run_hostile(seed: Int, has_rebuilds: Bool = false, has_preference: Bool = false) -> Upheaval {
  var rng = random.new(seed)
  count = rng.between(2, 6)
  var layout = layout_of(count, acks: rng.between(1, count - 1), monitors: rng.between(1, 4))
  layout.is_promotable[rng.between(1, count - 1)] = rng.chance(0.5)
  layout.auto_rebuild = has_rebuilds and rng.chance(0.5)
  if has_preference {
    layout.preferred = random_preference(edit rng, List.filled_by(count, id => ServerId(id)))
  }

  var cluster = Cluster(layout), audit = Audit(cluster, has_operator: has_rebuilds)
  var reigns = Set<Int>(), now = 0s
  var is_cut_off = List.filled(count + layout.monitor_count, false)
  for round in 0..225 {
    if round % 15 == 0 {
      is_cut_off = List.filled_by(is_cut_off.size, _ => rng.chance(0.25))
    }

    now += 1ms * rng.between(0, 400)
    server = rng.below(count)
    monitor = rng.below(layout.monitor_count)
    if rng.chance(if has_rebuilds { 0.03 } else { 0.01 }) { cluster.step(:local_write(server)) }
    if has_rebuilds and rng.chance(0.3) { cluster.step(:request_rebuild(server)) }
    if rng.chance(0.02) { cluster.step(:restart_server(server)) }
    if rng.chance(0.02) { cluster.step(:restart_monitor(monitor), now) }
    cluster.step(if rng.chance(0.5) { :client_write(server) } else { :heartbeat(server) })
    for id in 0..layout.monitor_count { cluster.step(:tick(id), now + 150ms * id) }

    for _ in 0..2 {
      var tickets = cluster.in_flight.keys()
      rng.shuffle(edit tickets)
      for ticket in tickets {
        (node, time) = match cluster.message(ticket) {
          :to_server(id, _) => (Int(id), now)
          :to_monitor(id, _) => (count + id, now + 150ms * id)
        }

        if is_cut_off[node] or rng.chance(0.2) {
          if rng.chance(0.05) { cluster.discard(ticket) }
          continue
        }

        cluster.step(:deliver(ticket), time)
        if rng.chance(0.8) { cluster.discard(ticket) }
      }

      audit.check(cluster)
      for server_now in cluster.servers { reigns.add(server_now.reign.epoch) }
    }
  }

  quarantines = cluster.servers.count(server => not server.quarantine.abandoned.is_empty())
  cluster.settle(now)
  audit.check(cluster)
  cluster.expect_recovered()
  Upheaval { promotions: reigns.size - 1, quarantines }
}

// Ten seconds in which every message arrives at once. Each monitor's clock is as far ahead as it
// was.
fn Cluster.settle(edit self, start: Duration) {
  for tenths in 1..=100 {
    now = start + 100ms * tenths
    for id in 0..@servers.size {
      if tenths % 5 == 0 { @step(:heartbeat(id)) }
    }

    for id in 0..@monitors.size { @step(:tick(id), now + 150ms * id) }
    while not @in_flight.is_empty() {
      for ticket in @in_flight.keys().sorted() {
        @step(
          :deliver(ticket),
          if @message(ticket) is :to_monitor(id, _) { now + 150ms * id } else { now },
        )
        @discard(ticket)
      }
    }
  }
}

// Who's fit, and who has strays, is worked out here on plain sets.
fn Cluster.expect_recovered(edit self) {
  primary = copy @servers[@latest_primary()]
  var history = Set<(Int, Int)>()
  for server in @servers {
    if server.reign == primary.reign { history.add_all(members(server.held)) }
  }

  if not primary.is_primary() {
    for server in @servers {
      expect not server.is_primary()
      expect not @layout.is_promotable[server.id]
        or server.local_writes > 0
        or not history.has_all(members(server.held))
    }

    return
  }

  for server in @servers {
    expect not server.awaits_rebuild
    if server.reign == primary.reign {
      expect not server.is_barred()
        and server.set_aside_in is none
        and members(server.held) == history
    } else {
      expect server.is_barred() and server.set_aside_in == primary.reign.epoch
      expect server.local_writes > 0 or not members(primary.inherited).has_all(members(server.held))
      expect server.local_writes > 0 or not @layout.auto_rebuild
    }
  }

  has_enough_replicas = @servers.count(server => server.reign == primary.reign) > @layout.acks
  @step(:client_write(primary.id))
  @flush(0s, _ => false)
  expect @servers[primary.id].acknowledged.count()
    == primary.acknowledged.count() + Int(has_enough_replicas)
}

test "the rules hold however messages are delayed, repeated and reordered, and it recovers" {
  set_time_limit(120s)
  promotions = List.filled_by(300, seed => run_hostile(seed).promotions)

  // The runs have to reach second and third failovers to show anything.
  expect promotions.count(count => count >= 3) >= 50
}

test "the same holds with rebuilds among the faults, and each request is met once they end" {
  set_time_limit(120s)
  runs = List.filled_by(300, seed => run_hostile(seed, has_rebuilds: true))
  expect runs.count(run => run.promotions >= 3 and run.quarantines > 0) >= 30
}

test "the same holds with preferred successors" {
  set_time_limit(120s)
  runs = List.filled_by(300, seed => run_hostile(seed, seed % 2 == 0, has_preference: true))
  expect runs.count(run => run.promotions >= 3) >= 50
}
