import random
import ./audit { Audit }
import ./helpers { layout_of, set_of }

fn Cluster.step(edit self, step: Step, now: Duration = 0s) {
  var log = List<Event>()
  @apply(step, now, edit log)
}

// Delivers each message once, apart from those that `is_held` picks, which stay in flight.
fn Cluster.flush(edit self, now: Duration, is_held: fn(Message) -> Bool) {
  while @in_flight.keys().sorted().first_where(t => not is_held(@message(t))) is some(ticket) {
    @step(:deliver(ticket), now)
    @discard(ticket)
  }
}

test "a receipt that arrives after the promotion is for a write that the successor holds" {
  var cluster = Cluster(layout_of(3))
  cluster.step(:client_write(0))
  for tenths in 0..20 {
    for id in 0..3 { cluster.step(:tick(id), 100ms * tenths) }
    cluster.flush(100ms * tenths, message => message is :to_server(0, _))
  }

  expect cluster.latest_primary() == 1 and cluster.servers[0].acknowledged.is_empty()
  cluster.step(:client_write(0))
  cluster.flush(2s, message => message is :to_server(0, :bar(_, _)))
  expect cluster.servers[0].acknowledged == set_of([1])
  expect cluster.servers[1].held == set_of([1])
}

// Runs the nodes in a random order. Messages to the nodes that are cut off pile up, and arrive much
// later, out of order and repeated. Returns how many promotions there were.
fn run_hostile(seed: Int) -> Int {
  var rng = random.new(seed)
  count = rng.between(2, 6)
  var layout = layout_of(count, acks: rng.between(1, count - 1), monitors: rng.between(1, 4))
  layout.is_promotable[rng.between(1, count - 1)] = rng.chance(0.5)

  var cluster = Cluster(layout), audit = Audit(cluster), reigns = Set<Int>(), now = 0s
  var is_cut_off = List.filled(count + layout.monitor_count, false)
  for round in 0..150 {
    if round % 15 == 0 {
      is_cut_off = List.filled_by(is_cut_off.size, _ => rng.chance(0.25))
    }

    now += 1ms * rng.between(0, 400)
    server = rng.below(count)
    monitor = rng.below(layout.monitor_count)
    if rng.chance(0.01) { cluster.step(:local_write(server)) }
    if rng.chance(0.02) { cluster.step(:restart_server(server)) }
    if rng.chance(0.02) { cluster.step(:restart_monitor(monitor), now) }
    cluster.step(if rng.chance(0.5) { :client_write(server) } else { :heartbeat(server) })
    for id in 0..layout.monitor_count { cluster.step(:tick(id), now + 150ms * id) }

    for _ in 0..2 {
      var tickets = cluster.in_flight.keys()
      rng.shuffle(edit tickets)
      for ticket in tickets {
        (node, time) = match cluster.message(ticket) {
          :to_server(id, _) => (Int(id), now)
          :to_monitor(id, _) => (count + id, now + 150ms * id)
        }

        if is_cut_off[node] or rng.chance(0.2) {
          if rng.chance(0.05) { cluster.discard(ticket) }
          continue
        }

        cluster.step(:deliver(ticket), time)
        if rng.chance(0.8) { cluster.discard(ticket) }
      }

      audit.check(cluster)
      for server_now in cluster.servers { reigns.add(server_now.reign.epoch) }
    }
  }

  reigns.size - 1
}

test "the rules hold however messages are delayed, repeated and reordered" {
  set_time_limit(120s)
  promotions = List.filled_by(300, seed => run_hostile(seed))

  // The runs have to reach second and third failovers to show anything.
  expect promotions.count(count => count >= 3) >= 50
}
