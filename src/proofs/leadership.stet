// Why no epoch has two primaries.
//
// Votes never change, and any two majorities share a monitor, so one monitor at most wins an epoch.
// It chooses one successor at most, and every reign that a server enters was chosen like that.
part of cluster

spec fn has_won(candidate: MonitorId, epoch: Epoch, monitors: [Monitor]) -> Bool {
  2 * monitors.count(voter => voter.election.votes.get(epoch) == candidate) > monitors.size
}

spec fn has_leader(epoch: Epoch, monitors: [Monitor]) -> Bool {
  epoch == 0 or any leader in monitors { has_won(leader.election.id, epoch, monitors) }
}

spec fn has_voted(voter: Int, candidate: MonitorId, epoch: Epoch, monitors: [Monitor]) -> Bool {
  0 <= voter < monitors.size and monitors[voter].election.votes.get(epoch) == candidate
}

spec fn is_appointed(reign: Reign, monitors: [Monitor]) -> Bool {
  reign == first_reign
    or any leader in monitors { leader.appointed.get(reign.epoch) == reign.primary }
}

spec fn is_lawful_server(server: Server, monitors: [Monitor]) -> Bool {
  is_appointed(server.reign, monitors) and has_leader(server.barrier, monitors)
}

spec fn is_lawful_monitor(monitor: Monitor, monitors: [Monitor]) -> Bool {
  every epoch: Epoch {
    if monitor.has_led(epoch) { has_won(monitor.election.id, epoch, monitors) }
  }
    and is_appointed(monitor.watch.reign, monitors)
    // Its own vote against the primary isn't counted a second time.
    and not monitor.watch.down_votes.has(monitor.election.id)
    and every voter, supports in monitor.election.supporters {
      if supports {
        has_voted(voter, monitor.election.id, monitor.election.epoch, monitors)
      }
    }
}

spec fn is_lawful_message(message: Message, monitors: [Monitor]) -> Bool {
  match message {
    :to_monitor(candidate, :support(voter, epoch)) => has_voted(voter, candidate, epoch, monitors)
    :to_monitor(to, :down_vote(vote)) => to != vote.voter and is_appointed(vote.reign, monitors)
    :to_monitor(_, :status(_, reign, _, _)) => is_appointed(reign, monitors)
    :to_server(_, :bar(_, epoch)) => has_leader(epoch, monitors)
    :to_server(_, :promote(reign, _, _) | :follow(reign) | :welcome(reign, _)) =>
      is_appointed(reign, monitors)
    else => true
  }
}

spec fn monitors_follow(before: [Monitor], after: [Monitor]) -> Bool {
  after.size == before.size and every id in 0..after.size { after[id].follows_from(before[id]) }
}

proof fn stays_appointed(reign: Reign, before: [Monitor], after: [Monitor]) {
  require monitors_follow(before, after), is_appointed(reign, before)
  claim is_appointed(reign, after)
}

proof fn stays_won(candidate: MonitorId, epoch: Epoch, before: [Monitor], after: [Monitor]) {
  require monitors_follow(before, after), has_won(candidate, epoch, before)
  claim has_won(candidate, epoch, after)
}

proof fn keeps_leader(epoch: Epoch, before: [Monitor], after: [Monitor]) {
  require monitors_follow(before, after), has_leader(epoch, before)
  claim has_leader(epoch, after)

  if before.find_where(leader => has_won(leader.election.id, epoch, before)) is some(id) {
    stays_won(before[id].election.id, epoch, before, after)
  }
}

proof fn server_stays_lawful(
  before: Server,
  after: Server,
  cause: ToServer?,
  monitors_before: [Monitor],
  monitors: [Monitor],
) {
  require monitors_follow(monitors_before, monitors)
  require every monitor in monitors { is_lawful_monitor(monitor, monitors) }
  require is_lawful_server(before, monitors_before), after.is_step_from(before, cause, [])
  require if cause is some(body) { is_lawful_message(:to_server(after.id, body), monitors) }
  claim is_lawful_server(after, monitors)

  keeps_leader(before.barrier, monitors_before, monitors)
}

proof fn message_stays_lawful(message: Message, before: [Monitor], after: [Monitor]) {
  require monitors_follow(before, after), is_lawful_message(message, before)
  claim is_lawful_message(message, after)

  if message is :to_server(_, :bar(_, epoch)) { keeps_leader(epoch, before, after) }
}

proof fn monitor_stays_lawful(
  id: MonitorId,
  cause: ToMonitor?,
  before: [Monitor],
  after: [Monitor],
) {
  require monitors_follow(before, after), id < after.size, after[id].election.id == id
  require after[id].election.layout.monitor_count == after.size
  require is_lawful_monitor(before[id], before), after[id].is_step_from(before[id], cause, [])
  require if cause is some(body) { is_lawful_message(:to_monitor(id, body), after) }
  claim is_lawful_monitor(after[id], after)

  election = after[id].election

  prove if election.is_won() { has_won(id, election.epoch, after) } by {
    count_by_position(
      election.supporters,
      supports => supports,
      after,
      voter => voter.election.votes.get(election.epoch) == id,
    )
  }

  prove every epoch: Epoch {
    if has_won(id, epoch, before) { has_won(id, epoch, after) }
  } by {
    stays_won(id, epoch, before, after)
  }

  stays_appointed(before[id].watch.reign, before, after)
}

proof fn count_by_position<A: Exact, B: Exact>(
  xs: [A],
  f: fn(A) -> Bool,
  ys: [B],
  g: fn(B) -> Bool,
) {
  require xs.size == ys.size,
    every at in 0..xs.size {
      if f(xs[at]) { g(ys[at]) }
    }

  claim xs.count(f) <= ys.count(g)

  if xs.size > 0 {
    count_by_position(xs[..xs.size - 1], f, ys[..ys.size - 1], g)
  }
}

proof fn step_is_lawful(
  before: Cluster,
  step: Step,
  servers: [Server],
  monitors: [Monitor],
  sent: [Message],
) {
  require is_step(before, step, servers, monitors, sent)
  claim every _, message in before.in_flight { is_lawful_message(message, monitors) }
  claim every server in servers { is_lawful_server(server, monitors) }
  claim every monitor in monitors { is_lawful_monitor(monitor, monitors) }
  claim every message in sent { is_lawful_message(message, monitors) }

  prove every _, message in before.in_flight { is_lawful_message(message, monitors) } by {
    message_stays_lawful(message, before.monitors, monitors)
  }

  prove every id, monitor in monitors { is_lawful_monitor(monitor, monitors) } by {
    monitor_stays_lawful(id, heard_by_monitor(before, step, id), before.monitors, monitors)
  }

  prove every id, server in servers { is_lawful_server(server, monitors) } by {
    server_stays_lawful(
      before.servers[id],
      server,
      heard_by_server(before, step, id),
      before.monitors,
      monitors,
    )
  }
}

proof fn one_winner(a: MonitorId, b: MonitorId, epoch: Epoch, monitors: [Monitor]) {
  require has_won(a, epoch, monitors), has_won(b, epoch, monitors)
  claim a == b and epoch > 0

  // Some monitor is in both majorities, and it has only one vote.
  counts_overlap(
    monitors,
    voter => voter.election.votes.get(epoch) == a,
    voter => voter.election.votes.get(epoch) == b,
  )
}

proof fn one_appointment(cluster: Cluster, a: Reign, b: Reign) {
  require is_appointed(a, cluster.monitors), is_appointed(b, cluster.monitors), a.epoch == b.epoch
  claim a == b

  prove every first in cluster.monitors {
    every second in cluster.monitors {
      if first.has_led(a.epoch) and second.has_led(a.epoch) {
        first.election.id == second.election.id and a.epoch > 0
      }
    }
  } by {
    // Both leaders won this epoch.
    one_winner(first.election.id, second.election.id, a.epoch, cluster.monitors)
  }
}
