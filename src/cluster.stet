// Every node, and the messages between them. Nodes can take steps in any order, and a message can
// be delivered at any time, any number of times, or never. The simulation only chooses that order.
part proofs/authorship, proofs/durability, proofs/leadership, proofs/steps

import ./events { Event }
import ./failover { Failover }
import ./layout { Layout, MonitorId, Reign, ServerId, first_reign }
import ./messages { DownVote, Message, ToMonitor, ToServer }
import ./monitor { Monitor }
import ./server { Server }
import ./succession { Plan, Report }
import ./transactions { Epoch, Transaction, TransactionSet }

// Messages are numbered in the order that they're sent.
pub type Ticket = Int

pub type Step =
  | client_write(ServerId)
  | local_write(ServerId)
  | heartbeat(ServerId)
  | restart_server(ServerId)
  | request_rebuild(ServerId)
  | tick(MonitorId)
  | restart_monitor(MonitorId)
  | deliver(Ticket)  // The message stays in flight, so it may arrive again.

pub type Cluster {
  pub readonly layout: Layout,
  pub readonly servers: List<Server>,
  pub readonly monitors: List<Monitor>,
  pub readonly in_flight: Map<Ticket, Message> = Map(),
  pub readonly next_ticket: Ticket = 0,
}
  claim @servers.size == @layout.server_count() and @monitors.size == @layout.monitor_count
  claim every id, server in @servers { server.id == id and server.layout == @layout }
  claim every id, monitor in @monitors {
    monitor.election.id == id and monitor.election.layout == @layout
  }
  claim every server in @servers { is_safe_server(server, @layout, @servers) }
  claim every monitor in @monitors { is_safe_monitor(monitor, @layout, @servers) }
  claim every _, message in @in_flight { is_safe_message(message, @layout, @servers) }
  claim every server in @servers { is_lawful_server(server, @monitors) }
  claim every monitor in @monitors { is_lawful_monitor(monitor, @monitors) }
  claim every _, message in @in_flight { is_lawful_message(message, @monitors) }
  claim every t: Transaction {
    if is_anywhere(t, @servers, @monitors, @in_flight) { has_author(t, @servers, @monitors) }
  }

// A successor, and any replica that has joined it, holds every write that an earlier primary has
// acknowledged, even if the acknowledgment came after the promotion. No step shrinks
// `acknowledged`, so that's every write that a client was ever told of.
pub proof fn no_acknowledged_write_is_lost(
  cluster: Cluster,
  primary: Server,
  later: Server,
  t: Transaction,
) {
  require cluster.servers.has(primary), cluster.servers.has(later)
  require primary.acknowledged.has(t), later.reign.epoch > t.epoch
  claim later.inherited.has(t) and later.held.has(t)

  // A history only leaves out doomed writes.
  acknowledged_is_not_doomed(primary, t, cluster.layout, cluster.servers)
}

// No write is both acknowledged and in a quarantine. No step shrinks either, so a rebuild never
// quarantines a write that has been acknowledged, or that is acknowledged later.
pub proof fn no_acknowledged_write_is_quarantined(
  cluster: Cluster,
  primary: Server,
  rebuilt: Server,
  t: Transaction,
) {
  require cluster.servers.has(primary), cluster.servers.has(rebuilt), primary.acknowledged.has(t)
  claim not rebuilt.quarantine.abandoned.has(t)

  // A quarantine only has doomed writes.
  acknowledged_is_not_doomed(primary, t, cluster.layout, cluster.servers)
}

// Nobody holds a write with the id that a primary will use next. So an id stands for one write, and
// a server that holds the id of an acknowledged write holds that very write.
pub proof fn no_id_is_used_twice(cluster: Cluster, primary: Server, t: Transaction) {
  require cluster.servers.has(primary), primary.would_write(t)
  claim not is_anywhere(t, cluster.servers, cluster.monitors, cluster.in_flight)

  if cluster.servers.first_where(server => is_author(server, t, cluster.monitors)) is some(author) {
    one_appointment(cluster, primary.reign, Reign { epoch: t.epoch, primary: author.id })
  }
}

// Once a server is promoted, those that would still listen to an earlier primary are too few to be
// that primary and its acks.
pub proof fn promotion_waits_for_barring(cluster: Cluster, successor: Server) {
  require cluster.servers.has(successor)
  claim cluster.servers.count(server => server.barrier < successor.reign.epoch)
    < 1 + cluster.layout.acks
}

// Only a leader bars or promotes, and more than half of the monitors voted for it in that epoch.
pub proof fn failover_needs_a_majority(cluster: Cluster, leader: Monitor, epoch: Epoch) {
  require cluster.monitors.has(leader), leader.has_led(epoch)
  claim 2 * cluster.monitors.count(voter => voter.election.votes.get(epoch) == leader.election.id)
    > cluster.monitors.size
}

// The same, as a server sees it: it's never barred, promoted or rewired in an epoch unless more
// than half of the monitors voted for one candidate in that epoch.
pub proof fn no_server_is_disturbed_without_a_majority(
  cluster: Cluster,
  server: Server,
  epoch: Epoch,
) {
  require cluster.servers.has(server),
    epoch > 0,
    epoch == server.barrier or epoch == server.reign.epoch
  claim any leader in cluster.monitors {
    2 * cluster.monitors.count(voter => voter.election.votes.get(epoch) == leader.election.id)
      > cluster.monitors.size
  }
}

// Any two servers in one epoch have the same primary, so they can't both be it.
pub proof fn no_epoch_has_two_primaries(cluster: Cluster, a: Server, b: Server) {
  require cluster.servers.has(a), cluster.servers.has(b), a.reign.epoch == b.reign.epoch
  claim a.reign.primary == b.reign.primary

  one_appointment(cluster, a.reign, b.reign)
}

pub fn Cluster.new(layout: Layout) -> Cluster {
  claim result.layout == layout

  Cluster {
    layout,
    servers: List.filled_by(layout.server_count(), id => Server(id, layout)),
    monitors: List.filled_by(layout.monitor_count, id => Monitor(id, layout)),
  }
}

pub fn Cluster.apply(edit self, step: Step, now: Duration, edit log: List<Event>) {
  claim @layout == old @layout
  claim every id, server in @servers { server.follows_from((old @servers)[id]) }
  claim every id, monitor in @monitors { monitor.follows_from((old @monitors)[id]) }

  // A write starts at a primary, and only spreads in messages, from a node that holds it.
  claim every id, server in @servers {
    server.has_writes_from((old @servers)[id], heard_by_server(old self, step, id))
  }

  claim every id, monitor in @monitors {
    monitor.has_writes_from((old @monitors)[id], heard_by_monitor(old self, step, id))
  }

  claim every ticket, message in @in_flight {
    (old @in_flight).get(ticket) == message
      or may_come_from(old self, step, message, @servers, @monitors)
  }

  // Only a rebuild takes a write from a server, or puts one in its quarantine.
  claim every id, server in @servers {
    server.has_quarantine_from((old @servers)[id], heard_by_server(old self, step, id))
  }

  // Only an operator starts a server waiting to be rebuilt.
  claim every id, server in @servers {
    if server.awaits_rebuild and not (old @servers)[id].awaits_rebuild {
      step is :request_rebuild(asked) and asked == id
    }
  }

  // A monitor only votes while it suspects the primary.
  claim every ticket, message in @in_flight {
    if (old @in_flight).get(ticket) != message
        and message is :to_monitor(_, :down_vote(DownVote { voter, .. }) | :support(voter, _)) {
      voter < @monitors.size and @monitors[voter].watch.suspicion(now) is not none
    }
  }

  spec before = self
  sent: List<Message> = match step {
    :client_write(id) => @servers[id].write()
    :local_write(id) => @servers[id].write_locally()
    :heartbeat(id) => @servers[id].heartbeat()
    :restart_server(id) => {
      @servers[id].restart()
      []
    }
    :request_rebuild(id) => {
      @servers[id].request_rebuild(edit log)
      []
    }
    :tick(id) => @monitors[id].tick(now, edit log)
    :restart_monitor(id) => {
      @monitors[id].restart(now)
      []
    }
    :deliver(ticket) => match @message(ticket) {
      :to_server(id, message) => @servers[id].receive(message, edit log)
      :to_monitor(id, message) => @monitors[id].receive(message, now, edit log)
    }
  }

  proof step_is_safe(before, step, @servers, @monitors, sent)
  proof step_is_lawful(before, step, @servers, @monitors, sent)
  proof step_keeps_authors(before, step, @servers, @monitors, sent)
  @send(sent)
}

pub fn Cluster.discard(edit self, ticket: Ticket) { @in_flight.swap_remove(ticket) }

pub fn Cluster.message(self, ticket: Ticket) -> Message {
  @in_flight.get(ticket) else panic("a message isn't used after it's discarded")
}

// The server that was promoted last, or the first primary. It may since have been barred.
pub fn Cluster.latest_primary(self) -> ServerId {
  claim result < @servers.size and @layout.is_promotable[result]
  claim every server in @servers { server.reign.epoch <= @servers[result].reign.epoch }

  // It holds every write that any primary has acknowledged, including itself.
  claim every server in @servers { @servers[result].held.includes(server.acknowledged) }

  newest = @servers.max_by(server => server.reign.epoch) else panic("a layout has servers")
  proof one_appointment(self, newest.reign, @servers[newest.reign.primary].reign)
  prove every server in @servers {
    every t: Transaction {
      if server.acknowledged.has(t) { @servers[newest.reign.primary].held.has(t) }
    }
  } by {
    newest_primary_holds(self, newest, server, t)
  }

  newest.reign.primary
}

fn Cluster.send(edit self, messages: [Message]) {
  proved require every message in messages { is_safe_message(message, @layout, @servers) }
  proved require every message in messages { is_lawful_message(message, @monitors) }
  proved require every message in messages {
    every t: Transaction {
      if message.carries(t) { has_author(t, @servers, @monitors) }
    }
  }

  claim every ticket, message in @in_flight {
    (old @in_flight).get(ticket) == message or messages.has(message)
  }

  for message in messages {
    @in_flight[@next_ticket] = message
    @next_ticket += 1
  }
}
