// Why no id is ever used for two writes.
//
// A write only spreads from a node that holds it, so every copy goes back to its epoch's primary.
// There's only one of those, and its count of writes never goes back.
part of cluster

spec fn is_author(server: Server, t: Transaction, monitors: [Monitor]) -> Bool {
  is_appointed(Reign { epoch: t.epoch, primary: server.id }, monitors)
    and server.has_used(t)
    and (server.held.has(t) or t.epoch < server.reign.epoch)
}

spec fn has_author(t: Transaction, servers: [Server], monitors: [Monitor]) -> Bool {
  any server in servers { is_author(server, t, monitors) }
}

// Some node holds it or has it in quarantine, or a message carries it.
spec fn is_anywhere(
  t: Transaction,
  servers: [Server],
  monitors: [Monitor],
  in_flight: Map<Ticket, Message>,
) -> Bool {
  any server in servers { server.keeps(t) }
    or any monitor in monitors { monitor.holds(t) }
    or any _, message in in_flight { message.carries(t) }
}

proof fn keeps_author(before: Cluster, t: Transaction, servers: [Server], monitors: [Monitor]) {
  require servers_follow(before.servers, servers), monitors_follow(before.monitors, monitors)
  require has_author(t, before.servers, before.monitors)
  claim has_author(t, servers, monitors)

  if before.servers.find_where(server => is_author(server, t, before.monitors)) is some(id) {
    prove is_author(servers[id], t, monitors)
  }
}

proof fn step_keeps_author(
  before: Cluster,
  step: Step,
  servers: [Server],
  monitors: [Monitor],
  sent: [Message],
  t: Transaction,
) {
  require is_step(before, step, servers, monitors, sent)
  require is_anywhere(t, servers, monitors, before.in_flight)
  claim has_author(t, servers, monitors)

  if is_anywhere(t, before.servers, before.monitors, before.in_flight) {
    keeps_author(before, t, servers, monitors)
  } else if servers.find_where(server => server.held.has(t)) is some(id) {
    // It's a client's new write.
    stays_appointed(before.servers[id].reign, before.monitors, monitors)
    prove is_author(servers[id], t, monitors)
  }
}

proof fn step_keeps_authors(
  before: Cluster,
  step: Step,
  servers: [Server],
  monitors: [Monitor],
  sent: [Message],
) {
  require is_step(before, step, servers, monitors, sent)
  claim every t: Transaction {
    if is_anywhere(t, servers, monitors, before.in_flight) { has_author(t, servers, monitors) }
  } by {
    step_keeps_author(before, step, servers, monitors, sent, t)
  }

  claim every message in sent {
    every t: Transaction {
      if message.carries(t) { is_anywhere(t, servers, monitors, before.in_flight) }
    }
  }
}
