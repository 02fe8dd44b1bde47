// What one step of the cluster is, for the other proofs.
part of cluster

spec fn heard_by_server(cluster: Cluster, step: Step, id: Int) -> ToServer? {
  :deliver(ticket) = step else return none
  if cluster.in_flight.get(ticket) is some(:to_server(to, body)) and to == id { body } else { none }
}

spec fn heard_by_monitor(cluster: Cluster, step: Step, id: Int) -> ToMonitor? {
  :deliver(ticket) = step else return none
  if cluster.in_flight.get(ticket) is some(:to_monitor(to, body)) and to == id {
    body
  } else {
    none
  }
}

// The node that took this step may send this message.
spec fn may_come_from(
  before: Cluster,
  step: Step,
  message: Message,
  servers: [Server],
  monitors: [Monitor],
) -> Bool {
  match step {
    :client_write(id) | :local_write(id) | :heartbeat(id) =>
      id < servers.size and servers[id].may_send(message)
    :tick(id) => id < monitors.size and monitors[id].may_send(message)
    :restart_server(_) | :request_rebuild(_) | :restart_monitor(_) => false
    :deliver(ticket) => match before.in_flight.get(ticket) {
      some(:to_server(id, _)) => id < servers.size and servers[id].may_send(message)
      some(:to_monitor(id, _)) => id < monitors.size and monitors[id].may_send(message)
      none => false
    }
  }
}

// Each node has kept to its rules, and one of them sent the messages.
spec fn is_step(
  before: Cluster,
  step: Step,
  servers: [Server],
  monitors: [Monitor],
  sent: [Message],
) -> Bool {
  servers.size == before.servers.size
    and monitors.size == before.monitors.size
    and every id, server in servers {
      server.is_step_from(before.servers[id], heard_by_server(before, step, id), [])
    }
    and every id, monitor in monitors {
      monitor.is_step_from(before.monitors[id], heard_by_monitor(before, step, id), [])
    }
    and every message in sent {
      any server in servers { server.may_send(message) }
        or any monitor in monitors { monitor.may_send(message) }
    }
}
