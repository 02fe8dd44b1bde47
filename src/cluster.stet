// Every node, and the messages between them. Nodes can take steps in any order, and a message can
// be delivered at any time, any number of times, or never. The simulation only chooses that order.
import ./events { Event }
import ./layout { Layout, MonitorId, ServerId }
import ./messages { Message }
import ./monitor { Monitor }
import ./server { Server }

// Messages are numbered in the order that they're sent.
pub type Ticket = Int

pub type Step =
  | client_write(ServerId)
  | local_write(ServerId)
  | heartbeat(ServerId)
  | restart_server(ServerId)
  | tick(MonitorId)
  | restart_monitor(MonitorId)
  | deliver(Ticket)  // The message stays in flight, so it may arrive again.

pub type Cluster {
  pub readonly layout: Layout,
  pub readonly servers: List<Server>,
  pub readonly monitors: List<Monitor>,
  pub readonly in_flight: Map<Ticket, Message> = Map(),
  pub readonly next_ticket: Ticket = 0,
}

pub fn Cluster.new(layout: Layout) -> Cluster {
  Cluster {
    layout,
    servers: List.filled_by(layout.server_count(), id => Server(id, layout)),
    monitors: List.filled_by(layout.monitor_count, id => Monitor(id, layout)),
  }
}

pub fn Cluster.apply(edit self, step: Step, now: Duration, edit log: List<Event>) {
  match step {
    :client_write(id) => @send(@servers[id].write())
    :local_write(id) => @send(@servers[id].write_locally())
    :heartbeat(id) => @send(@servers[id].heartbeat())
    :restart_server(id) => @servers[id].restart()
    :tick(id) => @send(@monitors[id].tick(now, edit log))
    :restart_monitor(id) => @monitors[id].restart(now)
    :deliver(ticket) => match @message(ticket) {
      :to_server(id, message) => @send(@servers[id].receive(message, edit log))
      :to_monitor(id, message) => @send(@monitors[id].receive(message, now, edit log))
    }
  }
}

pub fn Cluster.discard(edit self, ticket: Ticket) { @in_flight.swap_remove(ticket) }

pub fn Cluster.message(self, ticket: Ticket) -> Message {
  @in_flight.get(ticket) else panic("a message isn't used after it's discarded")
}

// The server that was promoted last, or the first primary. It may since have been barred.
pub fn Cluster.latest_primary(self) -> ServerId {
  newest = @servers.max_by(server => server.reign.epoch) else panic("a layout has servers")
  newest.reign.primary
}

fn Cluster.send(edit self, messages: [Message]) {
  for message in messages {
    @in_flight[@next_ticket] = message
    @next_ticket += 1
  }
}
