// Plays a scenario: runs the nodes' timers, a client that keeps writing, the network and the
// faults.
import ./cluster { Cluster, Step }
import ./events { Event }
import ./layout { ServerId }
import ./network { Network }
import ./scenario { Action, Node, Scenario }

const write_interval = 50ms
const monitor_interval = 100ms
const heartbeat_interval = 500ms

pub type Happening = action(Action) | event(Node, Event)
pub data Entry { at: Duration, happening: Happening }

pub type Simulation {
  pub readonly scenario: Scenario,
  pub readonly cluster: Cluster,
  pub readonly down: Set<Node> = Set(),
  pub readonly network: Network,
  pub readonly timeline: List<Entry> = [],
  pub readonly now: Duration = 0s,
  pub readonly last_acknowledgment: Duration? = none,
  // The longest wait for an acknowledgment that did come.
  pub readonly longest_pause: Duration = 0s,
  next_cue: Int = 0,
  next_timers: Duration = write_interval,
}
  claim @cluster.layout == @scenario.layout

  // No fault wipes a server or replaces the cluster, so the report sees all that was ever
  // acknowledged.
  claim every method { keeps_all(@cluster, old @cluster) }

spec fn keeps_all(after: Cluster, before: Cluster) -> Bool {
  after.servers.size == before.servers.size
    and every id, server in after.servers { server.keeps_all_of(before.servers[id]) }
}

pub fn Simulation.new(scenario: Scenario, seed: Int) -> Simulation {
  Simulation { scenario, cluster: Cluster(scenario.layout), network: Network(seed) }
}

pub fn run(scenario: Scenario, seed: Int) -> Simulation {
  var simulation = Simulation(scenario, seed)
  simulation.run_until(scenario.end)
  simulation
}

// Of the things that are due at one time, messages come first, then actions, and then timers. No
// timer fires at `end` itself, so that a run doesn't stop on a write that's just been made.
pub fn Simulation.run_until(edit self, end: Duration) {
  loop {
    cue = copy @scenario.cues.get(@next_cue)
    due = min(cue?.at else @next_timers, @next_timers)
    @deliver_until(min(due, end))
    if cue is some(next) and next.at == due and due <= end {
      @act(next.action)
      @next_cue += 1
    } else if due < end {
      @fire_timers()
      @next_timers += write_interval
    } else {
      return
    }
  }
}

pub fn Simulation.is_down(self, server: ServerId) -> Bool { @down.has(:server(server)) }

// How long it has been since the last acknowledgment, or since the start if there was none.
pub fn Simulation.current_pause(self) -> Duration { @now - (@last_acknowledgment else 0s) }

fn Simulation.deliver_until(edit self, deadline: Duration) {
  while @network.next_arrival(deadline) is some(arrival) {
    @now = arrival.at
    if @network.connects(arrival.from, arrival.to) { @step(arrival.to, :deliver(arrival.ticket)) }
    if not arrival.is_repeated { @cluster.discard(arrival.ticket) }
  }

  @now = deadline
}

fn Simulation.fire_timers(edit self) {
  // The client tries every server, so a primary that's been replaced keeps getting writes too.
  for id in 0..@cluster.servers.size {
    @step(:server(id), :client_write(id))
    if @now % heartbeat_interval == 0s { @step(:server(id), :heartbeat(id)) }
  }

  if @now % monitor_interval != 0s { return }
  for id in 0..@cluster.monitors.size { @step(:monitor(id), :tick(id)) }
}

fn Simulation.act(edit self, action: Action) {
  @timeline.push(Entry { at: @now, happening: :action(action) })
  match action {
    :crash(node) => @down.add(node)
    :restart(node) => {
      @down.swap_remove(node)
      @step(node, match node {
        :server(id) => :restart_server(id)
        :monitor(id) => :restart_monitor(id)
      })
    }
    :cut(a, b) => @network.cut(a, b)
    :mend(a, b) => @network.mend(a, b)
    :isolate(group) => for outsider in @scenario.names.nodes() {
      if group.has(outsider) { continue }
      for insider in group { @network.cut(insider, outsider) }
    }
    :heal => @network.heal()
    :stray(id) => @step(:server(id), :local_write(id))
    :rebuild(id) => @step(:server(id), :request_rebuild(id))
    :lose(share) => @network.loss = share
    :repeat(share) => @network.repeats = share
    :delay(least, most) => {
      @network.least_delay = least
      @network.most_delay = most
    }
  }
}

// Has a node take a step, unless it's down, and hands what it sends to the network.
fn Simulation.step(edit self, node: Node, step: Step) {
  if @down.has(node) { return }

  first_ticket = @cluster.next_ticket
  var log = List<Event>()
  acknowledged = @acknowledged_at(node)
  @cluster.apply(step, @now, edit log)
  if @acknowledged_at(node) > acknowledged {
    @longest_pause = max(@longest_pause, @current_pause())
    @last_acknowledgment = @now
  }

  for event in log {
    @timeline.push(Entry { at: @now, happening: :event(node, event) })
  }

  for ticket in first_ticket..@cluster.next_ticket {
    to: Node = match @cluster.message(ticket) {
      :to_server(id, _) => :server(id)
      :to_monitor(id, _) => :monitor(id)
    }

    if not @network.send(ticket, node, to, @now) { @cluster.discard(ticket) }
  }
}

fn Simulation.acknowledged_at(self, node: Node) -> Int {
  if node is :server(id) { @cluster.servers[id].acknowledged.count() } else { 0 }
}
