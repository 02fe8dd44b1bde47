// Works out what's wrong with the cluster as a run left it: which failover is unfinished, why no
// monitor is leading one, and why writes are stalled. topology.stet puts the answers into words.
import ./events { Holdup }
import ./failover { Failover }
import ./scenario { Node }
import ./server { Server }
import ./simulation { Simulation }
import ./transactions { Epoch }

const stalled_after = 1s

pub data Unfinished { epoch: Epoch, holdup: Holdup }

// The latest failover since the primary took office that's still running, or still matters.
pub fn unfinished_failover(run: Simulation, primary: Server) -> Unfinished? {
  var found = List<Unfinished>()
  for failover in running_failovers(run) {
    if failover.epoch > primary.reign.epoch {
      found.push(Unfinished { epoch: failover.epoch, holdup: failover.holdup() })
    }
  }

  for ending in endings(run) {
    if ending.epoch > primary.reign.epoch and still_matters(run, primary, ending) {
      found.push(Unfinished { epoch: ending.epoch, holdup: ending.holdup })
    }
  }

  found.max_by(unfinished => unfinished.epoch)
}

data Ending { epoch: Epoch, at: Duration, holdup: Holdup }

// When and why each leader gave up or stopped.
fn endings(run: Simulation) -> List<Ending> {
  var found = List<Ending>(), led = Map<Node, Epoch>()
  for entry in run.timeline {
    (node, holdup) = match entry.happening {
      :event(leader, :elected(epoch, _)) => {
        led[leader] = epoch
        continue
      }
      :event(leader, :gave_up(_, reason)) => (leader, reason)
      // A leader that crashes says nothing.
      :action(:crash(stopped) | :restart(stopped)) => (stopped, Holdup.leader_stopped)
      else => continue
    }

    if led.swap_remove(node) is some(epoch) { found.push(Ending { epoch, at: entry.at, holdup }) }
  }

  found
}

// Whether a failover that has ended explains any of what's wrong now.
fn still_matters(run: Simulation, primary: Server, ending: Ending) -> Bool {
  // A server that it left barred is its doing. The servers are asked, as a leader may bar one and
  // never hear back.
  if run.cluster.servers.any(server => server.barrier == ending.epoch) { return true }

  // Otherwise all that it explains is why the outage that it was for goes on. That takes a cluster
  // which needs a failover now, and no write in between, which would make this a new outage.
  needs_failover = run.is_down(primary.id)
    or run.cluster.servers.any(server => server.barrier > primary.reign.epoch)
  has_worked_since = run.last_acknowledgment is some(last) and last > ending.at
  needs_failover and not has_worked_since
}

fn running_failovers(run: Simulation) -> List<Failover> {
  var failovers = List<Failover>()
  for id, monitor in run.cluster.monitors {
    if monitor.task is :leading(failover) and not run.down.has(:monitor(id)) {
      failovers.push(failover)
    }
  }

  failovers
}

pub data MissingLeader { loss: Loss, obstacle: Obstacle }

// How the monitors have lost the primary.
pub type Loss = down | barred | cut_off_from_most

// What a failover would have to get past.
pub type Obstacle = too_few_servers(most_reached: Int) | needs_majority(running: Int)

// Returns none if a monitor is leading a failover, or the primary doesn't call for one.
pub fn missing_leader(run: Simulation, primary: Server) -> MissingLeader? {
  if not running_failovers(run).is_empty() { return none }

  running = List
    .filled_by(run.cluster.monitors.size, id => Node.monitor(id))
    .filter(monitor => not run.down.has(monitor))
  lost = running.filter(monitor => {
    primary.is_barred() or not is_up_and_linked(run, primary, monitor)
  })

  loss: Loss = if run.is_down(primary.id) {
    :down
  } else if primary.is_barred() {
    :barred
  } else if 2 * lost.size > running.size {
    :cut_off_from_most
  } else {
    return none
  }

  MissingLeader { loss, obstacle: obstacle(run, lost, running.size) }
}

// `lost` is the running monitors that have lost the primary.
fn obstacle(run: Simulation, lost: [Node], running: Int) -> Obstacle {
  layout = run.scenario.layout
  reach = lost.map(monitor => {
    run.cluster.servers.count(server => is_up_and_linked(run, server, monitor))
  })

  if layout.is_majority(lost.size) and reach.max() is some(most) and most < layout.bar_quorum() {
    return :too_few_servers(most)
  }

  :needs_majority(running)
}

pub type Stall = too_few_replicas(reached: Int) | unacknowledged(pause: Duration)

// A primary that's down or barred isn't called stalled, as there's a better reason to give.
pub fn stall(run: Simulation, primary: Server) -> Stall? {
  if primary.is_barred() or run.is_down(primary.id) { return none }

  replicas = run.cluster.servers.count(server => {
    server.id != primary.id
      and server.is_beneath(primary)
      and is_up_and_linked(run, server, :server(primary.id))
  })

  if replicas < run.scenario.layout.acks { return :too_few_replicas(replicas) }
  pause = run.current_pause()
  if pause < stalled_after { none } else { :unacknowledged(pause) }
}

fn is_up_and_linked(run: Simulation, server: Server, to: Node) -> Bool {
  not run.is_down(server.id) and run.network.connects(to, :server(server.id))
}
