// Describes the cluster as a run left it, with the reasons.
import unicode
import ./events { Holdup }
import ./failover { Failover }
import ./narration { seconds }
import ./scenario { Node }
import ./server { Server }
import ./simulation { Simulation }
import ./transactions { Epoch, TransactionSet }

const stalled_after = 1s

pub fn describe(run: Simulation) -> Text {
  primary = run.cluster.servers[run.cluster.latest_primary()]
  "Topology at {seconds(run.now)}\n{tree(run, primary)}\n"
    + choice(run, primary)
    + unfinished_failover(run, primary)
    + missing_leader(run, primary)
    + "\n"
    + quarantined(run)
    + writes(run, primary)
    + stall(run, primary)
}

fn name(run: Simulation, server: Server) -> Text { run.scenario.names.servers[server.id] }

fn is_down(run: Simulation, server: Server) -> Bool { run.down.has(:server(server.id)) }

fn is_in_action(run: Simulation, primary: Server) -> Bool {
  not primary.is_barred() and not is_down(run, primary)
}

fn is_linked(run: Simulation, a: Server, b: Server) -> Bool {
  run.network.connects(:server(a.id), :server(b.id))
}

fn tree(run: Simulation, primary: Server) -> Text {
  others = run.cluster.servers.filter(server => server.id != primary.id)
  replicas = others.filter(server => is_beneath(server, primary))
  var rows: List<List<Text>> = [row(run, "", primary, primary)]
  for at, replica in replicas {
    rows.push(row(run, if at == replicas.size - 1 { "└─ " } else { "├─ " }, replica, primary))
  }

  for server in others {
    if not is_beneath(server, primary) { rows.push(row(run, "", server, primary)) }
  }

  unicode.format_table(rows, [])
}

fn is_beneath(server: Server, primary: Server) -> Bool {
  server.reign == primary.reign and not server.is_barred()
}

fn row(run: Simulation, branch: Str, server: Server, primary: Server) -> List<Text> {
  var remarks: List<Text> = [role(run, server, primary)]
  if is_down(run, server) { remarks.push("down") }
  if not run.scenario.layout.is_promotable[server.id] { remarks.push("never promotable") }
  if server.local_writes > 0 and set_aside_reason(server, primary) is none {
    remarks.push("has {narration.local_writes(server.local_writes)}")
  }

  if is_beneath(server, primary) and not is_linked(run, server, primary) {
    remarks.push("cut off from the primary")
  }

  if server.awaits_rebuild { remarks.push("waiting to be rebuilt") }

  ["{branch}{name(run, server)}", server.held.text(), remarks.join("; ")]
}

fn role(run: Simulation, server: Server, primary: Server) -> Text {
  if set_aside_reason(server, primary) is some(reason) { return "set aside, as {reason}" }
  if server.id == primary.id {
    if server.is_barred() { return "the last primary, barred in epoch {server.barrier}" }
    return "primary in epoch {server.reign.epoch}"
  }

  if server.is_barred() {
    return "barred in epoch {server.barrier}, and not yet rewired"
  }

  if is_beneath(server, primary) { return "replica" }
  if server.is_primary() { return "former primary, which hasn't heard of the failover" }
  "still follows {run.scenario.names.servers[server.reign.primary]}, as it hasn't heard of the failover"
}

// It may have had more local writes since, and a later primary may hold what an earlier one didn't.
fn set_aside_reason(server: Server, primary: Server) -> Text? {
  if server.set_aside_in is none { return none }
  narration.describe_strays(try server.strays(primary.held))
}

fn choice(run: Simulation, primary: Server) -> Text {
  epoch = primary.reign.epoch
  if epoch == 0 { return "Nobody was promoted.\n" }

  reason = if run.scenario.layout.preferred.has(primary.id) {
    "it's preferred"
  } else {
    "the first fit server with the fewest gaps"
  }

  for entry in run.timeline {
    :event(leader, :chose(chosen, standings)) = entry.happening else continue
    if chosen != primary.reign { continue }
    return "{run.scenario.names.of(leader)} chose {name(run, primary)} in epoch {epoch}, as {reason}:\n"
      + indented(narration.describe_standings(standings, run.scenario.names.servers))
  }

  panic("a promoted server was chosen")
}

fn unfinished_failover(run: Simulation, primary: Server) -> Text {
  (epoch, holdup) = latest_holdup(run, primary) else return ""
  if epoch <= primary.reign.epoch { return "" }

  "The failover of epoch {epoch} is unfinished: {narration.describe_holdup(holdup, run.scenario)}.\n"
    + indented(narration.holdup_details(holdup, run.scenario.names.servers))
}

// What stopped the latest failover, or holds it up if it's still running. That only means
// something if it promoted nobody.
fn latest_holdup(run: Simulation, primary: Server) -> (Epoch, Holdup)? {
  var holdups = Map<Epoch, Holdup>()

  // One that stopped before it barred anyone has left nothing to mend.
  if is_down(run, primary)
      or run.cluster.servers.any(server => server.barrier > primary.reign.epoch) {
    for ending in endings(run) {
      if not is_bygone(run, ending) { holdups[ending.epoch] = ending.holdup }
    }
  }

  for failover in running_failovers(run) { holdups[failover.epoch] = failover.holdup() }

  latest = try holdups.keys().max()
  (latest, try holdups.get(latest))
}

data Ending { epoch: Epoch, at: Duration, holdup: Holdup }

// When and why each leader gave up or stopped.
fn endings(run: Simulation) -> List<Ending> {
  var found = List<Ending>(), led = Map<Node, Epoch>()
  for entry in run.timeline {
    (node, holdup) = match entry.happening {
      :event(leader, :elected(epoch, _)) => {
        led[leader] = epoch
        continue
      }
      :event(leader, :gave_up(_, reason)) => (leader, reason)
      // A leader that crashes says nothing.
      :action(:crash(stopped) | :restart(stopped)) => (stopped, Holdup.leader_stopped)
      else => continue
    }

    if led.swap_remove(node) is some(epoch) { found.push(Ending { epoch, at: entry.at, holdup }) }
  }

  found
}

// It left no server barred, and the cluster has worked since, so it explains no later outage. The
// servers are asked, as a leader may bar one and never hear back.
fn is_bygone(run: Simulation, ending: Ending) -> Bool {
  not run.cluster.servers.any(server => server.barrier == ending.epoch)
    and run.last_acknowledgment is some(last)
    and last > ending.at
}

fn running_failovers(run: Simulation) -> List<Failover> {
  var failovers = List<Failover>()
  for id, monitor in run.cluster.monitors {
    if monitor.task is :leading(failover) and not run.down.has(:monitor(id)) {
      failovers.push(failover)
    }
  }

  failovers
}

fn missing_leader(run: Simulation, primary: Server) -> Text {
  if not running_failovers(run).is_empty() { return "" }

  running = List
    .filled_by(run.cluster.monitors.size, id => Node.monitor(id))
    .filter(monitor => not run.down.has(monitor))
  lost = running.filter(monitor => primary.is_barred() or not reaches(run, monitor, primary))
  state = if is_down(run, primary) {
    "down"
  } else if primary.is_barred() {
    "barred"
  } else if 2 * lost.size > running.size {
    "cut off from most running monitors"
  } else {
    return ""
  }

  "{name(run, primary)} is {state}, and no monitor is leading a failover. {obstacle(run, lost, running.size)}\n"
}

// What a failover needs. `lost` is the running monitors that have lost the primary.
fn obstacle(run: Simulation, lost: [Node], running: Int) -> Text {
  layout = run.scenario.layout
  reach = lost.map(monitor => run.cluster.servers.count(server => reaches(run, monitor, server)))
  if layout.is_majority(lost.size) and reach.max() is some(most) and most < layout.bar_quorum() {
    return "That has to bar {layout.bar_quorum().with_noun("server", "servers")}, and would reach at most {most}."
  }

  "That takes the votes of a majority, and {running} of {layout.monitor_count} are running."
}

fn reaches(run: Simulation, monitor: Node, server: Server) -> Bool {
  not is_down(run, server) and run.network.connects(monitor, :server(server.id))
}

fn quarantined(run: Simulation) -> Text {
  var lines = List<Text>()
  for server in run.cluster.servers {
    contents = narration.describe_quarantine(server.quarantine)
    if not contents.is_empty() { lines.push("{name(run, server)}: {contents}") }
  }

  if lines.is_empty() { "" } else { "Quarantined:\n{indented(lines)}\n" }
}

// The loss is counted and not assumed, though the rules leave none.
fn writes(run: Simulation, primary: Server) -> Text {
  last = run.last_acknowledgment else return "No write was acknowledged.\n"
  var acknowledged = TransactionSet()
  for server in run.cluster.servers { acknowledged.add_all(server.acknowledged) }

  lost = acknowledged.without(primary.held)
  "Acknowledged: {acknowledged.count().with_noun("write", "writes")} ({acknowledged.text()}). "
    + "{name(run, primary)} {if lost.is_empty() { "holds them all" } else { "has lost {lost.text()}" }}.\n"
    + "The last was at {seconds(last)}, and the longest pause before then was "
    + "{seconds(run.longest_pause)}.\n"
}

fn stall(run: Simulation, primary: Server) -> Text {
  if not is_in_action(run, primary) { return "" }

  acks = run.scenario.layout.acks
  replicas = run.cluster.servers.count(server => {
    server.id != primary.id
      and is_beneath(server, primary)
      and not is_down(run, server)
      and is_linked(run, server, primary)
  })

  if replicas < acks {
    return "Writes are stalled: each needs {acks.with_noun("replica", "replicas")}, "
      + "and {name(run, primary)} can reach {replicas}.\n"
  }

  pause = run.current_pause()
  if pause < stalled_after { return "" }
  "Writes are stalled: none has been acknowledged for {seconds(pause)}.\n"
}

fn indented(lines: [Text]) -> Text { lines.map(line => "  {line}\n").join("") }
