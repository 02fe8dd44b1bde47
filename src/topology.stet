// Lays out the report on the cluster as a run left it. diagnosis.stet works out what's wrong.
import unicode
import ./diagnosis { MissingLeader, Unfinished }
import ./narration { seconds }
import ./server { Server }
import ./simulation { Simulation }
import ./transactions { TransactionSet }

pub fn describe(run: Simulation) -> Text {
  primary = run.cluster.servers[run.cluster.latest_primary()]
  "Topology at {seconds(run.now)}\n{tree(run, primary)}\n"
    + choice(run, primary)
    + unfinished_failover(run, primary)
    + missing_leader(run, primary)
    + "\n"
    + quarantined(run)
    + writes(run, primary)
    + stall(run, primary)
}

fn name(run: Simulation, server: Server) -> Text { run.scenario.names.servers[server.id] }

fn tree(run: Simulation, primary: Server) -> Text {
  others = run.cluster.servers.filter(server => server.id != primary.id)
  replicas = others.filter(server => server.is_beneath(primary))
  var rows: List<List<Text>> = [row(run, "", primary, primary)]
  for at, replica in replicas {
    rows.push(row(run, if at == replicas.size - 1 { "└─ " } else { "├─ " }, replica, primary))
  }

  for server in others {
    if not server.is_beneath(primary) { rows.push(row(run, "", server, primary)) }
  }

  unicode.format_table(rows, [])
}

fn row(run: Simulation, branch: Str, server: Server, primary: Server) -> List<Text> {
  var remarks: List<Text> = [role(run, server, primary)]
  if run.is_down(server.id) { remarks.push("down") }
  if not run.scenario.layout.is_promotable[server.id] { remarks.push("never promotable") }
  if server.local_writes > 0 and set_aside_reason(server, primary) is none {
    remarks.push("has {narration.local_writes(server.local_writes)}")
  }

  if server.is_beneath(primary)
      and not run.network.connects(:server(server.id), :server(primary.id)) {
    remarks.push("cut off from the primary")
  }

  if server.awaits_rebuild { remarks.push("waiting to be rebuilt") }

  ["{branch}{name(run, server)}", server.held.text(), remarks.join("; ")]
}

fn role(run: Simulation, server: Server, primary: Server) -> Text {
  if set_aside_reason(server, primary) is some(reason) { return "set aside, as {reason}" }
  if server.id == primary.id {
    if server.is_barred() { return "the last primary, barred in epoch {server.barrier}" }
    return "primary in epoch {server.reign.epoch}"
  }

  if server.is_barred() {
    return "barred in epoch {server.barrier}, and not yet rewired"
  }

  if server.is_beneath(primary) { return "replica" }
  if server.is_primary() { return "former primary, which hasn't heard of the failover" }
  "still follows {run.scenario.names.servers[server.reign.primary]}, as it hasn't heard of the failover"
}

// It may have had more local writes since, and a later primary may hold what an earlier one didn't.
fn set_aside_reason(server: Server, primary: Server) -> Text? {
  if server.set_aside_in is none { return none }
  narration.describe_strays(try server.strays(primary.held))
}

fn choice(run: Simulation, primary: Server) -> Text {
  epoch = primary.reign.epoch
  if epoch == 0 { return "Nobody was promoted.\n" }

  reason = if run.scenario.layout.preferred.has(primary.id) {
    "it's preferred"
  } else {
    "the first fit server with the fewest gaps"
  }

  for entry in run.timeline {
    :event(leader, :chose(chosen, standings)) = entry.happening else continue
    if chosen != primary.reign { continue }
    return "{run.scenario.names.of(leader)} chose {name(run, primary)} in epoch {epoch}, as {reason}:\n"
      + indented(narration.describe_standings(standings, run.scenario.names.servers))
  }

  panic("a promoted server was chosen")
}

fn unfinished_failover(run: Simulation, primary: Server) -> Text {
  Unfinished { epoch, holdup } = diagnosis.unfinished_failover(run, primary) else return ""
  "The failover of epoch {epoch} is unfinished: {narration.describe_holdup(holdup, run.scenario)}.\n"
    + indented(narration.holdup_details(holdup, run.scenario.names.servers))
}

fn missing_leader(run: Simulation, primary: Server) -> Text {
  MissingLeader { loss, obstacle } = diagnosis.missing_leader(run, primary) else return ""
  state = match loss {
    :down => "down"
    :barred => "barred"
    :cut_off_from_most => "cut off from most running monitors"
  }

  layout = run.scenario.layout
  need = match obstacle {
    :too_few_servers(most) => "That has to bar {layout.bar_quorum().with_noun("server", "servers")}, and would reach at most {most}."
    :needs_majority(running) =>
      "That takes the votes of a majority, and {running} of {layout.monitor_count} are running."
  }

  "{name(run, primary)} is {state}, and no monitor is leading a failover. {need}\n"
}

fn quarantined(run: Simulation) -> Text {
  var lines = List<Text>()
  for server in run.cluster.servers {
    contents = narration.describe_quarantine(server.quarantine)
    if not contents.is_empty() { lines.push("{name(run, server)}: {contents}") }
  }

  if lines.is_empty() { "" } else { "Quarantined:\n{indented(lines)}\n" }
}

// The loss is counted and not assumed, though the rules leave none.
fn writes(run: Simulation, primary: Server) -> Text {
  last = run.last_acknowledgment else return "No write was acknowledged.\n"
  var acknowledged = TransactionSet()
  for server in run.cluster.servers { acknowledged.add_all(server.acknowledged) }

  lost = acknowledged.without(primary.held)
  "Acknowledged: {acknowledged.count().with_noun("write", "writes")} ({acknowledged.text()}). "
    + "{name(run, primary)} {if lost.is_empty() { "holds them all" } else { "has lost {lost.text()}" }}.\n"
    + "The last was at {seconds(last)}, and the longest pause before then was "
    + "{seconds(run.longest_pause)}.\n"
}

fn stall(run: Simulation, primary: Server) -> Text {
  cause = diagnosis.stall(run, primary) else return ""
  reason = match cause {
    :too_few_replicas(reached) => {
      needed = run.scenario.layout.acks.with_noun("replica", "replicas")
      "each needs {needed}, and {name(run, primary)} can reach {reached}"
    }
    :unacknowledged(pause) => "none has been acknowledged for {seconds(pause)}"
  }

  "Writes are stalled: {reason}.\n"
}

fn indented(lines: [Text]) -> Text { lines.map(line => "  {line}\n").join("") }
