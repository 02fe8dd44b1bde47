// Why no acknowledged write is lost or quarantined.
//
// A write is *doomed* once a bar quorum has been barred from its primary without storing it. That
// can't be undone, and it leaves too few servers to acknowledge the write. Every history that a
// successor is given holds each earlier write that isn't doomed. A rebuild only quarantines earlier
// writes that such a history left out, so those are doomed.
part of cluster

spec fn is_doomed(t: Transaction, layout: Layout, servers: [Server]) -> Bool {
  servers.count(server => server.barrier > t.epoch and not server.firsthand.has(t))
    >= layout.bar_quorum()
}

spec fn is_fenced(epoch: Epoch, layout: Layout, servers: [Server]) -> Bool {
  epoch == 0 or servers.count(server => server.barrier >= epoch) >= layout.bar_quorum()
}

// It's safe for this epoch's primary to begin with this history.
spec fn is_complete(
  history: TransactionSet,
  epoch: Epoch,
  layout: Layout,
  servers: [Server],
) -> Bool {
  is_fenced(epoch, layout, servers) and every t: Transaction {
    if t.epoch < epoch { history.has(t) or is_doomed(t, layout, servers) }
  }
}

// None of these writes is from a later epoch.
spec fn ends_by(writes: TransactionSet, epoch: Epoch) -> Bool {
  every t: Transaction {
    if writes.has(t) { t.epoch <= epoch }
  }
}

// This reign's primary has taken office, in it or in a later one.
spec fn has_begun(reign: Reign, servers: [Server]) -> Bool {
  reign.primary < servers.size and servers[reign.primary].reign.epoch >= reign.epoch
}

spec fn is_true_receipt(sender: Int, receipt: TransactionSet, servers: [Server]) -> Bool {
  0 <= sender < servers.size and servers[sender].firsthand.includes(receipt)
}

// The report still has all that its sender ever stored for its last primary before this epoch, and
// each earlier write that isn't doomed.
spec fn is_true_report(
  sender: Int,
  epoch: Epoch,
  report: Report,
  layout: Layout,
  servers: [Server],
) -> Bool {
  0 <= sender < servers.size
    and servers[sender].barrier >= epoch
    and is_complete(report.held, report.reign_epoch, layout, servers)
    and ends_by(report.held, epoch)
    and every t: Transaction {
      if t.epoch < epoch and servers[sender].firsthand.has(t) {
        t.epoch < report.reign_epoch or (t.epoch == report.reign_epoch and report.held.has(t))
      }
    }
}

spec fn is_safe_message(message: Message, layout: Layout, servers: [Server]) -> Bool {
  match message {
    :to_server(_, :stored(sender, receipt)) => is_true_receipt(sender, receipt, servers)
    :to_server(to, :promote(reign, history, _)) => to == reign.primary
      and is_complete(history, reign.epoch, layout, servers)
      and ends_by(history, reign.epoch)
    :to_server(_, :welcome(reign, history)) => has_begun(reign, servers)
      and is_complete(history, reign.epoch, layout, servers)
      and ends_by(history, reign.epoch)
    :to_monitor(_, :barred(sender, epoch, report)) =>
      is_true_report(sender, epoch, report, layout, servers)
    else => true
  }
}

spec fn is_safe_server(server: Server, layout: Layout, servers: [Server]) -> Bool {
  is_complete(server.inherited, server.reign.epoch, layout, servers)
    and has_begun(server.reign, servers)
    and ends_by(server.held, server.reign.epoch)
    and every t: Transaction {
      if server.quarantine.abandoned.has(t) { is_doomed(t, layout, servers) }
    }
    and every sender, receipt in server.receipts { is_true_receipt(sender, receipt, servers) }
}

spec fn is_safe_monitor(monitor: Monitor, layout: Layout, servers: [Server]) -> Bool {
  :leading(failover) = monitor.task else return true
  every sender, entry in failover.reports {
    if entry is some(report) {
      is_true_report(sender, failover.epoch, report, layout, servers)
    }
  }
}

spec fn servers_follow(before: [Server], after: [Server]) -> Bool {
  after.size == before.size and every id in 0..after.size { after[id].follows_from(before[id]) }
}

proof fn stays_complete(
  history: TransactionSet,
  epoch: Epoch,
  layout: Layout,
  before: [Server],
  after: [Server],
) {
  require servers_follow(before, after), is_complete(history, epoch, layout, before)
  claim is_complete(history, epoch, layout, after)
}

proof fn report_stays_true(
  sender: Int,
  epoch: Epoch,
  report: Report,
  layout: Layout,
  before: [Server],
  after: [Server],
) {
  require servers_follow(before, after), is_true_report(sender, epoch, report, layout, before)
  claim is_true_report(sender, epoch, report, layout, after)
}

proof fn message_stays_safe(message: Message, layout: Layout, before: [Server], after: [Server]) {
  require servers_follow(before, after), is_safe_message(message, layout, before)
  claim is_safe_message(message, layout, after)

  if message is :to_server(_, :promote(reign, history, _)) {
    stays_complete(history, reign.epoch, layout, before, after)
  }
}

// The heart of it. Take a write that the plan leaves out. If it's from before the latest reign that
// was reported, that reign's history left it out too, so it's already doomed. Otherwise none of the
// barred servers stored it, and they're a quorum.
proof fn plan_is_complete(failover: Failover, plan: Plan, servers: [Server]) {
  require failover.plan == plan, servers.size == failover.reports.size
  require every sender, entry in failover.reports {
    if entry is some(report) {
      is_true_report(sender, failover.epoch, report, failover.layout, servers)
    }
  }

  claim is_complete(plan.history, failover.epoch, failover.layout, servers)
}

proof fn server_stays_safe(
  before: Server,
  after: Server,
  cause: ToServer?,
  layout: Layout,
  servers_before: [Server],
  servers: [Server],
) {
  require servers_follow(servers_before, servers),
    after.id < servers.size,
    servers[after.id] == after
  require is_safe_server(before, layout, servers_before), after.is_step_from(before, cause, [])
  require if cause is some(body) { is_safe_message(:to_server(after.id, body), layout, servers) }
  claim is_safe_server(after, layout, servers)

  stays_complete(before.inherited, before.reign.epoch, layout, servers_before, servers)
}

proof fn monitor_stays_safe(
  before: Monitor,
  after: Monitor,
  cause: ToMonitor?,
  layout: Layout,
  servers_before: [Server],
  servers: [Server],
) {
  require servers_follow(servers_before, servers)
  require is_safe_monitor(before, layout, servers_before), after.is_step_from(before, cause, [])
  require if cause is some(body) {
    is_safe_message(:to_monitor(after.election.id, body), layout, servers)
  }

  claim is_safe_monitor(after, layout, servers)

  if before.task is :leading(failover) {
    prove every sender, entry in failover.reports {
      if entry is some(report) {
        is_true_report(sender, failover.epoch, report, layout, servers)
      }
    } by {
      if entry is some(report) {
        report_stays_true(sender, failover.epoch, report, layout, servers_before, servers)
      }
    }
  }
}

proof fn monitor_sends_safely(
  monitor: Monitor,
  message: Message,
  layout: Layout,
  servers: [Server],
) {
  require monitor.election.layout == layout, servers.size == layout.server_count()
  require is_safe_monitor(monitor, layout, servers), monitor.may_send(message)
  claim is_safe_message(message, layout, servers)

  if monitor.task is :leading(failover) and failover.plan is some(plan) {
    // A promotion is the only message of a monitor's that could lose a write.
    plan_is_complete(failover, plan, servers)
  }
}

proof fn acknowledged_is_not_doomed(
  server: Server,
  t: Transaction,
  layout: Layout,
  servers: [Server],
) {
  require server.layout == layout, servers.size == layout.server_count()
  require is_safe_server(server, layout, servers), server.acknowledged.has(t)
  claim not is_doomed(t, layout, servers)

  // More servers stored it than a bar quorum leaves over.
  prove servers.count(other => other.firsthand.has(t)) > layout.acks
}

// If the write is from the newest reign, that reign's primary wrote it. Otherwise it inherited it.
proof fn newest_primary_holds(cluster: Cluster, newest: Server, server: Server, t: Transaction) {
  require cluster.servers.has(newest),
    every other in cluster.servers { other.reign.epoch <= newest.reign.epoch }
  require cluster.servers.has(server), server.acknowledged.has(t)
  claim newest.reign.primary < cluster.servers.size
    and cluster.servers[newest.reign.primary].held.has(t)

  prove any holder in cluster.servers { holder.firsthand.has(t) }
  prove has_author(t, cluster.servers, cluster.monitors)

  if t.epoch < newest.reign.epoch {
    no_acknowledged_write_is_lost(cluster, server, cluster.servers[newest.reign.primary], t)
  } else if cluster.servers.first_where(other => is_author(other, t, cluster.monitors))
      is some(author) {
    one_appointment(cluster, newest.reign, Reign { epoch: t.epoch, primary: author.id })
  }
}

proof fn step_is_safe(
  before: Cluster,
  step: Step,
  servers: [Server],
  monitors: [Monitor],
  sent: [Message],
) {
  require is_step(before, step, servers, monitors, sent)
  claim every _, message in before.in_flight { is_safe_message(message, before.layout, servers) }
  claim every server in servers { is_safe_server(server, before.layout, servers) }
  claim every monitor in monitors { is_safe_monitor(monitor, before.layout, servers) }
  claim every message in sent { is_safe_message(message, before.layout, servers) }

  layout = before.layout
  prove servers_follow(before.servers, servers)
  prove every _, message in before.in_flight { is_safe_message(message, layout, servers) } by {
    message_stays_safe(message, layout, before.servers, servers)
  }

  prove every id, server in servers { is_safe_server(server, layout, servers) } by {
    server_stays_safe(
      before.servers[id],
      server,
      heard_by_server(before, step, id),
      layout,
      before.servers,
      servers,
    )
  }

  prove every id, monitor in monitors { is_safe_monitor(monitor, layout, servers) } by {
    monitor_stays_safe(
      before.monitors[id],
      monitor,
      heard_by_monitor(before, step, id),
      layout,
      before.servers,
      servers,
    )
  }

  prove every message in sent { is_safe_message(message, layout, servers) } by {
    if monitors.first_where(monitor => monitor.may_send(message)) is some(monitor) {
      monitor_sends_safely(monitor, message, layout, servers)
    }
  }
}
