// One elected monitor's attempt at a failover: bar, choose, fill the gaps and promote.
import ./events { Event, Holdup }
import ./layout { Layout, MonitorId, Reign, ServerId }
import ./messages { Message }
import ./succession { Decision, Plan, Report, Standing }
import ./transactions { Epoch, Transaction, TransactionSet }

pub type Failover {
  pub readonly leader: MonitorId,
  pub readonly layout: Layout,
  pub readonly epoch: Epoch,
  started: Duration,
  pub readonly reports: List<Report?>,
  unheard_by_most: Set<ServerId> = Set(),  // The servers that most monitors haven't heard from.
  pub readonly plan: Plan? = none,  // Once it's made it never changes, and nor do the two above.
  missing: TransactionSet = TransactionSet(),  // The successor's gaps that are still to be fetched.
  pub readonly fill: TransactionSet = TransactionSet(),  // Those that have been.
}
  claim @reports.size == @layout.server_count()
  claim if @plan is some(plan) { succession.is_sound(plan, @layout, @reports) }
  claim if @plan is some(plan) {
    succession.decide(@layout, @reports, @unheard_by_most) == :promote(plan)
  }

  // None of the successor's gaps is overlooked.
  claim if @plan is some(plan) {
    every t: Transaction {
      if is_gap(t, plan, @reports) { @missing.has(t) or @fill.has(t) }
    }
  }

// The plan calls for this write, and the successor didn't report it.
pub spec fn is_gap(t: Transaction, plan: Plan, reports: [Report?]) -> Bool {
  plan.history.has(t)
    and not (reports.get(plan.successor) is some(some(report)) and report.held.has(t))
}

// It promotes only by its plan, once it has fetched every gap, and says nothing in another node's
// name.
pub spec fn Failover.may_send(self, message: Message) -> Bool {
  match message {
    :to_server(to, :promote(reign, history, fill)) => {
      @plan is some(plan)
        and to == plan.successor
        and reign.epoch == @epoch
        and reign.primary == plan.successor
        and history == plan.history
        and fill == @fill
        and every t: Transaction {
          if is_gap(t, plan, @reports) { fill.has(t) }
        }
    }
    :to_server(_, :bar(_, epoch)) => epoch == @epoch
    else => message is :to_server(_, :fetch(_, _))
  }
}

pub fn Failover.new(leader: MonitorId, layout: Layout, epoch: Epoch, now: Duration) -> Failover {
  claim result.epoch == epoch and result.layout == layout and result.plan is none
  claim every report in result.reports { report is none }
  claim every t: Transaction { not result.fill.has(t) }

  Failover {
    leader,
    layout,
    epoch,
    started: now,
    reports: List.filled(layout.server_count(), none),
  }
}

pub fn Failover.note_report(
  edit self,
  server: ServerId,
  epoch: Epoch,
  report: Report,
  edit log: List<Event>,
) {
  if epoch != @epoch or @plan is not none or @reports[server] is not none { return }
  @reports[server] = report
  log.push(:barred(server, report))
}

pub fn Failover.note_supply(
  edit self,
  donor: ServerId,
  transactions: TransactionSet,
  edit log: List<Event>,
) {
  useful = transactions.shared_with(@missing)
  if useful.is_empty() { return }
  @fill.add_all(useful)
  @missing = @missing.without(useful)
  log.push(:fetched(donor, useful))
}

// Sends whatever the current step still needs, so that a lost message only costs a tick.
pub fn Failover.tick(
  edit self,
  now: Duration,
  grace: Duration,
  unheard_by_most: Set<ServerId>,
  edit log: List<Event>,
) -> List<Message> {
  claim every message in result { @may_send(message) }

  // It chooses as soon as it can, but waits for slow servers unless it has the first preference.
  claim if old @plan is none {
    (@plan is not none)
      == (succession.decide(@layout, @reports, unheard_by_most) is :promote(plan)
        and (now - @started >= grace
          or not @reports.any(report => report is none)
          or (@layout.preferred.get(0) == plan.successor
            and (not unheard_by_most.has(plan.successor) or every server, report in @reports {
              report is not none or unheard_by_most.has(server) or not @layout.is_promotable[server]
            }))))
  }

  claim if old @plan is none and @plan is some(plan) {
    succession.decide(@layout, @reports, unheard_by_most) == :promote(plan)
  }

  if @plan is none {
    @unheard_by_most = unheard_by_most
    if @is_wait_over(now, grace) { @choose(edit log) }
  }

  plan = @plan else return @bars()
  if not @missing.is_empty() { return @fetches() }
  reign = Reign { epoch: @epoch, primary: plan.successor }
  [:to_server(plan.successor, :promote(reign, plan.history, @fill))]
}

// A leader waits until every server has answered, or its grace is up, as a slow server may be the
// best successor.
//
// The one exception is that it doesn't wait to choose the first preferred server, if no slow one
// could take its place. One only could if most monitors haven't heard from the preferred server,
// and the slow one is promotable and they may have heard from it.
fn Failover.is_wait_over(self, now: Duration, grace: Duration) -> Bool {
  if @has_every_report() or now - @started >= grace { return true }

  first_preferred = @layout.preferred.first() else return false
  :promote(plan) = @decision() else return false
  if plan.successor != first_preferred { return false }
  if not @unheard_by_most.has(first_preferred) { return true }

  for server, report in @reports {
    if report is none and @layout.is_promotable[server] and not @unheard_by_most.has(server) {
      return false
    }
  }

  true
}

// Why it hasn't finished.
pub fn Failover.holdup(self, is_giving_up: Bool = false) -> Holdup {
  // It only blames slow servers if one of them hasn't answered.
  claim if result is :still_collecting { @reports.any(report => report is none) }

  if @plan is some(plan) {
    return if @missing.is_empty() {
      :promotion_unconfirmed(plan.successor)
    } else {
      :gaps_unfilled(@missing)
    }
  }

  match @decision() {
    :too_few_barred => :too_few_barred(succession.barred_count(@reports))
    :nobody_fit => :nobody_fit(@standings())
    :promote(_) if is_giving_up => :turn_ended
    :promote(_) if @has_every_report() => :about_to_choose
    :promote(_) => :still_collecting
  }
}

fn Failover.has_every_report(self) -> Bool { @reports.all(report => report is not none) }

fn Failover.decision(self) -> Decision { succession.decide(@layout, @reports, @unheard_by_most) }

fn Failover.choose(edit self, edit log: List<Event>) {
  :promote(plan) = @decision() else return
  report = @reports[plan.successor] else panic("a successor has reported")
  @missing = plan.history.without(report.held)
  @plan = plan
  log.push(:chose(Reign { epoch: @epoch, primary: plan.successor }, @standings()))
}

fn Failover.standings(self) -> List<Standing> {
  succession.standings_of(@layout, @reports, @unheard_by_most, succession.history_of(@reports))
}

fn Failover.bars(self) -> List<Message> {
  claim every message in result { message is :to_server(_, :bar(_, epoch)) and epoch == @epoch }

  var messages = List<Message>()
  for server, report in @reports {
    if report is none { messages.push(:to_server(server, :bar(@leader, @epoch))) }
  }

  messages
}

// Every server that can help is asked, since any of them may have failed since it reported.
fn Failover.fetches(self) -> List<Message> {
  claim every message in result { message is :to_server(_, :fetch(_, _)) }

  var messages = List<Message>()
  for server, entry in @reports {
    report = entry else continue
    wanted = @missing.shared_with(report.held)
    if not wanted.is_empty() { messages.push(:to_server(server, :fetch(@leader, wanted))) }
  }

  messages
}
