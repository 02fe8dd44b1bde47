// Choosing a successor, by comparing what the barred servers hold.
import ./layout { Layout, ServerId }
import ./transactions { Epoch, Transaction, TransactionSet }

// What a server held once it was barred.
pub data Report {
  reign_epoch: Epoch,  // The epoch of the last primary that it followed.
  held: TransactionSet,
  local_writes: Int,
}

// What a server holds that a primary doesn't.
pub data Strays {
  local_writes: Int,
  abandoned: TransactionSet,  // An old primary's unacknowledged writes, which a failover left out.
}

// Returns none if the server has nothing beyond `history`.
pub fn Report.strays(self, history: TransactionSet) -> Strays? {
  claim (result is none) == (@local_writes == 0 and history.includes(@held))

  if @local_writes == 0 and history.has_all(@held) { return none }
  Strays { local_writes: @local_writes, abandoned: @held.without(history) }
}

pub type Standing =
  | no_report
  | has_strays(Strays)
  | never_promotable
  | unheard_by_most  // It would be fit, but the monitors would vote it down.
  | fit(missing: TransactionSet)

pub data Plan {
  successor: ServerId,
  history: TransactionSet,  // What the successor has to hold before it's promoted.
}

pub type Decision = too_few_barred | nobody_fit | promote(Plan)

// `reports` has an entry for each server, which is none until that server is barred.
// `unheard_by_most` has the servers that most monitors haven't heard from.
pub fn decide(layout: Layout, reports: [Report?], unheard_by_most: Set<ServerId>) -> Decision {
  require reports.size == layout.server_count()

  // It waits exactly as long as the servers that aren't barred could be a primary and its acks.
  claim (result is :too_few_barred) == (reports.count(report => report is none) >= 1 + layout.acks)
  claim if result is :promote(plan) { is_sound(plan, layout, reports) }

  // The successor is fit, whatever an operator prefers.
  claim if result is :promote(plan) {
    plan.successor < reports.size and is_fit(layout, reports, plan.successor, plan.history)
  }

  // It's only one that most monitors haven't heard from if every fit server is.
  claim if result is :promote(plan) and unheard_by_most.has(plan.successor) {
    every other in 0..reports.size {
      if is_fit(layout, reports, other, plan.history) { unheard_by_most.has(other) }
    }
  }

  // A preferred server that's a candidate only loses to one that's earlier on the line.
  claim if result is :promote(plan) {
    every place, server in layout.preferred {
      if is_candidate(layout, reports, unheard_by_most, server, plan.history) {
        layout.preferred[..place + 1].has(plan.successor)
      }
    }
  }

  // If the successor isn't preferred, any other candidate has more gaps, or as many and is listed
  // later.
  claim if result is :promote(plan) and not layout.preferred.has(plan.successor) {
    every other in 0..reports.size {
      if is_candidate(layout, reports, unheard_by_most, other, plan.history) {
        (gap_count(reports[plan.successor], plan.history), plan.successor)
          <= (gap_count(reports[other], plan.history), other)
      }
    }
  }

  claim if result is :nobody_fit {
    every server in 0..reports.size { not is_fit(layout, reports, server, history_of(reports)) }
  }

  if barred_count(reports) < layout.bar_quorum() { return :too_few_barred }

  history = history_of(reports)
  standings = standings_of(layout, reports, unheard_by_most, history)
  for server in layout.preferred {
    if standings[server] is :fit(_) { return :promote(Plan { successor: server, history }) }
  }

  var best: ServerId? = none, fewest_missing = 0
  for server, standing in standings {
    invariant if best is some(chosen) {
      chosen < server
        and standings[chosen] is :fit(_)
        and fewest_missing == gap_count(reports[chosen], history)
    }

    invariant every other in 0..server {
      if standings[other] is :fit(_) {
        best is some(chosen)
          and (fewest_missing, chosen) <= (gap_count(reports[other], history), other)
      }
    }

    :fit(missing) = standing else continue
    if best is none or missing.count() < fewest_missing {
      best = server
      fewest_missing = missing.count()
    }
  }

  successor = best else return :nobody_fit
  :promote(Plan { successor, history })
}

// Enough servers are barred, and the plan keeps just what the latest primary's followers hold.
pub spec fn is_sound(plan: Plan, layout: Layout, reports: [Report?]) -> Bool {
  reports.count(report => report is not none) >= layout.bar_quorum()
    and keeps_latest(plan.history, reports)
    and keeps_only_latest(plan.history, reports)
}

pub spec fn keeps_latest(history: TransactionSet, reports: [Report?]) -> Bool {
  every entry in reports {
    if entry is some(report) and report.reign_epoch == latest_reign(reports) {
      history.includes(report.held)
    }
  }
}

// Nothing else gets in, or a server with strays could pass for fit.
spec fn keeps_only_latest(history: TransactionSet, reports: [Report?]) -> Bool {
  every t: Transaction {
    if history.has(t) {
      any entry in reports {
        entry is some(report) and report.reign_epoch == latest_reign(reports) and report.held.has(t)
      }
    }
  }
}

spec fn is_fit(layout: Layout, reports: [Report?], server: Int, history: TransactionSet) -> Bool {
  layout.is_promotable.get(server) == true
    and reports.get(server) is some(some(report))
    and report.local_writes == 0
    and history.includes(report.held)
}

// It's fit, and isn't passed over for a fit server that more monitors hear.
spec fn is_candidate(
  layout: Layout,
  reports: [Report?],
  unheard_by_most: Set<ServerId>,
  server: ServerId,
  history: TransactionSet,
) -> Bool {
  is_fit(layout, reports, server, history)
    and (not unheard_by_most.has(server) or every other in 0..reports.size {
      if is_fit(layout, reports, other, history) { unheard_by_most.has(other) }
    })
}

fn gap_count(entry: Report?, history: TransactionSet) -> Int {
  if entry is some(report) { history.without(report.held).count() } else { history.count() }
}

pub fn barred_count(reports: [Report?]) -> Int { reports.count(report => report is not none) }

// All that the followers of the latest primary hold between them. Each of them joined it with every
// earlier write that could have been acknowledged, so the other servers can only add writes that a
// failover has already abandoned. Those may conflict with what was written since.
pub fn history_of(reports: [Report?]) -> TransactionSet {
  claim keeps_latest(result, reports) and keeps_only_latest(result, reports)

  latest = latest_reign(reports)
  var history = TransactionSet()
  for entry in reports {
    if entry is some(report) and report.reign_epoch == latest { history.add_all(report.held) }
  }

  history
}

pub fn latest_reign(reports: [Report?]) -> Epoch {
  claim every entry in reports {
    if entry is some(report) { report.reign_epoch <= result }
  }

  claim result == 0
    or any entry in reports { entry is some(report) and report.reign_epoch == result }

  var latest: Epoch = 0
  for entry in reports {
    if entry is some(report) { latest = max(latest, report.reign_epoch) }
  }

  latest
}

// A server that most monitors haven't heard from is only passed over if that leaves a fit one.
pub fn standings_of(
  layout: Layout,
  reports: [Report?],
  unheard_by_most: Set<ServerId>,
  history: TransactionSet,
) -> List<Standing> {
  usual = List.filled_by(reports.size, server => {
    standing_of(reports[server], layout.is_promotable[server], history)
  })

  strict = List.filled_by(usual.size, server => {
    if usual[server] is :fit(_) and unheard_by_most.has(server) {
      Standing.unheard_by_most
    } else {
      usual[server]
    }
  })

  if strict.any(standing => standing is :fit(_)) { strict } else { usual }
}

fn standing_of(entry: Report?, is_promotable: Bool, history: TransactionSet) -> Standing {
  report = entry else return :no_report
  if report.strays(history) is some(strays) { return :has_strays(strays) }
  if not is_promotable { return :never_promotable }
  :fit(history.without(report.held))
}
