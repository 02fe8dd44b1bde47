// Sets of transactions, kept as runs of consecutive numbers, like MySQL's GTID sets.

// Each failover has its own epoch, and the first primary has epoch 0.
pub type Epoch = Int where it >= 0

// A primary numbers its writes from 1, so its epoch and a number identify a transaction.
pub data Transaction { epoch: Epoch, number: Int }

pub data Run { epoch: Epoch, first: Int, last: Int } where first <= last

fn Run.has(self, transaction: Transaction) -> Bool {
  transaction.epoch == @epoch and @first <= transaction.number <= @last
}

// Whether the two overlap or are next to each other, so that they make one run.
fn Run.touches(self, other: Run) -> Bool {
  @epoch == other.epoch and @first <= other.last + 1 and other.first <= @last + 1
}

// The runs are sorted and never touch, so equal sets have equal runs.
pub type TransactionSet { pub readonly runs: List<Run> = [] }

TransactionSet is Equal

pub fn TransactionSet.new() -> TransactionSet {
  claim every t: Transaction { not result.has(t) }

  TransactionSet {}
}

pub fn TransactionSet.has(self, transaction: Transaction) -> Bool {
  @runs.any(run => run.has(transaction))
}

pub fn TransactionSet.is_empty(self) -> Bool { @runs.is_empty() }

pub fn TransactionSet.count(self) -> Int { @runs.sum(run => run.last - run.first + 1) }

pub fn TransactionSet.add(edit self, transaction: Transaction) {
  claim every t: Transaction { @has(t) == ((old self).has(t) or t == transaction) }

  @add_run(Run { epoch: transaction.epoch, first: transaction.number, last: transaction.number })
}

pub fn TransactionSet.add_all(edit self, other: TransactionSet) {
  claim every t: Transaction { @has(t) == ((old self).has(t) or other.has(t)) }

  for run in other.runs { @add_run(run) }
}

fn TransactionSet.add_run(edit self, added: Run) {
  claim every t: Transaction { @has(t) == ((old self).has(t) or added.has(t)) }

  var merged = added, runs = List<Run>()
  for run in @runs {
    if run.touches(merged) {
      merged = Run { ..run, first: min(run.first, merged.first), last: max(run.last, merged.last) }
    } else {
      runs.push(run)
    }
  }

  runs.insert(runs.count(run => (run.epoch, run.first) < (merged.epoch, merged.first)), merged)
  @runs = runs
}

pub fn TransactionSet.without(self, other: TransactionSet) -> TransactionSet {
  claim every t: Transaction { result.has(t) == (@has(t) and not other.has(t)) }

  var left = copy self
  for run in other.runs { left.remove_run(run) }
  left
}

fn TransactionSet.remove_run(edit self, removed: Run) {
  claim every t: Transaction { @has(t) == ((old self).has(t) and not removed.has(t)) }

  var runs = List<Run>()
  for run in @runs {
    if run.epoch != removed.epoch {
      runs.push(run)
      continue
    }

    if run.first < removed.first {
      runs.push(Run { ..run, last: min(run.last, removed.first - 1) })
    }

    if run.last > removed.last {
      runs.push(Run { ..run, first: max(run.first, removed.last + 1) })
    }
  }

  @runs = runs
}

pub fn TransactionSet.shared_with(self, other: TransactionSet) -> TransactionSet {
  claim every t: Transaction { result.has(t) == (@has(t) and other.has(t)) }

  @without(@without(other))
}

pub fn TransactionSet.of_epoch(self, epoch: Epoch) -> TransactionSet {
  claim every t: Transaction { result.has(t) == (@has(t) and t.epoch == epoch) }

  TransactionSet { runs: @runs.filter(run => run.epoch == epoch) }
}

pub spec fn TransactionSet.includes(self, other: TransactionSet) -> Bool {
  every t: Transaction {
    if other.has(t) { @has(t) }
  }
}

pub fn TransactionSet.has_all(self, other: TransactionSet) -> Bool {
  claim result == @includes(other)

  missing = other.without(self)
  prove every run in missing.runs {
    missing.has(Transaction { epoch: run.epoch, number: run.first })
  }

  missing.is_empty()
}

// Such as "e0:1-40,43 e2:1-7".
pub fn TransactionSet.text(self) -> Text {
  if @is_empty() { return "nothing" }

  var text = ""
  for at, run in @runs {
    if at > 0 and @runs[at - 1].epoch == run.epoch {
      text.add(",")
    } else {
      text.add("{if at > 0 { " " } else { "" }}e{run.epoch}:")
    }

    text.add(if run.first == run.last { "{run.first}" } else { "{run.first}-{run.last}" })
  }

  text
}
