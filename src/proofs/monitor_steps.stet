// What one step of a monitor may do. monitor.stet's claims use these terms, and the cluster's
// proofs rely on them.
part of monitor

// It leads this epoch's failover, or chose a successor while it did.
pub spec fn Monitor.has_led(self, epoch: Epoch) -> Bool {
  @appointed.has(epoch) or (@task is :leading(failover) and failover.epoch == epoch)
}

// It never changes a vote or a choice of successor, and only takes the lead by winning.
pub spec fn Monitor.follows_from(self, before: Monitor) -> Bool {
  @election.id == before.election.id
    and @election.layout == before.election.layout
    and every epoch: Epoch {
      if before.election.votes.get(epoch) is some(vote) { @election.votes.get(epoch) == vote }
    }
    and every epoch: Epoch {
      if before.appointed.get(epoch) is some(chosen) { @appointed.get(epoch) == chosen }
    }
    and every epoch: Epoch {
      if @has_led(epoch) {
        before.has_led(epoch) or (epoch == @election.epoch and @election.is_won())
      }
    }
}

// Each of its supporters is one that it had for the same epoch, itself, or this message's sender.
pub spec fn Monitor.has_support_from(self, before: Monitor, cause: ToMonitor?) -> Bool {
  every voter, supports in @election.supporters {
    if supports {
      (before.election.epoch == @election.epoch and before.election.supporters.get(voter) == true)
        or (voter == @election.id and @election.votes.get(@election.epoch) == @election.id)
        or (cause is some(:support(sender, epoch)) and sender == voter and epoch == @election.epoch)
    }
  }
}

// Each report that it has is one that it had for the same epoch, or the one in this message.
pub spec fn Monitor.has_reports_from(self, before: Monitor, cause: ToMonitor?) -> Bool {
  :leading(failover) = @task else return true
  every server, entry in failover.reports {
    if entry is some(report) {
      (before.task is :leading(earlier)
          and earlier.epoch == failover.epoch
          and earlier.reports.get(server) is some(kept)
          and kept == entry)
        or (cause is some(:barred(sender, epoch, sent))
          and sender == server
          and epoch == failover.epoch
          and sent == report)
    }
  }
}

// The reign that it watches is the same as before, or the one that this message told it of.
pub spec fn Monitor.has_reign_from(self, before: Monitor, cause: ToMonitor?) -> Bool {
  @watch.reign == before.watch.reign
    or (cause is some(:status(_, reign, _, _) | :down_vote(DownVote { reign, .. }))
      and @watch.reign == reign)
}

// Each vote that it counts against the primary is one that it had against the same reign, or the
// one in this message.
pub spec fn Monitor.has_down_votes_from(self, before: Monitor, cause: ToMonitor?) -> Bool {
  every voter, vote in @watch.down_votes {
    (before.watch.reign == @watch.reign and before.watch.down_votes.get(voter) == vote)
      or (cause is some(:down_vote(sent)) and sent.voter == voter and sent.reign == @watch.reign)
  }
}

// If this is a vote, that the primary is down or in an election, it suspects the primary.
pub spec fn Monitor.may_vote(self, message: Message, now: Duration) -> Bool {
  if message is :to_monitor(_, :down_vote(_) | :support(_, _)) { @watch.suspicion(now) is not none }
}

// It has fetched this write, to pass on to the successor.
pub spec fn Monitor.holds(self, t: Transaction) -> Bool {
  @task is :leading(failover) and failover.fill.has(t)
}

// Each write that it holds is an old one, or one that this message carried.
pub spec fn Monitor.has_writes_from(self, before: Monitor, cause: ToMonitor?) -> Bool {
  every t: Transaction {
    if @holds(t) { before.holds(t) or (cause is some(body) and body.carries(t)) }
  }
}

pub spec fn Monitor.may_send(self, message: Message) -> Bool {
  @may_say(message) and every t: Transaction {
    if message.carries(t) { @holds(t) }
  }
}

spec fn Monitor.may_say(self, message: Message) -> Bool {
  match message {
    :to_server(_, :bar(_, _) | :promote(_, _, _)) =>
      @task is :leading(failover) and failover.may_send(message)
    :to_monitor(candidate, :support(voter, epoch)) =>
      voter == @election.id and @election.votes.get(epoch) == candidate
    :to_monitor(to, :down_vote(vote)) =>
      vote.voter == @election.id and to != vote.voter and vote.reign == @watch.reign
    :to_server(_, :follow(reign)) => reign == @watch.reign
    :to_server(_, :stored(_, _) | :welcome(_, _)) => false
    :to_monitor(_, :status(_, _, _, _) | :barred(_, _, _)) => false
    else => true
  }
}

// All that the cluster's proof needs of one step, which may have been set off by a message.
pub spec fn Monitor.is_step_from(
  self,
  before: Monitor,
  cause: ToMonitor?,
  sent: [Message],
) -> Bool {
  @follows_from(before)
    and @has_support_from(before, cause)
    and @has_reign_from(before, cause)
    and @has_down_votes_from(before, cause)
    and @has_reports_from(before, cause)
    and @has_writes_from(before, cause)
    and every message in sent { @may_send(message) }
}
