// The rules that a monitor follows. It watches the primary, stands for election once a majority
// says that the primary is down and enough servers answer it, and runs the failover if it wins.
part proofs/monitor_steps

import ./election { Election }
import ./events { Event }
import ./failover { Failover }
import ./layout { Layout, MonitorId, Reign, ServerId, first_reign }
import ./messages { DownVote, Message, ToMonitor }
import ./pace { Pace }
import ./transactions { Epoch, Transaction }
import ./turns { Turns }
import ./watch { Watch }

pub type Task = watching | campaigning | leading(Failover)

pub type Monitor {
  pub readonly election: Election,
  pub readonly task: Task = :watching,
  pub readonly watch: Watch,
  pace: Pace = Pace(),
  turns: Turns = Turns(),
  suspected: Reign? = none,  // What it last voted down, so that the log only shows changes.
  // The successor that it chose in each epoch.
  pub readonly appointed: ProofOnly<SpecMap<Epoch, ServerId>> = proof_only(SpecMap()),
}
  claim @watch.layout == @election.layout
  claim every epoch: Epoch {
    if @appointed.has(epoch) { epoch <= @election.epoch }
  }
  claim if @task is :campaigning { not @appointed.has(@election.epoch) }
  claim if @task is :leading(failover) {
    failover.layout == @election.layout
      and failover.epoch <= @election.epoch
      and @appointed.get(failover.epoch) == failover.plan?.successor
  }

pub fn Monitor.new(id: MonitorId, layout: Layout) -> Monitor {
  claim result.election.id == id and result.election.layout == layout and result.task is :watching
  claim every epoch: Epoch { not result.has_led(epoch) }
  claim every supports in result.election.supporters { not supports }
  claim result.watch.reign == first_reign and result.watch.down_votes.is_empty()
  claim every answer in result.watch.last_answers { answer is none }

  Monitor { election: Election(id, layout), watch: Watch(layout) }
}

fn Monitor.id(self) -> MonitorId { @election.id }

// It remembers its votes and the latest reign, but not a campaign or a failover that it was
// running.
pub fn Monitor.restart(edit self, now: Duration) {
  claim @is_step_from(old self, none, [])
  claim @watch.last_answers == old @watch.last_answers

  @task = :watching
  @watch.start_over(now)
  @turns.forget_verdict()
  @suspected = none
}

pub fn Monitor.tick(edit self, now: Duration, edit log: List<Event>) -> List<Message> {
  claim @is_step_from(old self, none, result)
  claim every message in result { @may_vote(message, now) }

  // Only what it hears changes its view of the primary.
  claim identical(@watch, old @watch)

  // It only stands while it holds that the primary is down, and has heard a majority say so.
  claim if @election.epoch != old @election.epoch { @watch.verdict(now) is not none }

  // And only if the servers that haven't answered in the last 1s are too few to be a primary and
  // its acks, so that it could finish without them.
  claim if @election.epoch != old @election.epoch {
    @watch.last_answers.count(answer => answer is some(at) and now - at < 1s) + @watch.layout.acks
      >= @watch.last_answers.size
  }

  votes = @vote_on_primary(now, edit log)
  @end_task_if_over(now, edit log)
  @stand_if_due(now, edit log)
  @lead_if_elected(now, edit log)
  @probes(now) + votes + @work(now, edit log)
}

pub fn Monitor.receive(
  edit self,
  message: ToMonitor,
  now: Duration,
  edit log: List<Event>,
) -> List<Message> {
  claim @is_step_from(old self, message, result)
  claim every sent in result { @may_vote(sent, now) }

  // It only votes in an election while it holds that the primary to be replaced is down.
  claim if @election.epoch != old @election.epoch {
    @watch.suspicion(now) is not none and message is :canvass(_, _, reign) and reign == @watch.reign
  }

  // No message makes it stand, and it only takes a server to have answered if this is from that
  // server.
  claim if @task is :campaigning { old @task is :campaigning }
  claim every server, answer in @watch.last_answers {
    if message is :status(sender, _, _, _) | :barred(sender, _, _) | :supplied(sender, _)
        and sender == server {
      answer == now
    } else {
      answer == (old @watch.last_answers)[server]
    }
  }

  if message.server() is some(server) { @watch.note_answer(server, now) }

  match message {
    :status(server, reign, barrier, probed_at) => {
      @pace.note_round_trip(now - probed_at)
      @turns.note_epoch(barrier, now)
      @watch.note_status(server, reign, barrier, now)

      // Any monitor rewires a server that's behind, so that this outlasts the failover's leader.
      if reign.epoch < @watch.reign.epoch { return [:to_server(server, :follow(@watch.reign))] }
    }
    :down_vote(vote) => {
      @pace.note_postmark(vote.voter, vote.postmark, now)
      @turns.note_epoch(vote.latest_epoch, now)
      @watch.note_down_vote(vote.voter, vote.reign, vote.unheard, now)
    }
    :canvass(candidate, epoch, reign) => {
      @turns.note_epoch(epoch, now)
      agrees = reign == @watch.reign and @watch.suspicion(now) is not none
      if agrees and @election.vote_for(candidate, epoch) {
        if @task is :campaigning { @task = :watching }
        return [:to_monitor(candidate, :support(@id(), epoch))]
      }
    }
    :support(voter, epoch) => @election.note_support(voter, epoch)
    :barred(server, epoch, report) => if edit @task is :leading(failover) {
      failover.note_report(server, epoch, report, edit log)
    }
    :supplied(donor, transactions) => if edit @task is :leading(failover) {
      failover.note_supply(donor, transactions, edit log)
    }
  }

  []
}

fn Monitor.probes(self, now: Duration) -> List<Message> {
  List.filled_by(@election.layout.server_count(), server => :to_server(server, :probe(@id(), now)))
}

fn Monitor.tell_others(self, message_for: fn(MonitorId) -> ToMonitor) -> List<Message> {
  claim every sent in result {
    sent is :to_monitor(to, body) and to != @id() and body == message_for(to)
  }

  var messages = List<Message>()
  for other in 0..@election.layout.monitor_count {
    if other != @id() { messages.push(:to_monitor(other, message_for(other))) }
  }

  messages
}

fn Monitor.vote_on_primary(edit self, now: Duration, edit log: List<Event>) -> List<Message> {
  reign = @watch.reign
  suspicion = @watch.suspicion(now) else {
    if @suspected == reign { log.push(:reassured(reign.primary)) }
    @suspected = none
    return []
  }

  if @suspected != reign { log.push(:suspected(reign.primary, suspicion)) }
  @suspected = reign
  unheard = Frozen.of(@watch.unheard(now))
  @tell_others(other => {
    postmark = @pace.postmark(other, now)
    :down_vote(DownVote {
      voter: @id(),
      reign,
      latest_epoch: @turns.latest_epoch,
      postmark,
      unheard,
    })
  })
}

fn Monitor.end_task_if_over(edit self, now: Duration, edit log: List<Event>) {
  has_time = @turns.has_time(@pace, now)
  match @task {
    :watching => return
    :campaigning => {
      if has_time and @watch.suspicion(now) is not none { return }
      log.push(:not_elected(@election.epoch, @election.support()))
    }
    // A leader goes on even if the old primary comes back, since it may have barred some servers.
    :leading(failover) => if @watch.reign.epoch < failover.epoch {
      if has_time and @turns.latest_epoch == failover.epoch { return }
      log.push(:gave_up(failover.epoch, failover.holdup(is_giving_up: true)))
    }
  }

  @task = :watching
}

fn Monitor.stand_if_due(edit self, now: Duration, edit log: List<Event>) {
  down_votes = @watch.verdict(now) else {
    @turns.forget_verdict()
    return
  }

  // It isn't due until enough servers answer. A failover that can't finish would use up a turn, and
  // may bar servers that are still working.
  @turns.note_verdict(@watch.hears_enough(now), now)
  if @task is not :watching or not @turns.is_due(@election, @watch, @pace, now) { return }

  @election.stand(@turns.latest_epoch)
  @turns.note_epoch(@election.epoch, now)
  @task = :campaigning
  log.push(:stood(@election.epoch, @watch.reign.primary, down_votes))
}

fn Monitor.lead_if_elected(edit self, now: Duration, edit log: List<Event>) {
  if @task is not :campaigning or not @election.is_won() { return }
  @task = :leading(Failover(@id(), @election.layout, @election.epoch, now))
  log.push(:elected(@election.epoch, @election.support()))
}

fn Monitor.work(edit self, now: Duration, edit log: List<Event>) -> List<Message> {
  grace = @turns.grace(@pace, now)
  match edit @task {
    :watching => []
    :campaigning => @tell_others(_ => :canvass(@id(), @election.epoch, @watch.reign))
    :leading(failover) => {
      messages = failover.tick(now, grace, @watch.unheard_by_most(now), edit log)
      if failover.plan is some(plan) {
        @appointed = proof_only(@appointed.with_entry(failover.epoch, plan.successor))
      }

      messages
    }
  }
}
