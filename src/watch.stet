// One monitor's view of which servers answer, whether the primary is down, and how the others vote.
// Times are counted from the start of the run, and monitors never compare their clocks.
import ./layout { Layout, MonitorId, Reign, ServerId, first_reign }
import ./transactions { Epoch }

const down_after = 1s
const vote_lifetime = 500ms

pub table Suspicion   | reason: Str {
  unresponsive        | "it hasn't answered for {down_after}"
  unfinished_failover | "a failover has barred servers from it, and hasn't finished"
}

// What it keeps of another monitor's vote against the primary.
pub data HeardVote {
  heard_at: Duration,
  unheard: Frozen<Set<ServerId>>,  // The servers that the voter hadn't heard from lately.
}

pub type Watch {
  pub readonly layout: Layout,
  pub readonly reign: Reign = first_reign,  // The latest that it has heard of.
  highest_barrier: Epoch = 0,
  last_healthy: Duration = 0s,
  pub readonly last_answers: List<Duration?>,  // When it last heard from each server.
  pub readonly down_votes: Map<MonitorId, HeardVote> = Map(),  // Each other monitor's last.
}
  claim @last_answers.size == @layout.server_count()

pub fn Watch.new(layout: Layout) -> Watch {
  Watch { layout, last_answers: List.filled(layout.server_count(), none) }
}

pub fn Watch.start_over(edit self, now: Duration) {
  @last_healthy = now
  @down_votes.clear()
}

pub fn Watch.note_answer(edit self, server: ServerId, now: Duration) { @last_answers[server] = now }

pub fn Watch.note_status(edit self, server: ServerId, reign: Reign, barrier: Epoch, now: Duration) {
  @note_reign(reign, now)
  @highest_barrier = max(@highest_barrier, barrier)

  // A barred server never goes back to its primary. So if a failover stops halfway, it takes
  // another to mend the cluster, however well the primary answers.
  if server == @reign.primary and not @is_unfinished() { @last_healthy = now }
}

pub fn Watch.note_down_vote(
  edit self,
  voter: MonitorId,
  reign: Reign,
  unheard: Frozen<Set<ServerId>>,
  now: Duration,
) {
  @note_reign(reign, now)
  if reign == @reign { @down_votes[voter] = HeardVote { heard_at: now, unheard } }
}

pub fn Watch.suspicion(self, now: Duration) -> Suspicion? {
  if now - @last_healthy < down_after { return none }
  if @is_unfinished() { :unfinished_failover } else { :unresponsive }
}

// How many monitors say that the primary is down, if they're a majority and this is one of them.
pub fn Watch.verdict(self, now: Duration) -> Int? {
  claim if result is not none {
    @suspicion(now) is not none
      and 2 * (1 + @down_votes.count((_, vote) => now - vote.heard_at <= vote_lifetime))
        > @layout.monitor_count
  }

  _ = try @suspicion(now)
  votes = 1 + @down_votes.count((_, vote) => vote.is_live(now))
  if @layout.is_majority(votes) { votes } else { none }
}

// Whether enough servers to finish a failover have answered lately.
pub fn Watch.hears_enough(self, now: Duration) -> Bool {
  @last_answers.count(answer => is_recent(answer, now)) >= @layout.bar_quorum()
}

// The servers that it hasn't heard from lately.
pub fn Watch.unheard(self, now: Duration) -> Set<ServerId> {
  @servers_where(server => not is_recent(@last_answers[server], now))
}

// The servers that a majority of the monitors haven't heard from lately, as far as it knows. Such a
// server would only be voted down if it were promoted.
pub fn Watch.unheard_by_most(self, now: Duration) -> Set<ServerId> {
  @servers_where(server => {
    others = @down_votes.count((_, vote) => vote.is_live(now) and vote.unheard.has(server))
    @layout.is_majority(others + Int(not is_recent(@last_answers[server], now)))
  })
}

fn Watch.servers_where(self, matches: fn(ServerId) -> Bool) -> Set<ServerId> {
  var servers = Set<ServerId>()
  for server in 0..@layout.server_count() {
    if matches(server) { servers.add(server) }
  }

  servers
}

fn HeardVote.is_live(self, now: Duration) -> Bool { now - @heard_at <= vote_lifetime }

fn is_recent(answer: Duration?, now: Duration) -> Bool {
  answer is some(at) and now - at < down_after
}

// Whether the primary has answered or had a fresh start since then, and no failover is unfinished.
pub fn Watch.has_settled_since(self, time: Duration) -> Bool {
  @last_healthy >= time and not @is_unfinished()
}

fn Watch.is_unfinished(self) -> Bool { @highest_barrier > @reign.epoch }

fn Watch.note_reign(edit self, reign: Reign, now: Duration) {
  if reign.epoch <= @reign.epoch { return }
  @reign = reign
  @start_over(now)
}
