// One monitor's measure of how long a round trip takes, and the timers that follow from that. They
// depend on the network as it is now, and not on how many attempts have failed.
import ./layout { MonitorId }

// The slowest that failovers have to allow for. Anything slower counts as this, so that a few very
// late messages can't hold up the next attempt for long.
const longest_round_trip = 2s

pub data Timers {
  turn: Duration,     // How long each candidate has, for its election and its failover.
  stagger: Duration,  // The gap between monitors' bids, which keeps them from splitting the vote.
  // How long a leader waits for the rest of the servers. A slow one may be the best successor, or
  // may hold an unacknowledged write for which it would otherwise be set aside.
  grace: Duration,
}

pub const shortest_timers = Timers { turn: 2s, stagger: 300ms, grace: 300ms }

// Votes carry this, so that a monitor that reaches no server can time the network too.
pub data Postmark {
  sent_at: Duration,
  lag: Duration?,  // Of the last vote that came the other way.
}

pub type Pace {
  round_trip: Duration = 0s,  // A moving average.
  // How long each monitor's last vote seemed to take. That includes the difference between the two
  // clocks, which cancels out when the lags of both directions are added.
  lags: Map<MonitorId, Duration> = Map(),
}

pub fn Pace.new() -> Pace { Pace {} }

pub fn Pace.note_round_trip(edit self, taken: Duration) {
  @round_trip += (min(taken, longest_round_trip) - @round_trip) / 8
}

pub fn Pace.postmark(self, to: MonitorId, now: Duration) -> Postmark {
  Postmark { sent_at: now, lag: @lags.get(to) }
}

pub fn Pace.note_postmark(edit self, from: MonitorId, postmark: Postmark, now: Duration) {
  lag = now - postmark.sent_at
  @lags[from] = lag
  if postmark.lag is some(outward) { @note_round_trip(outward + lag) }
}

pub fn Pace.timers(self) -> Timers {
  // It takes a round trip each to be elected, to bar, to fetch and to promote, and two more for the
  // replicas to join and spread the news.
  turn = @round_trip * 6

  // Any two candidates have a voter in common, who passes on news of an epoch at its next tick. So
  // the next in line may hear of a turn two messages late, and its bid takes a third to arrive.
  stagger = @round_trip * 3 / 2 + 150ms

  // Reports take a round trip on average, so this leaves some room for the slower ones.
  grace = @round_trip * 3 / 2

  Timers {
    turn: max(turn, shortest_timers.turn),
    stagger: max(stagger, shortest_timers.stagger),
    grace: max(grace, shortest_timers.grace),
  }
}
