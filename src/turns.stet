// One monitor's view of whose turn it is: how long the latest epoch's candidate has left, and when
// to stand itself. pace.stet says how long each timer is.
import ./election { Election }
import ./pace { Pace, shortest_timers }
import ./transactions { Epoch }
import ./watch { Watch }

pub type Turns {
  pub readonly latest_epoch: Epoch = 0,  // The latest that it has heard of.
  turn_began: Duration? = none,          // When it heard of that epoch.
  // Since when a majority has said that the primary is down. This dates the trouble, and so tells a
  // retry from a first attempt. It runs on while too few servers answer, or a retry that had to
  // wait for them would pass for a first attempt, and have too short a stagger for a slow network.
  verdict_since: Duration? = none,
  // Since when it has had both that verdict and enough answers. The stagger is counted from this.
  // Counted from the verdict, every monitor's could run out while they wait for the same server,
  // and they would all stand at once when it answered.
  ready_since: Duration? = none,
}

pub fn Turns.new() -> Turns { Turns {} }

pub fn Turns.note_epoch(edit self, epoch: Epoch, now: Duration) {
  if epoch <= @latest_epoch { return }
  @latest_epoch = epoch
  @turn_began = now
}

pub fn Turns.note_verdict(edit self, hears_enough: Bool, now: Duration) {
  @verdict_since = @verdict_since else now
  @ready_since = if hears_enough { @ready_since else now } else { none }
}

pub fn Turns.forget_verdict(edit self) {
  @verdict_since = none
  @ready_since = none
}

// It stands once it's ready, the latest candidate has had its turn, and each monitor that's ahead
// of it has had a stagger in which to stand first.
pub fn Turns.is_due(self, election: Election, watch: Watch, pace: Pace, now: Duration) -> Bool {
  ready_since = @ready_since else return false

  // A first attempt starts promptly on any network, even if an earlier failover had a long turn.
  timers = if @is_retry(watch, pace) { pace.timers() } else { shortest_timers }
  now >= max(ready_since, @turn_ends(timers.turn)) + timers.stagger * @place(election)
}

// Whether its verdict is on the same trouble that the latest turn was meant to end.
fn Turns.is_retry(self, watch: Watch, pace: Pace) -> Bool {
  began = @turn_began else return false
  @verdict_since is some(since)
    and since <= began + pace.timers().turn
    and not watch.has_settled_since(began)
}

// How many staggers it waits before it stands. The order rotates with each epoch, so a monitor that
// can't finish a failover doesn't always lead.
fn Turns.place(self, election: Election) -> Int {
  count = election.layout.monitor_count
  place = (election.id - @latest_epoch).floor_mod(count)

  // A candidate times its turn from when it stood, and the others from when they heard of that. So
  // once it has gone to the back, it leaves time for a round trip, or it would split the next vote.
  has_gone_to_back = count > 1 and place == count - 1 and election.stood_in(@latest_epoch)
  if has_gone_to_back { place + 1 } else { place }
}

// Whether the latest epoch's candidate still has time.
pub fn Turns.has_time(self, pace: Pace, now: Duration) -> Bool {
  now < @turn_ends(pace.timers().turn)
}

// How long a leader waits for slow servers. A failover that can finish within the shortest turn
// isn't held up by a slow network's longer wait.
pub fn Turns.grace(self, pace: Pace, now: Duration) -> Duration {
  if now < @turn_ends(shortest_timers.turn) { shortest_timers.grace } else { pace.timers().grace }
}

// When the latest epoch's candidate runs out of time, if a turn is this long.
fn Turns.turn_ends(self, length: Duration) -> Duration {
  if @turn_began is some(began) { began + length } else { 0s }
}
