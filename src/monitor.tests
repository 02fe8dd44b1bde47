import ./helpers { holding, layout_of, server_set, set_of }
import ./pace { Postmark }

// A vote from a monitor that hears every server, which doesn't time the network.
fn vote_from(voter: MonitorId, latest_epoch: Epoch = 0, reign: Reign = first_reign) -> ToMonitor {
  postmark = Postmark { sent_at: 0s, lag: none }
  :down_vote(DownVote { voter, reign, latest_epoch, postmark, unheard: Frozen.of(Set()) })
}

fn Monitor.tell(edit self, message: ToMonitor, now: Duration) -> ignorable List<Message> {
  var log = List<Event>()
  @receive(message, now, edit log)
}

fn Monitor.events_at(edit self, now: Duration) -> ignorable List<Event> {
  var log = List<Event>()
  _ = @tick(now, edit log)
  log
}

// Both replicas answer, which is just enough to finish a failover. These answers aren't timed.
fn Monitor.hear_replicas(edit self, now: Duration) {
  for server in 0..3 {
    if server != @watch.reign.primary { @tell(:supplied(server, set_of([])), now) }
  }
}

fn leader() -> Monitor {
  var monitor = Monitor(0, layout_of(3))
  expect monitor.events_at(1s) == [:suspected(0, :unresponsive)]
  monitor.tell(vote_from(1), 1s)
  monitor.hear_replicas(1s)
  expect monitor.events_at(1.1s) == [:stood(1, 0, 2)]
  expect monitor.events_at(1.2s).is_empty()
  monitor.tell(:support(2, 1), 1.2s)
  expect monitor.events_at(1.3s) == [:elected(1, 2)]
  monitor
}

test "a leader gives up when its turn ends" {
  var monitor = leader()
  expect monitor.events_at(3s).is_empty()
  expect monitor.events_at(3.1s) == [:gave_up(1, :too_few_barred(0))]
}

test "a leader makes way for a later epoch" {
  var monitor = leader()
  monitor.tell(:canvass(1, 2, first_reign), 1.3s)
  expect monitor.events_at(1.4s) == [:gave_up(1, :too_few_barred(0))]
}

test "a restart ends a failover, but doesn't free the vote" {
  var monitor = leader()
  monitor.restart(2s)
  expect monitor.task is :watching
  expect monitor.tell(:canvass(1, 1, first_reign), 3s).is_empty()
  expect monitor.tell(:canvass(1, 2, first_reign), 3s) == [:to_monitor(1, :support(0, 2))]
}

test "a monitor on its own never stands, and takes its vote back if the primary answers" {
  var monitor = Monitor(0, layout_of(3))
  monitor.events_at(1s)
  monitor.hear_replicas(1h)
  expect monitor.events_at(1h).is_empty()
  monitor.tell(:status(0, first_reign, 0, 1h), 1h)
  expect monitor.events_at(1h) == [:reassured(0)]
}

fn Monitor.down_votes_at(edit self, now: Duration) -> List<Message> {
  var log = List<Event>()
  @tick(now, edit log).filter(message => message is :to_monitor(_, :down_vote(_)))
}

test "a monitor votes the primary down from 1s after its last answer, until its next" {
  var monitor = Monitor(1, layout_of(3))
  monitor.tell(:status(0, first_reign, 0, 5s), 5s)
  expect monitor.down_votes_at(5.999s).is_empty()

  // It says so on every tick, since a vote may be lost, and expires.
  monitor.tell(:supplied(2, set_of([])), 5.5s)
  unheard = Frozen.of(server_set([0, 1]))
  for now in [6s, 6.1s] {
    postmark = Postmark { sent_at: now, lag: none }
    vote = DownVote { voter: 1, reign: first_reign, latest_epoch: 0, postmark, unheard }
    expect monitor.down_votes_at(now)
      == [:to_monitor(0, :down_vote(vote)), :to_monitor(2, :down_vote(vote))]
  }

  monitor.tell(:status(0, first_reign, 0, 6.15s), 6.15s)
  expect monitor.down_votes_at(6.2s).is_empty()
}

test "the others' votes don't make a monitor vote down a primary that it hears" {
  var monitor = Monitor(0, layout_of(3))
  monitor.tell(:status(0, first_reign, 0, 5s), 5s)
  for voter in 1..3 { expect monitor.tell(vote_from(voter), 5.1s).is_empty() }

  expect monitor.down_votes_at(5.2s).is_empty() and monitor.task is :watching
}

test "a monitor doesn't support a bid to replace a primary that's already been replaced" {
  var monitor = Monitor(2, layout_of(3))
  reign = Reign { epoch: 1, primary: 1 }
  monitor.tell(:status(1, reign, 1, 2s), 2s)
  expect monitor.tell(:canvass(0, 2, first_reign), 5s).is_empty()
  expect monitor.tell(:canvass(0, 2, reign), 5s) == [:to_monitor(0, :support(2, 2))]
}

test "a monitor that hears the primary supports nobody" {
  var monitor = Monitor(0, layout_of(3))
  monitor.tell(:status(0, first_reign, 0, 5s), 5s)
  expect monitor.tell(:canvass(1, 1, first_reign), 5.5s).is_empty()
}

test "any monitor rewires a server that's behind" {
  var monitor = Monitor(2, layout_of(3))
  reign = Reign { epoch: 1, primary: 1 }
  expect monitor.tell(:status(1, reign, 1, 2s), 2s).is_empty()
  expect monitor.tell(:status(0, first_reign, 0, 2s), 2s) == [:to_server(0, :follow(reign))]
}

// Ticks it every 100ms, with the replicas' answers and another monitor's vote against the primary
// before each tick. Returns when it stood, and for which epoch.
fn Monitor.next_bid(edit self, from: Duration) -> (Duration, Epoch)? {
  for tenths in 0..50 {
    now = from + 100ms * tenths
    @hear_replicas(now)
    @tell(vote_from((@id() + 1) % 3, reign: @watch.reign), now)
    for event in @events_at(now) {
      if event is :stood(epoch, _, _) { return (now, epoch) }
    }
  }

  none
}

test "monitors stand 300ms apart, in an order that rotates, once the last candidate has had 2s" {
  id = each(0..3)
  var first = Monitor(id, layout_of(3))
  expect first.next_bid(1s) == ([1s, 1.3s, 1.6s][id], 1)

  // It may hear of an epoch from a server or from a monitor.
  var second = Monitor(id, layout_of(3))
  second.tell(
    each(ToMonitor.status(1, first_reign, 1, 1s), vote_from((id + 1) % 3, latest_epoch: 1)),
    1s,
  )
  expect second.next_bid(1s) == ([3.6s, 3s, 3.3s][id], 2)
}

test "a monitor waits for its place again if the verdict lapsed" {
  var monitor = Monitor(1, layout_of(3))
  monitor.tell(vote_from(0), 1s)
  monitor.hear_replicas(1s)
  monitor.events_at(1s)
  expect monitor.events_at(1.6s).is_empty()
  expect monitor.next_bid(5s) == (5.3s, 1)
}

test "a restarted monitor suspects the primary afresh, and waits for its place again" {
  var monitor = Monitor(1, layout_of(3))
  monitor.tell(vote_from(0), 1s)
  monitor.hear_replicas(1s)
  monitor.events_at(1s)
  monitor.restart(1.1s)
  monitor.hear_replicas(2.1s)
  monitor.tell(vote_from(0), 2.1s)
  expect monitor.events_at(2.1s) == [:suspected(0, :unresponsive)]
  expect monitor.next_bid(2.2s) == (2.4s, 1)
}

test "a monitor's stagger starts once it has enough answers, and again if they lapse" {
  var monitor = Monitor(2, layout_of(3))
  if each(false, true) { monitor.hear_replicas(500ms) }
  for tenths in 10..50 {
    monitor.tell(vote_from(0), 100ms * tenths)
    monitor.events_at(100ms * tenths)
    expect monitor.task is :watching
  }

  expect monitor.next_bid(5s) == (5.6s, 1)
}

test "a monitor that hears no server still votes, and supports a candidate" {
  var monitor = Monitor(0, layout_of(3))
  expect monitor.down_votes_at(1s).size == 2
  expect monitor.tell(:canvass(1, 1, first_reign), 1s) == [:to_monitor(1, :support(0, 1))]
}

fn candidate() -> Monitor {
  var monitor = Monitor(0, layout_of(3))
  expect monitor.next_bid(1s) == (1s, 1)
  monitor
}

test "a candidate drops its bid when its turn ends" {
  var monitor = candidate()
  expect monitor.events_at(2.9s).is_empty()
  expect monitor.events_at(3s) == [:not_elected(1, 1)]
}

test "a candidate drops its bid if the primary answers, even with a majority" {
  var monitor = candidate()
  monitor.tell(:support(1, 1), 1.05s)
  monitor.tell(:status(0, first_reign, 0, 1.05s), 1.05s)
  expect monitor.events_at(1.1s) == [:reassured(0), :not_elected(1, 2)]
}

test "a candidate that supports a later one stops its own campaign" {
  var monitor = candidate()
  expect monitor.tell(:canvass(1, 2, first_reign), 1.05s) == [:to_monitor(1, :support(0, 2))]
  expect monitor.task is :watching
}

test "a leader goes on though the primary answers" {
  var monitor = leader()
  monitor.tell(:status(0, first_reign, 0, 1.35s), 1.35s)
  expect monitor.events_at(1.4s) == [:reassured(0)] and monitor.task is :leading(_)
}

// A replica answers many probes, each after 600ms.
fn Monitor.slow_down(edit self, now: Duration) {
  for _ in 0..100 { @tell(:status(1, first_reign, 0, now - 600ms), now) }
}

test "a leader's turn grows if the network slows down during it" {
  var monitor = leader()
  monitor.slow_down(2s)
  expect monitor.events_at(4.6s).is_empty()
  expect monitor.events_at(4.7s) == [:gave_up(1, :too_few_barred(0))]
}

test "a long turn holds up a retry, but not the failover of the primary that it promoted" {
  var monitor = Monitor(1, layout_of(3))
  monitor.slow_down(1s)
  monitor.tell(:status(1, first_reign, 1, 400ms), 1s)
  var retrying = copy monitor
  expect retrying.next_bid(1s) == (4.6s, 2)

  monitor.tell(:status(1, Reign { epoch: 1, primary: 1 }, 1, 900ms), 1.5s)
  expect monitor.next_bid(1.5s) == (3s, 2)
}

test "on a slow network, monitors stand further apart, but only for a retry" {
  id = each(0..3)
  var first = Monitor(id, layout_of(3))
  first.slow_down(1s)
  var retrying = copy first
  expect first.next_bid(1s) == ([1s, 1.3s, 1.6s][id], 1)

  retrying.tell(vote_from((id + 1) % 3, latest_epoch: 1), 1s)
  expect retrying.next_bid(4s) == ([6.7s, 4.6s, 5.7s][id], 2)
}

test "a bid from long ago doesn't make a retry, even for a monitor that never hears the primary" {
  var monitor = Monitor(2, layout_of(3))
  monitor.slow_down(1s)
  monitor.tell(vote_from(0, latest_epoch: 1), 1s)
  expect monitor.next_bid(60s) == (60.3s, 2)
}

test "a retry that had to wait for answers still has a retry's stagger" {
  var monitor = Monitor(2, layout_of(3))
  monitor.slow_down(1s)
  for tenths in 10..100 {
    monitor.tell(vote_from(0, latest_epoch: 1), 100ms * tenths)
    monitor.events_at(100ms * tenths)
  }

  expect monitor.next_bid(10s) == (11.1s, 2)
}

test "a leader that could have chosen says that its turn ended, even if a later epoch ends it" {
  var monitor = leader()
  for server in each(0, 1)..3 { monitor.tell(:barred(server, 1, holding([])), 1.35s) }
  monitor.tell(:canvass(1, 2, first_reign), 1.35s)
  expect monitor.events_at(1.4s) == [:gave_up(1, :turn_ended)]
}
