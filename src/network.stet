// A simulated network. It decides whether and when each message arrives, and never looks inside
// one.
import random
import ./cluster { Ticket }
import ./scenario { Node, Percent }

pub data Arrival {
  at: Duration,
  ticket: Ticket,
  from: Node,
  to: Node,
  is_repeated: Bool,  // Whether the same message will arrive again.
}

pub type Network {
  rng: random.Rng,
  pub loss: Percent = 0,
  pub repeats: Percent = 0,
  pub least_delay: Duration = 1ms,
  pub most_delay: Duration = 10ms,
  cuts: Set<(Node, Node)> = Set(),
  arrivals: Heap<Arrival> = Heap(),
}

pub fn Network.new(seed: Int) -> Network { Network { rng: random.new(seed) } }

pub fn Network.cut(edit self, a: Node, b: Node) {
  @cuts.add((a, b))
  @cuts.add((b, a))
}

pub fn Network.mend(edit self, a: Node, b: Node) {
  @cuts.swap_remove((a, b))
  @cuts.swap_remove((b, a))
}

pub fn Network.heal(edit self) { @cuts.clear() }

pub fn Network.connects(self, from: Node, to: Node) -> Bool { not @cuts.has((from, to)) }

// Returns false if the message is lost.
pub fn Network.send(edit self, ticket: Ticket, from: Node, to: Node, now: Duration) -> Bool {
  if not @connects(from, to) or @happens(@loss) { return false }
  @schedule(ticket, from, to, now, @happens(@repeats))
  true
}

// Removes and returns the next arrival, if it's due by `deadline`.
pub fn Network.next_arrival(edit self, deadline: Duration) -> Arrival? {
  if (try @arrivals.peek()).at > deadline { return none }
  arrival = try @arrivals.pop(is_earlier)
  if arrival.is_repeated {
    @schedule(arrival.ticket, arrival.from, arrival.to, arrival.at, false)
  }

  arrival
}

fn Network.schedule(
  edit self,
  ticket: Ticket,
  from: Node,
  to: Node,
  now: Duration,
  is_repeated: Bool,
) {
  delay = 1us * @rng.between(@least_delay.micros(), @most_delay.micros())
  @arrivals.push(Arrival { at: now + delay, ticket, from, to, is_repeated }, is_earlier)
}

fn Network.happens(edit self, chance: Percent) -> Bool { @rng.below(100) < chance }

fn is_earlier(a: Arrival, b: Arrival) -> Bool { (a.at, a.ticket) < (b.at, b.ticket) }
