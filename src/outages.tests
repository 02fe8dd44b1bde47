// Makes up scenarios whose faults, unlike those of `chaos`, aren't all mended.
import random

// When a scenario's random faults come.
pub data FaultTimes {
  count: Int,
  start: Duration,
  longest_lull: Duration,  // Before each fault.
  unit: Duration,          // Each lull is a multiple of this.
  aftermath: Duration,     // How long the run goes on after the last one.
}

// Returns the lines of the faults, and the `end` line. Each fault is one of a fresh list of
// actions.
pub fn FaultTimes.draw(
  self,
  edit rng: random.Rng,
  actions: fn(edit random.Rng) -> List<Text>,
) -> Text {
  var text = "", at = @start
  for _ in 0..@count {
    at += @unit * rng.between(0, @longest_lull.ms() / @unit.ms())
    choices = actions(edit rng)
    text.add("at {at} {choices[rng.below(choices.size)]}\n")
  }

  text + "end {at + @aftermath}\n"
}

// A cluster of any small shape. Its faults come at multiples of 50ms, and every message takes 5ms,
// so a test can work out for itself who has heard from whom.
pub fn random_outage(seed: Int) -> Text {
  var rng = random.new(seed)
  servers = List.filled_by(rng.between(2, 5), id => "db{id}")
  monitors = List.filled_by(rng.between(1, 5), id => "m{id}")
  nodes = servers + monitors
  header = "servers {servers.join(" ")}\nmonitors {monitors.join(" ")}\n"
    + "acks {rng.between(1, servers.size - 1)}\nat 0s delay 5ms 5ms\n"
  times = FaultTimes { count: 20, start: 1s, longest_lull: 1.2s, unit: 50ms, aftermath: 3s }
  header + times.draw(edit rng, (edit dice) => {
    server = servers[dice.below(servers.size)]
    monitor = monitors[dice.below(monitors.size)]
    node = nodes[dice.below(nodes.size)]
    [
      "heal",
      "crash {node}",
      "restart {node}",
      "isolate {node}",
      "isolate {server}",
      "isolate {monitors.join(" ")}",
      "cut {monitor} {server}",
    ]
  })
}

// Three servers and one monitor, with many local writes among the faults.
pub fn outage_with_strays(seed: Int) -> Text {
  var rng = random.new(seed)
  header = "servers a b c\nmonitors m\nacks {rng.between(1, 2)}\nat 1s isolate a\n"
  times = FaultTimes { count: 20, start: 1s, longest_lull: 1.2s, unit: 1ms, aftermath: 0s }
  header + times.draw(edit rng, (edit dice) => {
    server = ["a", "b", "c"][dice.below(3)]
    [
      "heal",
      "crash m",
      "restart m",
      "cut m {server}",
      "stray {server}",
      "isolate {server}",
      "crash {server}",
      "restart {server}",
    ]
  })
}
