// Makes up a scenario. It's written as text, so that a surprising one can be saved and edited.
import random

const round_count = 4

// Each round has a fault that's aimed at the servers, and a second that may strike during the
// failover. All of them end before the run does, so the cluster should recover.
pub fn write_scenario(seed: Int) -> Text {
  var rng = random.new(seed)
  servers = List.filled_by(rng.between(3, 7), id => "db{id + 1}")
  monitors = List.filled_by(pick(edit rng, [3, 3, 5]), id => "m{id + 1}")
  nodes = servers + monitors

  var text = "# Made up from seed {seed}.\n"
  text.add("servers {servers.join(" ")}\nmonitors {monitors.join(" ")}\n")
  text.add("never-promote {pick(edit rng, servers[1..])}\n")
  text.add("acks {rng.between(1, servers.size / 2)}\n\n")
  text.add("at 0s lose {rng.between(0, 15)}%\nat 0s repeat {rng.between(0, 15)}%\n")
  text.add("at 0s delay 1ms {rng.between(5, 80)}ms\n")

  var start = 1s
  for round in 0..round_count {
    // Ties go to the servers that are listed first, so the primary is usually one of those.
    target = servers[rng.below(min(round + 1, servers.size))]
    other = pick(edit rng, nodes.filter(node => node != target))
    second = start + 1ms * rng.between(1000, 2200)
    end = second + 1ms * rng.between(500, 3000)
    text.add("\n")
    if rng.chance(0.2) { text.add("at {start} stray {pick(edit rng, servers)}\n") }
    text.add(fault(edit rng, target, other, start, end))
    text.add(
      fault(edit rng, other, pick(edit rng, nodes.filter(node => node != other)), second, end)
    )
    text.add("at {end} heal\n")
    start = end + 1ms * rng.between(500, 3000)
  }

  text + "\nat {start} lose 0%\n"
}

fn fault(edit rng: random.Rng, node: Str, other: Str, from: Duration, until: Duration) -> Text {
  match rng.below(6) {
    0 => "at {from} cut {node} {other}\n"
    1 => "at {from} isolate {node}\n"
    2 => "at {from} isolate {node} {other}\n"
    else => "at {from} crash {node}\nat {until} restart {node}\n"
  }
}

fn pick<T: Copy>(edit rng: random.Rng, choices: [T]) -> T { choices[rng.below(choices.size)] }
