import random
import ./narration
import ./outages { FaultTimes, outage_with_strays, random_outage }
import ./reports { check_reports, one_monitor, report_of, steady }
import ./topology { describe }

fn unfinished_epoch(report: Str) -> Int? {
  rest = try report.cut_text("The failover of epoch ").1
  rest.cut(' ').0.to_int()
}

test "a failover is only unfinished until its successor takes office" {
  expect report_of("{one_monitor}at 1s crash a\nend 2.25s")
    .contains("is unfinished: it's waiting a moment for slow")
  expect not report_of("{one_monitor}at 1s crash a\nend 2.35s").contains("unfinished")
}

test "a failover whose leader crashed is shown as unfinished" {
  first = report_of("{one_monitor}at 1s cut a m\nat 2.15s mend a m\nat 2.25s crash m\nend 9s")
  expect first.contains(
    "The failover of epoch 1 is unfinished: its leader crashed or was restarted.\n"
      + "a is barred, and no monitor is leading a failover."
  )

  // Epoch 1 was given up with too few barred, and then epoch 2 barred them all.
  second =
    report_of("{one_monitor}at 0s cut a m\nat 1s isolate a b\nat 4s heal\nat 4.15s crash m\nend 9s")
  expect second.contains("The failover of epoch 2 is unfinished: its leader crashed")
}

test "a leader that hears from too few doesn't say that the old primary could go on" {
  // Epoch 1 barred both b and c, but only c answers epoch 2.
  expect report_of(
    "{one_monitor}never-promote c\nat 0s crash a\nat 1.1s crash b\nat 3s restart b\nat 3.05s crash b\nend 4s"
  ).contains("with 1 barred and 2 needed, it can't rule out a write that the rest acknowledged.\n")
}

test "a failover that barred nobody is forgotten once the primary is back" {
  text = report_of(
    "{one_monitor}at 0s cut a m\nat 1s isolate m\nat 2.95s crash m\nat 5s heal\nat 5s restart m"
  )
  expect text.contains("Nobody was promoted.\n\n")
  expect report_of(
    "{one_monitor}at 0s cut a m\nat 1s isolate m\nat 3.01s crash m\nat 5s heal\nat 5s restart m"
  ).contains("Nobody was promoted.\n\n")
}

test "a failover that barred a server is still named, though its leader never heard back" {
  faults =
    "at 1s isolate a\nat 2.15s heal\nat 2.15s cut x a\nat 2.15s cut x b\nat 2.207s isolate x\n"
      + "at 2.207s crash y\nat 9s crash a\nend 12s"
  report = report_of("{steady}{faults}")
  expect report.contains("epoch 1 is unfinished: with 0 barred") and report.contains("at 8.960s")
}

test "the report accounts for every bar" {
  set_time_limit(120s)
  check_reports((run, report) => {
    primary = run.cluster.servers[run.cluster.latest_primary()]
    for server in run.cluster.servers {
      if server.barrier <= primary.reign.epoch { continue }
      expect unfinished_epoch(report) is some(epoch) and epoch >= server.barrier
    }
  })
}

// A failover meets trouble just as it starts. Later the primary may crash, with or without the
// monitors for another.
fn two_outages(seed: Int) -> Text {
  var rng = random.new(seed)
  at = 2s + 50ms * rng.between(2, 7)
  var text = "{steady}at 1s isolate a\n"
  troubles = ["isolate x", "isolate x c", "crash x", "restart x"]
  if rng.chance(0.7) { text.add("at {at - 50ms * rng.below(2)} heal\n") }
  text.add("at {at} {troubles[rng.below(troubles.size)]}\n")
  if rng.chance(0.5) { text.add("at {at} crash z\n") }

  times = FaultTimes { count: 6, start: at, longest_lull: 2s, unit: 50ms, aftermath: 2s }
  text + times.draw(edit rng, _ => {
    ["heal", "crash a", "crash a", "restart a", "crash x", "crash y", "restart x", "isolate y"]
  })
}

// This watches the nodes themselves, and doesn't use the timeline.
test "a failover is only blamed while it runs, if it barred a server, or until a write gets through" {
  set_time_limit(120s)
  var forgotten = 0
  for seed in 0..300 {
    var run = Simulation(scenario.parse(two_outages(seed)), seed)
    var has_barred = Set<Epoch>(), count_at_end = Map<Epoch, Int>(), led = Set<Epoch>()

    // Each step then ends just after the faults and the ticks, and before any message arrives.
    run.run_until(1ms)
    while run.now < run.scenario.end {
      run.run_until(run.now + 50ms)
      count = run.cluster.servers.sum(server => server.acknowledged.count())
      for server in run.cluster.servers { has_barred.add(server.barrier) }
      were_led = replace(edit led, Set.of(running_failovers(run).map(failover => failover.epoch)))
      for epoch in were_led.union(led) { count_at_end[epoch] = count }

      primary = run.cluster.servers[run.cluster.latest_primary()]
      epochs = count_at_end.keys().filter(epoch => epoch > primary.reign.epoch)
      to_blame = epochs.filter(epoch => has_barred.has(epoch) or count_at_end.get(epoch) == count)
      blamed = unfinished_epoch(describe(run))
      if blamed is some(epoch) { expect to_blame.has(epoch) }
      if run.down.has(:server(primary.id)) {
        expect blamed == to_blame.max()
        forgotten += Int(blamed != epochs.max())
      }
    }
  }

  expect forgotten >= 400
}

test "a leader that every server has answered is about to choose" {
  faults = each("at 2.15s heal\nend 2.25s", "at 2.15s isolate x\nat 4s heal\nend 4.05s")
  expect report_of("{steady}at 1s isolate a\n{faults}")
    .contains("The failover of epoch 1 is unfinished: it's about to choose.\n")
}

// The servers answer the leader just before its turn ends, or before it hears of a later one.
fn late_answers(seed: Int) -> Text {
  var rng = random.new(seed)
  text = "{steady}at 1s isolate a\nat 2.15s isolate x\n"
  faults = ["", "at 1s crash a", "at 0s stray b", "never-promote b c\nat 1s crash a", "prefer c"]
  "{text}{faults[rng.below(faults.size)]}\nat {rng.between(3500, 4100)}ms heal\nend 5s"
}

test "a leader is only said to wait while it leads and a server hasn't answered" {
  set_time_limit(120s)
  var reasons = Set<Text>()
  for seed in 0..200 {
    text = if seed % 2 == 0 { late_answers(seed) } else { random_outage(seed) }
    var run = Simulation(scenario.parse(text), seed)
    while run.now < run.scenario.end {
      run.run_until(run.now + 50ms)
      report = describe(run)
      epoch = unfinished_epoch(report) else continue
      failover = running_failovers(run).first_where(failover => failover.epoch == epoch)
      unanswered = failover.map(running => running.reports.count(entry => entry is none))
      if report.contains("waiting a moment") { expect unanswered is some(count) and count > 0 }
      if report.contains("about to choose") { expect unanswered == 0 and failover?.plan is none }
      if report.contains("turn ended") { expect failover is none }
      for reason in ["waiting a moment", "about to choose", "turn ended"] {
        if report.contains(reason) { reasons.add(reason) }
      }
    }

    timeline = narration.timeline(run.timeline, run.scenario)
    expect not timeline.contains("waiting a moment") and not timeline.contains("about to choose")
  }

  expect reasons.size == 3
}

test "the report says why there's no new primary" {
  expect report_of("{one_monitor}at 1s crash a\nat 1s crash m")
    .contains("a majority, and 0 of 1 are running.\n")
  expect report_of("{one_monitor}at 0s cut a m\nat 1s isolate a b")
    .contains("is unfinished: with 1 barred and 2 needed,")
  expect report_of("{one_monitor}never-promote b c\nat 1s crash a").contains(
    "is unfinished: no barred server is fit to be promoted.\n  a: didn't answer in time\n"
  )
}

test "a crashed leader isn't shown as leading, nor a primary that's out of action as stalled" {
  down = report_of("{one_monitor}at 1s crash a\nat 2s crash b\nat 2.5s crash m\nend 4s")
  expect down.contains("a is down, and no monitor is leading") and not down.contains("stalled")
  barred = report_of("{one_monitor}at 1s cut a m\nat 2.15s mend a m\nat 2.25s crash m\nend 4s")
  expect barred.contains("the last primary, barred in epoch 1\n") and not barred.contains("stalled")
}

test "if the monitors have lost the primary and none leads, the report says what stands in the way" {
  set_time_limit(120s)
  var cut_off = 0, out_of_reach = 0
  check_reports((run, report) => {
    layout = run.scenario.layout
    primary = run.cluster.servers[run.cluster.latest_primary()]
    is_out_of_action = not primary.is_primary() or run.down.has(:server(primary.id))
    var running = 0, is_led = false, reaches = List<Int>()
    for id, monitor in run.cluster.monitors {
      if run.down.has(:monitor(id)) { continue }
      running += 1
      if monitor.task is :leading(_) { is_led = true }
      reached = run.cluster.servers.map(server => server.id).filter(server => {
        not run.down.has(:server(server)) and run.network.connects(:monitor(id), :server(server))
      })

      if is_out_of_action or not reached.has(primary.id) { reaches.push(reached.size) }
    }

    line = report.lines().first_where(line => line.contains("no monitor is leading"))
    expect (line is not none) == (not is_led and (is_out_of_action or 2 * reaches.size > running))
    (cause, some(obstacle)) = (line else return).cut_text(
      ", and no monitor is leading a failover. "
    ) else panic("the line has two sentences")
    expect cause.ends_with(" is cut off from most running monitors") == not is_out_of_action
    cut_off += Int(not is_out_of_action)

    needed = layout.server_count() - layout.acks
    if 2 * reaches.size > layout.monitor_count and reaches.max() is some(most) and most < needed {
      servers = if needed == 1 { "server" } else { "servers" }
      expect obstacle == "That has to bar {needed} {servers}, and would reach at most {most}."
      out_of_reach += 1
    } else {
      expect obstacle
        == "That takes the votes of a majority, and {running} of {layout.monitor_count} are running."
    }
  })

  expect cut_off >= 1000 and out_of_reach >= 1000
}

test "the report says when a primary has too few replicas" {
  text = report_of("{one_monitor}at 1s cut a b\nat 1s crash c")
  expect text.contains("replica; cut off from the primary\n") and text.contains("replica; down\n")
  expect text.ends_with("Writes are stalled: each needs 1 replica, and a can reach 0.\n")
}

test "a server that's set aside doesn't count as a replica" {
  expect report_of("{one_monitor}at 0s stray c\nat 1s crash a\nend 4s")
    .ends_with("Writes are stalled: each needs 1 replica, and b can reach 0.\n")
}

test "the report says when no write has been acknowledged for 1s" {
  (faults, wait) = each(
    ("at 1s lose 100%\nend 5s", "4.040s"),
    ("at 1s lose 100%\nend 1960ms", "1.000s"),
    ("at 0s lose 100%\nend 1s", "1.000s"),
    ("at 1s crash a\nat 4s delay 30s 30s\nend 6s", "2.040s"),
  )
  expect report_of("{steady}{faults}")
    .ends_with(".\nWrites are stalled: none has been acknowledged for {wait}.\n")
}

test "it doesn't say so any sooner, or if it has a better reason" {
  faults = each(
    "at 1s lose 100%\nend 1959ms",
    "at 1s crash a\nend 5s",
    "at 1s crash a\nat 1s crash x\nat 1s crash y\nend 5s",
    "at 1s cut a b\nat 1s cut a c\nend 5s",
  )
  expect not report_of("{steady}{faults}").contains("none has been acknowledged")
}

// This watches the servers' acknowledgments itself, and doesn't use the run's record of their
// times.
test "a primary in action is called stalled after 1s without an acknowledgment, whatever the cause" {
  set_time_limit(120s)
  troubles = ["lose 0%", "lose 80%", "lose 100%", "delay 900ms 900ms", "delay 1ms 30s"]
  for seed in 0..100 {
    text = "{outage_with_strays(seed)}\nat 1s heal\nat 1s {troubles[seed % troubles.size]}"
    var run = Simulation(scenario.parse(text), seed), total = 0, quiet_for = 0s
    while run.now < run.scenario.end {
      run.run_until(run.now + 250ms)
      before = replace(edit total, run.cluster.servers.sum(server => server.acknowledged.count()))
      quiet_for = if total > before { 0s } else { quiet_for + 250ms }

      primary = run.cluster.servers[run.cluster.latest_primary()]
      report = describe(run)
      if quiet_for >= 1s and primary.is_primary() and not run.down.has(:server(primary.id)) {
        expect report.count("Writes are stalled") == 1
      } else {
        expect not report.contains("none has been acknowledged")
      }
    }
  }
}
