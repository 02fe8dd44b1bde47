import ./audit { members }
import ./outages { outage_with_strays }
import ./reports {
  check_reports, one_monitor, report_of, steady, unfinished_epoch, writes_come_back,
}
import ./scenario
import ./transactions { Transaction }

test "a failover's result is shown with its reasons" {
  expect report_of("{one_monitor}never-promote b\nat 1s cut a c\nat 1.2s crash a\nend 4s") == """
    Topology at 4.000s
    c     e0:1-23 e1:1-27  primary in epoch 1
    └─ b  e0:1-23 e1:1-27  replica; never promotable
    a     e0:1-23          former primary, which hasn't heard of the failover; down

    m chose c in epoch 1, as the first fit server with the fewest gaps:
      a: didn't answer in time
      b: passed over, as it's marked never promotable
      c: fit, lacking e0:20-23

    Acknowledged: 50 writes (e0:1-23 e1:1-27). c holds them all.
    The last was at 3.960s, and the longest pause before then was 1.607s.

    """
}

test "the reasons say that a server is preferred only if the chosen one is" {
  faults = "{each("never-promote b", "at 0s stray b")}\nat 1s crash a\nend 4s\n"
  expect report_of("{one_monitor}{faults}prefer b c")
    .contains("m chose c in epoch 1, as it's preferred:\n")
  expect report_of("{one_monitor}{faults}prefer b") == report_of("{one_monitor}{faults}")
}

test "the count includes what a primary acknowledged before it was restarted" {
  text = "servers a b c\nmonitors x y z\nat 1s crash a\nat 5s restart a\nend 6s"
  expect report_of(text).contains("Acknowledged: 88 writes (e0:1-19 e1:1-69). b holds them all.\n")
}

test "a run in which nothing happens" {
  expect report_of("{one_monitor}end 0s")
    .ends_with("\nNobody was promoted.\n\nNo write was acknowledged.\n")
}

test "it says why there's no new primary" {
  expect report_of("{one_monitor}at 1s crash a\nat 1s crash m")
    .contains("a majority, and 0 of 1 are running.\n")
  expect report_of("{one_monitor}at 0s cut a m\nat 1s isolate a b")
    .contains("is unfinished: with 1 barred and 2 needed,")
  expect report_of("{one_monitor}never-promote b c\nat 1s crash a").contains(
    "is unfinished: no barred server is fit to be promoted.\n  a: didn't answer in time\n"
  )
}

test "it says why a server isn't beneath the primary" {
  expect report_of("{one_monitor}at 0s stray c\nat 1s crash a")
    .contains("set aside, as it holds 1 stray local write\n")
  expect report_of("{one_monitor}at 1s isolate a\nat 4s heal")
    .contains("were left behind (e0:20-80)\n")
  expect report_of("{one_monitor}acks 2\nat 1s isolate a c")
    .contains("still follows a, as it hasn't heard")
  expect report_of("{one_monitor}at 1s crash a\nat 1s cut b c")
    .contains("barred in epoch 1, and not yet rewired\n")
}

test "it says when a primary has too few replicas" {
  text = report_of("{one_monitor}at 1s cut a b\nat 1s crash c")
  expect text.contains("replica; cut off from the primary\n") and text.contains("replica; down\n")
  expect text.ends_with("Writes are stalled: each needs 1 replica, and a can reach 0.\n")
}

test "a failover that barred nobody is forgotten once the primary is back" {
  text = report_of(
    "{one_monitor}at 0s cut a m\nat 1s isolate m\nat 2.95s crash m\nat 5s heal\nat 5s restart m"
  )
  expect text.contains("Nobody was promoted.\n\n")
  expect report_of(
    "{one_monitor}at 0s cut a m\nat 1s isolate m\nat 3.01s crash m\nat 5s heal\nat 5s restart m"
  ).contains("Nobody was promoted.\n\n")
}

test "the count includes the writes of every primary along the way" {
  expect report_of("{one_monitor}at 1s crash a\nat 4s restart a\nat 6s crash b\nend 10s")
    .contains("Acknowledged: 145 writes (e0:1-19 e1:1-73 e2:1-53). a holds them all.\n")
}

test "a server that was chosen twice is shown with the reasons for the second time" {
  expect report_of(
    "{one_monitor}at 1s cut a m\nat 2.15s mend a m\nat 5s cut a m\nat 6.15s mend a m\nend 9s"
  )
    .contains(
      "in epoch 2, as the first fit server with the fewest gaps:\n  a: fit, lacking nothing\n"
        + "  b: fit, lacking e1:75-78\n"
    )
}

test "a replica's stray is shown before any failover" {
  expect report_of("{one_monitor}at 0s stray b\nend 1s")
    .contains("replica; has 1 stray local write\n")
}

test "a failover is only unfinished until its successor takes office" {
  expect report_of("{one_monitor}at 1s crash a\nend 2.25s")
    .contains("is unfinished: it's waiting a moment for slow")
  expect not report_of("{one_monitor}at 1s crash a\nend 2.35s").contains("unfinished")
}

test "a crashed leader isn't shown as leading, nor a primary that's out of action as stalled" {
  down = report_of("{one_monitor}at 1s crash a\nat 2s crash b\nat 2.5s crash m\nend 4s")
  expect down.contains("a is down, and no monitor is leading") and not down.contains("stalled")
  barred = report_of("{one_monitor}at 1s cut a m\nat 2.15s mend a m\nat 2.25s crash m\nend 4s")
  expect barred.contains("the last primary, barred in epoch 1\n") and not barred.contains("stalled")
}

test "a server that's set aside doesn't count as a replica" {
  expect report_of("{one_monitor}at 0s stray c\nat 1s crash a\nend 4s")
    .ends_with("Writes are stalled: each needs 1 replica, and b can reach 0.\n")
}

test "a local write is shown though it came after the server was set aside" {
  expect report_of(
    "{one_monitor}at 0s stray c\nat 1s crash a\nat 5s stray c\nat 5s stray c\nend 6s"
  ).contains("set aside, as it holds 3 stray local writes\n")
  expect report_of("{one_monitor}at 1s isolate a\nat 4s heal\nat 5s stray a\nend 6s")
    .contains("set aside, as it holds 1 stray local write and writes that were never")
}

test "writes that came back aren't shown as left behind" {
  text = report_of(writes_come_back)
  expect not text.contains("left behind")
  expect text.contains("barred in epoch 1, and not yet rewired; down\n")
}

test "a server's row shows the strays that it has now" {
  set_time_limit(120s)
  check_reports((run, report) => {
    primary = run.cluster.servers[run.cluster.latest_primary()]
    for server in run.cluster.servers {
      line = report.lines().first_where(line => line.contains("{name(run, server)}  "))
        else panic("each server has a row")
      expect line.contains(" {server.local_writes} stray local") == (server.local_writes > 0)
      if not line.contains("set aside") { continue }

      var extra = TransactionSet()
      for (epoch, number) in members(server.held).difference(members(primary.held)) {
        extra.add(Transaction { epoch, number })
      }

      if extra.is_empty() {
        expect server.local_writes > 0 and not line.contains("left behind")
      } else {
        expect line.contains("left behind ({extra.text()})")
      }
    }
  })
}

test "a failover whose leader crashed is shown as unfinished" {
  first = report_of("{one_monitor}at 1s cut a m\nat 2.15s mend a m\nat 2.25s crash m\nend 9s")
  expect first.contains(
    "The failover of epoch 1 is unfinished: its leader crashed or was restarted.\n"
      + "a is barred, and no monitor is leading a failover."
  )

  // Epoch 1 was given up with too few barred, and then epoch 2 barred them all.
  second =
    report_of("{one_monitor}at 0s cut a m\nat 1s isolate a b\nat 4s heal\nat 4.15s crash m\nend 9s")
  expect second.contains("The failover of epoch 2 is unfinished: its leader crashed")
}

test "a leader that hears from too few doesn't say that the old primary could go on" {
  // Epoch 1 barred both b and c, but only c answers epoch 2.
  expect report_of(
    "{one_monitor}never-promote c\nat 0s crash a\nat 1.1s crash b\nat 3s restart b\nat 3.05s crash b\nend 4s"
  ).contains("with 1 barred and 2 needed, it can't rule out a write that the rest acknowledged.\n")
}

test "the report accounts for every bar" {
  set_time_limit(120s)
  check_reports((run, report) => {
    primary = run.cluster.servers[run.cluster.latest_primary()]
    for server in run.cluster.servers {
      if server.barrier <= primary.reign.epoch { continue }
      expect unfinished_epoch(report) is some(epoch) and epoch >= server.barrier
    }
  })
}

test "if the monitors have lost the primary and none leads, the report says what stands in the way" {
  set_time_limit(120s)
  var cut_off = 0, out_of_reach = 0
  check_reports((run, report) => {
    layout = run.scenario.layout
    primary = run.cluster.servers[run.cluster.latest_primary()]
    is_out_of_action = not primary.is_primary() or run.down.has(:server(primary.id))
    var running = 0, is_led = false, reaches = List<Int>()
    for id, monitor in run.cluster.monitors {
      if run.down.has(:monitor(id)) { continue }
      running += 1
      if monitor.task is :leading(_) { is_led = true }
      reached = run.cluster.servers.map(server => server.id).filter(server => {
        not run.down.has(:server(server)) and run.network.connects(:monitor(id), :server(server))
      })

      if is_out_of_action or not reached.has(primary.id) { reaches.push(reached.size) }
    }

    line = report.lines().first_where(line => line.contains("no monitor is leading"))
    expect (line is not none) == (not is_led and (is_out_of_action or 2 * reaches.size > running))
    (cause, some(obstacle)) = (line else return).cut_text(
      ", and no monitor is leading a failover. "
    ) else panic("the line has two sentences")
    expect cause.ends_with(" is cut off from most running monitors") == not is_out_of_action
    cut_off += Int(not is_out_of_action)

    needed = layout.server_count() - layout.acks
    if 2 * reaches.size > layout.monitor_count and reaches.max() is some(most) and most < needed {
      servers = if needed == 1 { "server" } else { "servers" }
      expect obstacle == "That has to bar {needed} {servers}, and would reach at most {most}."
      out_of_reach += 1
    } else {
      expect obstacle
        == "That takes the votes of a majority, and {running} of {layout.monitor_count} are running."
    }
  })

  expect cut_off >= 1000 and out_of_reach >= 1000
}

test "it says when no write has been acknowledged for 1s" {
  (faults, wait) = each(
    ("at 1s lose 100%\nend 5s", "4.040s"),
    ("at 1s lose 100%\nend 1960ms", "1.000s"),
    ("at 0s lose 100%\nend 1s", "1.000s"),
    ("at 1s crash a\nat 4s delay 30s 30s\nend 6s", "2.040s"),
  )
  expect report_of("{steady}{faults}")
    .ends_with(".\nWrites are stalled: none has been acknowledged for {wait}.\n")
}

test "it doesn't say so any sooner, or if it has a better reason" {
  faults = each(
    "at 1s lose 100%\nend 1959ms",
    "at 1s crash a\nend 5s",
    "at 1s crash a\nat 1s crash x\nat 1s crash y\nend 5s",
    "at 1s cut a b\nat 1s cut a c\nend 5s",
  )
  expect not report_of("{steady}{faults}").contains("none has been acknowledged")
}

// This watches the servers' acknowledgments itself, and doesn't use the run's record of their
// times.
test "a primary in action is called stalled after 1s without an acknowledgment, whatever the cause" {
  set_time_limit(120s)
  troubles = ["lose 0%", "lose 80%", "lose 100%", "delay 900ms 900ms", "delay 1ms 30s"]
  for seed in 0..100 {
    text = "{outage_with_strays(seed)}\nat 1s heal\nat 1s {troubles[seed % troubles.size]}"
    var run = Simulation(scenario.parse(text), seed), total = 0, quiet_for = 0s
    while run.now < run.scenario.end {
      run.run_until(run.now + 250ms)
      before = replace(edit total, run.cluster.servers.sum(server => server.acknowledged.count()))
      quiet_for = if total > before { 0s } else { quiet_for + 250ms }

      primary = run.cluster.servers[run.cluster.latest_primary()]
      report = describe(run)
      if quiet_for >= 1s and primary.is_primary() and not run.down.has(:server(primary.id)) {
        expect report.count("Writes are stalled") == 1
      } else {
        expect not report.contains("none has been acknowledged")
      }
    }
  }
}

test "waiting to be rebuilt is a row's last remark" {
  expect report_of(
    "{one_monitor}never-promote b\nat 0s stray b\nat 1s cut a b\nat 2s rebuild b\nat 3s crash b"
  )
    .contains(
      "replica; down; never promotable; has 1 stray local write; cut off from the primary; "
        + "waiting to be rebuilt\n"
    )
}

test "the quarantine lists each server's total, in the order of the servers" {
  faults = "at 0s stray c\nat 0s rebuild c\nat 0.5s stray c\nat 0.5s rebuild c\n"
    + "at 1s isolate a\nat 4s heal\nat 5s stray a\nat 5s rebuild a\nend 6s"
  expect report_of("{one_monitor}{faults}").contains(
    "\n\nQuarantined:\n  a: e0:20-80 and 1 stray local write\n  c: 2 stray local writes\n\nAcknowledged: "
  )
}

test "the quarantine is listed though no write was acknowledged" {
  expect report_of("{one_monitor}acks 2\nat 0s crash b\nat 0s stray c\nat 0s rebuild c\nend 1s")
    .contains("promoted.\n\nQuarantined:\n  c: 1 stray local write\n\nNo write was acknowledged.\n")
}

test "a failover that barred a server is still named, though its leader never heard back" {
  faults =
    "at 1s isolate a\nat 2.15s heal\nat 2.15s cut x a\nat 2.15s cut x b\nat 2.207s isolate x\n"
      + "at 2.207s crash y\nat 9s crash a\nend 12s"
  report = report_of("{steady}{faults}")
  expect report.contains("epoch 1 is unfinished: with 0 barred") and report.contains("at 8.960s")
}

test "a leader that every server has answered is about to choose" {
  faults = each("at 2.15s heal\nend 2.25s", "at 2.15s isolate x\nat 4s heal\nend 4.05s")
  expect report_of("{steady}at 1s isolate a\n{faults}")
    .contains("The failover of epoch 1 is unfinished: it's about to choose.\n")
}
