import ./audit { members }
import ./reports { check_reports, one_monitor, report_of, writes_come_back }
import ./transactions { Transaction }

test "a failover's result is shown with its reasons" {
  expect report_of("{one_monitor}never-promote b\nat 1s cut a c\nat 1.2s crash a\nend 4s") == """
    Topology at 4.000s
    c     e0:1-23 e1:1-27  primary in epoch 1
    └─ b  e0:1-23 e1:1-27  replica; never promotable
    a     e0:1-23          former primary, which hasn't heard of the failover; down

    m chose c in epoch 1, as the first fit server with the fewest gaps:
      a: didn't answer in time
      b: passed over, as it's marked never promotable
      c: fit, lacking e0:20-23

    Acknowledged: 50 writes (e0:1-23 e1:1-27). c holds them all.
    The last was at 3.960s, and the longest pause before then was 1.607s.

    """
}

test "the reasons say that a server is preferred only if the chosen one is" {
  faults = "{each("never-promote b", "at 0s stray b")}\nat 1s crash a\nend 4s\n"
  expect report_of("{one_monitor}{faults}prefer b c")
    .contains("m chose c in epoch 1, as it's preferred:\n")
  expect report_of("{one_monitor}{faults}prefer b") == report_of("{one_monitor}{faults}")
}

test "the count includes what a primary acknowledged before it was restarted" {
  text = "servers a b c\nmonitors x y z\nat 1s crash a\nat 5s restart a\nend 6s"
  expect report_of(text).contains("Acknowledged: 88 writes (e0:1-19 e1:1-69). b holds them all.\n")
}

test "a run in which nothing happens" {
  expect report_of("{one_monitor}end 0s")
    .ends_with("\nNobody was promoted.\n\nNo write was acknowledged.\n")
}

test "it says why a server isn't beneath the primary" {
  expect report_of("{one_monitor}at 0s stray c\nat 1s crash a")
    .contains("set aside, as it holds 1 stray local write\n")
  expect report_of("{one_monitor}at 1s isolate a\nat 4s heal")
    .contains("were left behind (e0:20-80)\n")
  expect report_of("{one_monitor}acks 2\nat 1s isolate a c")
    .contains("still follows a, as it hasn't heard")
  expect report_of("{one_monitor}at 1s crash a\nat 1s cut b c")
    .contains("barred in epoch 1, and not yet rewired\n")
}

test "the count includes the writes of every primary along the way" {
  expect report_of("{one_monitor}at 1s crash a\nat 4s restart a\nat 6s crash b\nend 10s")
    .contains("Acknowledged: 145 writes (e0:1-19 e1:1-73 e2:1-53). a holds them all.\n")
}

test "a server that was chosen twice is shown with the reasons for the second time" {
  expect report_of(
    "{one_monitor}at 1s cut a m\nat 2.15s mend a m\nat 5s cut a m\nat 6.15s mend a m\nend 9s"
  )
    .contains(
      "in epoch 2, as the first fit server with the fewest gaps:\n  a: fit, lacking nothing\n"
        + "  b: fit, lacking e1:75-78\n"
    )
}

test "a replica's stray is shown before any failover" {
  expect report_of("{one_monitor}at 0s stray b\nend 1s")
    .contains("replica; has 1 stray local write\n")
}

test "a local write is shown though it came after the server was set aside" {
  expect report_of(
    "{one_monitor}at 0s stray c\nat 1s crash a\nat 5s stray c\nat 5s stray c\nend 6s"
  ).contains("set aside, as it holds 3 stray local writes\n")
  expect report_of("{one_monitor}at 1s isolate a\nat 4s heal\nat 5s stray a\nend 6s")
    .contains("set aside, as it holds 1 stray local write and writes that were never")
}

test "writes that came back aren't shown as left behind" {
  text = report_of(writes_come_back)
  expect not text.contains("left behind")
  expect text.contains("barred in epoch 1, and not yet rewired; down\n")
}

test "a server's row shows the strays that it has now" {
  set_time_limit(120s)
  check_reports((run, report) => {
    primary = run.cluster.servers[run.cluster.latest_primary()]
    for server in run.cluster.servers {
      line = report.lines().first_where(line => line.contains("{name(run, server)}  "))
        else panic("each server has a row")
      expect line.contains(" {server.local_writes} stray local") == (server.local_writes > 0)
      if not line.contains("set aside") { continue }

      var extra = TransactionSet()
      for (epoch, number) in members(server.held).difference(members(primary.held)) {
        extra.add(Transaction { epoch, number })
      }

      if extra.is_empty() {
        expect server.local_writes > 0 and not line.contains("left behind")
      } else {
        expect line.contains("left behind ({extra.text()})")
      }
    }
  })
}

test "waiting to be rebuilt is a row's last remark" {
  expect report_of(
    "{one_monitor}never-promote b\nat 0s stray b\nat 1s cut a b\nat 2s rebuild b\nat 3s crash b"
  )
    .contains(
      "replica; down; never promotable; has 1 stray local write; cut off from the primary; "
        + "waiting to be rebuilt\n"
    )
}

test "the quarantine lists each server's total, in the order of the servers" {
  faults = "at 0s stray c\nat 0s rebuild c\nat 0.5s stray c\nat 0.5s rebuild c\n"
    + "at 1s isolate a\nat 4s heal\nat 5s stray a\nat 5s rebuild a\nend 6s"
  expect report_of("{one_monitor}{faults}").contains(
    "\n\nQuarantined:\n  a: e0:20-80 and 1 stray local write\n  c: 2 stray local writes\n\nAcknowledged: "
  )
}

test "the quarantine is listed though no write was acknowledged" {
  expect report_of("{one_monitor}acks 2\nat 0s crash b\nat 0s stray c\nat 0s rebuild c\nend 1s")
    .contains("promoted.\n\nQuarantined:\n  c: 1 stray local write\n\nNo write was acknowledged.\n")
}
