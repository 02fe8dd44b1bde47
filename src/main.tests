// These tests run the real main on a simulated machine.
import server/scenarios { CommandResult, run_command }

const crash = "servers a b\nmonitors m\nat 100ms crash a\nend 2s\n"

fn with_tool(scene: fn()) {
  scenarios.run(main, autostart: false, files: [("crash", crash)], scene)
}

test "a scenario comes from a file or standard input, and the seed decides the run" with scenarios {
  with_tool(() => {
    result = run_command("run crash")
    expect result.exit_code == 0
      and result.stdout.contains("b  is promoted in epoch 1, holding e0:1\n")
    expect run_command("run - --seed 1", input: crash) == result
    expect run_command("run crash --seed 2").stdout != result.stdout
  })
}

test "each way to be refused" with scenarios {
  with_tool(() => {
    expect run_command("run -", input: "{crash}at 1s crash z")
      == CommandResult { exit_code: 1, stderr: "jury: line 5: nothing is named z\n" }
    expect run_command("run -")
      == CommandResult { exit_code: 1, stderr: "jury: there's no line that lists the servers\n" }
    expect run_command("run -", input: "servers a b c\nmonitors x y z\nprefer c x\n")
      == CommandResult { exit_code: 1, stderr: "jury: line 3: x is a monitor, not a server\n" }
    expect run_command("run x")
      == CommandResult { exit_code: 2, stderr: "jury: \"x\": no such file or folder\n" }
    expect run_command("run crash --seed x").exit_code == 2
  })
}

test "chaos prints a scenario that run can play" with scenarios {
  with_tool(() => {
    made_up = run_command("chaos --seed 7").stdout
    expect made_up.starts_with("# Made up from seed 7.\n")
    expect run_command("run -", input: made_up).stdout.contains("holds them all.\n")
  })
}

fn output_for(scenario_text: [u8]) -> Text {
  run_command("run -", input: scenario_text.utf8_lossy()).stdout
}

// Each NAME.txt in the folder is a scenario, and NAME.out is all that it has to print.
fn expect_outputs(folder: [(Str, Str)]) {
  name = each(folder.filter_map(((file, _)) => file.strip_suffix(".txt")))
  with_tool(() => {
    expect run_command("run -", input: contents(folder, "{name}.txt"))
      == CommandResult { exit_code: 0, stdout: contents(folder, "{name}.out") }
  })
}

fn contents(folder: [(Str, Str)], name: Str) -> Text {
  (_, text) = folder.first_where(((file, _)) => file == name) else panic("{name} is missing")
  text
}

const samples: [(Str, Str)] = embed "../scenarios/"
const rebuilding: [(Str, Str)] = embed "../cases/rebuilding/"
const choosing: [(Str, Str)] = embed "../cases/choosing/"

test "each sample scenario prints exactly its output" with scenarios { expect_outputs(samples) }

test "each case of rebuilding prints exactly its output" with scenarios {
  expect_outputs(rebuilding)
}

test "each case of choosing a successor prints exactly its output" with scenarios {
  expect_outputs(choosing)
}

test "the whole output when every message is lost" with scenarios {
  with_tool(() => {
    text = "servers a b c\nmonitors x y z\nat 0s delay 5ms 5ms\nat 1s lose 100%\nend 5s\n"
    expect output_for(text) == """
      0.000s  *  messages take 5ms to 5ms
      1.000s  *  the network loses 100% of messages
      2.000s  x  votes that a is down: it hasn't answered for 1s
      2.000s  y  votes that a is down: it hasn't answered for 1s
      2.000s  z  votes that a is down: it hasn't answered for 1s

      Topology at 5.000s
      a     e0:1-99  primary in epoch 0
      ├─ b  e0:1-19  replica
      └─ c  e0:1-19  replica

      Nobody was promoted.

      Acknowledged: 19 writes (e0:1-19). a holds them all.
      The last was at 0.960s, and the longest pause before then was 0.060s.
      Writes are stalled: none has been acknowledged for 4.040s.

      """
  })
}

test "retries on a slow network print the same each time" with scenarios {
  with_tool(() => {
    text = "servers a b c\nmonitors x y z\nnever-promote b c\nat 0s delay 1ms 1s\nat 2s isolate a\nend 30s"
    first = output_for(text)
    expect first.contains("stands for epoch 3") and output_for(text) == first
  })
}

test "monitors that reach too few servers leave a working cluster alone" with scenarios {
  with_tool(() => {
    text = """
      servers a b c d e
      monitors x y z
      at 0s delay 5ms 5ms
      at 0s crash d
      at 0s crash e
      at 1s isolate x y z
      at 2.2s heal
      end 8s
      """
    expect output_for(text) == """
      0.000s  *  messages take 5ms to 5ms
      0.000s  *  d crashes
      0.000s  *  e crashes
      1.000s  *  the network cuts off x, y, z
      2.000s  x  votes that a is down: it hasn't answered for 1s
      2.000s  y  votes that a is down: it hasn't answered for 1s
      2.000s  z  votes that a is down: it hasn't answered for 1s
      2.200s  *  every link is mended
      2.300s  x  takes back its vote: a answers again
      2.300s  y  takes back its vote: a answers again
      2.300s  z  takes back its vote: a answers again

      Topology at 8.000s
      a     e0:1-159  primary in epoch 0
      ├─ b  e0:1-159  replica
      ├─ c  e0:1-159  replica
      ├─ d  nothing   replica; down
      └─ e  nothing   replica; down

      Nobody was promoted.

      Acknowledged: 159 writes (e0:1-159). a holds them all.
      The last was at 7.960s, and the longest pause before then was 0.060s.

      """
  })
}

test "a monitor stands once enough servers answer it" with scenarios {
  with_tool(() => {
    text = """
      servers a b c
      monitors x y z
      at 0s delay 5ms 5ms
      at 500ms crash c
      at 1s crash a
      at 5s restart c
      end 7s
      """
    expect output_for(text) == """
      0.000s  *  messages take 5ms to 5ms
      0.500s  *  c crashes
      1.000s  *  a crashes
      2.000s  x  votes that a is down: it hasn't answered for 1s
      2.000s  y  votes that a is down: it hasn't answered for 1s
      2.000s  z  votes that a is down: it hasn't answered for 1s
      5.000s  *  c restarts
      5.100s  x  stands for epoch 1: 3 of 3 monitors say a is down
      5.200s  x  is elected to lead epoch 1, by 3 of 3
      5.210s  x  has barred b, which holds e0:1-19
      5.210s  x  has barred c, which holds e0:1-9
      5.500s  x  chooses b, with 2 barred and 2 needed
                   a: didn't answer in time
                   b: fit, lacking nothing
                   c: fit, lacking e0:10-19
      5.505s  b  is promoted in epoch 1, holding e0:1-19
      5.525s  c  is rewired beneath b

      Topology at 7.000s
      b     e0:1-19 e1:1-29  primary in epoch 1
      └─ c  e0:1-19 e1:1-29  replica
      a     e0:1-19          former primary, which hasn't heard of the failover; down

      x chose b in epoch 1, as the first fit server with the fewest gaps:
        a: didn't answer in time
        b: fit, lacking nothing
        c: fit, lacking e0:10-19

      Acknowledged: 48 writes (e0:1-19 e1:1-29). b holds them all.
      The last was at 6.960s, and the longest pause before then was 4.600s.

      """
  })
}

test "a monitor that can't reach the servers doesn't take a turn" with scenarios {
  with_tool(() => {
    text = """
      servers a b c
      monitors x y z
      at 0s delay 5ms 5ms
      at 1s crash x
      at 1s cut y b
      at 1s cut y c
      at 1s crash a
      end 5s
      """
    expect output_for(text) == """
      0.000s  *  messages take 5ms to 5ms
      1.000s  *  x crashes
      1.000s  *  the link between y and b is cut
      1.000s  *  the link between y and c is cut
      1.000s  *  a crashes
      2.000s  y  votes that a is down: it hasn't answered for 1s
      2.000s  z  votes that a is down: it hasn't answered for 1s
      2.700s  z  stands for epoch 1: 2 of 3 monitors say a is down
      2.800s  z  is elected to lead epoch 1, by 2 of 3
      2.810s  z  has barred b, which holds e0:1-19
      2.810s  z  has barred c, which holds e0:1-19
      3.100s  z  chooses b, with 2 barred and 2 needed
                   a: didn't answer in time
                   b: fit, lacking nothing
                   c: fit, lacking nothing
      3.105s  b  is promoted in epoch 1, holding e0:1-19
      3.225s  c  is rewired beneath b

      Topology at 5.000s
      b     e0:1-19 e1:1-37  primary in epoch 1
      └─ c  e0:1-19 e1:1-37  replica
      a     e0:1-19          former primary, which hasn't heard of the failover; down

      z chose b in epoch 1, as the first fit server with the fewest gaps:
        a: didn't answer in time
        b: fit, lacking nothing
        c: fit, lacking nothing

      Acknowledged: 56 writes (e0:1-19 e1:1-37). b holds them all.
      The last was at 4.960s, and the longest pause before then was 2.300s.

      """
  })
}

test "the report says that too few monitors run to replace a primary that's cut off"
    with scenarios {
  with_tool(() => {
    text = """
      servers a b c
      monitors x y z
      at 0s delay 5ms 5ms
      at 1s isolate a
      at 1s crash x
      at 1s crash y
      end 5s
      """
    expect output_for(text) == """
      0.000s  *  messages take 5ms to 5ms
      1.000s  *  the network cuts off a
      1.000s  *  x crashes
      1.000s  *  y crashes
      2.000s  z  votes that a is down: it hasn't answered for 1s

      Topology at 5.000s
      a     e0:1-99  primary in epoch 0
      ├─ b  e0:1-19  replica; cut off from the primary
      └─ c  e0:1-19  replica; cut off from the primary

      Nobody was promoted.
      a is cut off from most running monitors, and no monitor is leading a failover. That takes the votes of a majority, and 1 of 3 are running.

      Acknowledged: 19 writes (e0:1-19). a holds them all.
      The last was at 0.960s, and the longest pause before then was 0.060s.
      Writes are stalled: each needs 1 replica, and a can reach 0.

      """
  })
}

test "the report says that the monitors reach too few servers" with scenarios {
  with_tool(() => {
    text = """
      servers a b c
      monitors x y z
      at 0s delay 5ms 5ms
      at 1s isolate a b
      end 5s
      """
    expect output_for(text) == """
      0.000s  *  messages take 5ms to 5ms
      1.000s  *  the network cuts off a, b
      2.000s  x  votes that a is down: it hasn't answered for 1s
      2.000s  y  votes that a is down: it hasn't answered for 1s
      2.000s  z  votes that a is down: it hasn't answered for 1s

      Topology at 5.000s
      a     e0:1-99  primary in epoch 0
      ├─ b  e0:1-99  replica
      └─ c  e0:1-19  replica; cut off from the primary

      Nobody was promoted.
      a is cut off from most running monitors, and no monitor is leading a failover. That has to bar 2 servers, and would reach at most 1.

      Acknowledged: 99 writes (e0:1-99). a holds them all.
      The last was at 4.960s, and the longest pause before then was 0.060s.

      """
  })
}

test "the report doesn't blame a failover from an earlier outage" with scenarios {
  with_tool(() => {
    text = """
      servers a b c
      monitors x y z
      at 0s delay 5ms 5ms
      at 1s isolate a
      at 2.15s heal
      at 2.15s isolate x
      at 9s crash x
      at 9s crash y
      at 9s crash a
      end 12s
      """
    expect output_for(text) == """
       0.000s  *  messages take 5ms to 5ms
       1.000s  *  the network cuts off a
       2.000s  x  votes that a is down: it hasn't answered for 1s
       2.000s  y  votes that a is down: it hasn't answered for 1s
       2.000s  z  votes that a is down: it hasn't answered for 1s
       2.100s  x  stands for epoch 1: 3 of 3 monitors say a is down
       2.150s  *  every link is mended
       2.150s  *  the network cuts off x
       2.200s  x  is elected to lead epoch 1, by 3 of 3
       2.300s  y  takes back its vote: a answers again
       2.300s  z  takes back its vote: a answers again
       4.100s  x  gives up epoch 1: with 0 barred and 2 needed, it can't rule out a write that the rest acknowledged
       9.000s  *  x crashes
       9.000s  *  y crashes
       9.000s  *  a crashes
      10.000s  z  votes that a is down: it hasn't answered for 1s

      Topology at 12.000s
      a     e0:1-179  primary in epoch 0; down
      ├─ b  e0:1-179  replica
      └─ c  e0:1-179  replica

      Nobody was promoted.
      a is down, and no monitor is leading a failover. That takes the votes of a majority, and 1 of 3 are running.

      Acknowledged: 179 writes (e0:1-179). a holds them all.
      The last was at 8.960s, and the longest pause before then was 1.200s.

      """
  })
}

test "a leader whose turn ends just as the servers answer says so" with scenarios {
  with_tool(() => {
    text = """
      servers a b c
      monitors x y z
      at 0s delay 5ms 5ms
      at 1s isolate a
      at 2.15s isolate x
      at 4s heal
      end 4.15s
      """
    expect output_for(text) == """
      0.000s  *  messages take 5ms to 5ms
      1.000s  *  the network cuts off a
      2.000s  x  votes that a is down: it hasn't answered for 1s
      2.000s  y  votes that a is down: it hasn't answered for 1s
      2.000s  z  votes that a is down: it hasn't answered for 1s
      2.100s  x  stands for epoch 1: 3 of 3 monitors say a is down
      2.150s  *  the network cuts off x
      2.200s  x  is elected to lead epoch 1, by 3 of 3
      4.000s  *  every link is mended
      4.010s  x  has barred a, which holds e0:1-80
      4.010s  x  has barred b, which holds e0:1-80
      4.010s  x  has barred c, which holds e0:1-80
      4.100s  x  takes back its vote: a answers again
      4.100s  x  gives up epoch 1: its turn ended before it chose

      Topology at 4.150s
      a  e0:1-80  the last primary, barred in epoch 1
      b  e0:1-80  barred in epoch 1, and not yet rewired
      c  e0:1-80  barred in epoch 1, and not yet rewired

      Nobody was promoted.
      The failover of epoch 1 is unfinished: its turn ended before it chose.
      a is barred, and no monitor is leading a failover. That takes the votes of a majority, and 3 of 3 are running.

      Acknowledged: 19 writes (e0:1-19). a holds them all.
      The last was at 0.960s, and the longest pause before then was 0.060s.

      """
  })
}
