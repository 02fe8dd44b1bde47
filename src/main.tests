// These tests run the real main on a simulated machine.
import server/scenarios { CommandResult, run_command }

const crash = "servers a b\nmonitors m\nat 100ms crash a\nend 2s\n"

fn with_tool(scene: fn()) {
  scenarios.run(main, autostart: false, files: [("crash", crash)], scene)
}

test "a scenario comes from a file or standard input, and the seed decides the run" with scenarios {
  with_tool(() => {
    result = run_command("run crash")
    expect result.exit_code == 0
      and result.stdout.contains("b  is promoted in epoch 1, holding e0:1\n")
    expect run_command("run - --seed 1", input: crash) == result
    expect run_command("run crash --seed 2").stdout != result.stdout
  })
}

test "each way to be refused" with scenarios {
  with_tool(() => {
    expect run_command("run -", input: "{crash}at 1s crash z")
      == CommandResult { exit_code: 1, stderr: "jury: line 5: nothing is named z\n" }
    expect run_command("run -")
      == CommandResult { exit_code: 1, stderr: "jury: there's no line that lists the servers\n" }
    expect run_command("run -", input: "servers a b c\nmonitors x y z\nprefer c x\n")
      == CommandResult { exit_code: 1, stderr: "jury: line 3: x is a monitor, not a server\n" }
    expect run_command("run x")
      == CommandResult { exit_code: 2, stderr: "jury: \"x\": no such file or folder\n" }
    expect run_command("run crash --seed x").exit_code == 2
  })
}

test "chaos prints a scenario that run can play" with scenarios {
  with_tool(() => {
    made_up = run_command("chaos --seed 7").stdout
    expect made_up.starts_with("# Made up from seed 7.\n")
    expect run_command("run -", input: made_up).stdout.contains("holds them all.\n")
  })
}

test "retries on a slow network print the same each time" with scenarios {
  with_tool(() => {
    text = "servers a b c\nmonitors x y z\nnever-promote b c\nat 0s delay 1ms 1s\nat 2s isolate a\nend 30s"
    first = run_command("run -", input: text)
    expect first.stdout.contains("stands for epoch 3")
    expect run_command("run -", input: text) == first
  })
}

// Each NAME.txt in the folder is a scenario, and NAME.out is all that it has to print.
fn expect_outputs(folder: [(Str, Str)]) {
  name = each(folder.filter_map(((file, _)) => file.strip_suffix(".txt")))
  with_tool(() => {
    expect run_command("run -", input: contents(folder, "{name}.txt"))
      == CommandResult { exit_code: 0, stdout: contents(folder, "{name}.out") }
  })
}

fn contents(folder: [(Str, Str)], name: Str) -> Text {
  (_, text) = folder.first_where(((file, _)) => file == name) else panic("{name} is missing")
  text
}

const samples: [(Str, Str)] = embed "../scenarios/"
const standing: [(Str, Str)] = embed "../cases/standing/"
const choosing: [(Str, Str)] = embed "../cases/choosing/"
const rebuilding: [(Str, Str)] = embed "../cases/rebuilding/"
const unfinished: [(Str, Str)] = embed "../cases/unfinished/"
const leaderless: [(Str, Str)] = embed "../cases/leaderless/"
const stalled: [(Str, Str)] = embed "../cases/stalled/"

// A thorough run also plays damaged copies of the scenarios, and each test gets its own share.
test "the sample scenarios" with scenarios { expect_outputs(samples) }
test "the cases of standing for election" with scenarios { expect_outputs(standing) }
test "the cases of choosing a successor" with scenarios { expect_outputs(choosing) }
test "the cases of rebuilding a server" with scenarios { expect_outputs(rebuilding) }
test "the cases of an unfinished failover" with scenarios { expect_outputs(unfinished) }
test "the cases of an outage with no leader" with scenarios { expect_outputs(leaderless) }
test "the cases of stalled writes" with scenarios { expect_outputs(stalled) }

const readme: Str = embed "../README.md"

fn between(text: Str, start: Str, end: Str) -> Str {
  rest = text.cut_text(start).1 else panic("{start} is missing")
  rest.cut_text(end).0
}

test "the README's example runs as shown" with scenarios {
  with_tool(() => {
    expect run_command("run -", input: between(readme, "run - <<END\n", "END\n"))
      == CommandResult { exit_code: 0, stdout: between(readme, "```text\n", "```") }
  })
}
