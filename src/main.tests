// These tests run the real main on a simulated machine.
import server/scenarios { CommandResult, run_command }

const crash = "servers a b\nmonitors m\nat 100ms crash a\nend 2s\n"

fn with_tool(scene: fn()) {
  scenarios.run(main, autostart: false, files: [("crash", crash)], scene)
}

test "a scenario comes from a file or standard input, and the seed decides the run" with scenarios {
  with_tool(() => {
    result = run_command("run crash")
    expect result.exit_code == 0
      and result.stdout.contains("b  is promoted in epoch 1, holding e0:1\n")
    expect run_command("run - --seed 1", input: crash) == result
    expect run_command("run crash --seed 2").stdout != result.stdout
  })
}

test "each way to be refused" with scenarios {
  with_tool(() => {
    expect run_command("run -", input: "{crash}at 1s crash z")
      == CommandResult { exit_code: 1, stderr: "jury: line 5: nothing is named z\n" }
    expect run_command("run -")
      == CommandResult { exit_code: 1, stderr: "jury: there's no line that lists the servers\n" }
    expect run_command("run x")
      == CommandResult { exit_code: 2, stderr: "jury: \"x\": no such file or folder\n" }
    expect run_command("run crash --seed x").exit_code == 2
  })
}

test "chaos prints a scenario that run can play" with scenarios {
  with_tool(() => {
    made_up = run_command("chaos --seed 7").stdout
    expect made_up.starts_with("# Made up from seed 7.\n")
    expect run_command("run -", input: made_up).stdout.contains("holds them all.\n")
  })
}
