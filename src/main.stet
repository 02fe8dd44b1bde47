import cli
import io
import system
import ./chaos
import ./narration
import ./scenario
import ./simulation
import ./topology

// Simulates monitors that fail over a database primary.
data Options { command: Command }

type Command =
  // play a scenario, or with - standard input, and say what happened
  | run(file: cli.FileOrDash, Seed)
  | chaos(Seed)  // print a scenario with random faults

data Seed {
  seed: Int = 1,  // the same seed makes the same random choices
}

Options is cli.Cli { command as "COMMAND" }
Seed is cli.Cli { seed as "--seed N" }

fn play(file: cli.FileOrDash, seed: Int) -> Text {
  input = io.reader_or_stdin(file.path())
  bytes = input.read_all()
  text = bytes.utf8()
    else fail scenario.Mistake { line_number: none, problem: "the scenario isn't UTF-8" }
  run = simulation.run(scenario.parse(text), seed)
  timeline = narration.timeline(run.timeline, run.scenario)
  if timeline.is_empty() { topology.describe(run) } else { "{timeline}\n{topology.describe(run)}" }
}

fn main() -> u8 {
  options = cli.read<Options>("jury") catch e { return cli.report(e) }
  output = match options.command {
    :chaos(given) => chaos.write_scenario(given.seed)
    :run(file, given) => play(file, given.seed) catch e {
      return match e {
        scenario.Mistake(mistake) => report_mistake(mistake)
        io.Error(reason) => io.report(2, "jury: {reason}")
      }
    }
  }

  io.with_stdout(add => add(output)) catch e { return io.report(3, "jury: output was lost: {e}") }
  0
}

fn report_mistake(mistake: scenario.Mistake) -> u8 {
  place = if mistake.line_number is some(number) { "line {number}: " } else { "" }
  io.report(1, "jury: {system.unquoted_line(place + mistake.problem)}")
}
