// Plays scenarios for the tests that read the report.
import ./outages { outage_with_strays, random_outage }
import ./scenario
import ./simulation { Simulation }
import ./topology { describe }

// Two ways for a scenario to begin.
pub const one_monitor = "servers a b c\nmonitors m\n"
pub const steady = "servers a b c\nmonitors x y z\nat 0s delay 5ms 5ms\n"

pub fn report_of(text: Str) -> Text { describe(simulation.run(scenario.parse(text), 1)) }

// c takes office without e0:20-60, so b is set aside. Then both die, and a brings those writes
// back.
pub const writes_come_back = """
  servers a b c d e
  monitors m n o
  acks 2
  at 1s isolate a b
  at 1s cut c d
  at 1s cut c e
  at 3s mend b c
  at 3s mend b m
  at 4s crash b
  at 4s crash c
  at 4s heal
  end 8s
  """

// Checks the report against the run that it describes, every 250ms of many runs.
pub fn check_reports(check: fn(Simulation, Str)) {
  texts = List.filled_by(200, seed => outage_with_strays(seed))
    + List.filled_by(200, seed => random_outage(seed))
  for text in texts + [Text(writes_come_back)] {
    var run = Simulation(scenario.parse(text), 1)
    while run.now < run.scenario.end {
      run.run_until(run.now + 250ms)
      check(run, describe(run))
    }
  }
}
