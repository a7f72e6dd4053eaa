// The command line. Only this module reads or writes anything.
import cli
import cores
import io
import json
import system
import ./input { Invalid, PositiveCount }
import ./outcome
import ./report { Trial }
import ./scenario { Scenario }

// Simulates blood units between a center and its hospitals, to compare policies.
type Command =
  | compare(scenario: cli.File, Compare)  // compare the scenario's policies

data Compare {
  seed: u32 = 1,             // the first run's seed
  runs: PositiveCount = 20,  // how many seeds to try each policy on
  by_site: Bool,             // add a table of the center and the hospitals
  by_type: Bool,             // add a table of the blood types
  csv: Bool,                 // print each run's totals as CSV, in place of the tables
} where not (csv and (by_site or by_type)), "--csv can't be used with --by-site or --by-type"

Command is cli.Cli
Compare is cli.Cli

// Why the command can't start, in words for the user.
data Refusal { message: Text }

fn main() -> u8 {
  command = cli.read<Command>("bloodplan") catch e { return cli.report(e) }
  run(command) catch e {
    return match e {
      Refusal(refusal) => io.report(2, "bloodplan: {system.unquoted_line(refusal.message)}")
      io.Error(error) => io.report(3, "bloodplan: the output is incomplete: {error}")
    }
  }

  0
}

fn run(command: Command) {
  match command {
    :compare(file, options) => compare(read_scenario(file), options)
  }
}

fn read_scenario(file: cli.File) -> Scenario {
  source = io.read(file.path()) catch e { fail Refusal { message: e.unquoted() } }
  Scenario.read(source) catch e {
    problem = match e {
      Invalid(invalid) => "{invalid.place}: {invalid.reason}"
      json.Error(error) => describe(error, source)
    }

    fail Refusal { message: "{file.text()}: {problem}" }
  }
}

fn describe(error: json.Error, source: [u8]) -> Text {
  line = error.offset.map(offset => "line {source[..offset].count(byte => byte == '\n') + 1}: ")
  path = if error.path.is_empty() { "" } else { "{error.path}: " }
  "{line else ""}{path}{error.reason}"
}

fn compare(scenario: Scenario, options: Compare) {
  seeds = List.filled_by(options.runs, index => Int(options.seed) + index)
  trials = scenario.policies.map(policy => Trial {
    policy: policy.name,
    runs: cores.map(seeds, seed => outcome.simulate_outcome(scenario, policy, seed)),
  })

  io.with_stdout(add => {
    if options.csv { return add(report.runs_as_csv(trials)) }
    add(report.summary(scenario, trials))
    if options.by_site { add("\n{report.by_site(scenario, trials)}") }
    if options.by_type { add("\n{report.by_type(scenario, trials)}") }
  })
}
