// The command line. Only this module reads or writes anything.
import cli
import cores
import io
import json
import system
import ./history
import ./input { Invalid, PositiveCount }
import ./outcome
import ./report { Trial }
import ./scenario { Scenario }
import ./simulation
import ./world { Seed }

// Simulates blood units between a center and its hospitals, to compare policies.
type Command =
  | compare(scenario: cli.File, Compare)  // compare the scenario's policies
  | trace(scenario: cli.File, Trace)      // print all that happens in one run, as CSV

data Compare {
  seed: Seed = 1,            // the first run's seed
  runs: PositiveCount = 20,  // how many seeds to try each policy on
  by_site: Bool,             // add a table of the center and the hospitals
  by_type: Bool,             // add a table of the blood types
  csv: Bool,                 // print each run's totals as CSV, in place of the tables
}
  where not (csv and (by_site or by_type)), "--csv can't be used with --by-site or --by-type",
    Int(seed) + runs - 1 <= Seed.max_value(), "--seed and --runs go past the last seed, 4294967295"

data Trace {
  policy: Text,    // the policy to run
  seed: Seed = 1,  // the run's seed
  unit: u32?,      // follow only the unit with this number
}

Command is cli.Cli
Compare is cli.Cli
Trace is cli.Cli { policy as "--policy NAME" }

// Why the command can't be carried out, in words for the user.
data Refusal { message: Text }

fn main() -> u8 {
  command = cli.read<Command>("bloodplan") catch e { return cli.report(e) }
  run(command) catch e {
    return match e {
      Refusal(refusal) => io.report(2, "bloodplan: {system.unquoted_line(refusal.message)}")
      io.Error(error) => io.report(3, "bloodplan: the output is incomplete: {error}")
    }
  }

  0
}

fn run(command: Command) {
  match command {
    :compare(file, options) => compare(read_scenario(file), options)
    :trace(file, options) => print_history(read_scenario(file), options)
  }
}

fn read_scenario(file: cli.File) -> Scenario {
  source = io.read(file.path()) catch e { fail Refusal { message: e.unquoted() } }
  Scenario.read(source) catch e {
    problem = match e {
      Invalid(invalid) => "{invalid.place}: {invalid.reason}"
      json.Error(error) => describe(error, source)
    }

    fail Refusal { message: "{file.text()}: {problem}" }
  }
}

fn describe(error: json.Error, source: [u8]) -> Text {
  line =
    error.offset.map(offset => "line {source[..offset].count(byte => byte == '\n') + 1}: ") else ""
  path = if error.path.is_empty() { "" } else { "{error.path}: " }
  reason = "{error.reason}"
  "{line}{path}{reason.trim_prefix(line)}"  // Some reasons begin with the line themselves.
}

fn compare(scenario: Scenario, options: Compare) {
  seeds = options.seeds()
  trials = scenario.policies.map(policy => Trial {
    policy: policy.name,
    runs: cores.map(seeds, seed => outcome.simulate_outcome(scenario, policy, seed)),
  })

  io.with_stdout(add => {
    if options.csv { return add(report.runs_as_csv(scenario, trials)) }
    add(report.summary(scenario, trials))
    if options.by_site { add("\n{report.by_site(scenario, trials)}") }
    if options.by_type { add("\n{report.by_type(scenario, trials)}") }
  })
}

fn Compare.seeds(self) -> List<Seed> {
  claim never panics
  claim result.size == @runs and every index, seed in result { seed == @seed + index }

  List.filled_by(@runs, index => Seed(@seed + index))
}

fn print_history(scenario: Scenario, options: Trace) {
  policy = scenario.policies.first_where(policy => policy.name == options.policy) else {
    names = scenario.policies.map(policy => "\"{policy.name}\"").join(", ")
    fail Refusal { message: "there's no policy \"{options.policy}\"; the scenario has {names}" }
  }

  var collected = 0
  io.with_stdout(add => {
    add(history.header())
    simulation.run(scenario, policy, options.seed, (bank, events) => {
      collected = bank.collected.size
      add(history.day_as_csv(scenario.network, bank.today, events, options.unit))
    })
  })

  if options.unit is some(id) and id >= collected {
    fail Refusal { message: "there's no unit {id}; this run collects {collected}, numbered from 0" }
  }
}
