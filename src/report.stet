// Compares the policies in tables.
import csv
import printf
import time
import unicode
import ./bank { center }
import ./outcome { Counts, Measure, Outcome }
import ./scenario { Scenario }

// One policy's runs. Every policy has the same seeds, and there's at least one.
pub data Trial { policy: Text, runs: List<Outcome> }

pub fn summary(scenario: Scenario, trials: [Trial]) -> Text {
  var rows: List<List<Text>> = [
    [""] + trials.map(trial => trial.policy),
    total_row("Units needed", trials, :needed),
    total_row("Units short", trials, :short),
    ["  in the worst run"] + trials.map(trial => worst(trial.runs, run => run.total(:short))),
    total_row("Patients short", trials, :patients_short),
    total_row("Hospital days uncovered", trials, :uncovered_days),
    total_row("Units expired", trials, :expired),
    mean_row("  at the center", trials, run => run.by_site[center].get(:expired)),
    total_row("Shipments", trials, :shipments),
  ]
  if scenario.has_urgent_rules() {
    rows.push(total_row("  urgent by road", trials, :urgent_by_road))
    rows.push(total_row("  flights", trials, :flights))
    rows.push(total_row("Urgent units", trials, :urgent_units))
  }

  rows += [
    total_row("Units returned", trials, :returned),
    total_row("Substitutes issued", trials, :substitutes),
    total_row("Scarce units issued", trials, :scarce_issued),
    total_row("  as substitutes", trials, :scarce_substitutes),
    total_row("Scarce units expired", trials, :scarce_expired),
    [],
    mean_row("On hand at the start", trials, run => run.opening.stocked + run.opening.traveling),
    total_row("+ collected", trials, :collected),
    total_row("- issued", trials, :issued),
    total_row("- discarded", trials, :expired),
    mean_row("= stocked at the end", trials, run => run.closing.stocked),
    mean_row("  and traveling", trials, run => run.closing.traveling),
  ]

  "{heading(scenario, trials[0].runs)}\n{aligned(rows, label_columns: 1)}"
}

pub fn by_site(scenario: Scenario, trials: [Trial]) -> Text {
  var columns: List<(Text, Measure)> = [
    ("Uncovered days", :uncovered_days),
    ("Shipments in", :shipments),
    ("Scarce issued", :scarce_issued),
  ]
  if scenario.has_urgent_rules() {
    columns += [("Urgent in", :urgent_units), ("Urgent out", :urgent_out)]
  }

  breakdown(
    "Site",
    scenario.network.sites.map(site => site.name),
    columns,
    trials,
    (run, site) => run.by_site[site],
  )
}

pub fn by_type(scenario: Scenario, trials: [Trial]) -> Text {
  breakdown(
    "Type",
    scenario.network.kinds.map(kind => kind.label()),
    [("Collected", :collected), ("Issued", :issued), ("As substitutes", :substitutes)],
    trials,
    (run, kind) => run.by_kind[kind],
  )
}

// Has a row of exact totals for each run, for those who want to do their own statistics.
pub fn runs_as_csv(scenario: Scenario, trials: [Trial]) -> Text {
  var writer = csv.Writer.for_people(',', line_ending: :lf)
  has_urgent_rules = scenario.has_urgent_rules()
  names = csv_numbers(trials[0].runs[0], has_urgent_rules).map(((name, _)) => "{name}")
  writer.write_row(["policy"] + names)

  for trial in trials {
    for run in trial.runs {
      numbers = csv_numbers(run, has_urgent_rules).map(((_, number)) => "{number}")
      writer.write_row([trial.policy] + numbers)
    }
  }

  writer.take_text()
}

// A run's numbers, each with the name of its column. Planners' spreadsheets rely on these names and
// on their order.
fn csv_numbers(run: Outcome, has_urgent_rules: Bool) -> List<(Str, Int)> {
  var numbers: List<(Str, Int)> = [
    ("seed", Int(run.seed)),
    ("collected", run.total(:collected)),
    ("needed", run.total(:needed)),
    ("short", run.total(:short)),
    ("patients_short", run.total(:patients_short)),
    ("uncovered_days", run.total(:uncovered_days)),
    ("issued", run.total(:issued)),
    ("substitutes", run.total(:substitutes)),
    ("expired", run.total(:expired)),
    ("shipments", run.total(:shipments)),
    ("returned", run.total(:returned)),
    ("scarce_issued", run.total(:scarce_issued)),
    ("scarce_substitutes", run.total(:scarce_substitutes)),
    ("scarce_expired", run.total(:scarce_expired)),
    ("opening_stocked", run.opening.stocked),
    ("opening_traveling", run.opening.traveling),
    ("closing_stocked", run.closing.stocked),
    ("closing_traveling", run.closing.traveling),
  ]
  if has_urgent_rules {
    numbers.push(("urgent_by_road", run.total(:urgent_by_road)))
    numbers.push(("flights", run.total(:flights)))
    numbers.push(("urgent_units", run.total(:urgent_units)))
  }

  numbers
}

// Has a row for each group and policy. `counts` finds one group's counts in a run.
fn breakdown(
  title: Text,
  groups: [Text],
  extra_columns: [(Text, Measure)],
  trials: [Trial],
  counts: fn(Outcome, Size) -> Counts,
) -> Text {
  var columns: List<(Text, Measure)> = [
    ("Needed", :needed),
    ("Short", :short),
    ("Expired", :expired),
    ("Returned", :returned),
  ]
  columns.extend(extra_columns)

  var rows: List<List<Text>> = [[title, "Policy"] + columns.map(((name, _)) => name)]
  for group, name in groups {
    for index, trial in trials {
      var row: List<Text> = [if index == 0 { name } else { "" }, trial.policy]
      for (_, measure) in columns {
        row.push(mean(trial.runs.map(run => counts(run, group).get(measure))))
      }

      rows.push(row)
    }
  }

  aligned(rows, label_columns: 2)
}

fn heading(scenario: Scenario, runs: [Outcome]) -> Text {
  first = time.Date.from_day_number(scenario.first_day)
  last = time.Date.from_day_number(scenario.last_day)
  warm_up = (scenario.first_day - scenario.warm_up_day).with_noun("day", "days")
  seeds = if runs.size == 1 {
    "One run, with seed {runs[0].seed}."
  } else {
    "Means of {runs.size} runs, with seeds {runs[0].seed} to {runs[runs.size - 1].seed}."
  }

  scarce = scenario.network.kinds.filter(kind => kind.is_scarce).map(kind => kind.label())
  scarce_list = if scarce.is_empty() {
    "none"
  } else {
    printf.replace_control_chars(scarce.join(", "))
  }

  "{first} to {last}, after {warm_up} of warm-up. {seeds}\nScarce types: {scarce_list}.\n"
}

fn total_row(label: Text, trials: [Trial], measure: Measure) -> List<Text> {
  mean_row(label, trials, run => run.total(measure))
}

fn mean_row(label: Text, trials: [Trial], count: fn(Outcome) -> Int) -> List<Text> {
  [label] + trials.map(trial => mean(trial.runs.map(count)))
}

// A rare shortage must never be rounded away to look like none.
fn mean(counts: [Int]) -> Text {
  total = counts.sum()
  if counts.size == 1 { return "{total}" }

  tenths = total.mul_div(10, counts.size, :half_up) else panic("a mean count is small")
  if tenths == 0 and total > 0 { "<0.1" } else { "{tenths / 10}.{tenths % 10}" }
}

fn worst(runs: [Outcome], count: fn(Outcome) -> Int) -> Text {
  "{runs.map(count).max() else panic("there's at least one run")}"
}

// The first row is the widest.
fn aligned(rows: [List<Text>], label_columns: Size) -> Text {
  alignments = List.filled_by(rows[0].size, column => if column < label_columns {
    unicode.Align.left
  } else {
    unicode.Align.right
  })

  unicode.format_table(rows, alignments)
}
