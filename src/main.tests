// These tests run the real main on a simulated machine.
import server/scenarios { CommandResult, read_file, run_command, start_command, write_file }
import ./samples { sample_text, sample_text_with }

const manitoba: [u8] = embed "../examples/manitoba.json"

// The owner's cases. NAME.json is a scenario, and NAME.txt is its output, unless it's refused.
const golden = embed "golden/"

const trial_rules = `"stock": [{"units": 3}]`
const bare_rules = `"stock": []`

fn with_tool(scene: fn()) {
  plan = sample_text_with([("trial", trial_rules), ("bare", bare_rules)])
  scenarios.run(main, autostart: false, files: [("plan.json", plan)], scene)
}

fn check_golden(command: Str, name: Str, options: Str) {
  with_tool(() => {
    result = run_golden(command, name, options)
    stdout = read_file("{name}.txt") else panic("the case has an output")
    expect result == CommandResult { stdout }
  })
}

fn run_golden(command: Str, name: Str, options: Str = "") -> CommandResult {
  for (file, contents) in golden { write_file(file, contents) }
  run_command("{command} {name}.json {options}")
}

// The tables and the CSV.

const summary = `
  1970-01-01 to 1970-03-01, after 10 days of warm-up. Means of 3 runs, with seeds 5 to 7.
  Scarce types: red O-.

                           trial   bare
  Units needed             258.7  258.7
  Units short               36.3  258.7
    in the worst run          45    267
  Patients short            33.7  247.3
  Hospital days uncovered   15.7  120.0
  Units expired            128.3  347.7
    at the center            0.0  347.7
  Shipments                131.0    0.0
  Units returned             0.0    0.0
  Substitutes issued        33.3    0.0
  Scarce units issued       98.3    0.0
    as substitutes          33.3    0.0
  Scarce units expired      33.3  129.3

  On hand at the start      16.3   46.7
  + collected              365.0  365.0
  - issued                 222.3    0.0
  - discarded              128.3  347.7
  = stocked at the end      26.0   64.0
    and traveling            4.7    0.0
  `

test "the policies are compared side by side" with scenarios {
  with_tool(() => {
    expect run_command("compare plan.json --runs 3 --seed 5")
      == CommandResult { stdout: "{summary}\n" }
  })
}

const breakdowns = `
  Site    Policy  Needed  Short  Expired  Returned  Uncovered days  Shipments in  Scarce issued
  center  trial        0      0        0         0               0             0              0
          bare         0      0      356         0               0             0              0
  City    trial      249     36       13         0               2            59             96
          bare       249    249        0         0              60             0              0
  Town    trial        0      0       63         0               0            42              0
          bare         0      0        0         0               0             0              0
  North   trial        9      2       61         0               8            29              7
          bare         9      9        0         0              60             0              0

  Type           Policy  Needed  Short  Expired  Returned  Collected  Issued  As substitutes
  red O-         trial       70      8       34         0        144     103              41
                 bare        70     70      133         0        144       0               0
  red O+         trial      188     30       37         0        167     117               0
                 bare       188    188      157         0        167       0               0
  platelets any  trial        0      0       66         0         70       0               0
                 bare         0      0       66         0         70       0               0
  `

test "the results can be broken down by site and by type" with scenarios {
  with_tool(() => {
    expect run_command("compare plan.json --runs 1 --seed 5 --by-site --by-type").stdout
      .ends_with("\n\n{breakdowns}\n")
  })
}

test "all three tables give means for a policy with every sort of rule" with scenarios {
  check_golden("compare", "tables_with_every_sort_of_rule", "--runs 4 --seed 1 --by-site --by-type")
}

test "a rare shortage isn't rounded to none" with scenarios {
  check_golden("compare", "tables_with_a_rare_shortage", "--runs 25 --seed 26 --by-type")
}

test "a name can't break a line of the report, or send the terminal a command" with scenarios {
  with_tool(() => {
    var text = sample_text()
    for name in ["red", "O-", "North", "trial"] {
      text = text.replace("\"{name}\"", "\"{name}" + `\n\u001b[2J"`)
    }

    write_file("odd.json", text)
    odd = run_command("compare odd.json --runs 1 --by-site --by-type").stdout
    write_file("plain.json", sample_text())
    plain = run_command("compare plain.json --runs 1 --by-site --by-type").stdout
    expect odd.lines().size == plain.lines().size
    expect not odd.contains("\u{1b}")
  })
}

test "the CSV has a row for each run, which doesn't depend on the other runs" with scenarios {
  with_tool(() => {
    rows = run_command("compare plan.json --runs 2 --seed 4 --csv").stdout
    expect rows.lines().size == 5
    expect rows.starts_with("policy,seed,collected,needed,short,patients_short,")
    expect rows.lines()[2] == "trial,5,381,258,38,37,10,220,41,137,130,0,103,41,34,14,3,34,7"
    expect rows.lines()[4] == "bare,5,381,258,258,252,120,0,0,356,0,0,0,0,133,48,0,73,0"
    expect run_command("compare plan.json --csv --by-site").exit_code == 2
  })
}

test "the CSV quotes a name with a comma, and ends with the urgent columns" with scenarios {
  check_golden("compare", "csv_with_urgent_columns", "--runs 2 --seed 0 --csv")
}

// Returns the tables and the CSV, with these urgent rules in the second policy.
fn reports_with(urgent: Str) -> (Text, Text) {
  rules = "{bare_rules}, \"urgent\": [{urgent}]"
  write_file("urgent.json", sample_text_with([("trial", trial_rules), ("bare", rules)]))
  command = "compare urgent.json --runs 3 --seed 5"
  (run_command("{command} --by-site").stdout, run_command("{command} --csv").stdout)
}

test "urgent supply is reported if any policy has a rule for it, even one that asks for nothing"
    with scenarios {
  with_tool(() => {
    (tables, rows) = reports_with(`{"floor": 0}`)
    expect tables.lines()[11..16] == [
      "Shipments                131.0    0.0",
      "  urgent by road           0.0    0.0",
      "  flights                  0.0    0.0",
      "Urgent units               0.0    0.0",
      "Units returned             0.0    0.0",
    ]
    expect tables.contains("Scarce issued  Urgent in  Urgent out\n")
    expect rows.contains(",closing_traveling,urgent_by_road,flights,urgent_units\n")

    (plain_tables, plain_rows) = reports_with("")
    expect plain_tables.starts_with(summary) and plain_tables.contains("Scarce issued\n")
    expect plain_rows.contains(",closing_traveling\n")
  })
}

test "the default scarce types are the rarest of the least supplied that are collected"
    with scenarios {
  check_golden("compare", "scarce_types_by_default", "--runs 1 --seed 1 --by-site")
}

// Traces.

test "a trace is of the same run that compare counts" with scenarios {
  with_tool(() => {
    rows = run_command("trace plan.json --policy trial --seed 5").stdout.lines().map(row => "{row}")
    counted = rows.filter(row => row.starts_with("1970-"))
    expect ["collected", "issued", "short", "uncovered"].map(
      event => counted.count(row => row.contains(",{event},"))
    ) == [381, 220, 37, 10]
  })
}

test "a comparison may end on the last seed that trace takes, and not after it" with scenarios {
  (first, runs) = each((4_294_967_295, 1), (4_294_967_276, 20))
  with_tool(() => {
    rows = run_command("compare plan.json --seed {first} --runs {runs} --csv").stdout
    expect rows.lines()[runs].starts_with("trial,4294967295,")
    expect run_command("trace plan.json --policy trial --seed 4294967295").exit_code == 0

    result = run_command("compare plan.json --seed {first} --runs {runs + 1} --csv")
    expect result.exit_code == 2 and result.stdout.is_empty() and result.stderr.contains("--seed")
  })
}

test "a trace can follow one unit, from the warm-up on" with scenarios {
  with_tool(() => {
    rows = run_command("trace plan.json --policy bare --unit 0").stdout
    expect rows.lines()[1..] == [
      "1969-12-22,collected,center,,red,0,O-,1970-01-01,,",
      "1970-01-02,discarded,center,,red,0,O-,1970-01-01,,",
    ]
  })
}

test "a trace refuses a policy or a unit that doesn't exist" with scenarios {
  with_tool(() => {
    expect run_command("trace plan.json --policy x") == CommandResult {
      exit_code: 2,
      stderr: "bloodplan: there's no policy \"x\"; the scenario has \"trial\", \"bare\"\n",
    }

    result = run_command("trace plan.json --policy bare --unit 9999")
    expect result.exit_code == 2 and result.stderr.starts_with("bloodplan: there's no unit 9999;")
  })
}

// Held units.

test "a patient gets substitutes until only a shelf's last units are left" with scenarios {
  check_golden("trace", "held_last_two_units", "--policy p --seed 84")
}

test "held units go to patients of their own type, while another goes short" with scenarios {
  check_golden("trace", "held_for_own_type", "--policy p --seed 83")
}

test "each shelf that a patient accepts holds its own last units" with scenarios {
  check_golden("trace", "held_on_each_shelf", "--policy p --seed 18")
}

test "one of the last units becomes a substitute near its expiry" with scenarios {
  check_golden("trace", "held_until_near_expiry", "--policy p --seed 531")
}

test "held units can be lent and returned" with scenarios {
  check_golden("trace", "held_units_lent_and_returned", "--policy p --seed 23")
}

test "a last_units of 0 holds nothing, and one of a million holds the whole shelf" with scenarios {
  check_golden("compare", "held_none_some_or_all", "--runs 1 --seed 4 --csv")
}

test "a later reserve rule lets one hospital hold fewer units" with scenarios {
  check_golden("compare", "held_fewer_at_one_hospital", "--runs 1 --seed 4 --by-site")
}

// Restocking.

test "the center deals to the emptiest shelf, then the farthest, then the first listed"
    with scenarios {
  check_golden("trace", "restock_emptiest_first", "--policy p --seed 9")
}

test "the center sends units that will last until the next truck" with scenarios {
  check_golden("trace", "restock_to_last_until_next_truck", "--policy p --seed 3")
}

test "min_days_left follows the schedule, unless a rule gives it" with scenarios {
  check_golden("compare", "restock_days_left_by_schedule", "--runs 1 --seed 4294967295 --csv")
}

test "a road opens for a leap day, and a unit expires behind closures that overlap" with scenarios {
  check_golden("trace", "closures_around_a_leap_day", "--policy p --seed 4")
}

// Returns.

test "returns leave a shelf its floor once its level is out of season" with scenarios {
  check_golden("trace", "returns_leave_the_floor", "--policy p --seed 45")
}

test "a return rule that a later one replaces has no effect" with scenarios {
  check_golden("compare", "returns_replaced_rule_is_gone", "--runs 1 --seed 1 --csv")
}

test "return rules may form a chain, cross by type, or have their circle replaced" with scenarios {
  check_golden("compare", "returns_without_a_circle", "--runs 1 --seed 1 --csv")
}

test "a unit is returned along a chain, by each hospital's own rule" with scenarios {
  check_golden("trace", "returns_along_a_chain", "--policy p --seed 1 --unit 0")
}

// Urgent supply.

test "an urgent unit goes by road while that's open, and is flown when it's closed" with scenarios {
  check_golden("trace", "urgent_flight_past_closed_road", "--policy p --seed 2")
}

test "sources lend in order, each down to its floor or its keep" with scenarios {
  check_golden("trace", "urgent_lenders_in_order", "--policy p --seed 15")
}

test "hospitals take turns for urgent units, farthest first and then as listed" with scenarios {
  check_golden("trace", "urgent_turns_farthest_first", "--policy p --seed 3")
}

test "a lender gives up its last unit only if its patients may have a substitute" with scenarios {
  check_golden("compare", "urgent_lender_stays_covered", "--runs 1 --seed 1 --csv")
}

test "urgent units are counted where they go and where they leave" with scenarios {
  check_golden("compare", "urgent_units_in_and_out", "--runs 1 --seed 237 --by-site")
}

// Mistakes and failures.

// Returns what's said of the sample, after some of its text is replaced.
fn complaint(before: Str, after: Str) -> Text {
  write_file("bad.json", sample_text().replace(before, after))
  result = run_command("compare bad.json")
  expect result.exit_code == 2 and result.stdout.is_empty()
  result.stderr
}

test "a mistake in the scenario is reported with its place" with scenarios {
  with_tool(() => {
    expect complaint(`["North"]`, `["Nort"]`)
      == "bloodplan: bad.json: closures[0]: there's no hospital \"Nort\"\n"
    expect complaint(`"shipping_days": 1`, `"shipping_days": -1`)
      == "bloodplan: bad.json: line 12: hospitals[1].shipping_days: must be 0 to 1000000\n"
    expect complaint(`"stock": []`, `"stock": [{"unit": 1}]`)
      == "bloodplan: bad.json: line 18: policies[0].stock[0].unit: unit isn't allowed here. Did you mean units?\n"
    expect complaint(`"days": 60,`, `"days": 60`).starts_with("bloodplan: bad.json: line 2: ")
  })
}

test "an unknown source, or a floor without any, exits with 2" with scenarios {
  with_tool(() => {
    unknown =
      `"urgent": [{"floor": 1, "sources": [{"from": "Churchill", "shipping_days": 0}]}], "stock"`
    expect complaint(`"stock"`, unknown)
      == "bloodplan: bad.json: policy \"trial\", urgent[0]: there's no hospital \"Churchill\"\n"
    expect complaint(`"stock"`, `"urgent": [{"floor": 1}], "stock"`)
      == "bloodplan: bad.json: policy \"trial\", urgent[0]: a floor above 0 needs sources\n"
  })
}

test "an unknown source exits with 2, even in a rule that's replaced" with scenarios {
  with_tool(() => {
    problem = `policy "p", urgent[0]: there's no hospital "Churchill"`
    expect run_golden("compare", "urgent_replaced_unknown_source") == CommandResult {
      exit_code: 2,
      stderr: "bloodplan: urgent_replaced_unknown_source.json: {problem}\n",
    }
  })
}

test "return rules that lead a type in a circle exit with 2" with scenarios {
  with_tool(() => {
    reason = `they lead red O- in a circle, from "City" to "North" to "Town" to "City"`
    expect run_golden("compare", "returns_in_a_circle") == CommandResult {
      exit_code: 2,
      stderr: "bloodplan: returns_in_a_circle.json: policy \"circle\", returns: {reason}\n",
    }
  })
}

test "a certain closure that would begin again within its season exits with 2" with scenarios {
  with_tool(() => {
    closure = `"season": {"from": "01-10", "to": "01-31"}, "days": 21`
    expect complaint(`"chance_per_day": 0.1, "days": 3`, closure)
      == "bloodplan: bad.json: closures[0]: with a chance of 1, it would close the road again "
        + "after 21 days, in a season of 22; leave out \"days\" to close the road for the season\n"
  })
}

test "a bad last_units exits with 2" with scenarios {
  with_tool(() => {
    expect complaint(`"stock"`, `"reserve": [{"last_units": -1}], "stock"`)
      == "bloodplan: bad.json: line 18: policies[0].reserve[0].last_units: must be 0 to 1000000\n"
  })
}

test "a missing file or a bad option exits with 2" with scenarios {
  with_tool(() => {
    expect run_command("compare x")
      == CommandResult { exit_code: 2, stderr: "bloodplan: x: no such file or folder\n" }
    expect run_command("compare plan.json --runs 0").exit_code == 2
    expect run_command("--help").stdout.contains("compare")
  })
}

test "a reader that goes away ends the tool with 141" with scenarios {
  with_tool(() => {
    process = start_command("compare plan.json --runs 1")
    process.close_output()
    expect process.wait_for_exit(1m) == 141
  })
}

// Changes one byte of the example, or cuts it off there.
test "a damaged scenario is read or refused, without a panic" (position: u16, new_byte: u8?) {
  var source = copy manitoba
  at = Int(position) % source.size
  if new_byte is some(byte) { source[at] = byte } else { source.truncate(at) }
  _ = Scenario.read(source) catch e {
    if e is json.Error(error) { expect not describe(error, source).is_empty() }
  }
}
