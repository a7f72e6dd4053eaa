# Blood Shelf Life Planner

`bloodplan` helps a blood bank decide how to supply its hospitals. A remote hospital uses little blood but must never be without it, and the more that it stocks, the more may expire there.

You describe your center, your hospitals and some policies for stocking, substitution, returns and urgent supply. The program follows every unit through the same random days under each policy. It then compares their shortages, expired units, shipments and use of the scarcest types.

## A first comparison

Build the program with the Stet toolchain:

```
stet release -o out/bloodplan
```

A *scenario* is one JSON file. This one, [examples/small.json](examples/small.json), has a busy city hospital, and a northern one whose road closes for three weeks in January. Both policies stock five days of demand, but "lean" keeps at least 2 units of each type at each hospital, and "deep" keeps at least 8.

```json
{
  "start": "2027-07-01",
  "days": 365,
  "products": [
    {"name": "red cells", "shelf_life_days": 42, "scarce": ["O-"], "types": [
      {"name": "O+", "collected_per_day": 3, "patient_share": 85, "accepts": ["O-"]},
      {"name": "O-", "collected_per_day": 0.7, "patient_share": 15}
    ]}
  ],
  "hospitals": [
    {"name": "City", "shipping_days": 0, "demand": [
      {"product": "red cells", "patients_per_day": 3}
    ]},
    {"name": "North", "shipping_days": 2, "demand": [
      {"product": "red cells", "patients_per_day": 0.15, "units_per_patient": 2}
    ]}
  ],
  "closures": [{"hospitals": ["North"], "season": {"from": "01-10", "to": "01-31"}}],
  "policies": [
    {"name": "lean", "stock": [{"days_of_demand": 5, "units": 2}]},
    {"name": "deep", "stock": [{"days_of_demand": 5, "units": 8}]}
  ]
}
```

This command plays that year 20 times under each policy, and prints the means:

```
out/bloodplan compare examples/small.json
```
```
2027-07-01 to 2028-06-29, after 365 days of warm-up. Means of 20 runs, with seeds 1 to 20.
Scarce types: red cells O-.

                           lean    deep
Units needed             1209.9  1209.9
Units short                10.0     2.4
  in the worst run           24      11
Patients short              5.6     1.9
Hospital days uncovered    39.5     4.8
Units expired             137.1   143.7
  at the center             0.1     0.0
Shipments                 478.0   497.8
Units returned              0.0     0.0
Substitutes issued         14.7     1.9
Scarce units issued       190.3   178.5
  as substitutes           14.7     1.9
Scarce units expired       68.6    80.5

On hand at the start      121.4    91.2
+ collected              1341.5  1341.5
- issued                 1199.9  1207.6
- discarded               137.1   143.7
= stocked at the end      124.8    80.2
  and traveling             1.1     1.2
```

So the deeper shelves cut the shortage from 10.0 units a year to 2.4. The numbers in all the examples are invented, and their substitution tables aren't clinical advice.

### Reading the results

- **A run** is one play of the scenario, and its *seed* picks the donations, patients and closures. It begins with empty shelves, so it first plays a *warm-up* that isn't counted.
- **Hospital days uncovered** counts the days on which a hospital had nothing to give one of the types in its demand, whether or not such a patient came. That's judged after the day's deliveries and before its patients, and leaves out a type whose rate there is 0. It shows the risk at a hospital too small to have many shortages.
- **A shipment** is all that leaves one site for another on one day, including returns. Ordinary, rushed and flown units are separate shipments.
- If much more is stocked at the end than was on hand at the start, a surplus was still building up and expiry is understated. Lengthen `warm_up_days`.

### A larger example, and other reports

[examples/manitoba.json](examples/manitoba.json) compares five policies across a province.

```
out/bloodplan compare examples/manitoba.json
```
```
2027-07-01 to 2028-06-29, after 1,095 days of warm-up. Means of 20 runs, with seeds 1 to 20.
Scarce types: red cells O-.

                            lean     deep  save O-   rotate   weekly
Units needed             13035.9  13035.9  13035.9  13035.9  13035.9
Units short                178.9     94.6    103.6     83.5     99.4
  in the worst run           266      166      168      161      175
Patients short             117.8     58.2     69.2     51.5     62.3
Hospital days uncovered    174.1     45.0     69.5     36.9     93.8
Units expired             1133.1   1038.5   1046.1   1035.6   1053.8
  at the center             36.5      0.4      0.4      0.4      0.4
Shipments                  992.8   1009.8   1010.0   1172.8    717.1
Units returned               0.0      0.0      0.0    204.2    174.3
Substitutes issued         326.5    148.3    120.5    145.9    157.9
Scarce units issued       1067.9   1023.6   1015.8   1041.8   1032.5
  as substitutes           126.4     71.4     45.1     79.4     78.1
Scarce units expired        10.8     59.6     66.0     40.4     49.7

On hand at the start      1186.9   1145.9   1149.9   1174.6   1176.8
+ collected              14004.3  14004.3  14004.3  14004.3  14004.3
- issued                 12857.0  12941.3  12932.3  12952.4  12936.5
- discarded               1133.1   1038.5   1046.1   1035.6   1053.8
= stocked at the end      1194.5   1163.4   1168.7   1181.9   1162.9
  and traveling              6.6      7.1      7.2      9.0     27.9
```

These commands show more detail.

| Command | What it prints |
|-|-|
| `out/bloodplan compare examples/manitoba.json --by-site --by-type` | More tables, for each hospital and each blood type |
| `out/bloodplan compare examples/manitoba.json --seed 100 --runs 50 --csv` | The exact totals of each run, as CSV |
| `out/bloodplan trace examples/manitoba.json --policy rotate --seed 2` | Every event of one run, with its warm-up, as CSV |
| `out/bloodplan trace examples/manitoba.json --policy rotate --unit 44797` | One unit's history, here by way of Gillam and back to Winnipeg |

Seeds go from 0 to 4294967295, and a comparison whose last seed would be above that is refused.

The program exits with 2 for a mistake in the command or the scenario, and with 3 if its output couldn't be written. The Manitoba example takes about a second. A national network, with 300 hospitals and 800,000 units a year, takes about 2 seconds of one core for each run, or 3 with a floor and six urgent sources for every shelf. The time grows with the number of sources, to about 20 seconds if every hospital lists all the others.

## Writing a scenario

Start from one of the examples. A field is required unless it's described as optional or has a default, and an unknown field is refused. Rates are means, and each day's count is drawn from a Poisson distribution.

| Field of the file | Meaning |
|-|-|
| `start` | The first date that's counted. |
| `days` | How many days are counted. |
| `warm_up_days` | How many days are played before `start`. The default is 365, or the longest shelf life if that's more. |
| `products`, `hospitals`, `policies` | Lists of the parts that are described below. |
| `closures` | An optional list of road closures. |

### Products and types

A product has a `name`, a `shelf_life_days` and a list of `types`.

| Field of a type | Meaning |
|-|-|
| `name` | Its name, such as `"O-"`. |
| `collected_per_day` | How many units the center collects. |
| `patient_share` | Its share of the patients in any demand that names no type. The default is 0. |
| `accepts` | The other types that a patient of this type may be given. The default is none. |

The `accepts` lists are your compatibility table. Nothing is built in or inferred.

A product may also list its `scarce` types, whose use is reported. By default, the program takes the types with the least collected for what's needed, and of those, keeps the ones with the lowest `collected_per_day`. It considers only types that are both collected and needed, so there may be none.

### Hospitals and demand

A hospital has a `name`, its `shipping_days` from the center, and a `demand` list. Its stock of one type is called a *shelf*.

| Field of a demand | Meaning |
|-|-|
| `product` | The product that these patients need. |
| `patients_per_day` | How many of them come. |
| `units_per_patient` | How many units each one needs. The default is 1. |
| `type` | Their type. By default, they're divided among the types in proportion to `patient_share`. |

### Closures and seasons

A season has a `from` and a `to`, such as `"12-01"` and `"03-31"`. It includes both days, and comes every year.

| Field of a closure | Meaning |
|-|-|
| `hospitals` | The hospitals whose roads it closes. |
| `season` | When it can begin. The default is all year. |
| `chance_per_day` | The chance that it begins, on each day in season when it isn't already under way. The default is 1. |
| `days` | How long it lasts. The default is 1. |

So a closure with just a season closes the road throughout that season. One with a chance of 1 is refused if `days` is above 1 but fewer than its season has, since it would begin again. That count includes 02-29, and takes a closure with no season to have 366 days.

Each hospital has one road, and the center is never closed. A unit only leaves on a day when the roads at both ends are open. Once it's due, it waits for as long as the road at the far end is closed, and may expire there. No other closure delays it: neither one that's over by the day it's due, nor one at the hospital that it has left. A flight ignores closures, leaving and arriving.

## Writing a policy

A policy has a `name` and a list of `stock` rules. It may also have lists of `schedule`, `reserve`, `returns` and `urgent` rules.

A `stock`, `reserve`, `returns` or `urgent` rule covers every shelf, unless you limit it with `hospitals`, `product` or `types`. Where rules of one sort overlap, the last one replaces the others entirely, even in the fields that it leaves out.

Each day, expired units are discarded, donations come in, shipments arrive, returns leave, urgent units leave, the center restocks, and then patients are treated. A shipment of 0 days is in time for them. [NOTES.md](NOTES.md) has the finer rules.

### Stocking the shelves

A `stock` rule sets the *level* that the center keeps a shelf at. A shelf with no rule isn't stocked.

| Field | Meaning |
|-|-|
| `units` | The level in units. The default is 0. |
| `days_of_demand` | The level in days of the shelf's demand. The default is 0. |
| `season` | When the rule applies. The default is all year. |
| `min_days_left` | How fresh a unit has to be to count toward the level. The default is given below. |
| `send` | Whether the center sends its `"oldest"` or its `"freshest"` units. The default is the oldest, unless the shelf makes returns. |

The level is the larger of `units` and `days_of_demand`, rounded up. A rule with a season only applies to what's sent then, so begin it in time to get ahead of a closure.

Only units that will have `min_days_left` when a shipment arrives count toward the level. By default they have to last until the next truck, so it's the days from today to the hospital's next scheduled weekday, less one. That's 0 for daily trucks and 6 for weekly ones. With Mondays and Thursdays, it's 2 on Monday and 3 on Thursday.

### Scheduling the trucks

A `schedule` rule ships to its `hospitals`, and sends their returns, only on its `weekdays`, such as `["mon", "thu"]`. It covers every hospital by default. A hospital with no rule has a truck every day. A trip that a closure stops is made as soon as the roads at both ends are open.

### Returning older units

A `returns` rule sends aging units to another hospital that's likelier to use them.

| Field | Meaning |
|-|-|
| `to` | The hospital that takes them. |
| `days_left` | A unit goes once it has this many days left, or fewer. |
| `shipping_days` | How long the trip takes. The default is the two hospitals' shipping days together. |

Units only go as long as the shelf keeps the larger of that day's level and its [floor](#urgent-supply). The center doesn't count units that old toward the level, so it sends fresher ones to relieve them.

A rule without `hospitals` also replaces earlier ones at the hospital that it sends to, where the shelves that it covers then have no return rule. The rules that are left may form a chain, but are refused if they lead any one type in a circle.

### Holding the last few units

A `reserve` rule *holds* units for patients of their own type, so that they aren't used as substitutes. With no rule, the whole table is used, and `"reserve": [{}]` turns substitution off.

| Field | Meaning |
|-|-|
| `last_units` | How many of the shelf's freshest units are held. The default is the whole shelf. |
| `until_days_left` | A unit with this many days left, or fewer, is never held. This is optional. |

This keeps each hospital's last two units of O- for O- patients, and lets the rest be used as substitutes. Winnipeg is exempt, since a `last_units` of 0 holds nothing.

```json
"reserve": [
  {"types": ["O-"], "last_units": 2},
  {"hospitals": ["Winnipeg"], "last_units": 0}
]
```

- It goes by what's on the shelf as each unit is issued, and not by what's on its way. With 4 units of O-, an O+ patient who needs 3 gets 2 of them, and then another substitute if there is one. A shelf with 2 or fewer is all held.
- A hospital whose only units for a type of patient are held for another type counts as uncovered.
- Held units count toward the level and the floor, and can be returned or lent. But test 5 below refuses a loan that would leave a type of patient with only units that are held for another. Say that Thompson has 3 units of O- with a `last_units` of 2, and nothing else for its O+ patients. Lending one would leave them nothing, so it's refused. With only 2 units it already has nothing for them, and so it may lend.

### Urgent supply

An `urgent` rule brings a shelf up to its `floor`, in units, on any day. The units come from its list of `sources`, in order of preference. A floor of 0 asks for nothing and may leave the sources out, but any other floor needs one.

| Field of a source | Meaning |
|-|-|
| `from` | A hospital, or `"center"`. |
| `shipping_days` | How long the trip takes. |
| `by_air` | Whether the units are flown. The default is false. |
| `keep` | How many units the source's shelf has to be left with. The default is 0. |

[examples/urgent.json](examples/urgent.json) weighs urgent trips against deeper shelves, for two hospitals that get one truck a week. They stock 3 units of each type under "lean", and 8 under "deep". "urgent" is "lean" with this rule, by which a shelf that's below 2 borrows from Thompson, or else has blood flown in:

```json
"urgent": [
  {"hospitals": ["Gillam", "Lynn Lake"], "floor": 2, "sources": [
    {"from": "Thompson", "shipping_days": 1, "keep": 4},
    {"from": "center", "shipping_days": 0, "by_air": true}
  ]}
]
```
```
out/bloodplan compare examples/urgent.json
```
```
2027-07-01 to 2028-06-29, after 365 days of warm-up. Means of 20 runs, with seeds 1 to 20.
Scarce types: red cells O-.

                           lean    deep  urgent
Units needed             2114.3  2114.3  2114.3
Units short                 7.5     6.5     2.2
  in the worst run           20      28      15
Patients short              4.6     4.2     1.4
Hospital days uncovered    31.1    10.5     1.4
Units expired             221.6   222.4   211.4
  at the center             0.0     0.0     0.0
Shipments                 615.9   591.3   698.4
  urgent by road            0.0     0.0    48.8
  flights                   0.0     0.0    14.9
Urgent units                0.0     0.0    77.6
Units returned              0.0     0.0     0.0
Substitutes issued         22.8     5.5     9.1
Scarce units issued       338.1   318.6   325.7
  as substitutes           22.8     5.5     9.1
Scarce units expired      131.9   152.7   143.9

On hand at the start      188.3   142.6   174.1
+ collected              2366.8  2366.8  2366.8
- issued                 2106.9  2107.9  2112.1
- discarded               221.6   222.4   211.4
= stocked at the end      218.3   170.2   208.8
  and traveling             8.4     8.9     8.6
```

Types are taken in the scenario's order. For each, hospitals take turns, farthest from the center first and then as listed, until a whole round sends nothing. On its turn a hospital gets one unit of that very type: the freshest at its first source that passes these five tests. The *due day* is today plus that source's `shipping_days`.

1. The source isn't the hospital itself.
2. Both roads are open today, or it's by air.
3. The hospital has fewer units than its floor that will be good on the due day. That counts those on its shelf, urgent ones on their way whenever they're due, and others on their way that are due by the due day. While its road is closed, nothing that's coming by road counts.
4. The source's shelf holds more units that will be good on the due day than the larger of `keep` and its own floor. Its level doesn't matter.
5. Losing that unit wouldn't leave the source with nothing for a type of patient that it can serve now, among those whose rate there is above 0. That goes by the table and its own reserves, which may hold an older unit in place of the one that's lent.

`keep` binds only urgent sending. Urgent units count toward a level like any others on their way, and those that go by road wait at a closed one.

In a trace, an urgent unit leaves as `rushed` (by road) or `flown`, in place of `shipped`. It isn't counted as returned. If any policy has an urgent rule:
- The summary has the three rows after "Shipments" above, of which "urgent by road" and "flights" count shipments.
- `--csv` ends with the same three: `urgent_by_road`, `flights` and `urgent_units`.
- `--by-site` ends with "Urgent in" and "Urgent out", in units, counted on the day they leave.

## Limits

- Twenty runs can rank close policies wrongly, and `compare` doesn't say how uncertain its means are. Raise `--runs`, or try another `--seed`, before you rely on a small difference.
- A level or floor covers even products that the hospital never uses, unless its rule is limited by `product` or `types`.
- A season ending on 02-28 leaves out a leap day. End it on 02-29, which works in any year.
- A closure can begin while another has the road closed. Each runs its own course, and the road opens when both are over.
- Ties favor the hospital that's listed first, so hospitals that are alike can show different shortages.

## What's proved, and what's tested

The rules that protect a patient are proved, which means that the compiler has checked them for every possible day under every policy. No unit is issued after its expiry, against the table, or while it's held for another type. A patient gets their own type before a substitute, and the unit that expires first, and only goes short if the hospital has nothing that they may have. No unit goes missing or is in two places at once, and only a flight passes a closed road.

The work on either side of that is only tested, on examples and on generated networks. That includes reading your file, drawing the random days, deciding how much the center sends, and adding up the reports. Nothing checks that your rates are realistic, or that your table is clinically right.

### What's proved

Here a unit is *allowed* for a patient if it's their own type, or if the table accepts it and their hospital's reserves don't hold it.

Proved of every unit, whatever moves it (src/bank.stet):
- Every collected unit is in exactly one state: stocked, traveling, issued or discarded.
- A new unit is stocked at the center. A unit that arrives is stocked where it was sent. A unit is only shipped, issued or discarded from where it is.
- No unit is issued after its expiry, or against the compatibility table. It's discarded once it has expired, and not before.
- A patient gets their own type if the hospital has it, and otherwise an allowed substitute. Either way, it's the one that expires first.
- A held unit is never given to a patient of another type.

Proved of a whole day, for any network, policy, donations, patients and closures (`play_day` in src/simulation.stet):
- The day's events, from which all reports are made, record every collection, shipment, arrival, issue and discard that happened, and no others.
- A new unit expires when its product's shelf life is up.
- For each hospital and type of patient, the units issued and the units counted short add up to those that were needed.
- A patient only gets allowed units. If they go short, their hospital ends the day with none that's allowed for them.
- If a shelf with `last_units` gives a substitute, it still has that many units or more as the day ends, each at least as fresh as the substitute. The exception is a substitute with `until_days_left` days or fewer.
- A unit is due when its route's shipping time is up. It never leaves if it would expire before then, and never arrives early.
- An urgent unit comes from a source that the policy lists for its shelf. It's flown if that source is by air, and not otherwise.
- Unless it's flown, no unit leaves on a day when the road at either end is closed, or arrives while the road at the far end is.
- Only a closed road at the far end makes a unit late, and a flight is never late.

Proved of one step of the day:
- The days to a hospital's next truck are counted to the first later weekday on its schedule (`days_to_next`). Finding that schedule, telling each day's weekday, and working out the default `min_days_left` from the count are only tested.
- A unit is only returned as a rule of the policy says. A return leaves the shelf that day's level and its floor, in units that will outlast the trip (`send_back`).
- On its turn for an urgent unit, a hospital gets the freshest at its first source that passes [the five tests](#urgent-supply), and gets nothing only if none does (`take_turn`). So no urgent unit goes to a shelf that has its floor, as test 3 counts it. That count leaves out some units, such as those behind a closed road.
- A loan leaves the lender the `keep` that the borrower's rule gives for that source (`send_freshest`).
- All of a day's loans together take no shelf below its floor. They leave each hospital an allowed unit for every type of patient that it sees and could serve before (`urgent.send`).
- A hospital is counted as uncovered if it has no allowed unit for some type whose rate there is above 0, and not otherwise. It counts once, however many types it lacks (`check_cover`).

Proved of the command line:
- A comparison's seeds count up from `--seed`, one for each run, and each is one that `trace` takes (`Compare.seeds`). That `trace` then plays the same run is only tested.

### What's only tested

These are tested, and not proved:
- That the table and the rules above are the ones that you wrote. The proofs don't cover reading the file or setting up a run from it: matching names, choosing among rules that overlap, and working out shelf lives, levels, reserves, floors, sources and shipping times.
- That returns alone never bring a unit back to a hospital that it has left. Circles are looked for as each policy is read, and a test follows every unit through generated rules that overlap (src/return_rules.tests).
- Which level is in season, which roads are closed on a day, and which closures are refused.
- Which types are scarce by default.
- The random draws, and that a run plays each of its days with them, the same for every policy. That includes collecting as many units as were drawn.
- That a day takes each of its steps, in order. For example, cover is judged after the deliveries and before the patients.
- The order of a day's patients, and how ties are broken.
- That shipments and returns are made when they should be: the schedule, how many units the center sends, how it chooses and shares them out, and that every spare unit that's old enough goes back.
- The order of the turns for urgent units, and that they go on until a whole round sends nothing.
- The trace, the tables and the CSV. That includes adding up the events, leaving out the warm-up, and counting the patients who went short.

The tests generate networks of up to four hospitals, in which each shelf has its own demand, seasonal levels, reserves, return rule and urgent rule. They check every event of 30 days against the rules (src/audit.tests), and against a plain model (src/model.tests). A script works out one run's CSV and tables again from each example's trace, and checks that all three examples print what's shown here. Another checks that a run isn't much slower with a year's stock on the shelves than with five days'. With plenty of blood, a generated test checks that only patients take a shelf below its level between trucks, and a script that Brandon is almost never short under "weekly".

The proofs don't rule out a crash, or a run that never ends. Indexes and arithmetic that aren't proved safe are checked as the program runs.
