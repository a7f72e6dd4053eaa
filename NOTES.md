# Notes

## Rules that must always hold
1. No patient is given an expired unit.
2. No patient is given a type that the planner's table doesn't accept for them.
3. A patient gets their own type if it's on the shelf, and otherwise a substitute. Either way, it's the unit that expires first. That order binds issuing, and not shipping.
4. Every collected unit is in exactly one state: stocked, traveling, issued or discarded.
5. No patient goes short while the hospital holds a unit that the table and the policy allow them.
6. Only a flight that the policy lists passes a closed road. Nothing else leaves on a day when the road at either end is closed, or arrives on a day when the road at the far end is. Nothing arrives before its shipping time is up.
7. Comparisons are fair: a seed gives every policy the same donations, patients and closures, every time.
8. A loan never takes a hospital's shelf below its own floor, or below the `keep` in the borrower's rule, though it may go below another borrower's `keep`. Lending never leaves a hospital without an allowed unit for a type of patient that it sees and could serve before.
9. No urgent unit is sent if it would expire before it's due, or to a shelf that already has its floor in units that will be good on that day. That counts the units on the shelf, urgent ones on their way whenever they're due, and others that are due by then, but nothing that's coming by road while the hospital's road is closed.
10. A held unit is never given to a patient of another type, even if they then go short. A reserve holds its shelf's freshest `last_units`, or the whole shelf if it has no such field, but never a unit with `until_days_left` or fewer. That goes by what's on the shelf as each unit is issued.
11. Returns alone never bring a unit back to a hospital that it has left. A circle of return rules is refused even if no unit could go round it in date.
12. Every run that `compare` reports can be replayed by `trace`, if its policy has a name that can be typed.

## Other rules that a user would notice

### Units and patients
- A shelf life of N days means that a unit is good on the day it's collected and for N days more, and is discarded the next morning. It can be shipped on the day it's collected, since testing time isn't modeled.
- Types of different products are different types, even if they have one name.
- All of a day's exact matches are issued before any substitute. Patients are then taken in a random order.
- A patient gets what there is. The rest is a shortage, and isn't carried over to the next day.
- Between units on a shelf that expire on the same day, the one that came first counts as the older. Between substitutes that do, the type that `accepts` lists first is used.

### Restocking
- The center never fills an order with another type.
- Units that are on their way count toward a level, if they're due no later than today's shipment would be.
- When the center is short, it deals units one at a time to the shelf that's emptiest for its level. A tie goes to the farthest hospital, and then to the one that's listed first.
- For the default `min_days_left`, a made-up trip counts from the day that it leaves, and closures aren't foreseen. A return rule can ask for fresher units than either that or a given one.
- If the center has nothing as fresh as a rule asks, it fills any gap on the shelf with its freshest units.
- A shelf above its level, as when a season ends, keeps its units until they're used, returned, lent or expired.

### Returns and urgent supply
- Returns go oldest first, and unlike a loan, one may leave a type of patient with only units that are held for another.
- Units that couldn't arrive in date aren't returned, and don't count as cover for those that are. So a return rule whose trip is longer than its `days_left` sends nothing back. It's accepted, and the center still sends fresher units.
- A floor doesn't raise a level, so a shelf with a floor and no `stock` rule gets nothing by the center's ordinary shipments.
- An urgent rule is checked even if a later one replaces it, and so are its sources if its floor is 0. A hospital whose only source is itself is accepted: it borrows nothing, but keeps its floor when it lends or returns.

### Closures
- A closure that begins in its season runs its full length, even past the season's end. If the warm-up begins in a certain closure's season, its `days` count from then.
- A closure with an empty list of `hospitals` is accepted, and closes nothing.
- A stopped trip is made up by itself, with whatever is due to go on that later day. So a late return doesn't bring an extra shipment from the center.

### Reports and input
- An urgent rule with a floor of 0 is enough to add the urgent rows and columns to the reports. An empty `urgent` list isn't.
- A unit that expires on the road counts against the hospital that it was going to.
- In the table by type, needs and shortages count for the patient's type, and the rest for the unit's.
- Numbers in a scenario, the level of one shelf and `--runs` are each at most 1,000,000, so that nothing can overflow. No hospital may be named "center".
