# Notes

## Open questions
- **Should a policy's name be refused if no command line can hold it,** as when it has `\u0000`? `compare` reports its runs, but it can't be passed to `trace --policy`. Refusing it would change a scenario that works today, so we assume that rule 12 is about names that can be typed.

## Rules that must always hold
1. No patient is given an expired unit.
2. No patient is given a type that the planner's table doesn't accept for them.
3. A patient gets their own type if it's on the shelf, and otherwise a substitute. Either way, it's the unit that expires first.
4. Every collected unit is in exactly one state: stocked, traveling, issued or discarded.
5. No patient goes short while the hospital holds a unit that the table and the policy allow them.
6. Only a flight that the policy lists passes a closed road. Nothing else leaves on a day when the road at either end is closed, or arrives on a day when the road at the far end is. Nothing arrives before its shipping time is up.
7. Comparisons are fair: a seed gives every policy the same donations, patients and closures, every time.
8. Lending never takes a hospital's shelf below its floor or `keep`, and never leaves it without an allowed unit for a type of patient that it sees and could serve before.
9. No urgent unit is sent if it would expire before it's due, or to a shelf that already has its floor in units that will be good on that day. That counts the units on the shelf, urgent ones on their way whenever they're due, and others that are due by then, but nothing that's coming by road while the hospital's road is closed.
10. A held unit is never given to a patient of another type. A reserve holds its shelf's freshest `last_units`, or the whole shelf if it has no such field, but never a unit with `until_days_left` or fewer. That goes by what's on the shelf as each unit is issued.
11. Returns alone never bring a unit back to a hospital that it has left.
12. Every run that `compare` reports can be replayed by `trace`.

## Other rules that a user would notice
- A shelf life of N days means that a unit is good on the day it's collected and for N days more, and is discarded the next morning. It can be shipped on the day it's collected, since testing time isn't modeled.
- All of a day's exact matches are issued before any substitute. Patients are then taken in a random order.
- A patient gets what there is. The rest is a shortage, and isn't carried over to the next day.
- Between substitutes that expire on the same day, the one that `accepts` lists first is used.
- Between units on a shelf that expire on the same day, the one that came first counts as the older.
- A held unit isn't a last resort: a patient of another type goes short while it's on the shelf.
- Rule 8 refuses the loan of a held unit if the rest of its shelf would then all be held. Say that Thompson has 3 units of O- with a `last_units` of 2, and nothing else for its O+ patients. Lending one would leave them nothing. With only 2 units it already has nothing for them, and so it may lend.
- A later reserve rule replaces both `last_units` and `until_days_left`, even if it gives only one of them.
- "Earliest expiry first" binds issuing, and not shipping.
- The center never sends a unit that would expire before it's due, and never fills an order with another type.
- Units that are on their way count toward a level, if they're due no later than today's shipment would be.
- When the center is short, it deals units one at a time to the shelf that's emptiest for its level. A tie goes to the farthest hospital, and then to the one that's listed first.
- For the default `min_days_left`, a made-up trip counts from the day that it leaves, and closures aren't foreseen. A return rule can ask for fresher units than either that or a given one.
- If the center has nothing as fresh as a rule asks, it fills any gap on the shelf with its freshest units.
- A shelf above its level, as when a season ends, keeps its units until they're used, returned, lent or expired.
- Returns go oldest first, and leave the larger of the shelf's level and floor. Units that couldn't arrive in date stay behind, and don't count as cover for those that go.
- Unlike a loan, a return may leave a type of patient with only units that are held for another.
- A return rule is accepted even if its trip is longer than its `days_left`. Nothing goes back, but the center still sends fresher units.
- A stopped trip is made up by itself, with whatever is due to go on that later day. So a late return doesn't bring an extra shipment from the center.
- A circle of return rules is refused even if no unit could go round it in date. Types of different products are different types, even if they have one name.
- A floor doesn't raise a level, so a shelf with a floor and no `stock` rule gets nothing by the center's ordinary shipments.
- If rules give one lender different `keep`s, each loan goes by that of the source that it's made under. So one borrower can take the lender below another's `keep`. The lender's own floor binds every loan.
- An urgent rule is checked even if a later one replaces it, and so are its sources if its floor is 0. A hospital whose only source is itself is accepted: it borrows nothing, but keeps its floor when it lends or returns.
- A rule with a floor of 0 is enough to add the urgent rows and columns to the reports. An empty `urgent` list isn't.
- A closure that begins in its season runs its full length, even past the season's end. If the warm-up begins in a certain closure's season, its `days` count from then.
- A closure with an empty list of `hospitals` is accepted, and closes nothing.
- A unit that expires on the road counts against the hospital that it was going to.
- In the table by type, needs and shortages count for the patient's type, and the rest for the unit's.
- Numbers in a scenario, the level of one shelf and `--runs` are each at most 1,000,000, so that nothing can overflow. No hospital may be named "center".
