# Notes

## Open questions
- **Should the center ship ahead of a season?** We assume not: a shipment goes by the level of the day that it leaves. So a winter level whose season is that of a winter closure is never delivered, and nothing warns of it. The planner has to begin the season early enough for a shipment to arrive.
- **Is a unit good on its expiry date?** We assume so. It's discarded the next morning. If not, take a day off each shelf life, which adds 2 to 4% to the example's shortages.
- **May a policy keep a scarce type as a last resort?** That would pass over an acceptable substitute that expires sooner, against "earliest expiry first". So a policy can only take a type out of use as a substitute, either always or until a unit is near its expiry. In one run of the example's "save O-", 12 of the 56 patients who went short had reserved O- on their hospital's shelf.
- **Does "earliest expiry first" bind shipping too?** We read it as a rule for issuing to patients. The center ships its oldest units by default, but a policy may send the freshest to a remote hospital. It matters: with the oldest sent everywhere, the example's "weekly" is 84 units short and not 104, and "lean" 193 and not 179.
- **Should a closure in the middle of a trip delay it?** We assume not, since a scenario doesn't say where on the way a road shuts. A four-day trip whose road is closed on its three middle days arrives on time, and so does a return whose own hospital's road closes after it has left. If such trips are really held up, shortages at distant hospitals are understated. In the example that's slight: adding a day to a trip for each closed day at its far end adds at most 0.1 to the units short, and 1% to the uncovered days.

## Rules that must always hold
1. No patient is given an expired unit.
2. No patient is given a type that the planner's table doesn't accept for them.
3. A patient gets their own type if it's on the shelf, and otherwise a substitute. Either way, it's the unit that expires first.
4. Every collected unit is in exactly one state: stocked, traveling, issued or discarded.
5. No patient goes short while the hospital holds a unit that the table and the policy allow them.
6. Nothing leaves on a day when the road at either end is closed. Nothing arrives before its shipping time is up, or on a day when the road at the far end is closed.
7. Comparisons are fair: a seed gives every policy the same donations, patients and closures, every time.

## Other rules that a user would notice
- A shelf life of N days means that a unit is good on the day it's collected and for N days more. It can be shipped that same day, since testing time isn't modeled.
- All of a day's exact matches are issued before any substitute. Patients are then taken in a random order.
- A patient gets what there is. The rest is a shortage, and isn't carried over to the next day.
- Between substitutes that expire on the same day, the one that `accepts` lists first is used.
- Between units on a shelf that expire on the same day, the one that came first counts as the older.
- The center never sends a unit that would expire before it's due, and never fills an order with another type.
- Units that are on their way count toward a level, if they're due no later than today's shipment would be.
- When the center is short, it deals units one at a time to the shelf that's emptiest for its level. A tie goes to the farthest hospital, and then to the one that's listed first.
- If the center has nothing as fresh as a rule asks, it fills any gap on the shelf with its freshest units.
- A shelf above its level, as when a season ends, keeps its units until they're used, returned or expired.
- Returns go oldest first. Units that couldn't arrive in date stay behind, and don't count as cover for those that go.
- A stopped trip is made up by itself, with whatever is due to go on that later day. So a late return doesn't bring an extra shipment from the center.
- A return rule that names no `hospitals` skips the hospital that it sends to.
- A closure that begins in its season runs its full length, even past the season's end.
- A unit that expires on the road counts against the hospital that it was going to.
- In the table by type, needs and shortages count for the patient's type, and the rest for the unit's.
- Numbers in a scenario, the level of one shelf and `--runs` are each at most 1,000,000, so that nothing can overflow. No hospital may be named "center".
