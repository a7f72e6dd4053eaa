# Notes

## Open questions
- **Is a unit good on its expiry date?** We assume so. It's discarded the next morning.
- **May a policy keep a scarce type as a last resort?** That would pass over an acceptable substitute that expires sooner, against "earliest expiry first". So a policy can only take a type out of use as a substitute, either always or until a unit is near its expiry.
- **Does "earliest expiry first" bind shipping too?** We read it as a rule for issuing to patients. The center ships its oldest units by default, but a policy may send the freshest to a remote hospital.

## Rules that must always hold
1. No patient is given an expired unit.
2. No patient is given a type that the planner's table doesn't accept for them.
3. A patient gets their own type if it's on the shelf, and otherwise a substitute. Either way, it's the unit that expires first.
4. Every collected unit is in exactly one state: stocked, traveling, issued or discarded.
5. No patient goes short while the hospital holds a unit that the table and the policy allow them.
6. Nothing leaves or arrives by a closed road, or arrives before its shipping time is up.
7. Comparisons are fair: a seed gives every policy the same donations, patients and closures, every time.
