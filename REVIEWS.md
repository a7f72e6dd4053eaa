# Reviews

Both bugs below have since been fixed, and the owner has settled all the questions. README.md and NOTES.md say what holds today.

## 2027-01-08, of commit 3ee9713

### What was tried
- 4,000 random scenarios of up to six hospitals, with every sort of rule overlapping, against a separate model in Python. Every event and every CSV total matched. The model took its donations and patients from the program, its closures were certain, and it skipped hospitals as the program does in bug 1.
- The owner's 16 cases, and the rates of donations, patients and closures over many runs. All were right.
- Bad values of `last_units`, repeated and unknown fields, odd names and dates, files that were cut short, doubled, linked or piped, and a full disk. Nothing panicked or was misread.
- The national network over ten years, with a ten-year shelf life, and with 128 types: 9 to 25 seconds a run. A million donations a day took 99 seconds for 20 days, against 1.6 for a tenth as many, but no real bank is near that.

No unit was lost, or issued after expiry, against the table or while held for another type.

### Bugs
**1. A replaced return rule lives on at the hospital that the later rule sends to, so units shuttle back and forth.** Run `compare` on this:

```json
{"start": "2027-07-01", "days": 365,
 "products": [{"name": "red", "shelf_life_days": 42, "types": [{"name": "O-", "collected_per_day": 2.3}]}],
 "hospitals": [
  {"name": "City", "shipping_days": 0, "demand": [{"product": "red", "type": "O-", "patients_per_day": 2}]},
  {"name": "Town", "shipping_days": 1, "demand": [{"product": "red", "type": "O-", "patients_per_day": 0.2}]}],
 "policies": [
  {"name": "last", "stock": [{"units": 8}], "returns": [{"types": ["O-"], "to": "City", "days_left": 12}]},
  {"name": "both", "stock": [{"units": 8}], "returns": [
   {"to": "Town", "days_left": 12}, {"types": ["O-"], "to": "City", "days_left": 12}]}]}
```

- The right answer is two equal columns. The second rule of "both" isn't limited to any hospitals and names the only type, and README.md says that "the last one replaces the others".
- The program gives "last" 6.0 units short and 14.4 expired, and "both" 24.6 and 46.8, with no warning. City still returns units to Town. `trace --policy both --unit 1215` shows one unit returned nine times in nine days.
- It also happens with an ordinary exception. In examples/manitoba.json, have "deep" return red cells to Brandon, and then O- to Winnipeg, both with 12 days left. Winnipeg sends 36 units of O- to Brandon in the first run and its warm-up.
- NOTES.md says that such a rule "skips the hospital that it sends to", which can be read as allowing this. But it doesn't say that an earlier rule then applies there, and no planner would mean the shuttling.

**2. Minor: `compare` reports a run that `trace` can't replay.** `compare FILE --seed 4294967295 --runs 2 --csv` has a row for seed 4294967296. Any seed that's reported should be one that can be traced, but `trace` refuses this one with exit 2.

### For the owner to decide
Each of these follows README.md or NOTES.md, but could mislead a planner, and the program gives no warning. Figures are means of 20 runs.

1. **Should a return rule that can never send anything be refused?** In the Manitoba example, have "rotate" return only Lynn Lake's units, with a `days_left` of 2. The trip takes 3 days, so none goes. The center still sends fresher units to relieve them.
2. **Should `compare` warn of a short warm-up?** With the default of 365 days, the Manitoba example's "deep" shows 796 units expired. With 1,095 days it shows 1,039.
3. **Should a type that's never collected be the default scarce one?** Without `scarce`, the Manitoba example picks AB-, and not O-. If no AB- is collected it's still picked, and all three scarce rows are 0.
4. **Should a return be able to leave a hospital only held units?** A loan can't. Take a hospital with O+ patients and only O-, whose level and `last_units` are both 2, with a `min_days_left` of 13. Returning units with 12 days left took it from 254 uncovered days to 365.

The owner has already settled or been told of these, which still hold:
- Held units count toward the level, and aren't a last resort. If "deep" stocks Gillam and Lynn Lake with just 2 units of O-, a `last_units` of 2 there takes the uncovered days from 128 to 750.
- An urgent unit on a slow road stops a flight. In examples/urgent.json, flights alone leave 0.6 days uncovered. Listing a 3-day road before them makes that 5.6.
- One borrower can take a lender below another's `keep`. With a `keep` of 6 for Gillam and 0 for Lynn Lake, Thompson lent a shelf's last unit.
- A seasonal level with the same dates as a closure is never delivered, and changes no result.
- A closure that's over by a shipment's due day doesn't delay it.

## 2027-01-08, second review, of commit 2765996

### What was tried
- 1,500 random scenarios of up to nine hospitals and three products, with random closures, and dates around a leap day, a new year, 1970 and 2100. Every number in the summary, `--by-site` and `--by-type` was worked out again from the traces, and matched. Each unit was always in one place, and both policies met the same donations and needs.
- Older versions. The 1,000 scenarios without `last_units` gave the same tables, CSV and trace as commit 1c3f42d, as the ticket asks. The 500 that also had no urgent rules matched 86c1b36.
- Changes that shouldn't alter a trace, and didn't: repeating a list of rules, reordering the policies, adding days at the end, moving `start` back over the warm-up, and adding rules that hold or ask for nothing. `stet build` and `stet release` agreed, as did one core and four. Neighboring seeds showed no correlation over 50,000 runs.
- 2,835 files with one field changed to a null, a wrong shape, a doubled list or an extreme number, or with a field out of place. Also bad seasons and flags, policy names that look like flags or formulas, and deep nesting. Nothing panicked, and nothing malformed was accepted.
- The national network with 28,800 stock rules, with 10,400 closures, and traced in full: 3 seconds or less each. With every hospital a source, too little blood and held units, it took 12. examples/urgent.json took 11 seconds for a million days, and 23 for 10,000 runs.

### Bugs
No new bug was found. The code hasn't changed since the first review, and both of its bugs still happen.

### For the owner to decide
An owner could have wanted each of these, but each could mislead a planner, and the program gives no warning. Figures are means of 20 runs, unless they say otherwise.

1. **Should the center, by default, send units that will expire before the next truck?** Because it does, more donations can mean more shortages. In examples/manitoba.json under "weekly", Brandon is 46 units short. With every `collected_per_day` doubled it's 83, and tripled it's 527. A surplus ages at the center, which sends its oldest, and those count toward the level. With a `min_days_left` of 7 for Brandon, the three figures are 39, 0 and 0.
2. **Should `compare` say how uncertain its means are?** README.md shows examples/urgent.json with 9.3 units short under "lean" and 4.6 under "deep". Over 2,000 runs they're 8.4 and 5.9. Taking those runs 20 at a time, as the default does, "deep" ranges from 2.3 to 13.5, and looks worse than "lean" in 11 of the 100 sets.
3. **Should a floor cover a product that the hospital never uses?** In the Manitoba example, give "deep" a floor of 2 at Gillam and Lynn Lake, flown from the center in 0 days, with no `product` or `types`. In the first run, 362 units of platelets are flown there, and none is issued. Units short go from 95 to 204. With `"types": ["O+", "O-"]` they're 96.
4. **Should a certain closure start again within its season?** Lynn Lake's runs from 01-10 to 01-31. With `"days": 22` the road is closed for those 22 days. With `"days": 21` it closes again on 01-31, for 42 days in all. In examples/urgent.json, that takes "deep" from 9 uncovered days to 22.
5. **May a closure begin while another has the road closed?** README.md says that one begins on an "open day", and that each hospital has one road. But with a road closed from 01-10 to 01-31, a second closure of 6 days, whose season is just 01-30, keeps it closed through 02-04. A test shows that this is meant, but neither README.md nor NOTES.md says so. The Manitoba example has closures that overlap.
6. **Should ties always go to the hospital that's listed first?** Take five identical hospitals, each a day away with one patient a day and a level of 4, sharing 4.5 donations a day that keep for 42 days. `--by-site` shows the first with 32 units short and 7 days uncovered, and the last with 50 and 16.
7. **Should a season that ends on 02-28 include a leap day?** It doesn't, and both examples run through February 2028. In examples/urgent.json, close Lynn Lake's road from 01-10 to 02-28, and again from 03-01 to 03-31. Units leave for it on 02-29.
8. **Should a closure with `"hospitals": []` be refused?** It's accepted and closes nothing, though a policy's rule with that list is refused.
