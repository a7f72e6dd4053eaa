# Reviews

## 2027-01-08, of commit 3ee9713

### What was tried
- 4,000 random scenarios of up to six hospitals, with every sort of rule overlapping, against a separate model in Python. Every event and every CSV total matched. The model took its donations and patients from the program, its closures were certain, and it skipped hospitals as the program does in bug 1.
- The owner's 16 cases, and the rates of donations, patients and closures over many runs. All were right.
- Bad values of `last_units`, repeated and unknown fields, odd names and dates, files that were cut short, doubled, linked or piped, and a full disk. Nothing panicked or was misread.
- The national network over ten years, with a ten-year shelf life, and with 128 types: 9 to 25 seconds a run. A million donations a day took 99 seconds for 20 days, against 1.6 for a tenth as many, but no real bank is near that.

No unit was lost, or issued after expiry, against the table or while held for another type.

### Bugs
**1. A replaced return rule lives on at the hospital that the later rule sends to, so units shuttle back and forth.** Run `compare` on this:

```json
{"start": "2027-07-01", "days": 365,
 "products": [{"name": "red", "shelf_life_days": 42, "types": [{"name": "O-", "collected_per_day": 2.3}]}],
 "hospitals": [
  {"name": "City", "shipping_days": 0, "demand": [{"product": "red", "type": "O-", "patients_per_day": 2}]},
  {"name": "Town", "shipping_days": 1, "demand": [{"product": "red", "type": "O-", "patients_per_day": 0.2}]}],
 "policies": [
  {"name": "last", "stock": [{"units": 8}], "returns": [{"types": ["O-"], "to": "City", "days_left": 12}]},
  {"name": "both", "stock": [{"units": 8}], "returns": [
   {"to": "Town", "days_left": 12}, {"types": ["O-"], "to": "City", "days_left": 12}]}]}
```

- The right answer is two equal columns. The second rule of "both" isn't limited to any hospitals and names the only type, and README.md says that "the last one replaces the others".
- The program gives "last" 6.0 units short and 14.4 expired, and "both" 24.6 and 46.8, with no warning. City still returns units to Town. `trace --policy both --unit 1215` shows one unit returned nine times in nine days.
- It also happens with an ordinary exception. In examples/manitoba.json, have "deep" return red cells to Brandon, and then O- to Winnipeg, both with 12 days left. Winnipeg sends 36 units of O- to Brandon in the first run and its warm-up.
- NOTES.md says that such a rule "skips the hospital that it sends to", which can be read as allowing this. But it doesn't say that an earlier rule then applies there, and no planner would mean the shuttling.

**2. Minor: `compare` reports a run that `trace` can't replay.** `compare FILE --seed 4294967295 --runs 2 --csv` has a row for seed 4294967296. Any seed that's reported should be one that can be traced, but `trace` refuses this one with exit 2.

### For the owner to decide
Each of these follows README.md or NOTES.md, but could mislead a planner, and the program gives no warning. Figures are means of 20 runs.

1. **Should a return rule that can never send anything be refused?** In the Manitoba example, have "rotate" return only Lynn Lake's units, with a `days_left` of 2. The trip takes 3 days, so none goes. The center still sends fresher units to relieve them.
2. **Should `compare` warn of a short warm-up?** With the default of 365 days, the Manitoba example's "deep" shows 796 units expired. With 1,095 days it shows 1,039.
3. **Should a type that's never collected be the default scarce one?** Without `scarce`, the Manitoba example picks AB-, and not O-. If no AB- is collected it's still picked, and all three scarce rows are 0.
4. **Should a return be able to leave a hospital only held units?** A loan can't. Take a hospital with O+ patients and only O-, whose level and `last_units` are both 2, with a `min_days_left` of 13. Returning units with 12 days left took it from 254 uncovered days to 365.

The owner has already settled or been told of these, which still hold:
- Held units count toward the level, and aren't a last resort. If "deep" stocks Gillam and Lynn Lake with just 2 units of O-, a `last_units` of 2 there takes the uncovered days from 128 to 750.
- An urgent unit on a slow road stops a flight. In examples/urgent.json, flights alone leave 0.6 days uncovered. Listing a 3-day road before them makes that 5.6.
- One borrower can take a lender below another's `keep`. With a `keep` of 6 for Gillam and 0 for Lynn Lake, Thompson lent a shelf's last unit.
- A seasonal level with the same dates as a closure is never delivered, and changes no result.
- A closure that's over by a shipment's due day doesn't delay it.
