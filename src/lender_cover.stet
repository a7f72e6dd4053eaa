// Whether a loan leaves its lender covered, which is the last of the five tests for an urgent unit.
//
// The file has three parts. The rule is `uncovers_by_rule`, which speaks of every unit that the
// lender has. The code is `uncovers`, which only looks at the oldest unit on each shelf. The last
// part only serves the proofs that link them.
import ./bank { Bank, Journey, Site }
import ./day_rules { has_nothing_for, would_allow }
import ./issuing { Rules }
import ./network { Network }
import ./policy { Policy }
import ./shelf { good_on }
import ./stock { Kind, Stock, Unit }

// The rule.

// Whether losing this unit would leave a hospital nothing for some type of patient that may come
// there, and that it can serve now.
pub spec fn uncovers_by_rule(
  bank: Bank,
  network: Network,
  policy: Policy,
  site: Site,
  unit: Unit,
) -> Bool {
  network.sites.get(site) is some(facility) and any demand in facility.demand {
    demand.patients_per_day > 0.0 and runs_out_by_rule(bank, policy, site, demand.kind, unit)
  }
}

// The same, for one type of patient. Losing a unit that's held can matter too, since an older one
// is then held in its place.
spec fn runs_out_by_rule(bank: Bank, policy: Policy, site: Site, wanted: Kind, unit: Unit) -> Bool {
  not has_nothing_for(bank, policy, site, wanted) and every other: Unit {
    lost = Int(unit.kind == other.kind and unit.expires >= other.expires)
    if bank.copies_at(site, other) > Int(other == unit) {
      not would_allow(bank, policy, site, wanted, other, bank.others_as_fresh(site, other) - lost)
    }
  }
}

// What the rule is for: after any loans, each site can still serve every type of patient that it
// sees, and could serve before.
pub spec fn keeps_cover(before: Bank, bank: Bank, network: Network, policy: Policy) -> Bool {
  every site, facility in network.sites {
    every demand in facility.demand {
      if demand.patients_per_day > 0.0 and has_nothing_for(bank, policy, site, demand.kind) {
        has_nothing_for(before, policy, site, demand.kind)
      }
    }
  }
}

// The code.

// Whether lending its freshest unit of this kind would leave a site nothing for a type of patient
// that it sees, and can serve now.
pub fn uncovers(bank: Bank, network: Network, policy: Policy, site: Site, kind: Kind) -> Bool {
  claim if bank.shelf(site, kind).last() is some(freshest) {
    result == uncovers_by_rule(bank, network, policy, site, freshest)
  }

  // Any patient who may have a unit on a shelf may have the oldest. So a loan only matters if it
  // takes that unit, or makes it one of the last that the reserve holds.
  reserves = policy.sites[site].reserves
  left_after_loan = bank.stocks[site].shelves[kind].size - 1
  proof oldest_units_agree_with_rule(bank, policy, site, kind)
  if left_after_loan > 0 and reserves[kind].last_units != left_after_loan { return false }

  rules = Rules { table: bank.table, reserves, today: bank.today }
  network.sites[site].demand.any(
    demand => demand.patients_per_day > 0.0
      and runs_out(rules, bank.stocks[site], demand.kind, kind)
  )
}

// Whether the stock has something for a patient, and wouldn't without its freshest of this kind.
fn runs_out(rules: Rules, stock: Stock, wanted: Kind, kind: Kind) -> Bool {
  claim result == runs_out_in_proof(rules, stock, wanted, kind)

  usable = ([wanted] + rules.table.substitutes[wanted]).filter(
    other => offers(rules, stock, wanted, other)
  )
  usable.has(kind)
    and usable.all(other => other == kind)
    and not offers(rules, stock, wanted, kind, lent: 1)
}

// Whether a shelf has a unit for a patient who accepts its kind, once its freshest `lent` are gone.
fn offers(rules: Rules, stock: Stock, wanted: Kind, kind: Kind, lent: Size = 0) -> Bool {
  left = stock.shelves[kind].size - lent
  left > 0
    and stock.shelves[kind].get(0) is some(oldest)
    and (kind == wanted
      or not rules.reserves[kind].holds_oldest(left, oldest.expires - rules.today))
}

// The links between them.

// What `runs_out` works out, in the terms that a lemma needs.
spec fn runs_out_in_proof(rules: Rules, stock: Stock, wanted: Kind, kind: Kind) -> Bool {
  offers_in_proof(rules, stock, wanted, kind, 0) and every other: Kind {
    not offers_in_proof(rules, stock, wanted, other, Int(other == kind))
  }
}

// The same for `offers`, but for a patient of any type.
spec fn offers_in_proof(rules: Rules, stock: Stock, wanted: Kind, kind: Kind, lent: Int) -> Bool {
  shelf = stock.shelves.get(kind) else return false
  behind_oldest = shelf.size - lent - 1
  shelf.size > lent
    and shelf.units().first() is some(oldest)
    and rules.allow(wanted, oldest, behind_oldest)
}

// To judge a lender's cover, it's enough to look at the oldest unit on each of its shelves.
proof fn oldest_units_agree_with_rule(bank: Bank, policy: Policy, site: Site, kind: Kind) {
  require site < bank.stocks.size and site < policy.sites.size

  spec units = bank.shelf(site, kind)
  spec stock = bank.stocks[site]
  spec rules = Rules { table: bank.table, reserves: policy.sites[site].reserves, today: bank.today }
  claim if units.last() is some(freshest) {
    every wanted: Kind {
      runs_out_by_rule(bank, policy, site, wanted, freshest)
        == runs_out_in_proof(rules, stock, wanted, kind)
    }
  }

  prove every other: Kind {
    if bank.shelf(site, other).first() is some(oldest) {
      oldest.kind == other
        and bank.copies_at(site, oldest) > 0
        and good_on(bank.shelf(site, oldest.kind), oldest.expires) == bank.shelf(site, other).size
    }
  }

  if units.last() is some(freshest) {
    prove freshest.kind == kind
    prove every other: Unit {
      if stock.copies(other) > 0 {
        bank.shelf(site, other.kind).first() is some(oldest)
          and oldest.expires <= other.expires
          and (other.kind != kind or other.expires <= freshest.expires)
      }
    }

    prove if units.size > 1 { bank.copies_at(site, units[0]) > Int(units[0] == freshest) }
    prove every other: Unit {
      if units.size == 1 and other.kind == kind { stock.copies(other) == Int(other == freshest) }
    }

    prove every wanted: Kind, other: Kind {
      if runs_out_by_rule(bank, policy, site, wanted, freshest) {
        not offers_in_proof(rules, stock, wanted, other, Int(other == kind))
      }
    }

    prove every wanted: Kind {
      if runs_out_by_rule(bank, policy, site, wanted, freshest) {
        offers_in_proof(rules, stock, wanted, kind, 0)
      }
    }
  }
}

// `runs_out_by_rule` foresees every type of patient that a loan really leaves with nothing.
pub proof fn rule_foresees_running_out(before: Bank, bank: Bank, policy: Policy, journey: Journey) {
  spec lent = journey.unit

  require bank.has_shipped(before, [journey])
  require every site: Site, unit: Unit {
    good_on(bank.shelf(site, unit.kind), unit.expires)
      == good_on(before.shelf(site, unit.kind), unit.expires)
        - Int(site == journey.from and unit.kind == lent.kind and lent.expires >= unit.expires)
  }

  claim every site: Site, wanted: Kind {
    if has_nothing_for(bank, policy, site, wanted)
        and not has_nothing_for(before, policy, site, wanted) {
      site == journey.from and runs_out_by_rule(before, policy, site, wanted, lent)
    }
  }
}
