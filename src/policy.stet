// A policy's plan for each hospital and kind, and what a day looks up in it. policy_resolver.stet
// works it out from the rules in the file.
import ./bank { Site }
import ./input { Count }
import ./issuing { Reserve }
import ./season { Season, all_year }
import ./stock { Day, Kind }
import ./weekday { Weekdays, days_to_next, weekday_of }

pub type Send = oldest | freshest

// What one stock rule says of one shelf. A field is none if the rule leaves it to its default.
pub data StockSetting {
  season: Season = all_year,
  level: Count,
  min_days_left: Size? = none,
  send: Send? = none,
}

// How the center stocks a shelf on one day. A unit only counts toward the level if it will have
// `min_days_left` when that day's shipment is due.
pub data Target { level: Count, min_days_left: Size, send: Send }

// Where a hospital sends its spare units once they have `days_left` or fewer.
pub data ReturnRoute { to: Site, days_left: Size, shipping_days: Size }

// Where a hospital can get urgent units, as long as `keep` of them are left there.
pub data Source { from: Site, shipping_days: Size, by_air: Bool, keep: Size }

pub data ShelfPlan {
  stock_settings: List<StockSetting> = [],
  return_route: ReturnRoute? = none,
  floor: Size = 0,             // Below this, the shelf asks for urgent units.
  sources: List<Source> = [],  // In order of preference.
}

pub data SitePlan {
  shelves: List<ShelfPlan>,  // For each kind.
  reserves: List<Reserve>,   // For each kind.
  weekdays: Weekdays,        // When shipments set out for the site, and returns leave it.
}

pub data Policy { name: Text, sites: List<SitePlan>, has_urgent_rules: Bool }

pub fn SitePlan.is_scheduled_on(self, day: Day) -> Bool { @weekdays.has(weekday_of(day)) }

pub fn SitePlan.target_on(self, kind: Kind, day: Day) -> Target {
  shelf = @shelves[kind]
  StockSetting { level, min_days_left, send, .. } = shelf.setting_on(day)

  // By default, a unit has to last until the eve of the next shipment. That goes by the schedule
  // alone, since closures aren't foreseen.
  days_left = min_days_left else (days_to_next(@weekdays, weekday_of(day)) - 1)

  match shelf.return_route {
    none => Target { level, min_days_left: days_left, send: send else :oldest }

    // A unit that's old enough to return doesn't count, so that a fresher one is sent to relieve
    // it. The center's oldest units would come straight back.
    some(route) => Target {
      level,
      min_days_left: max(days_left, route.days_left + 1),
      send: send else :freshest,
    }
  }
}

pub fn ShelfPlan.level_on(self, day: Day) -> Count { @setting_on(day).level }

// The last rule that's in season wins. A shelf that has none isn't stocked.
fn ShelfPlan.setting_on(self, day: Day) -> StockSetting {
  @stock_settings.last_where(setting => setting.season.has(day)) else StockSetting { level: 0 }
}
