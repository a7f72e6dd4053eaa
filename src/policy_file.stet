// A policy as it's written in the scenario file, where rules name what they cover, and may overlap.
import format
import json { Json }
import ./input { Count, Name }
import ./policy { Send }
import ./scope { Names, Scope }
import ./season { Season, all_year }
import ./weekday { Weekdays }

pub data PolicyEntry is Json {
  name: Name,
  stock: List<StockRule>,
  reserve: List<ReserveRule> = [],
  returns: List<ReturnRule> = [],
  schedule: List<ScheduleRule> = [],
  urgent: List<UrgentRule> = [],
}

pub data StockRule is Json {
  scope: format.Flat<Scope>,
  season: Season = all_year,
  units: Count = 0,
  days_of_demand: Count = 0,
  min_days_left: Count? = none,
  send: Send? = none,
}

// Keeps a shelf, or its last units, for patients of their own type, either always or until they're
// near their expiry.
pub data ReserveRule is Json {
  scope: format.Flat<Scope>,
  last_units: Count? = none,
  until_days_left: Count? = none,
}

pub data ReturnRule is Json {
  scope: format.Flat<Scope>,
  to: Name,
  days_left: Count,
  shipping_days: Count? = none,
}

pub data ScheduleRule is Json { hospitals: Names? = none, weekdays: Weekdays }

pub data UrgentRule is Json {
  scope: format.Flat<Scope>,
  floor: Count,
  sources: List<SourceEntry> = [],
}

pub data SourceEntry is Json {
  from: Name,
  shipping_days: Count,
  by_air: Bool = false,
  keep: Count = 0,
}
