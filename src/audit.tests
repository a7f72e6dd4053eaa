// Runs generated policies, and checks each event against the rules in NOTES.md. The auditor keeps
// its own record of every unit, and knows the sample scenario by heart, so it shares no logic with
// the program.
import ./samples { city, north, o_neg, o_pos, sample }
import ./simulation { Event, Simulation }
import ./stock { Unit }
import ./world { Conditions, World }

const shipping_days = [0, 0, 1, 2]  // By site. Site 0 is the center.
const shelf_lives = [10, 10, 3]     // By kind.

type Few = Int where 0 <= it <= 6
type Reserve = nothing | always | until(Few)

data Choices {
  level: Few,
  min_days_left: Few,
  sends_freshest: Bool,
  reserve: Reserve,        // Of O-.
  return_days_left: Few?,  // To City.
  is_weekly: Bool,         // North is served on Thursdays.
  closes_city: Bool,       // For three days in every eleven.
}

fn Choices.rules(self) -> Text {
  send = if @sends_freshest { "freshest" } else { "oldest" }
  var rules =
    "\"stock\": [\{\"units\": {@level}, \"min_days_left\": {@min_days_left}, \"send\": \"{send}\"}]"
  match @reserve {
    :nothing => {}
    :always => rules += `, "reserve": [{"types": ["O-"]}]`
    :until(days) => rules += ", \"reserve\": [\{\"types\": [\"O-\"], \"until_days_left\": {days}}]"
  }

  if @return_days_left is some(days) {
    rules += ", \"returns\": [\{\"to\": \"City\", \"days_left\": {days}}]"
  }

  if @is_weekly {
    rules += `, "schedule": [{"hospitals": ["North"], "weekdays": ["thu"]}]`
  }

  rules
}

type State = stocked(site: Int) | traveling(to: Int, due: Int) | gone
data Record { unit: Unit, state: State }

type Auditor {
  choices: Choices,
  today: Int = -1,
  records: List<Record> = [],
  last_trip_north: Int = -1,
}

fn Auditor.shelf(self, site: Int, kind: Int) -> List<Unit> {
  @records
    .filter(record => record.state == :stocked(site) and record.unit.kind == kind)
    .map(record => record.unit)
}

// The units that a patient may have. The table only lets O+ patients take O-.
fn Auditor.candidates(self, site: Int, wanted: Int) -> List<Unit> {
  exact = @shelf(site, wanted)
  if not exact.is_empty() or wanted != o_pos { return exact }
  @shelf(site, o_neg).filter(unit => match @choices.reserve {
    :nothing => true
    :always => false
    :until(days) => unit.expires <= @today + days
  })
}

fn Auditor.move(edit self, unit: Unit, from: State, to: State) {
  expect @records[unit.id] == Record { unit, state: from }
  @records[unit.id].state = to
}

fn Auditor.check_day(edit self, conditions: Conditions, events: [Event]) {
  @today += 1
  var is_served = conditions.is_closed.map(is_closed => not is_closed)
  if @choices.is_weekly and @last_trip_north >= @today - @today % 7 { is_served[north] = false }
  if is_served[north] { @last_trip_north = @today }

  var treated = 0
  for event in events {
    @check(event, conditions.is_closed, is_served)
    if event is :issued(_, _, _) { treated += 1 }
    if event is :short(patient) { treated += patient.units }
  }

  expect treated == conditions.patients.sum(patient => patient.units)
  expect events.count(event => event is :collected(_)) == conditions.collected.sum()

  // Nothing is left that should have been discarded or delivered.
  for record in @records {
    expect record.state is :gone or record.unit.expires >= @today
    if record.state is :traveling(to, due) { expect due > @today or conditions.is_closed[to] }
  }

  for site in 1..4 {
    if is_served[site] {
      for kind in 0..3 { @check_level(site, kind, events) }
    }
  }
}

// If the center still has a unit that could get to a hospital, that hospital was brought up to its
// level before the day's patients came.
fn Auditor.check_level(self, site: Int, kind: Int, events: [Event]) {
  arrival = @today + shipping_days[site]
  if not @shelf(0, kind).any(unit => unit.expires >= arrival) { return }

  held = @records.count(
    record => record.unit.kind == kind and record.unit.expires >= arrival and match record.state {
      :stocked(at) => at == site
      :traveling(to, due) => to == site and due <= arrival
      :gone => false
    }
  )
  used = events.count(
    event => event is :issued(at, _, unit)
      and at == site
      and unit.kind == kind
      and unit.expires >= arrival
  )
  expect held + used >= @choices.level
}

fn Auditor.check(edit self, event: Event, is_closed: [Bool], is_served: [Bool]) {
  match event {
    :collected(unit) => {
      expect unit.id == @records.size and unit.expires == @today + shelf_lives[unit.kind]
      @records.push(Record { unit, state: :stocked(0) })
    }
    :shipped(trip) => {
      due = @today + shipping_days[trip.from] + shipping_days[trip.to]
      expect not is_closed[trip.from] and not is_closed[trip.to] and trip.unit.expires >= due
      @move(trip.unit, :stocked(trip.from), :traveling(trip.to, due))
      if trip.from == 0 {
        expect is_served[trip.to]
      } else {
        expect is_served[trip.from] and trip.to == city
        expect @choices.return_days_left is some(days) and trip.unit.expires <= @today + days
        expect @shelf(trip.from, trip.unit.kind).size >= @choices.level
      }
    }
    :arrived(trip) => {
      expect trip.due <= @today and not is_closed[trip.to]
      @move(trip.unit, :traveling(trip.to, trip.due), :stocked(trip.to))
    }
    :issued(site, wanted, unit) => {
      candidates = @candidates(site, wanted)
      expect unit.expires >= @today and candidates.has(unit)
      expect candidates.all(other => unit.expires <= other.expires)
      @move(unit, :stocked(site), :gone)
    }
    :discarded(discard) => {
      state = @records[discard.unit.id].state
      expect discard.unit.expires == @today - 1
      expect if discard.was_traveling {
        state is :traveling(to, _) and to == discard.site
      } else {
        state == :stocked(discard.site)
      }

      @move(discard.unit, state, :gone)
    }
    :short(patient) => expect @candidates(patient.site, patient.kind).is_empty()
    :uncovered(site) => {
      kinds: List<Int> = if site == city { [o_neg, o_pos] } else { [o_neg] }
      expect kinds.any(kind => @candidates(site, kind).is_empty())
    }
  }
}

test "every policy keeps the rules" (choices: Choices, seed: u32) {
  scenario = sample(choices.rules())
  var world = World(scenario.network, scenario.closures, seed)
  var simulation = Simulation(scenario.network, scenario.policies[0], 0)
  var auditor = Auditor { choices }

  for day in 0..30 {
    var conditions = world.draw(day)
    conditions.is_closed[city] = choices.closes_city and day % 11 >= 8
    auditor.check_day(conditions, simulation.play_day(conditions))
  }
}
