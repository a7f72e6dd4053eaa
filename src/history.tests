import ./bank { Discard, Journey }
import ./samples { city, north, o_neg, o_pos, sample }
import ./world { Patient }

const unit = Unit { id: 7, kind: o_neg, expires: 31 }
const journey = Journey { unit, from: north, to: city, due: 2 }

const events: List<Event> = [
  :collected(unit),
  :shipped(journey),
  :shipped(Journey { ..journey, mode: :rushed }),
  :shipped(Journey { ..journey, mode: :flown }),
  :arrived(journey),
  :issued(city, o_pos, unit),
  :discarded(Discard { unit, site: city, was_traveling: false }),
  :discarded(Discard { unit: Unit { ..unit, id: 8 }, site: north, was_traveling: true }),
  :short(Patient { site: north, kind: o_pos, units: 2 }),
  :uncovered(north),
]

test "each event has a row" {
  expect (header() + day_as_csv(sample().network, 1, events, none)).lines() == [
    "date,event,site,other_site,product,unit,type,expires,patient_type,units_short",
    "1970-01-02,collected,center,,red,7,O-,1970-02-01,,",
    "1970-01-02,shipped,North,City,red,7,O-,1970-02-01,,",
    "1970-01-02,rushed,North,City,red,7,O-,1970-02-01,,",
    "1970-01-02,flown,North,City,red,7,O-,1970-02-01,,",
    "1970-01-02,arrived,City,North,red,7,O-,1970-02-01,,",
    "1970-01-02,issued,City,,red,7,O-,1970-02-01,O+,",
    "1970-01-02,discarded,City,,red,7,O-,1970-02-01,,",
    "1970-01-02,discarded_on_the_way,North,,red,8,O-,1970-02-01,,",
    "1970-01-02,short,North,,red,,,,O+,2",
    "1970-01-02,uncovered,North,,,,,,,",
  ]
}

test "one unit can be followed alone" {
  expect day_as_csv(sample().network, 1, events, 8)
    == "1970-01-02,discarded_on_the_way,North,,red,8,O-,1970-02-01,,\n"
}
