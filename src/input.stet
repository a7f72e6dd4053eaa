// What the parts of a scenario file have in common.

// No number may be above a million, which keeps all arithmetic on days and units far from overflow.
pub type Count = Int where 0 <= it <= 1_000_000
pub type PositiveCount = Int where 1 <= it <= 1_000_000
pub type Rate = F64 where 0.0 <= it <= 1_000_000.0, "must be 0 to 1000000"

// Rates are binary fractions, so results that are equal on paper may differ by this share.
pub const rounding_error = 1e-12

pub type Name = Text where not it.is_blank(), "can't be blank"

// A mistake in a scenario. `place` says where it is, as in `hospital "Gillam"`.
pub data Invalid { place: Text, reason: Text }

pub fn check_distinct(place: Str, names: [Text]) {
  var seen = Set<Text>()
  for name in names {
    if seen.has(name) { fail Invalid { place, reason: "\"{name}\" is listed twice" } }
    seen.add(name)
  }
}
