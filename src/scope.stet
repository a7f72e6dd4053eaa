// Finds the hospitals and shelves that a rule names.
import json { Json }
import ./bank { Site, center }
import ./input { Invalid, Name }
import ./network { Network }
import ./stock { Kind }

pub type Names = List<Name> where it.size > 0, "can't be empty; leave it out to mean all"

// What a rule applies to. A field that's left out means all of them.
pub data Scope is Json { hospitals: Names? = none, product: Name? = none, types: Names? = none }

pub fn Scope.shelves(self, place: Str, network: Network) -> List<(Site, Kind)> {
  kinds = @kinds(place, network)
  hospitals_named(place, @hospitals, network).flat_map(site => kinds.map(kind => (site, kind)))
}

fn Scope.kinds(self, place: Str, network: Network) -> List<Kind> {
  var kinds = List.filled_by(network.kinds.size, kind => Kind(kind))
  if @product is some(product) {
    kinds.retain(kind => network.kinds[kind].product == product)
    if kinds.is_empty() {
      fail Invalid { place, reason: "there's no product \"{product}\"" }
    }
  }

  if @types is some(names) {
    kinds.retain(kind => names.has(network.kinds[kind].name))
    for name in names {
      if not kinds.any(kind => network.kinds[kind].name == name) {
        fail Invalid { place, reason: "there's no type \"{name}\"" }
      }
    }
  }

  kinds
}

pub fn hospitals_named(place: Str, names: Names?, network: Network) -> List<Site> {
  match names {
    some(listed) => listed.map(name => network.hospital_named(place, name))
    none => List.filled_by(network.sites.size, site => Site(site)).filter(site => site != center)
  }
}
