// The family's `hosting` records, in a form that's quick to look things up in. A household is known
// here by its place in the family's list.
import time
import unicode
import ./family { Family, GatheringCount, Hosting, Name }

pub type Terms {
  pub readonly names: List<Name>,
  pub readonly hosted_before: List<GatheringCount>,
  pub readonly round: List<Size>,  // These take turns, and a tie goes to the earlier.
}

pub fn Terms.new(family: Family, hosting: Hosting) -> Terms {
  names = family.households.map(household => household.name)
  keys = names.map(name => unicode.name_key(name))
  counts =
    Map.of(hosting.hosted_before, each => (unicode.name_key(each.household), each.gatherings))

  Terms {
    names,
    hosted_before: keys.map(key => counts.get(key) else 0),
    round: round_from(family, hosting.from_year),
  }
}

// Returns the households that take turns, from the one that would have this year's first turn.
fn round_from(family: Family, year: time.Year) -> List<Size> {
  var round = List<Size>()
  for place, household in family.households {
    if household.hosts { round.push(place) }
  }

  first = (year - family.first_turn_year).floor_mod(round.size)
  round[first..] + round[..first]
}
