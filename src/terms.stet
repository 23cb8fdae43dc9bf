// The family's `hosting` records, in a form that's quick to look things up in. A household is known
// here by its place in the family's list.
import time
import unicode
import ./family { Excuse, Family, GatheringCount, Hosting, Name }
import ./lunar { Day }
import ./rites { Rite }

pub type Terms {
  pub readonly names: List<Name>,
  pub readonly hosted_before: List<GatheringCount>,
  round: List<Size>,  // These take turns, and a tie goes to the earlier.
  pub readonly agreed: Map<Day, Size>,
  shared_host: Size?,
  usual: Map<(Text, Int), Size>,  // The keys are an ancestor's name key and generation.
  excuses: List<List<Excuse>>,
}

pub fn Terms.new(family: Family, hosting: Hosting) -> Terms {
  names = family.households.map(household => household.name)
  keys = names.map(name => unicode.name_key(name))
  counts =
    Map.of(hosting.hosted_before, each => (unicode.name_key(each.household), each.gatherings))
  excuses = hosting.excused.group_by(excuse => unicode.name_key(excuse.household))
  places = places_of(keys)

  Terms {
    names,
    hosted_before: keys.map(key => counts.get(key) else 0),
    round: round_from(family, hosting.from_year),
    agreed: Map.of(
      hosting.agreed,
      each => (each.date.day_number(), place_of(places, each.household)),
    ),
    shared_host: hosting.shared_host.map(name => place_of(places, name)),
    usual: Map.of(
      hosting.usual,
      each => (
        (unicode.name_key(each.ancestor), each.generation),
        place_of(places, each.household),
      ),
    ),
    excuses: keys.map(key => excuses.get(key) else []),
  }
}

fn places_of(keys: [Text]) -> Map<Text, Size> {
  var places = Map<Text, Size>()
  for place, key in keys { places[key] = place }
  places
}

fn place_of(places: Map<Text, Size>, household: Name) -> Size {
  places.get(unicode.name_key(household)) else panic("the records were checked")
}

// Returns the households that take turns, from the one that would have this year's first turn.
fn round_from(family: Family, year: time.Year) -> List<Size> {
  var round = List<Size>()
  for place, household in family.households {
    if household.hosts { round.push(place) }
  }

  first = (year - family.first_turn_year).floor_mod(round.size)
  round[first..] + round[..first]
}

fn Terms.is_free(self, place: Size, day: Day) -> Bool {
  not @excuses[place].any(excuse => excuse.covers(day))
}

// Returns the households of the round that aren't excused on this day.
pub fn Terms.free_on(self, day: Day) -> List<Size> { @round.filter(place => @is_free(place, day)) }

// Returns the gathering's first usual host that's free on this day.
pub fn Terms.usual_host(self, held: [Rite], day: Day) -> Size? {
  if held[0].kind is :shared {
    place = try @shared_host
    return if @is_free(place, day) { place } else { none }
  }

  for rite in held {
    for ancestor in rite.ancestors {
      place = @usual.get((unicode.name_key(ancestor.name), ancestor.generation)) else continue
      if @is_free(place, day) { return place }
    }
  }

  none
}
