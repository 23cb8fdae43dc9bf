// The family's `hosting` records, in a form that's quick to look things up in. A household is known
// here by its place in the family's list.
part proofs/terms

import time { Date }
import unicode
import ./cannot_host { CannotHost }
import ./family {
  Ancestor, AncestorKey, Excuse, Family, GatheringCount, Hosting, Name, identity, is_checked,
  is_excused, is_household, is_same_name, is_sound_hosting, is_usual_host_of,
}
import ./lunar { Day }
import ./occasions { Agenda, Occasion }
import ./rites { Rite }
import ./rules

// The claims tie each field to the records, which only the proofs keep.
pub type Terms {
  pub readonly family: ProofOnly<Family>,
  pub readonly hosting: ProofOnly<Hosting>,
  pub readonly hosted_before: List<GatheringCount>,
  pub readonly round: List<Size>,  // These take turns, and a tie goes to the earlier.
  agreed: Map<Day, Size>,
  shared_host: Size?,
  usual: Map<AncestorKey, Size>,
  excuses: List<List<Excuse>>,
}
  claim @hosted_before.size == @family.households.size
  claim is_round(@family, @round)
  claim has_agreements(@family, @hosting, @agreed)
  claim has_shared_host(@family, @hosting, @shared_host)
  claim has_usual_hosts(@family, @hosting, @usual)
  claim has_excuses(@family, @hosting, @excuses)

pub fn Terms.new(family: Family, hosting: Hosting) -> Terms {
  proved require is_checked(family), family.hosting == hosting
  claim result.family == family and result.hosting == hosting

  counts =
    Map.of(hosting.hosted_before, each => (unicode.name_key(each.household), each.gatherings))
  places = places_in(family)
  Terms {
    family: proof_only(family),
    hosting: proof_only(hosting),
    hosted_before: family.households.map(each => counts.get(unicode.name_key(each.name)) else 0),
    round: round_from(family, hosting.from_year),
    agreed: agreed_places(family, hosting, places),
    shared_host: hosting.shared_host.map(name => place_of(places, name)),
    usual: usual_places(family, hosting, places),
    excuses: excuses_by_place(family, hosting),
  }
}

fn places_in(family: Family) -> Map<Text, Size> {
  claim are_places(family, result)

  var places = Map<Text, Size>()
  for place, household in family.households { places[unicode.name_key(household.name)] = place }

  places
}

fn place_of(places: Map<Text, Size>, household: Name) -> Size {
  places.get(unicode.name_key(household)) else panic("the records were checked")
}

// Returns the households that take turns, from the one that would have this year's first turn.
fn round_from(family: Family, year: time.Year) -> List<Size> {
  require family.households.any(household => household.hosts)
  claim is_round(family, result)

  var round = List<Size>()
  for place, household in family.households {
    if household.hosts { round.push(place) }
  }

  first = (year - family.first_turn_year).floor_mod(round.size)
  round[first..] + round[..first]
}

fn agreed_places(family: Family, hosting: Hosting, places: Map<Text, Size>) -> Map<Day, Size> {
  proved require are_places(family, places), is_sound_hosting(family, hosting)
  claim has_agreements(family, hosting, result)

  Map.of(hosting.agreed, each => (each.date.day_number(), place_of(places, each.household)))
}

fn usual_places(
  family: Family,
  hosting: Hosting,
  places: Map<Text, Size>,
) -> Map<AncestorKey, Size> {
  proved require are_places(family, places), is_sound_hosting(family, hosting)
  claim has_usual_hosts(family, hosting, result)

  Map.of_pairs(hosting.usual.map(each => (each.ancestor_key(), place_of(places, each.household))))
}

fn excuses_by_place(family: Family, hosting: Hosting) -> List<List<Excuse>> {
  claim has_excuses(family, hosting, result)

  by_key = hosting.excused.group_by(excuse => unicode.name_key(excuse.household))
  family.households.map(household => by_key.get(unicode.name_key(household.name)) else [])
}

pub fn Terms.is_free(self, place: Size, day: Day) -> Bool {
  proved require place < @family.households.size
  claim never panics
  claim result == not is_excused(@hosting, @family.households[place].name, day)

  not @excuses[place].any(excuse => excuse.covers(day))
}

// Returns the households of the round that aren't excused on this day.
pub fn Terms.free_on(self, day: Day) -> List<Size> {
  claim every place in result {
    place < @family.households.size
      and @family.households[place].hosts
      and not is_excused(@hosting, @family.households[place].name, day)
  }

  claim if result.size == 0 {
    every household in @family.households {
      not household.hosts or is_excused(@hosting, household.name, day)
    }
  }

  claim if rules.is_plain(@hosting) { result == @round }

  @round.filter(place => @is_free(place, day))
}

pub fn Terms.agreed_host(self, day: Day) -> Size? {
  claim (result is not none) == rules.has_agreement(@hosting, day)
  claim if result is some(place) {
    place < @family.households.size
      and rules.keeps_agreements(@hosting, day, @family.households[place].name)
      and not is_excused(@hosting, @family.households[place].name, day)
  }

  @agreed.get(day)
}

// Refuses an agreement for a day of the agenda's year that has no gathering.
pub fn Terms.check_agreed_days(self, agenda: Agenda) fails CannotHost {
  claim succeeds == rules.agreed_days_are_held(@hosting, agenda)

  days = Set.of(agenda.occasions.map(occasion => occasion.day))
  for day, _ in @agreed {
    if agenda.year.has(day) and not days.has(day) { fail :no_gathering(Date.from_day_number(day)) }
  }
}

// Returns the occasion's first usual host that's free on this day.
pub fn Terms.usual_host(self, occasion: Occasion, day: Day) -> Size? {
  claim (result is not none) == rules.has_free_usual_host(@family, @hosting, occasion.rites, day)
  claim if result is some(place) {
    place < @family.households.size
      and rules.is_usual_host(@hosting, occasion.rites, @family.households[place].name)
      and not is_excused(@hosting, @family.households[place].name, day)
  }

  if occasion.is_shared {
    place = try @shared_host
    return if @is_free(place, day) { place } else { none }
  }

  for rite in occasion.rites {
    if @usual_host_at_home(rite, day) is some(place) { return place }
  }

  none
}

// Returns the same for one rite at home, whatever others it's held with.
pub fn Terms.usual_host_at_home(self, rite: Rite, day: Day) -> Size? {
  claim if result is some(place) {
    place < @family.households.size
      and not is_excused(@hosting, @family.households[place].name, day)
      and any ancestor in rite.ancestors {
        rules.usually_hosts(@hosting, ancestor, @family.households[place].name)
      }
  } else {
    every ancestor in rite.ancestors {
      every household in @family.households {
        if rules.usually_hosts(@hosting, ancestor, household.name) {
          is_excused(@hosting, household.name, day)
        }
      }
    }
  }

  for ancestor in rite.ancestors {
    if @free_host_of(ancestor, day) is some(place) { return place }
  }

  none
}

fn Terms.free_host_of(self, ancestor: Ancestor, day: Day) -> Size? {
  claim if result is some(place) {
    place < @family.households.size
      and rules.usually_hosts(@hosting, ancestor, @family.households[place].name)
      and not is_excused(@hosting, @family.households[place].name, day)
  } else {
    every household in @family.households {
      if rules.usually_hosts(@hosting, ancestor, household.name) {
        is_excused(@hosting, household.name, day)
      }
    }
  }

  place = try @usual.get(ancestor.key())
  if @is_free(place, day) { place } else { none }
}
