// Chooses hosts by turns, in a year that isn't in the account. A turn depends only on the year and
// its own gatherings, so such a year can be planned without the years before it.
part proofs/turns

import time { Date }
import ./cannot_host { CannotHost }
import ./family { Family, Hosting, Household, Name, have_different_names, is_checked }
import ./occasions { Agenda }
import ./rules
import ./terms { Terms }

// No turn falls to a household that's excused that day, or on a day for which another is agreed.
pub spec fn suit_records(family: Family, agenda: Agenda) -> Bool {
  hosting = family.hosting else return true
  every at, occasion in agenda.occasions {
    rules.host_with_turn(family, agenda.year.number, turn_of(at, agenda.shared_at)) is some(host)
      and rules.suits_records(hosting, occasion.day, host)
  }
}

// Returns the host of each of a year's gatherings.
pub fn hosts_for(family: Family, agenda: Agenda) -> List<Name> fails CannotHost {
  proved require is_checked(family)
  claim never panics
  claim succeeds == suit_records(family, agenda)
  claim if succeeds {
    are_by_turn(family, agenda, result) and rules.is_fair(family, result)
  }

  hosts = go_round(family, agenda)
  if family.hosting is some(hosting) { check_clashes(family, hosting, agenda, hosts) }
  hosts
}

pub spec fn are_by_turn(family: Family, agenda: Agenda, hosts: [Name]) -> Bool {
  hosts.size == agenda.occasions.size and every at, host in hosts {
    rules.host_with_turn(family, agenda.year.number, turn_of(at, agenda.shared_at)) == host
      and any household in family.households { household.hosts and household.name == host }
  }
}

// Each year starts one household further down the list than the year before.
fn go_round(family: Family, agenda: Agenda) -> List<Name> {
  proved require is_checked(family)
  claim never panics
  claim are_by_turn(family, agenda, result) and rules.is_fair(family, result)

  round = family.households.filter(household => household.hosts)
  start = agenda.year.number - family.first_turn_year
  hosts = List.filled_by(
    agenda.occasions.size,
    at => round[(start + turn_of(at, agenda.shared_at)).floor_mod(round.size)].name,
  )
  proof turns_are_fair(round, start, agenda.shared_at, hosts)
  hosts
}

// Returns the turn of the year's gathering at this position. The shared rite is the most work, so
// it always has turn 0, and passes to the next household each year. The rest follow by date.
pub fn turn_of(position: Size, shared_position: Size?) -> Size {
  shared = shared_position else return position
  if position == shared { 0 } else if position < shared { position + 1 } else { position }
}

// A year before the account has no way to choose another host, so it's refused if its turns clash
// with an excuse or an agreement.
fn check_clashes(family: Family, hosting: Hosting, agenda: Agenda, hosts: [Name]) fails CannotHost {
  proved require is_checked(family), family.hosting == hosting
  proved require hosts.size == agenda.occasions.size,
    every host in hosts {
      any household in family.households { household.name == host }
    }

  claim never panics
  claim succeeds
    == every at, host in hosts { rules.suits_records(hosting, agenda.occasions[at].day, host) }

  terms = Terms(family, hosting)
  for at, host in hosts {
    day = agenda.occasions[at].day
    date = Date.from_day_number(day)
    place =
      family.households.find_where(each => each.name == host) else panic("a host is a household")
    if not terms.is_free(place, day) { fail :turn_while_excused(date, host, hosting.from_year) }
    if terms.agreed_host(day) is some(agreed) and agreed != place {
      fail :turn_against_agreement(date, host, family.households[agreed].name, hosting.from_year)
    }
  }
}
