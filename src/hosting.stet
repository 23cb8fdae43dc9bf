// Whose turn it is to host, in a year that isn't in the account. A turn depends only on the year
// and its own gatherings, so such a year can be planned without the years before it.
part proofs/hosting

import time
import ./family { Family, Household, Name, have_different_names }
import ./rules

// Returns the turn of the year's gathering at this position. The shared rite is the most work, so
// it always has turn 0, and passes to the next household each year. The rest follow by date.
pub fn turn_of(position: Size, shared_position: Size?) -> Size {
  shared = shared_position else return position
  if position == shared { 0 } else if position < shared { position + 1 } else { position }
}

// Each year starts one household further down the list than the year before.
pub fn host_of(family: Family, year: time.Year, turn: Size) -> Name {
  require family.households.any(household => household.hosts)
  claim any household in family.households { household.hosts and household.name == result }
  claim rules.host_with_turn(family, year, turn) == result

  hosts = family.households.filter(household => household.hosts)
  hosts[(year - family.first_turn_year + turn).floor_mod(hosts.size)].name
}

pub spec fn are_chosen_by_turn(
  hosts: [Household],
  start: Int,
  shared_at: Size?,
  chosen: [Name],
) -> Bool {
  hosts.size > 0 and chosen.size <= Size.max_items() and every at in 0..chosen.size {
    chosen[at] == hosts[(start + turn_of(at, shared_at)).floor_mod(hosts.size)].name
  }
}

// Among the hosts that are chosen for a year's gatherings, none has two more than another.
pub proof fn turns_are_fair(hosts: [Household], start: Int, shared_at: Size?, chosen: [Name]) {
  require have_different_names(hosts), are_chosen_by_turn(hosts, start, shared_at, chosen)
  require if shared_at is some(at) { at < chosen.size }
  claim every i in 0..hosts.size {
    every j in 0..hosts.size {
      chosen.count(name => name == hosts[i].name) <= chosen.count(name => name == hosts[j].name) + 1
    }
  } by {
    hosted_so_far(hosts, start, shared_at, chosen, i, chosen.size)
    hosted_so_far(hosts, start, shared_at, chosen, j, chosen.size)
    turns_stay_level(i, j, hosts.size, start, chosen.size)
  }
}
