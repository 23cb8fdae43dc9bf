// Whose turn it is to host. A turn depends only on the year and its own gatherings, so a year can
// be planned without the years before it.
import time
import ./family { Family, Name }

// Returns the turn of the year's gathering at this position. The shared rite is the most work, so
// it always has turn 0, and passes to the next household each year. The rest follow by date.
pub fn turn_of(position: Size, shared_position: Size?) -> Size {
  shared = shared_position else return position
  if position == shared { 0 } else if position < shared { position + 1 } else { position }
}

// Each year starts one household further down the list than the year before.
pub fn host_of(family: Family, year: time.Year, turn: Size) -> Name {
  require family.households.any(household => household.hosts)
  claim any household in family.households { household.hosts and household.name == result }

  hosts = family.households.filter(household => household.hosts)
  hosts[(year - family.first_turn_year + turn).floor_mod(hosts.size)].name
}
