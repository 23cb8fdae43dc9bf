// Carries what's proved of turns over to a plan's gatherings.
part of plan

proof fn hosting_is_fair(family: Family, year: Int, shared_at: Size?, gatherings: [Gathering]) {
  require have_different_names(family.households),
    family.households.any(household => household.hosts)
  require gatherings.size <= Size.max_items(), if shared_at is some(at) { at < gatherings.size }
  require every at in 0..gatherings.size {
    rules.host_with_turn(family, year, hosting.turn_of(at, shared_at)) == gatherings[at].host
  }

  claim is_fair(family, gatherings)

  hosts = family.households.filter(household => household.hosts)
  chosen = gatherings.map(gathering => gathering.host)
  hosting.turns_are_fair(hosts, year - family.first_turn_year, shared_at, chosen)
  prove every host in hosts {
    times_hosting(gatherings, host.name) == chosen.count(name => name == host.name)
  }
}

proof fn same_hosts_are_as_fair(family: Family, hosts: [Name], gatherings: [Gathering]) {
  require account.is_fair(family, hosts), hosts.size == gatherings.size
  require every at in 0..hosts.size { gatherings[at].host == hosts[at] }
  claim is_fair(family, gatherings)
}
