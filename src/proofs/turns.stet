// Why taking turns round a list is fair.
part of turns

spec fn are_chosen_by_turn(
  hosts: [Household],
  start: Int,
  shared_at: Size?,
  chosen: [Name],
) -> Bool {
  hosts.size > 0 and chosen.size <= Size.max_items() and every at in 0..chosen.size {
    chosen[at] == hosts[(start + turn_of(at, shared_at)).floor_mod(hosts.size)].name
  }
}

// Among the hosts that are chosen for a year's gatherings, none has two more than another.
proof fn turns_are_fair(hosts: [Household], start: Int, shared_at: Size?, chosen: [Name]) {
  require have_different_names(hosts), are_chosen_by_turn(hosts, start, shared_at, chosen)
  require if shared_at is some(at) { at < chosen.size }
  claim every i in 0..hosts.size {
    every j in 0..hosts.size {
      chosen.count(name => name == hosts[i].name) <= chosen.count(name => name == hosts[j].name) + 1
    }
  } by {
    hosted_so_far(hosts, start, shared_at, chosen, i, chosen.size)
    hosted_so_far(hosts, start, shared_at, chosen, j, chosen.size)
    turns_stay_level(i, j, hosts.size, start, chosen.size)
  }
}

// Counts how many of the first `turns` turns go to this place, in a round of `size` from `start`.
spec fn turns_at(place: Int, size: Int, start: Int, turns: Int) -> Int {
  decreases turns

  if turns <= 0 or size <= 0 { return 0 }
  turns_at(place, size, start, turns - 1) + Int((start + turns - 1).floor_mod(size) == place)
}

// Going round, a place that's passed gains a turn, and all places gain a round at the list's end.
proof fn turns_stay_level(one: Int, other: Int, size: Int, start: Int, turns: Int) {
  require 0 <= one < size, 0 <= other < size, turns >= 0
  decreases turns

  spec first = start.floor_mod(size)
  spec next = (start + turns).floor_mod(size)

  claim turns_at(one, size, start, turns) - Int(one < next) + Int(one < first)
    == turns_at(other, size, start, turns) - Int(other < next) + Int(other < first)

  if turns > 0 { turns_stay_level(one, other, size, start, turns - 1) }
}

// Giving the shared rite turn 0 changes the order of the turns, but not which are taken.
proof fn hosted_so_far(
  hosts: [Household],
  start: Int,
  shared_at: Size?,
  chosen: [Name],
  place: Int,
  done: Int,
) {
  require have_different_names(hosts), 0 <= place < hosts.size, 0 <= done <= chosen.size
  require are_chosen_by_turn(hosts, start, shared_at, chosen)
  decreases done

  claim chosen[..done].count(name => name == hosts[place].name)
    == if shared_at is some(at) and done <= at {
      turns_at(place, hosts.size, start, done + 1) - turns_at(place, hosts.size, start, 1)
    } else {
      turns_at(place, hosts.size, start, done)
    }

  if done > 0 {
    hosted_so_far(hosts, start, shared_at, chosen, place, done - 1)
  }
}
