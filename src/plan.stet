// Turns the secretary's records into one lunar year's gatherings.

import ./account
import ./family { Ancestor, BadFamily, Family, Household, Name, is_checked, is_excused, is_sound }
import ./hosting
import ./lunar { Day, Table, Year }
import ./notice { Holidays, is_deadline }
import ./occasions { Agenda, agenda_for, left_out_of }
import ./rites { Rite }
import ./rules {
  follows_customs, has_its_company, is_near_anniversary, is_owed_a_rite, may_be_one_gathering,
  may_come_before, moves_only_if_marked, sorts_generations, times_honored,
}

pub data Invitation { household: Name, send_by: Day }

// There's an invitation for each household, including the host, in the order of the records.
pub data Gathering { day: Day, rites: List<Rite>, host: Name, invitations: List<Invitation> }

pub data Plan {
  year: Year,
  gatherings: List<Gathering>,  // They're in order of date.

  // All who aren't honored this year, in the order of the records. A wrong `died_in` shows up here.
  not_yet_begun: List<Ancestor>,
}

pub fn for_year(months: Table, holidays: Holidays, family: Family, year_number: Int) -> Plan {
  claim never panics
  claim terminates

  // A year gets a plan exactly when the table, the records and the holidays all cover it, and any
  // account can be kept from its first year through this one. Before that, the turns have to suit
  // its excuses and agreements.
  claim succeeds
    == (months.year(year_number) returns wanted
      and can_be_planned(holidays, family, wanted)
      and if family.hosting_in(year_number) is some(records) {
        every number in records.from_year..=year_number {
          account.can_be_kept(months, family, records, number)
        }
      } else {
        turns_suit_records(family, wanted)
      })

  // Faulty records are reported as such whatever the year, and sound ones never are.
  claim (fails BadFamily) == not is_sound(family)

  // A year that the table lacks is refused, and any other is taken from the table.
  claim if succeeds {
    months.months.any(month => month.year == year_number)
      and result.year == months.year(year_number)
  }

  // Every ancestor whose rites have begun is honored exactly once, and nobody else is.
  claim if succeeds {
    family.head_in(year_number) is some(head) and every ancestor: Ancestor {
      result.gatherings.sum(gathering => times_honored(gathering.rites, ancestor)) == Int(
        family.ancestors.has(ancestor) and is_owed_a_rite(family, head, year_number, ancestor)
      )
    }
  }

  // Every ancestor is in the plan exactly once, either in a rite or as not yet begun, and nobody
  // else is in it.
  claim if succeeds {
    every ancestor: Ancestor {
      result.gatherings.sum(gathering => times_honored(gathering.rites, ancestor))
          + result.not_yet_begun.count_of(ancestor)
        == Int(family.ancestors.has(ancestor))
    }
  }

  // Those who aren't honored are in the order of the records.
  claim if succeeds {
    family.head_in(year_number) is some(head)
      and result.not_yet_begun
        == family.ancestors.filter(each => not is_owed_a_rite(family, head, year_number, each))
  }

  // Whatever the rule for the year of death, it leaves nobody out of a later year, and in that year
  // itself, it only allows a rite that's due on the eve of the first anniversary.
  claim if succeeds {
    every ancestor in family.ancestors {
      if not (ancestor.died_in is some(death_year) and death_year >= year_number) {
        result.gatherings.sum(gathering => times_honored(gathering.rites, ancestor)) == 1
      }
    }
  }

  claim if succeeds {
    every gathering in result.gatherings {
      every rite in gathering.rites { rules.honors_nobody_too_soon(family, result.year, rite) }
    }
  }

  // Each rite is held inside the year, on its own day unless it's movable, for the right
  // generations. Those who name one combined rite are in it together, and any other is alone.
  claim if succeeds {
    result.year.number == year_number
      and family.head_in(year_number) is some(head)
      and every gathering in result.gatherings {
        every rite in gathering.rites {
          rite.day == gathering.day
            and result.year.first_day <= rite.day <= result.year.last_day
            and moves_only_if_marked(family, year_number, rite)
            and sorts_generations(family, head, rite)
            and has_its_company(family, head, year_number, rite)
        }
      }
  }

  // Each rite is due on the day that the customs give its memorial date, and so is never far from
  // it. No choice has any bearing on the day that it's held, except one for that rite in this year.
  claim if succeeds {
    every gathering in result.gatherings {
      every rite in gathering.rites {
        follows_customs(family, result.year, rite)
          and is_near_anniversary(result.year, rite.date, rules.is_on_eve(family, rite), rite.due)
      }
    }
  }

  // Every choice for this year is followed.
  claim if succeeds {
    every gathering in result.gatherings {
      every rite in gathering.rites {
        rules.keeps_choices(family, year_number, rite.ancestors, gathering.day)
      }
    }
  }

  // No day of this year that the family has chosen is passed over, whatever year it's filed under.
  claim if succeeds {
    every gathering in result.gatherings {
      every rite in gathering.rites {
        rules.passes_over_no_choice(family, result.year, rite.ancestors, gathering.day)
      }
    }
  }

  // The gatherings are in order of date, and rites share one exactly when the customs say so.
  claim if succeeds {
    every at, later in result.gatherings {
      may_be_one_gathering(family.customs.combine_same_day, later.rites)
        and every earlier in result.gatherings[..at] {
          earlier.day <= later.day
            and may_come_before(family.customs.combine_same_day, earlier.rites[0], later.rites[0])
        }
    }
  }

  // Every gathering's host is one of the households. Unless the records name another, it takes
  // turns.
  claim if succeeds {
    every gathering in result.gatherings {
      any household in family.households { household.name == gathering.host }
    }
  }

  claim if succeeds and not rules.has_arrangements(family, year_number) {
    every gathering in result.gatherings {
      any household in family.households { household.hosts and household.name == gathering.host }
    }
  }

  // Outside the account, the shared rite has the year's first turn, and the others follow by date.
  claim if succeeds and family.hosting_in(year_number) is none {
    every at, gathering in result.gatherings {
      rules.host_with_turn(family, year_number, turn_by_rule(result.gatherings, at))
        == gathering.host
    }
  }

  // No household that takes turns has two more gatherings than another, unless the records see to
  // it.
  claim if succeeds and not rules.has_arrangements(family, year_number) {
    rules.is_fair(family, result.gatherings.map(gathering => gathering.host))
  }

  // In any year, no household hosts while it's excused, and no gathering goes against an agreement.
  claim if succeeds and family.hosting is some(records) {
    every gathering in result.gatherings {
      not is_excused(records, gathering.host, gathering.day)
        and rules.keeps_agreements(records, gathering.day, gathering.host)
    }
  }

  // Where there's no agreement, a usual host that's free comes before those that take turns.
  claim if succeeds and family.hosting_in(year_number) is some(records) {
    every gathering in result.gatherings {
      any household in family.households {
        household.name == gathering.host
          and rules.may_host(family, records, gathering.rites, household)
      }
    }
  }

  // Every household is invited to every gathering, with its full notice.
  claim if succeeds {
    every gathering in result.gatherings {
      gives_notice(holidays, family, gathering.day, gathering.invitations)
    }
  }

  family.check()
  year = months.year(year_number)
  agenda = agenda_for(family, year)
  prove if family.hosting is some(records) {
    account.can_be_kept(months, family, records, year_number)
      == rules.can_host_year(family, records, agenda)
  }

  hosts = if family.hosting_in(year.number) is some(records) {
    account.hosts_for(months, family, records, agenda)
  } else {
    by_turn = hosts_by_turn(family, agenda)
    if family.hosting is some(records) { account.check_turns(family, records, agenda, by_turn) }
    by_turn
  }

  prove if family.hosting is some(records) {
    every at, host in hosts {
      not is_excused(records, host, agenda.occasions[at].day)
        and rules.keeps_agreements(records, agenda.occasions[at].day, host)
    }
  }

  var gatherings = List<Gathering>()
  for at, occasion in agenda.occasions {
    invariant gatherings.size == at and every k in 0..at {
      gatherings[k].rites == agenda.occasions[k].rites
        and gatherings[k].day == agenda.occasions[k].day
        and gatherings[k].host == hosts[k]
    }

    // Making a gathering of each occasion neither drops an ancestor nor repeats one.
    invariant every ancestor: Ancestor {
      gatherings.sum(gathering => times_honored(gathering.rites, ancestor))
        == agenda.occasions[..at].sum(done => times_honored(done.rites, ancestor))
    }

    // The holidays have covered every gathering so far, which is why a plan implies that they do.
    invariant every k in 0..at { can_invite(holidays, family, agenda.occasions[k].day) }

    prove occasion.rites[0].ancestors.has(occasion.rites[0].ancestors[0])
    day = occasion.day
    gatherings.push(Gathering {
      day,
      rites: occasion.rites,
      host: hosts[at],
      invitations: invite(holidays, family, day),
    })
  }

  spec shared_at = agenda.shared_at
  prove every at in 0..gatherings.size { is_shared(gatherings, at) == (shared_at == at) }
  prove every at in 0..gatherings.size {
    turn_by_rule(gatherings, at) == hosting.turn_of(at, shared_at)
  }

  prove gatherings.map(gathering => gathering.host) == hosts
  prove if family.hosting_in(year_number) is none { rules.is_fair(family, hosts) } by {
    hosting.turns_are_fair(
      family.households.filter(each => each.hosts),
      year_number - family.first_turn_year,
      shared_at,
      hosts,
    )
  }

  Plan { year, gatherings, not_yet_begun: left_out_of(agenda.occasions, family.ancestors) }
}

fn hosts_by_turn(family: Family, agenda: Agenda) -> List<Name> {
  proved require family.households.any(household => household.hosts)
  claim never panics
  claim result.size == agenda.occasions.size and every at, host in result {
    rules.host_with_turn(family, agenda.year.number, hosting.turn_of(at, agenda.shared_at)) == host
      and any household in family.households { household.hosts and household.name == host }
  }

  var hosts = List<Name>()
  for at in 0..agenda.occasions.size {
    invariant hosts.size == at and every k, host in hosts {
      rules.host_with_turn(family, agenda.year.number, hosting.turn_of(k, agenda.shared_at)) == host
        and any household in family.households { household.hosts and household.name == host }
    }

    hosts.push(hosting.host_of(family, agenda.year.number, hosting.turn_of(at, agenda.shared_at)))
  }

  hosts
}

spec fn can_be_planned(holidays: Holidays, family: Family, year: Year) -> Bool {
  rules.has_records_for(family, year)
    and family.head_in(year.number) is some(head)
    and every ancestor in family.ancestors {
      if is_owed_a_rite(family, head, year.number, ancestor) {
        rules.day_of_rite(family, head, year, ancestor) is some(day)
          and can_invite(holidays, family, day)
      }
    }
}

spec fn turns_suit_records(family: Family, year: Year) -> Bool {
  records = family.hosting else return true
  is_checked(family)
    and agenda_for(family, year) returns agenda
    and every at, occasion in agenda.occasions {
      spec turn = hosting.turn_of(at, agenda.shared_at)

      rules.host_with_turn(family, year.number, turn) is some(host)
        and rules.suits_records(records, occasion.day, host)
    }
}

spec fn can_invite(holidays: Holidays, family: Family, day: Int) -> Bool {
  every household in family.households { notice.can_count(holidays, day, household.notice_days) }
}

spec fn turn_by_rule(gatherings: [Gathering], at: Int) -> Int {
  if is_shared(gatherings, at) {
    0
  } else {
    at + Int(any later in at..gatherings.size { is_shared(gatherings, later) })
  }
}

spec fn is_shared(gatherings: [Gathering], at: Int) -> Bool {
  gatherings.get(at) is some(gathering)
    and gathering.rites.first() is some(rite)
    and rite.kind is :shared
}

spec fn gives_notice(
  holidays: Holidays,
  family: Family,
  day: Int,
  invitations: [Invitation],
) -> Bool {
  invitations.size == family.households.size and every at, household in family.households {
    invitations[at].household == household.name
      and is_deadline(holidays, invitations[at].send_by, day, household.notice_days)
  }
}

fn invite(holidays: Holidays, family: Family, day: Day) -> List<Invitation> {
  claim succeeds == can_invite(holidays, family, day)
  claim if succeeds { gives_notice(holidays, family, day, result) }

  family.households.map(household => Invitation {
    household: household.name,
    send_by: holidays.deadline(day, household.notice_days),
  })
}
