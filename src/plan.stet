// Turns the secretary's records into one lunar year's gatherings.

import ./account
import ./family { Ancestor, BadFamily, Family, Household, Name, is_checked, is_excused, is_sound }
import ./lunar { Day, Table, Year }
import ./notice { Holidays, is_deadline }
import ./occasions { Agenda, agenda_for, left_out_of }
import ./rites { Rite }
import ./rules {
  follows_customs, has_its_company, is_near_anniversary, is_owed_a_rite, may_be_one_gathering,
  may_come_before, moves_only_if_marked, sorts_generations, times_honored,
}
import ./turns

pub data Invitation { household: Name, send_by: Day }

// There's an invitation for each household, including the host, in the order of the records.
pub data Gathering { day: Day, rites: List<Rite>, host: Name, invitations: List<Invitation> }

pub data Plan {
  year: Year,
  gatherings: List<Gathering>,  // They're in order of date.

  // All who aren't honored this year, in the order of the records. A wrong `died_in` shows up here.
  not_yet_begun: List<Ancestor>,
}

// The claims are in the order of the rules in NOTES.md.
pub fn for_year(months: Table, holidays: Holidays, family: Family, year_number: Int) -> Plan {
  claim never panics
  claim terminates

  // A year gets a plan exactly when the table, the records and the holidays all cover it, and it
  // can be hosted as arranged.
  claim succeeds
    == (months.year(year_number) returns wanted
      and can_be_planned(holidays, family, wanted)
      and can_be_hosted(months, family, wanted))

  // Rule 1: Every ancestor whose rites have begun is honored exactly once, and nobody else is.
  claim if succeeds {
    family.head_in(year_number) is some(head) and every ancestor: Ancestor {
      result.gatherings.sum(gathering => times_honored(gathering.rites, ancestor)) == Int(
        family.ancestors.has(ancestor) and is_owed_a_rite(family, head, year_number, ancestor)
      )
    }
  }

  // Rule 1: Whatever is owed in the year of death, nobody is left out of a later year.
  claim if succeeds {
    every ancestor in family.ancestors {
      if not (ancestor.died_in is some(death_year) and death_year >= year_number) {
        result.gatherings.sum(gathering => times_honored(gathering.rites, ancestor)) == 1
      }
    }
  }

  // Rule 1: Every ancestor is in the plan exactly once, either in a rite or as not yet begun, and
  // nobody else is in it.
  claim if succeeds {
    every ancestor: Ancestor {
      result.gatherings.sum(gathering => times_honored(gathering.rites, ancestor))
          + result.not_yet_begun.count_of(ancestor)
        == Int(family.ancestors.has(ancestor))
    }
  }

  // Rule 1: Those who aren't honored are listed in the order of the records.
  claim if succeeds {
    family.head_in(year_number) is some(head)
      and result.not_yet_begun
        == family.ancestors.filter(each => not is_owed_a_rite(family, head, year_number, each))
  }

  // Rule 2: Each rite is due on the day that the customs give, and so is never far from its date.
  // They also give the day on which it's held, unless one is chosen for it in this year.
  claim if succeeds {
    every gathering in result.gatherings {
      every rite in gathering.rites {
        follows_customs(family, result.year, rite)
          and is_near_anniversary(result.year, rite.date, rules.is_on_eve(family, rite), rite.due)
      }
    }
  }

  // Rule 2: Each rite is held inside the year, and on the day that it's due unless it's movable.
  claim if succeeds {
    every gathering in result.gatherings {
      every rite in gathering.rites {
        rite.day == gathering.day
          and result.year.first_day <= rite.day <= result.year.last_day
          and moves_only_if_marked(family, year_number, rite)
      }
    }
  }

  // Rule 3: A year that the table lacks is refused, and any other is taken from the table.
  claim if succeeds {
    months.months.any(month => month.year == year_number)
      and result.year == months.year(year_number)
      and result.year.number == year_number
  }

  // Rule 4: The shared rite has just the older generations. Of the rest, those who name one
  // combined rite are in it together, and any other is alone.
  claim if succeeds {
    family.head_in(year_number) is some(head) and every gathering in result.gatherings {
      every rite in gathering.rites {
        sorts_generations(family, head, rite) and has_its_company(family, head, year_number, rite)
      }
    }
  }

  // Rule 5: In the account, the host is the household that's agreed, or else a usual host that's
  // free, or else one that takes turns.
  claim if succeeds and family.hosting_in(year_number) is some(hosting) {
    every gathering in result.gatherings {
      any household in family.households {
        household.name == gathering.host
          and rules.may_host(family, hosting, gathering.rites, household)
      }
    }
  }

  // Rule 5: Unless the records see to it, every host is a household that takes turns, and none of
  // those has two more gatherings than another.
  claim if succeeds and not rules.has_arrangements(family, year_number) {
    rules.is_fair(family, result.gatherings.map(gathering => gathering.host))
      and every gathering in result.gatherings {
        any household in family.households { household.hosts and household.name == gathering.host }
      }
  }

  // Rule 6: Every household is invited to every gathering, with its full notice.
  claim if succeeds {
    every gathering in result.gatherings {
      gives_notice(holidays, family, gathering.day, gathering.invitations)
    }
  }

  // Rule 7: Nobody is honored before the year of death, or in it except on the eve of 1/1. The
  // first claims of rules 1 and 2 say who is honored then, and that such a rite ends the year.
  claim if succeeds {
    every gathering in result.gatherings {
      every rite in gathering.rites { rules.honors_nobody_too_soon(family, result.year, rite) }
    }
  }

  // Rule 8: In any year, no household hosts while it's excused, or when another is agreed.
  claim if succeeds and family.hosting is some(hosting) {
    every gathering in result.gatherings {
      not is_excused(hosting, gathering.host, gathering.day)
        and rules.keeps_agreements(hosting, gathering.day, gathering.host)
    }
  }

  // Rule 10: Every choice for this year is followed. By rule 2's first claim, it moves no other
  // rite.
  claim if succeeds {
    every gathering in result.gatherings {
      every rite in gathering.rites {
        rules.keeps_choices(family, year_number, rite.ancestors, gathering.day)
      }
    }
  }

  // Rule 12: Faulty records are reported as such whatever the year, and sound ones never are.
  claim (fails BadFamily) == not is_sound(family)

  // Rule 22: The gatherings are in order of date, and rites share one just when the customs say so.
  claim if succeeds {
    every at, later in result.gatherings {
      may_be_one_gathering(family.customs.combine_same_day, later.rites)
        and every earlier in result.gatherings[..at] {
          earlier.day <= later.day
            and may_come_before(family.customs.combine_same_day, earlier.rites[0], later.rites[0])
        }
    }
  }

  // Rule 27: Outside the account, the shared rite has the first turn, and the others follow by
  // date.
  claim if succeeds and family.hosting_in(year_number) is none {
    every at, gathering in result.gatherings {
      rules.host_with_turn(family, year_number, turn_by_rule(result.gatherings, at))
        == gathering.host
    }
  }

  // Rule 32: No chosen day of this year is passed over, whatever year it's filed under.
  claim if succeeds {
    every gathering in result.gatherings {
      every rite in gathering.rites {
        rules.passes_over_no_choice(family, result.year, rite.ancestors, gathering.day)
      }
    }
  }

  family.check()
  agenda = agenda_for(family, months.year(year_number))
  hosts = hosts_for(months, family, agenda)
  not_yet_begun = left_out_of(agenda.occasions, family.ancestors)
  Plan {
    year: agenda.year,
    gatherings: gatherings_for(holidays, family, agenda, hosts),
    not_yet_begun,
  }
}

// The account chooses the hosts of its own years, and any other year goes by turns.
fn hosts_for(months: Table, family: Family, agenda: Agenda) -> List<Name> {
  proved require is_checked(family)
  proved require months.year(agenda.year.number) returns year and year == agenda.year
  proved require agenda_for(family, agenda.year) returns same and same == agenda
  claim never panics
  claim succeeds == can_be_hosted(months, family, agenda.year)
  claim if succeeds {
    if family.hosting_in(agenda.year.number) is some(hosting) {
      rules.may_host_all(family, hosting, agenda.occasions, result)
    } else {
      turns.are_by_turn(family, agenda, result)
    }
  }

  claim if succeeds and not rules.has_arrangements(family, agenda.year.number) {
    rules.is_fair(family, result) and every host in result {
      any household in family.households { household.hosts and household.name == host }
    }
  }

  claim if succeeds and family.hosting is some(hosting) {
    every at, host in result { rules.suits_records(hosting, agenda.occasions[at].day, host) }
  }

  prove if family.hosting is some(hosting) {
    account.can_be_kept(months, family, hosting, agenda.year.number)
      == rules.can_host_year(family, hosting, agenda)
  }

  if family.hosting_in(agenda.year.number) is some(hosting) {
    account.hosts_for(months, family, hosting, agenda)
  } else {
    turns.hosts_for(family, agenda)
  }
}

// Makes a gathering of each occasion, by giving it its host and its invitations.
fn gatherings_for(
  holidays: Holidays,
  family: Family,
  agenda: Agenda,
  hosts: [Name],
) -> List<Gathering> {
  proved require hosts.size == agenda.occasions.size
  claim never panics
  claim succeeds
    == every occasion in agenda.occasions { can_invite(holidays, family, occasion.day) }
  claim if succeeds {
    result.size == hosts.size and every at, gathering in result {
      gathering.day == agenda.occasions[at].day
        and gathering.rites == agenda.occasions[at].rites
        and gathering.host == hosts[at]
        and gives_notice(holidays, family, gathering.day, gathering.invitations)
    }
  }

  claim if succeeds {
    every at in 0..result.size {
      turn_by_rule(result, at) == turns.turn_of(at, agenda.shared_at)
    }
  }

  // Nobody is dropped or repeated on the way.
  claim if succeeds {
    every ancestor: Ancestor {
      result.sum(gathering => times_honored(gathering.rites, ancestor))
        == agenda.occasions.sum(occasion => times_honored(occasion.rites, ancestor))
    }
  }

  var gatherings = List<Gathering>()
  for at, occasion in agenda.occasions {
    invariant gatherings.size == at and every k in 0..at {
      gatherings[k].rites == agenda.occasions[k].rites
        and gatherings[k].day == agenda.occasions[k].day
        and gatherings[k].host == hosts[k]
    }

    gatherings.push(Gathering {
      day: occasion.day,
      rites: occasion.rites,
      host: hosts[at],
      invitations: invite(holidays, family, occasion.day),
    })
  }

  prove every at in 0..gatherings.size { is_shared(gatherings, at) == (agenda.shared_at == at) }
  gatherings
}

spec fn can_be_planned(holidays: Holidays, family: Family, year: Year) -> Bool {
  rules.has_records_for(family, year)
    and family.head_in(year.number) is some(head)
    and every ancestor in family.ancestors {
      if is_owed_a_rite(family, head, year.number, ancestor) {
        rules.day_of_rite(family, head, year, ancestor) is some(day)
          and can_invite(holidays, family, day)
      }
    }
}

// Any account can be kept from its first year through this one. Before that, the turns have to suit
// its excuses and agreements.
spec fn can_be_hosted(months: Table, family: Family, year: Year) -> Bool {
  hosting = family.hosting else return true
  if hosting.from_year <= year.number {
    every number in hosting.from_year..=year.number {
      account.can_be_kept(months, family, hosting, number)
    }
  } else {
    is_checked(family)
      and agenda_for(family, year) returns agenda
      and turns.suit_records(family, agenda)
  }
}

spec fn can_invite(holidays: Holidays, family: Family, day: Int) -> Bool {
  every household in family.households { notice.can_count(holidays, day, household.notice_days) }
}

spec fn turn_by_rule(gatherings: [Gathering], at: Int) -> Int {
  if is_shared(gatherings, at) {
    0
  } else {
    at + Int(any later in at..gatherings.size { is_shared(gatherings, later) })
  }
}

spec fn is_shared(gatherings: [Gathering], at: Int) -> Bool {
  gatherings.get(at) is some(gathering)
    and gathering.rites.first() is some(rite)
    and rite.kind is :shared
}

spec fn gives_notice(
  holidays: Holidays,
  family: Family,
  day: Int,
  invitations: [Invitation],
) -> Bool {
  invitations.size == family.households.size and every at, household in family.households {
    invitations[at].household == household.name
      and is_deadline(holidays, invitations[at].send_by, day, household.notice_days)
  }
}

fn invite(holidays: Holidays, family: Family, day: Day) -> List<Invitation> {
  claim succeeds == can_invite(holidays, family, day)
  claim if succeeds { gives_notice(holidays, family, day, result) }

  family.households.map(household => Invitation {
    household: household.name,
    send_by: holidays.deadline(day, household.notice_days),
  })
}
