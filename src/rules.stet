// The family's rules, as the claims state them. Nothing here is built. Keep it apart from the code
// that it judges, or one slip would be in both. The two helpers that it does call, `head_in` and
// `is_weekend`, have claims of their own that settle their answers.
//
// Where these rules speak of 1/1 on the eve, they mean leap 1/1 too.
import time
import unicode
import ./customs { Customs }
import ./family {
  Ancestor, ChosenDay, Family, Head, Hosting, Household, Name, is_choice_for, is_excused,
  is_same_name, is_sound, is_usual_host_of,
}
import ./lunar { Day, MonthDay, Year }
import ./occasions { Agenda, Occasion }
import ./rites { Rite }
import ./week

// The day that the customs give a lunar date in this year.
pub spec fn customary_day(customs: Customs, year: Year, date: MonthDay, on_eve: Bool) -> Day {
  if on_eve and date.month == 1 and date.day == 1 { return year.last_day }

  is_repeated = year.months.any(month => month.leap and month.number == date.month)
  in_leap = date.leap and is_repeated and customs.leap_month is :leap_month_if_any
  month = year.months.first_where(each => each.number == date.month and each.leap == in_leap)
    else return year.last_day  // A Year claims to have every regular month, so this never happens.

  // In a short month, counting on to the 30th gives the next day.
  days_in = if customs.missing_thirtieth is :next_day {
    date.day
  } else {
    min(date.day, month.days)
  }

  min(month.first_day + days_in - if on_eve { 2 } else { 1 }, year.last_day)
}

// The day to which a movable rite goes.
pub spec fn customary_weekend(customs: Customs, year: Year, due: Day) -> Int {
  weekday = time.Date.from_day_number(due).weekday()  // Monday is 1.
  if weekday >= 6 { return due }

  (sunday, saturday) = (due - weekday, due + 6 - weekday)
  prefers_sunday = customs.weekend is :before or (customs.weekend is :nearest and weekday <= 3)
  if saturday > year.last_day or (prefers_sunday and sunday >= year.first_day) {
    sunday
  } else {
    saturday
  }
}

// The choice is for this year, and names one of those who are honored in a rite.
pub spec fn applies_to(choice: ChosenDay, year: Int, company: [Ancestor]) -> Bool {
  choice.year == year and any ancestor in company { is_choice_for(choice, ancestor) }
}

// The day of the first choice for the rite that honors these ancestors, if there is one.
pub spec fn chosen_day(family: Family, year: Int, company: [Ancestor]) -> Int? {
  opaque
  choice = try family.chosen_days.first_where(each => applies_to(each, year, company))
  choice.date.day_number()
}

// Every choice for that rite gives this day.
pub spec fn keeps_choices(family: Family, year: Int, company: [Ancestor], day: Int) -> Bool {
  opaque
  every choice in family.chosen_days {
    if applies_to(choice, year, company) { choice.date.day_number() == day }
  }
}

// Any date in this year that's chosen for one of these ancestors is this day.
pub spec fn passes_over_no_choice(
  family: Family,
  year: Year,
  company: [Ancestor],
  day: Int,
) -> Bool {
  opaque
  every choice in family.chosen_days {
    spec chosen = choice.date.day_number()

    if year.first_day <= chosen <= year.last_day
        and any ancestor in company { is_choice_for(choice, ancestor) } {
      chosen == day
    }
  }
}

// A choice keeps a rite in its year. It only moves one that's movable, to a weekend less than a
// week from the day that it's due.
pub spec fn may_be_chosen(year: Year, due: Int, is_movable: Bool, day: Int) -> Bool {
  year.first_day <= day <= year.last_day
    and if is_movable { week.is_weekend(day) and due - 7 < day < due + 7 } else { day == due }
}

// The rite is for its first ancestor's memorial date, or for the shared rite's date and then never
// on the eve. It's due on the very day that the customs give that date. They also give the day on
// which it's held, unless one is chosen for this rite in this year.
pub spec fn follows_customs(family: Family, year: Year, rite: Rite) -> Bool {
  first = rite.ancestors.first() else return false
  is_shared = rite.kind is :shared
  is_movable = if is_shared {
    family.shared_rite.movable
  } else {
    rite.ancestors.all(each => each.movable)
  }

  (if is_shared { rite.date == family.shared_rite.date } else { first.memorial == rite.date })
    and rite.due
      == customary_day(family.customs, year, rite.date, family.customs.on_eve and not is_shared)
    and rite.day
      == (chosen_day(family, year.number, rite.ancestors)
        else if is_movable { customary_weekend(family.customs, year, rite.due) } else { rite.due })
}

// Whatever the other customs, a rite is never due late, and never in a leap month for a death in a
// regular one. It's only early by a day for the eve, and a day for a thirtieth that its month
// lacks. The exception is the eve of 1/1 or leap 1/1, which always ends the year.
pub spec fn is_near_anniversary(year: Year, date: MonthDay, on_eve: Bool, due: Int) -> Bool {
  if on_eve and date.month == 1 and date.day == 1 { return due == year.last_day }

  any month in year.months {
    spec days_early = month.first_day + date.day - 1 - due

    month.number == date.month
      and (date.leap or not month.leap)
      and Int(on_eve) <= days_early <= Int(on_eve) + Int(date.day > month.days)
  }
}

pub spec fn is_on_eve(family: Family, rite: Rite) -> Bool {
  family.customs.on_eve and rite.kind is not :shared
}

// A rite is only off its day if it's on a nearby weekend, and the family marked all of it movable.
// The customs take it five days at most, and a choice six.
pub spec fn moves_only_if_marked(family: Family, year: Int, rite: Rite) -> Bool {
  spec reach = if chosen_day(family, year, rite.ancestors) is none { 5 } else { 6 }
  spec marked = if rite.kind is :shared {
    family.shared_rite.movable
  } else {
    every ancestor in rite.ancestors { ancestor.movable }
  }

  if marked {
    week.is_weekend(rite.day) and -reach <= rite.day - rite.due <= reach
  } else {
    rite.day == rite.due
  }
}

// The family keeps the eve, the death was on 1/1 or leap 1/1, and this ancestor's rite is at home.
spec fn is_kept_on_new_years_eve(family: Family, head: Head, ancestor: Ancestor) -> Bool {
  family.customs.on_eve
    and ancestor.memorial is some(date)
    and date.month == 1
    and date.day == 1
    and not is_too_old_for_home(family, head, ancestor)
}

// The first anniversary has come by this year's end, or else its eve has, for a rite at home.
pub spec fn is_candidate(family: Family, head: Head, year: Int, ancestor: Ancestor) -> Bool {
  death_year = ancestor.died_in else return true
  year >= death_year + if is_kept_on_new_years_eve(family, head, ancestor) { 0 } else { 1 }
}

// The candidates for this ancestor's rite, in the order of the records.
pub spec fn candidates_with(
  family: Family,
  head: Head,
  year: Int,
  ancestor: Ancestor,
) -> [Ancestor] {
  family.ancestors.filter(
    other => is_candidate(family, head, year, other)
      and belong_together(family, head, ancestor, other)
  )
}

// Rites begin in the year after death. They begin a year sooner for a death on 1/1, if the rite is
// held on the eve and goes by a death on 1/1, which may be this one.
pub spec fn is_owed_a_rite(family: Family, head: Head, year: Int, ancestor: Ancestor) -> Bool {
  opaque
  death_year = ancestor.died_in else return true
  if year != death_year { return year > death_year }

  is_kept_on_new_years_eve(family, head, ancestor)
    and candidates_with(family, head, year, ancestor).first() is some(first)
    and is_kept_on_new_years_eve(family, head, first)
}

// Nobody is honored before the year of death. In that year, it's only for a death on 1/1, in a rite
// at home for 1/1 that's due on the year's last day, which is the eve of the first anniversary.
pub spec fn honors_nobody_too_soon(family: Family, year: Year, rite: Rite) -> Bool {
  every ancestor in rite.ancestors {
    if ancestor.died_in is some(death_year) and death_year >= year.number {
      death_year == year.number
        and ancestor.memorial is some(date)
        and date.month == 1
        and date.day == 1
        and is_on_eve(family, rite)
        and rite.date.month == 1
        and rite.date.day == 1
        and rite.due == year.last_day
    }
  }
}

pub spec fn is_too_old_for_home(family: Family, head: Head, ancestor: Ancestor) -> Bool {
  ancestor.generation < head.generation - family.customs.generations_at_home
}

pub spec fn sorts_generations(family: Family, head: Head, rite: Rite) -> Bool {
  every ancestor in rite.ancestors {
    (rite.kind is :shared) == is_too_old_for_home(family, head, ancestor)
  }
}

// Both name the same combined rite, however it was typed.
spec fn name_one_rite(one: Ancestor, other: Ancestor) -> Bool {
  one.combined_rite is some(first)
    and other.combined_rite is some(second)
    and unicode.name_key(first) == unicode.name_key(second)
}

pub spec fn belong_together(family: Family, head: Head, one: Ancestor, other: Ancestor) -> Bool {
  match (is_too_old_for_home(family, head, one), is_too_old_for_home(family, head, other)) {
    (true, true) => true
    (false, false) => one == other or name_one_rite(one, other)
    else => false
  }
}

// All who are honored in this ancestor's rite, in the order of the records.
pub spec fn company_of(family: Family, head: Head, year: Int, ancestor: Ancestor) -> [Ancestor] {
  family.ancestors.filter(
    other => is_owed_a_rite(family, head, year, other)
      and belong_together(family, head, ancestor, other)
  )
}

// The rite holds all who belong in it and nobody else, and is named as the first of them has it.
pub spec fn has_its_company(family: Family, head: Head, year: Int, rite: Rite) -> Bool {
  every ancestor in rite.ancestors {
    rite.ancestors == company_of(family, head, year, ancestor) and match rite.kind {
      :shared => true
      :combined(name) => rite.ancestors[0].combined_rite == name
      :own(name, generation) => ancestor.combined_rite is none
        and ancestor.name == name
        and ancestor.generation == generation
    }
  }
}

// The day on which this ancestor is honored. It's none if the rite needs a date that's missing, or
// if the choices for it disagree or can't be used.
pub spec fn day_of_rite(family: Family, head: Head, year: Year, ancestor: Ancestor) -> Int? {
  day_for(
    family,
    year,
    is_too_old_for_home(family, head, ancestor),
    company_of(family, head, year.number, ancestor),
  )
}

pub spec fn day_for(family: Family, year: Year, is_shared: Bool, company: [Ancestor]) -> Int? {
  date = if is_shared { family.shared_rite.date } else { try (try company.first()).memorial }
  is_movable = if is_shared {
    family.shared_rite.movable
  } else {
    company.all(each => each.movable)
  }

  due = customary_day(family.customs, year, date, family.customs.on_eve and not is_shared)
  if chosen_day(family, year.number, company) is some(day) {
    is_usable =
      keeps_choices(family, year.number, company, day) and may_be_chosen(year, due, is_movable, day)
    return if is_usable { day } else { none }
  }

  if is_movable { customary_weekend(family.customs, year, due) } else { due }
}

// Each of the year's choices names someone who is honored in it.
pub spec fn choices_name_the_honored(family: Family, head: Head, year: Int) -> Bool {
  opaque
  every choice in family.chosen_days {
    if choice.year == year {
      any ancestor in family.ancestors {
        is_choice_for(choice, ancestor) and is_owed_a_rite(family, head, year, ancestor)
      }
    }
  }
}

// Each choice of a day in this year is filed under it.
pub spec fn has_no_misfiled_choice(family: Family, year: Year) -> Bool {
  opaque
  every choice in family.chosen_days {
    if year.first_day <= choice.date.day_number() <= year.last_day { choice.year == year.number }
  }
}

// The records are sound, the year has a head, each of its rites has a date to go by, and each of
// its choices can be used, and is filed under it.
pub spec fn has_records_for(family: Family, year: Year) -> Bool {
  is_sound(family)
    and family.head_in(year.number) is some(head)
    and choices_name_the_honored(family, head, year.number)
    and has_no_misfiled_choice(family, year)
    and every ancestor in family.ancestors {
      if is_owed_a_rite(family, head, year.number, ancestor) {
        day_of_rite(family, head, year, ancestor) is not none
      }
    }
}

// A gathering has one rite, unless the family combines those at home. The shared rite is alone.
pub spec fn may_be_one_gathering(combine_same_day: Bool, rites: [Rite]) -> Bool {
  rites.size == 1
    or (rites.size > 1 and combine_same_day and every rite in rites { rite.kind is not :shared })
}

// Gatherings go by date, with the one shared rite first on its day. If the family combines rites,
// no day has a second gathering at home. Each gathering is known here by its first rite.
pub spec fn may_come_before(combine_same_day: Bool, earlier: Rite, later: Rite) -> Bool {
  match (earlier.kind is :shared, later.kind is :shared) {
    (true, true) => false
    (true, false) => earlier.day <= later.day
    (false, true) => earlier.day < later.day
    (false, false) => earlier.day < later.day or (earlier.day == later.day and not combine_same_day)
  }
}

// The name of the household that has this turn of the year, if any household hosts.
pub spec fn host_with_turn(family: Family, year: Int, turn: Int) -> Name? {
  hosts = family.households.filter(household => household.hosts)
  if hosts.size == 0 { return none }
  hosts[(year - family.first_turn_year + turn).floor_mod(hosts.size)].name
}

// No household that takes turns is among these hosts two more times than another.
pub spec fn is_fair(family: Family, hosts: [Name]) -> Bool {
  every one in family.households {
    every other in family.households {
      if one.hosts and other.hosts {
        hosts.count(name => name == one.name) <= hosts.count(name => name == other.name) + 1
      }
    }
  }
}

// The year is in the account, and there are usual hosts, agreements or excuses.
pub spec fn has_arrangements(family: Family, year: Int) -> Bool {
  family.hosting is some(hosting) and hosting.from_year <= year and not is_plain(hosting)
}

pub spec fn is_plain(hosting: Hosting) -> Bool {
  hosting.shared_host is none
    and hosting.usual.size == 0
    and hosting.agreed.size == 0
    and hosting.excused.size == 0
}

pub spec fn keeps_agreements(hosting: Hosting, day: Int, host: Name) -> Bool {
  every agreement in hosting.agreed {
    if agreement.date.day_number() == day { is_same_name(agreement.household, host) }
  }
}

// This host isn't excused on this day, and no other is agreed for it.
pub spec fn suits_records(hosting: Hosting, day: Int, host: Name) -> Bool {
  not is_excused(hosting, host, day) and keeps_agreements(hosting, day, host)
}

pub spec fn has_agreement(hosting: Hosting, day: Int) -> Bool {
  any agreement in hosting.agreed { agreement.date.day_number() == day }
}

// This household is a usual host for a gathering with these rites.
pub spec fn is_usual_host(hosting: Hosting, held: [Rite], household: Name) -> Bool {
  opaque
  if held.first() is some(first) and first.kind is :shared {
    return hosting.shared_host is some(name) and is_same_name(name, household)
  }

  any rite in held {
    any ancestor in rite.ancestors { usually_hosts(hosting, ancestor, household) }
  }
}

pub spec fn usually_hosts(hosting: Hosting, ancestor: Ancestor, household: Name) -> Bool {
  any usual in hosting.usual {
    is_usual_host_of(usual, ancestor) and is_same_name(usual.household, household)
  }
}

pub spec fn has_free_usual_host(family: Family, hosting: Hosting, held: [Rite], day: Int) -> Bool {
  opaque
  any household in family.households {
    is_usual_host(hosting, held, household.name) and not is_excused(hosting, household.name, day)
  }
}

// A host is never excused. It's the one agreed, or else a usual host, or else one that takes turns.
pub spec fn may_host(family: Family, hosting: Hosting, held: [Rite], household: Household) -> Bool {
  opaque

  claim if result {
    held.size > 0
      and not is_excused(hosting, household.name, held[0].day)
      and keeps_agreements(hosting, held[0].day, household.name)
  }

  first = held.first() else return false
  day = first.day
  if is_excused(hosting, household.name, day) { return false }
  if has_agreement(hosting, day) { return keeps_agreements(hosting, day, household.name) }
  if has_free_usual_host(family, hosting, held, day) {
    return is_usual_host(hosting, held, household.name)
  }

  household.hosts
}

// There's one of these hosts for each occasion, and it's a household that may host it.
pub spec fn may_host_all(
  family: Family,
  hosting: Hosting,
  occasions: [Occasion],
  hosts: [Name],
) -> Bool {
  hosts.size == occasions.size and every at, host in hosts {
    any household in family.households {
      household.name == host and may_host(family, hosting, occasions[at].rites, household)
    }
  }
}

// Each of these gatherings has a possible host, and each of the year's agreed dates has a
// gathering.
pub spec fn can_host_year(family: Family, hosting: Hosting, agenda: Agenda) -> Bool {
  opaque
  agreed_days_are_held(hosting, agenda) and every occasion in agenda.occasions {
    any household in family.households { may_host(family, hosting, occasion.rites, household) }
  }
}

pub spec fn agreed_days_are_held(hosting: Hosting, agenda: Agenda) -> Bool {
  every agreement in hosting.agreed {
    spec day = agreement.date.day_number()

    if agenda.year.first_day <= day <= agenda.year.last_day {
      any occasion in agenda.occasions { occasion.day == day }
    }
  }
}

pub spec fn times_honored(rites: [Rite], ancestor: Ancestor) -> Int {
  rites.sum(rite => rite.ancestors.sum(each => Int(each == ancestor)))
}
