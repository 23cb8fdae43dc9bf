// Chooses hosts by an account of who has hosted, which runs on from year to year. Nothing is saved:
// the account is worked out from the records each time, starting at `from_year`.
part proofs/account

import time { Date }
import ./cannot_host { CannotHost }
import ./family { BadFamily, Family, Hosting, Name, is_checked, is_sound }
import ./forecast { Forecast }
import ./lunar { Day, Table }
import ./occasions { Agenda, Occasion, agenda_for }
import ./rules
import ./shared_history { SharedHistory, recency }
import ./terms { Terms }

// The records have no `hosting`, or its account starts after the year that was asked for.
pub type NoAccount = not_kept | too_early(wanted: Int, from_year: time.Year)

NoAccount is Shown {
  fn text(self) -> Text {
    match self {
      :not_kept => "the family keeps no account, since its records have no \"hosting\""
      :too_early(wanted, from_year) =>
        "the account of hosting starts in {from_year}, after lunar year {wanted}"
    }
  }
}

// A household's figures at the end of a year. `in_all` includes its `hosted_before`, which may
// itself fill an Int, and `shared` is its shared rites since the account began.
pub data Tally { household: Name, this_year: Int, in_all: i128, shared: Int }

// The table and the records give this year's gatherings, and they can all be hosted as arranged.
pub spec fn can_be_kept(months: Table, family: Family, hosting: Hosting, number: Int) -> Bool {
  opaque
  is_checked(family)
    and months.year(number) returns year
    and agenda_for(family, year) returns agenda
    and rules.can_host_year(family, hosting, agenda)
}

// Returns each household's figures at the end of a lunar year, in the order of the records.
pub fn for_year(months: Table, family: Family, year_number: Int) -> List<Tally> {
  claim never panics
  claim terminates

  // There's an account exactly when it has begun, and every year of it so far can be kept.
  claim succeeds
    == (is_sound(family)
      and family.hosting is some(hosting)
      and hosting.from_year <= year_number
      and every number in hosting.from_year..=year_number {
        can_be_kept(months, family, hosting, number)
      })

  // Rule 12: Faulty records are reported as such whatever the year, and sound ones never are.
  claim (fails BadFamily) == not is_sound(family)

  claim if succeeds {
    result.size == family.households.size
      and every place, household in family.households { result[place].household == household.name }
  }

  family.check()
  hosting = family.hosting else fail NoAccount.not_kept
  if year_number < hosting.from_year { fail NoAccount.too_early(year_number, hosting.from_year) }

  year = months.year(year_number)
  account = Account.up_to(months, family, hosting, year.number + 1)
  var tallies = List<Tally>()
  for place, standing in account.standings {
    invariant tallies.size == place
      and every k in 0..place { tallies[k].household == family.households[k].name }

    tallies.push(Tally {
      household: family.households[place].name,
      this_year: standing.this_year,
      in_all: standing.earlier + standing.this_year,
      shared: account.shared.days[place].size,
    })
  }

  tallies
}

// Returns the host of each of a year's gatherings.
pub fn hosts_for(months: Table, family: Family, hosting: Hosting, agenda: Agenda) -> List<Name> {
  proved require is_checked(family),
    family.hosting == hosting,
    hosting.from_year <= agenda.year.number
  claim never panics
  claim succeeds
    == (rules.can_host_year(family, hosting, agenda)
      and every number in hosting.from_year..agenda.year.number {
        can_be_kept(months, family, hosting, number)
      })

  claim if succeeds {
    rules.may_host_all(family, hosting, agenda.occasions, result)
  }

  claim if succeeds and rules.is_plain(hosting) { rules.is_fair(family, result) }

  var account = Account.up_to(months, family, hosting, agenda.year.number)
  account.host_year(family, agenda)
}

// What one household has hosted.
data Standing {
  earlier: i128,  // This is its total when the year began.
  this_year: Int,
  last_hosted: Day?,
}

type Account { terms: Terms, standings: List<Standing>, shared: SharedHistory }
  claim @standings.size == @terms.family.households.size and @shared.days.size == @standings.size

// Returns the account of the years before `end`.
fn Account.up_to(months: Table, family: Family, hosting: Hosting, end: Int) -> Account {
  proved require is_checked(family), family.hosting == hosting, hosting.from_year <= end <= 10_000
  claim never panics
  claim succeeds
    == every number in hosting.from_year..end { can_be_kept(months, family, hosting, number) }
  claim if succeeds {
    result.terms.family == family
      and result.terms.hosting == hosting
      and totals_fit(result.standings, end)
  }

  terms = Terms(family, hosting)
  standings =
    terms.hosted_before.map(count => Standing { earlier: count, this_year: 0, last_hosted: none })
  var account = Account { shared: SharedHistory(standings.size), terms, standings }
  for number in hosting.from_year..end {
    // The first year that can't be kept ends the loop, and so refuses all the later ones.
    invariant every done in hosting.from_year..number { can_be_kept(months, family, hosting, done) }

    account.add_year(months, family, number)
  }

  account
}

fn Account.add_year(edit self, months: Table, family: Family, number: Int) {
  proved require is_checked(family), @terms.family == family, totals_fit(@standings, number)
  claim never panics
  claim identical(@terms, old @terms)
  claim succeeds == can_be_kept(months, family, @terms.hosting, number)
  claim if succeeds { totals_fit(@standings, number + 1) }

  _ = @host_year(family, agenda_for(family, months.year(number)))
}

// Takes the account through its next year, and returns that year's hosts.
fn Account.host_year(edit self, family: Family, agenda: Agenda) -> List<Name> {
  proved require is_checked(family),
    @terms.family == family,
    totals_fit(@standings, agenda.year.number)
  claim never panics
  claim identical(@terms, old @terms)
  claim succeeds == rules.can_host_year(@terms.family, @terms.hosting, agenda)
  claim if succeeds {
    rules.may_host_all(family, @terms.hosting, agenda.occasions, result)
  }

  claim if succeeds and rules.is_plain(@terms.hosting) { rules.is_fair(family, result) }
  claim if succeeds { totals_fit(@standings, agenda.year.number + 1) }

  @terms.check_agreed_days(agenda)
  carry_over(edit @standings)
  @host_occasions(family, agenda)
}

// Adds the year that has ended to the totals, and starts the next from nothing.
fn carry_over(edit standings: List<Standing>) {
  proved require totals_fit(standings, 10_000)
  claim never panics
  claim standings.size == (old standings).size and every k, before in old standings {
    standings[k].earlier == before.earlier + before.this_year and standings[k].this_year == 0
  }

  for edit standing in standings {
    standing.earlier += standing.this_year
    standing.this_year = 0
  }
}

// Gives each occasion its host, and counts that before it goes on to the next.
fn Account.host_occasions(edit self, family: Family, agenda: Agenda) -> List<Name> {
  proved require is_checked(family), @terms.family == family
  proved require every each in @standings { each.this_year == 0 }
  claim never panics
  claim identical(@terms, old @terms)
  claim succeeds == every occasion in agenda.occasions {
    any household in family.households {
      rules.may_host(family, @terms.hosting, occasion.rites, household)
    }
  }

  claim if succeeds {
    rules.may_host_all(family, @terms.hosting, agenda.occasions, result)
  }

  claim if succeeds and rules.is_plain(@terms.hosting) { rules.is_fair(family, result) }
  claim if succeeds {
    every k, each in @standings {
      each.earlier == (old @standings)[k].earlier and 0 <= each.this_year <= agenda.occasions.size
    }
  }

  var forecast = Forecast(family, @terms, @shared, agenda), hosts = List<Name>()
  spec expected = forecast.expected
  for at, occasion in agenda.occasions {
    invariant @standings.size == family.households.size and @shared.days.size == @standings.size
    invariant forecast.reached == at
      and forecast.expected == expected
      and forecast.ahead.size == @standings.size
    invariant rules.may_host_all(family, @terms.hosting, agenda.occasions[..at], hosts)
    invariant every k, each in @standings {
      each.earlier == (old @standings)[k].earlier
        and each.this_year == hosts.count_of(family.households[k].name)
    }

    invariant if agenda.shared_at is some(shared_at) and at <= shared_at { @shared == old @shared }
    invariant if rules.is_plain(@terms.hosting) {
      burdens_are_level(@terms.round, @standings, forecast.ahead)
    }

    forecast.advance()
    host = @choose(occasion, forecast)
      else fail CannotHost.nobody_free(Date.from_day_number(occasion.day))
    @standings[host].this_year += 1
    @standings[host].last_hosted = occasion.day
    if occasion.is_shared { @shared.record(host, occasion.day) }
    hosts.push(family.households[host].name)
  }

  prove if rules.is_plain(@terms.hosting) {
    every count in forecast.ahead { count == 0 }
  }

  prove every k, household in family.households {
    @standings[k].this_year == hosts.count(name => name == household.name)
  }

  prove every k, household in family.households {
    if household.hosts { @terms.round.has(k) }
  }

  hosts
}

// Takes the four steps that README.md gives, and returns none if nobody is free.
fn Account.choose(self, occasion: Occasion, forecast: Forecast) -> Size? {
  proved require can_weigh(@standings, forecast)
  spec households = @terms.family.households

  claim never panics
  claim if result is some(place) {
    place < households.size
      and rules.may_host(@terms.family, @terms.hosting, occasion.rites, households[place])
  } else {
    every household in households {
      not rules.may_host(@terms.family, @terms.hosting, occasion.rites, household)
    }
  }

  claim if rules.is_plain(@terms.hosting) and result is some(place) {
    if occasion.is_shared {
      result == @shared.next_among(@terms.round)
    } else {
      has_least_burden(place, @terms.round, @standings, forecast.ahead)
    }
  }

  if @terms.agreed_host(occasion.day) is some(place) { return place }           // Step 1
  if @terms.usual_host(occasion, occasion.day) is some(place) { return place }  // Step 2

  free = @terms.free_on(occasion.day)
  if occasion.is_shared { return @shared.next_among(free) }  // Step 3
  least_burdened(free, @standings, forecast)                 // Step 4
}

// Step 4 takes the household with the fewest gatherings this year, both hosted and still expected.
// Then it's the smallest total when the year began, the longest wait, and the earliest in `free`.
fn least_burdened(free: [Size], standings: [Standing], forecast: Forecast) -> Size? {
  proved require can_weigh(standings, forecast), every place in free { place < standings.size }
  claim never panics
  claim if result is some(place) {
    has_least_burden(place, free, standings, forecast.ahead)
  } else {
    free.size == 0
  }

  free.min_by(place => {
    standing = standings[place]
    (standing.this_year + forecast.ahead[place], standing.earlier, recency(standing.last_hosted))
  })
}
