// Chooses hosts by an account of who has hosted, which runs on from year to year. Nothing is saved:
// the account is worked out from the records each time, starting at `from_year`.
part proofs/account

import time { Date }
import ./cannot_host { CannotHost }
import ./family { BadFamily, Family, Hosting, Name, is_checked, is_excused, is_sound }
import ./forecast { Expectation }
import ./lunar { Day, Table }
import ./occasions { Agenda, Occasion, agenda_for }
import ./rules
import ./terms { Terms }

// The records have no `hosting`, or its account starts after the year that was asked for.
pub type NoAccount = not_kept | too_early(wanted: Int, from_year: time.Year)

NoAccount is Shown {
  fn text(self) -> Text {
    match self {
      :not_kept => "the family keeps no account, since its records have no \"hosting\""
      :too_early(wanted, from_year) =>
        "the account of hosting starts in {from_year}, after lunar year {wanted}"
    }
  }
}

// A household's figures at the end of a year. `in_all` includes its `hosted_before`, which may
// itself fill an Int, and `shared` is its shared rites since the account began.
pub data Tally { household: Name, this_year: Int, in_all: i128, shared: Int }

// The table and the records give this year's gatherings, and they can all be hosted as arranged.
pub spec fn can_be_kept(months: Table, family: Family, hosting: Hosting, number: Int) -> Bool {
  opaque
  is_checked(family)
    and months.year(number) returns year
    and agenda_for(family, year) returns agenda
    and rules.can_host_year(family, hosting, agenda)
}

// Returns each household's figures at the end of a lunar year, in the order of the records.
pub fn for_year(months: Table, family: Family, year_number: Int) -> List<Tally> {
  claim never panics
  claim terminates

  // There's an account exactly when it has begun, and every year of it so far can be kept.
  claim succeeds
    == (is_sound(family)
      and family.hosting is some(hosting)
      and hosting.from_year <= year_number
      and every number in hosting.from_year..=year_number {
        can_be_kept(months, family, hosting, number)
      })

  // Faulty records are reported as such whatever the year, and sound ones never are.
  claim (fails BadFamily) == not is_sound(family)

  claim if succeeds {
    result.size == family.households.size
      and every place, household in family.households { result[place].household == household.name }
  }

  family.check()
  hosting = family.hosting else fail NoAccount.not_kept
  if year_number < hosting.from_year { fail NoAccount.too_early(year_number, hosting.from_year) }

  year = months.year(year_number)
  account = Account.up_to(months, family, hosting, year.number + 1)
  var tallies = List<Tally>()
  for place, standing in account.standings {
    invariant tallies.size == place
      and every k in 0..place { tallies[k].household == family.households[k].name }

    tallies.push(Tally {
      household: family.households[place].name,
      this_year: standing.this_year,
      in_all: standing.earlier + standing.this_year,
      shared: account.shared_days[place].size,
    })
  }

  tallies
}

// Returns the host of each of a year's gatherings.
pub fn hosts_for(months: Table, family: Family, hosting: Hosting, agenda: Agenda) -> List<Name> {
  proved require is_checked(family),
    family.hosting == hosting,
    hosting.from_year <= agenda.year.number
  claim never panics
  claim succeeds
    == (rules.can_host_year(family, hosting, agenda)
      and every number in hosting.from_year..agenda.year.number {
        can_be_kept(months, family, hosting, number)
      })

  claim if succeeds {
    rules.may_host_all(family, hosting, agenda.occasions, result)
  }

  claim if succeeds and rules.is_plain(hosting) { rules.is_fair(family, result) }

  var account = Account.up_to(months, family, hosting, agenda.year.number)
  account.host_year(family, agenda)
}

// What one household has hosted.
data Standing {
  earlier: i128,   // This is its total when the year began.
  this_year: Int,  // Until the year ends, this includes those that it's expected to host.
  last_hosted: Day?,
}

// Each household has a standing, and a list of the days on which it has had the shared rite.
type Account { terms: Terms, standings: List<Standing>, shared_days: List<List<Day>> }
  claim @standings.size == @terms.family.households.size and @shared_days.size == @standings.size

// Returns the account of the years before `end`.
fn Account.up_to(months: Table, family: Family, hosting: Hosting, end: Int) -> Account {
  proved require is_checked(family), family.hosting == hosting, hosting.from_year <= end <= 10_000
  claim never panics
  claim succeeds
    == every number in hosting.from_year..end { can_be_kept(months, family, hosting, number) }
  claim if succeeds {
    result.terms.family == family
      and result.terms.hosting == hosting
      and totals_fit(result.standings, end)
  }

  terms = Terms(family, hosting)
  standings =
    terms.hosted_before.map(count => Standing { earlier: count, this_year: 0, last_hosted: none })
  var account = Account { shared_days: List.filled(standings.size, []), terms, standings }
  for number in hosting.from_year..end {
    // The first year that can't be kept ends the loop, and so refuses all the later ones.
    invariant every done in hosting.from_year..number { can_be_kept(months, family, hosting, done) }

    account.add_year(months, family, number)
  }

  account
}

fn Account.add_year(edit self, months: Table, family: Family, number: Int) {
  proved require is_checked(family), @terms.family == family, totals_fit(@standings, number)
  claim never panics
  claim identical(@terms, old @terms)
  claim succeeds == can_be_kept(months, family, @terms.hosting, number)
  claim if succeeds { totals_fit(@standings, number + 1) }

  _ = @host_year(family, agenda_for(family, months.year(number)))
}

// Chooses the host of each of the next year's gatherings, and counts it.
fn Account.host_year(edit self, family: Family, agenda: Agenda) -> List<Name> {
  proved require is_checked(family),
    @terms.family == family,
    totals_fit(@standings, agenda.year.number)
  claim never panics
  claim identical(@terms, old @terms)
  claim succeeds == rules.can_host_year(@terms.family, @terms.hosting, agenda)
  claim if succeeds {
    rules.may_host_all(family, @terms.hosting, agenda.occasions, result)
  }

  claim if succeeds and rules.is_plain(@terms.hosting) { rules.is_fair(family, result) }
  claim if succeeds { totals_fit(@standings, agenda.year.number + 1) }

  if @terms.agreed_in_vain(agenda) is some(day) {
    fail CannotHost.no_gathering(Date.from_day_number(day))
  }

  // A household with work ahead is spared, by counting that work until its turn comes. This only
  // looks at the year's first day, or an agreement or an excuse could change an earlier host.
  expected = expected_hosts(family, @terms, @shared_days, agenda)
  beginning = expected.group_by(each => each.from)
  ending = expected.group_by(each => each.until)
  for place, edit standing in @standings {
    invariant every k in 0..place {
      @standings[k].earlier == (old @standings)[k].earlier + (old @standings)[k].this_year
        and @standings[k].this_year == 0
    }

    standing.earlier += standing.this_year
    standing.this_year = 0
  }

  spec opening = @standings
  var hosts = List<Name>()
  for at, occasion in agenda.occasions {
    invariant @standings.size == opening.size and @shared_days.size == opening.size
    invariant rules.may_host_all(family, @terms.hosting, agenda.occasions[..at], hosts)
    invariant every k in 0..@standings.size {
      @standings[k].earlier == opening[k].earlier
        and @standings[k].this_year
          == hosts.count_of(family.households[k].name) + times_expected(expected, k, at)
    }

    invariant if every k in 0..at { not agenda.occasions[k].is_shared } {
      @shared_days == old @shared_days
    }

    invariant if rules.is_plain(@terms.hosting) { counts_are_level(@terms.round, @standings) }

    day = occasion.day
    recount(edit @standings, beginning.get(at) else [], ending.get(at) else [])
    prove every k in 0..@standings.size {
      @standings[k].this_year
        == hosts.count_of(family.households[k].name) + times_expected(expected, k, at + 1)
    } by {
      expectations_begin_and_end(expected, k, at)
    }

    host = @choose(occasion) else fail CannotHost.nobody_free(Date.from_day_number(day))
    @standings[host].this_year += 1
    @standings[host].last_hosted = day
    if occasion.is_shared { @shared_days[host].push(day) }
    hosts.push(family.households[host].name)
  }

  hosts
}

// Counts the expectations that begin at an occasion, and stops counting those that end there.
fn recount(edit standings: List<Standing>, begun: [Expectation], ended: [Expectation]) {
  proved require every each in begun { each.place < standings.size }
  proved require every each in ended { each.place < standings.size }
  proved require every each in standings { 0 <= each.this_year <= 2 * Size.max_items() }
  claim never panics
  claim standings.size == (old standings).size and every k, before in old standings {
    standings[k].earlier == before.earlier
      and standings[k].this_year
        == before.this_year
          + begun.count(each => each.place == k)
          - ended.count(each => each.place == k)
  }

  for each in begun { standings[each.place].this_year += 1 }
  for each in ended { standings[each.place].this_year -= 1 }
}

fn Account.choose(self, occasion: Occasion) -> Size? {
  claim never panics
  claim if result is some(place) {
    place < @standings.size
      and rules.may_host(
        @terms.family,
        @terms.hosting,
        occasion.rites,
        @terms.family.households[place],
      )
  } else {
    every household in @terms.family.households {
      not rules.may_host(@terms.family, @terms.hosting, occasion.rites, household)
    }
  }

  claim if rules.is_plain(@terms.hosting) and result is some(place) {
    if occasion.is_shared {
      result == next_for_shared_rite(@terms.round, @shared_days)
    } else {
      @terms.round.has(place) and every other in @terms.round {
        @standings[place].this_year <= @standings[other].this_year
      }
    }
  }

  day = occasion.day
  @terms.agreed_host(day)
    else natural_host(@terms, @shared_days, occasion, day)
    else least_burdened(@terms.free_on(day), @standings)
}

fn expected_hosts(
  family: Family,
  terms: Terms,
  shared_days: [List<Day>],
  agenda: Agenda,
) -> List<Expectation> {
  proved require shared_days.size == terms.family.households.size
  claim never panics
  claim every each in result {
    each.place < shared_days.size and each.until < agenda.occasions.size
  }

  // With no arrangements, only the shared rite's next host is expected, until that rite.
  claim if rules.is_plain(terms.hosting) {
    if agenda.shared_at is some(at)
        and next_for_shared_rite(terms.round, shared_days) is some(place) {
      result == [Expectation { place, from: 0, until: at }]
    } else {
      result.size == 0
    }
  }

  var expected = forecast.at_home(family, terms, agenda)
  if agenda.shared_at is some(at)
      and natural_host(terms, shared_days, agenda.occasions[at], agenda.year.first_day)
        is some(place) {
    expected.push(Expectation { place, from: 0, until: at })
  }

  expected
}

// Returns the household that a gathering falls to, of those that are free on this day, whatever
// else they've hosted this year.
fn natural_host(terms: Terms, shared_days: [List<Day>], occasion: Occasion, day: Day) -> Size? {
  proved require shared_days.size == terms.family.households.size
  spec has_usual = rules.has_free_usual_host(terms.family, terms.hosting, occasion.rites, day)

  claim never panics
  claim if result is some(place) {
    place < terms.family.households.size
      and not is_excused(terms.hosting, terms.family.households[place].name, day)
      and if has_usual {
        rules.is_usual_host(terms.hosting, occasion.rites, terms.family.households[place].name)
      } else {
        terms.family.households[place].hosts
      }
  } else {
    not has_usual
  }

  claim if rules.is_plain(terms.hosting) {
    result == if occasion.is_shared { next_for_shared_rite(terms.round, shared_days) } else { none }
  }

  if terms.usual_host(occasion, day) is some(place) { return place }
  if not occasion.is_shared { return none }
  next_for_shared_rite(terms.free_on(day), shared_days)
}

fn next_for_shared_rite(free: [Size], shared_days: [List<Day>]) -> Size? {
  proved require every place in free { place < shared_days.size }
  claim never panics
  claim if result is some(place) { free.has(place) } else { free.size == 0 }

  free.min_by(place => recency(shared_days[place].last()))
}

fn least_burdened(free: [Size], standings: [Standing]) -> Size? {
  proved require every place in free { place < standings.size }
  claim never panics
  claim if result is some(place) {
    free.has(place)
      and every other in free { standings[place].this_year <= standings[other].this_year }
  } else {
    free.size == 0
  }

  free.min_by(place => {
    standing = standings[place]
    (standing.this_year, standing.earlier, recency(standing.last_hosted))
  })
}

// Never is longer ago than any day.
fn recency(day: Day?) -> Int { day else Int.min_value() }
