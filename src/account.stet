// Chooses hosts by an account of who has hosted, which runs on from year to year. Nothing is saved:
// the account is worked out from the records each time, starting at `from_year`.
import time { Date }
import ./family { Family, Hosting, Name }
import ./lunar { Day, Table, Year }
import ./occasions { gather }
import ./rites { Rite }
import ./terms { Terms }

// Why a year of the account can't be hosted as the records stand.
pub type CannotHost = nobody_free(Date) | no_gathering(agreed: Date)

CannotHost is Shown {
  fn text(self) -> Text {
    match self {
      :nobody_free(date) => "every household that could host on {date} is excused"
      :no_gathering(date) => "a host is agreed for {date}, but there's no gathering on that day"
    }
  }
}

// The records have no `hosting`, or its account starts after the year that was asked for.
pub type NoAccount = not_kept | too_early(wanted: Int, from_year: time.Year)

NoAccount is Shown {
  fn text(self) -> Text {
    match self {
      :not_kept => "the family keeps no account, since its records have no \"hosting\""
      :too_early(wanted, from_year) =>
        "the account of hosting starts in {from_year}, after lunar year {wanted}"
    }
  }
}

// A household's figures at the end of a year. `in_all` includes its `hosted_before`, which may
// itself fill an Int, and `shared` is its shared rites since the account began.
pub data Tally { household: Name, this_year: Int, in_all: i128, shared: Int }

// Returns each household's figures at the end of a lunar year, in the order of the records.
pub fn for_year(months: Table, family: Family, year_number: Int) -> List<Tally> {
  family.check()
  hosting = family.hosting else fail NoAccount.not_kept
  if year_number < hosting.from_year { fail NoAccount.too_early(year_number, hosting.from_year) }

  year = months.year(year_number)
  var account = Account.before(months, family, hosting, year)
  _ = account.host_year(year, occasions_in(family, year))
  List.filled_by(account.standings.size, place => {
    standing = account.standings[place]
    Tally {
      household: account.terms.names[place],
      this_year: standing.this_year,
      in_all: standing.earlier + standing.this_year,
      shared: standing.shared,
    }
  })
}

fn occasions_in(family: Family, year: Year) -> List<List<Rite>> {
  gather(rites.of_year(family, year), family.customs.combine_same_day)
}

// What one household has hosted.
data Standing {
  earlier: i128,       // This is its total when the year began.
  this_year: Int = 0,  // Until the year ends, this includes those that it's expected to host.
  shared: Int = 0,
  last_hosted: Day? = none,
  last_shared: Day? = none,
}

// There's a standing for each household, in the order of the records.
pub type Account { terms: Terms, standings: List<Standing> }

// Returns the account as it stands when this year begins.
pub fn Account.before(months: Table, family: Family, hosting: Hosting, year: Year) -> Account {
  terms = Terms(family, hosting)
  standings = terms.hosted_before.map(count => Standing { earlier: count })
  var account = Account { terms, standings }
  for number in hosting.from_year..year.number {
    earlier = months.year(number)
    _ = account.host_year(earlier, occasions_in(family, earlier))
  }

  account
}

// Chooses the host of each of the next year's gatherings, and counts it.
pub fn Account.host_year(edit self, year: Year, occasions: [List<Rite>]) -> List<Name> {
  check_agreed_days(@terms, year, occasions)
  for edit standing in @standings {
    standing.earlier += standing.this_year
    standing.this_year = 0
  }

  // A household with work ahead is spared, by counting that work until its turn comes. This only
  // looks at the year's first day, or an agreement or an excuse could change an earlier host.
  expected = occasions.map(held => @natural_host(held, year.first_day))
  for each in expected {
    if each is some(place) { @standings[place].this_year += 1 }
  }

  var hosts = List<Name>()
  for at, held in occasions {
    if expected[at] is some(place) { @standings[place].this_year -= 1 }
    host = @choose(held) else fail CannotHost.nobody_free(Date.from_day_number(held[0].day))
    @standings[host].count(held[0])
    hosts.push(@terms.names[host])
  }

  hosts
}

fn check_agreed_days(terms: Terms, year: Year, occasions: [List<Rite>]) fails CannotHost {
  days = Set.of(occasions.map(held => held[0].day))
  for day, _ in terms.agreed {
    if year.has(day) and not days.has(day) {
      fail CannotHost.no_gathering(Date.from_day_number(day))
    }
  }
}

fn Account.choose(self, held: [Rite]) -> Size? {
  day = held[0].day
  @terms.agreed.get(day) else @natural_host(held, day) else @least_burdened(day)
}

// Returns the household that a gathering falls to, of those that are free on this day, whatever
// else they've hosted this year.
fn Account.natural_host(self, held: [Rite], day: Day) -> Size? {
  if @terms.usual_host(held, day) is some(place) { return place }
  if held[0].kind is not :shared { return none }
  @terms.free_on(day).min_by(place => recency(@standings[place].last_shared))
}

fn Account.least_burdened(self, day: Day) -> Size? {
  @terms.free_on(day).min_by(place => {
    standing = @standings[place]
    (standing.this_year, standing.earlier, recency(standing.last_hosted))
  })
}

// Never is longer ago than any day.
fn recency(day: Day?) -> Int { day else Int.min_value() }

fn Standing.count(edit self, rite: Rite) {
  @this_year += 1
  @last_hosted = rite.day
  if rite.kind is :shared {
    @shared += 1
    @last_shared = rite.day
  }
}
