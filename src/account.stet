// Chooses hosts by an account of who has hosted, which runs on from year to year. Nothing is saved:
// the account is worked out from the records each time, starting at `from_year`.
import ./family { Family, Hosting, Name }
import ./lunar { Day, Table, Year }
import ./occasions { gather }
import ./rites { Rite }
import ./terms { Terms }

// What one household has hosted.
data Standing {
  earlier: i128,  // This is its total when the year began. `hosted_before` alone may fill an Int.
  this_year: Int = 0,  // Until the year ends, this includes those that it's expected to host.
  shared: Int = 0,
  last_hosted: Day? = none,
  last_shared: Day? = none,
}

// There's a standing for each household, in the order of the records.
pub type Account { terms: Terms, standings: List<Standing> }

// Returns the account as it stands when this year begins.
pub fn Account.before(months: Table, family: Family, hosting: Hosting, year: Year) -> Account {
  terms = Terms(family, hosting)
  standings = terms.hosted_before.map(count => Standing { earlier: count })
  var account = Account { terms, standings }
  for number in hosting.from_year..year.number {
    earlier = months.year(number)
    occasions = gather(rites.of_year(family, earlier), family.customs.combine_same_day)
    _ = account.host_year(occasions)
  }

  account
}

// Chooses the host of each of the next year's gatherings, and counts it.
pub fn Account.host_year(edit self, occasions: [List<Rite>]) -> List<Name> {
  for edit standing in @standings {
    standing.earlier += standing.this_year
    standing.this_year = 0
  }

  // A household with work ahead is spared, by counting that work until its turn comes.
  expected = occasions.map(held => @natural_host(held))
  for each in expected {
    if each is some(place) { @standings[place].this_year += 1 }
  }

  var hosts = List<Name>()
  for at, held in occasions {
    if expected[at] is some(place) { @standings[place].this_year -= 1 }
    host = @natural_host(held) else @least_burdened() else panic("some household takes turns")
    @standings[host].count(held[0])
    hosts.push(@terms.names[host])
  }

  hosts
}

// Returns the household that a gathering falls to, whatever else it has hosted this year.
fn Account.natural_host(self, held: [Rite]) -> Size? {
  if held[0].kind is not :shared { return none }
  @terms.round.min_by(place => recency(@standings[place].last_shared))
}

fn Account.least_burdened(self) -> Size? {
  @terms.round.min_by(place => {
    standing = @standings[place]
    (standing.this_year, standing.earlier, recency(standing.last_hosted))
  })
}

// Never is longer ago than any day.
fn recency(day: Day?) -> Int { day else Int.min_value() }

fn Standing.count(edit self, rite: Rite) {
  @this_year += 1
  @last_hosted = rite.day
  if rite.kind is :shared {
    @shared += 1
    @last_shared = rite.day
  }
}
