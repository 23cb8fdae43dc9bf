// Why the account's totals never overflow, and a year with no arrangements comes out level.
part of account

// A total starts as an Int, and no year has more gatherings than a list can hold.
spec fn totals_fit(standings: [Standing], years: Int) -> Bool {
  every each in standings {
    each.earlier >= 0
      and each.this_year >= 0
      and each.earlier + each.this_year <= Int.max_value() + years * Size.max_items()
  }
}

// The forecast has a count for each standing, and adding the two can't overflow.
spec fn can_weigh(standings: [Standing], forecast: Forecast) -> Bool {
  forecast.ahead.size == standings.size
    and every each in standings { 0 <= each.this_year <= Size.max_items() }
}

// No other of these households has fewer gatherings this year, both hosted and still expected.
spec fn has_least_burden(place: Size, among: [Size], standings: [Standing], ahead: [Int]) -> Bool {
  among.has(place)
    and place < standings.size
    and ahead.size == standings.size
    and every other in among {
      other < standings.size
        and standings[place].this_year + ahead[place] <= standings[other].this_year + ahead[other]
    }
}

// Giving each gathering to such a household keeps those counts within one of each other.
spec fn burdens_are_level(round: [Size], standings: [Standing], ahead: [Int]) -> Bool {
  ahead.size == standings.size and every one in round {
    every other in round {
      one < standings.size
        and other < standings.size
        and standings[one].this_year + ahead[one] <= standings[other].this_year + ahead[other] + 1
    }
  }
}
