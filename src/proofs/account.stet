// Why the account's totals never overflow, and a year with no arrangements comes out level.
part of account

// A total starts as an Int, and no year has more gatherings than a list can hold.
spec fn totals_fit(standings: [Standing], years: Int) -> Bool {
  every each in standings {
    each.earlier >= 0
      and each.this_year >= 0
      and each.earlier + each.this_year <= Int.max_value() + years * Size.max_items()
  }
}

// How many gatherings a household has ahead of it, just before the year comes to this occasion.
spec fn times_expected(expected: [Expectation], place: Int, at: Int) -> Int {
  expected.count(each => each.place == place and each.from < at <= each.until)
}

proof fn expectations_begin_and_end(expected: [Expectation], place: Int, at: Int) {
  claim times_expected(expected, place, at + 1)
    == times_expected(expected, place, at)
      + expected.filter(each => each.from == at).count(each => each.place == place)
      - expected.filter(each => each.until == at).count(each => each.place == place)
}

spec fn counts_are_level(round: [Size], standings: [Standing]) -> Bool {
  every one in round {
    every other in round {
      one < standings.size
        and other < standings.size
        and standings[one].this_year <= standings[other].this_year + 1
    }
  }
}
