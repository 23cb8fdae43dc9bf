// Why the forecast's running counts agree with its expectations.
part of forecast

spec fn are_indexed(
  expected: [Expectation],
  by_start: Map<Size, List<Expectation>>,
  by_end: Map<Size, List<Expectation>>,
) -> Bool {
  every at: Size {
    (by_start.get(at) else []) == expected.filter(each => each.from == at)
      and (by_end.get(at) else []) == expected.filter(each => each.until == at)
  }
}

// Each is for one of the households, and with no arrangements there are none.
spec fn are_for_usual_hosts(terms: Terms, expected: [Expectation]) -> Bool {
  (every each in expected { each.place < terms.family.households.size })
    and if rules.is_plain(terms.hosting) { expected.size == 0 }
}

proof fn expectations_begin_and_end(expected: [Expectation], place: Int, at: Int) {
  claim times_expected(expected, place, at + 1)
    == times_expected(expected, place, at)
      + expected.filter(each => each.from == at).count(each => each.place == place)
      - expected.filter(each => each.until == at).count(each => each.place == place)
}
