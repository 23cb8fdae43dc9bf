// How many of the year's later gatherings each household is expected to host. Step 4 of the account
// counts these, so that a household with work ahead of it is spared.
//
// Nothing that's arranged for a later day may change an earlier host. So the forecast ignores
// agreements, goes by who is free on the year's first day, and counts the rites as the gatherings
// that they'd form with no choices.
part proofs/forecast

import ./family { Family }
import ./lunar { Day }
import ./occasions { Agenda }
import ./rites
import ./rules
import ./shared_history { SharedHistory }
import ./terms { Terms }

// A household has a gathering ahead of it while the year's occasions `from..until` get their hosts.
pub data Expectation { place: Size, from: Size, until: Size } where from <= until

pub type Forecast {
  pub readonly reached: Size,     // The forecast is for the occasions after this many.
  pub readonly ahead: List<Int>,  // Each household is expected to host this many of them.
  pub readonly expected: ProofOnly<List<Expectation>>,
  by_start: Map<Size, List<Expectation>>,
  by_end: Map<Size, List<Expectation>>,
}
  claim @expected.size <= Size.max_items() and every each in @expected { each.place < @ahead.size }
  claim every place, count in @ahead { count == times_expected(@expected, place, @reached) }
  claim are_indexed(@expected, @by_start, @by_end)

// How many gatherings a household has ahead of it, once the year has reached this many occasions.
pub spec fn times_expected(expected: [Expectation], place: Int, reached: Int) -> Int {
  expected.count(each => each.place == place and each.from < reached <= each.until)
}

// Returns a forecast that hasn't reached the year's first occasion yet, and so counts nothing.
pub fn Forecast.new(
  family: Family,
  terms: Terms,
  history: SharedHistory,
  agenda: Agenda,
) -> Forecast {
  proved require history.days.size == terms.family.households.size
  claim never panics
  claim result.reached == 0 and result.ahead.size == history.days.size

  // With no arrangements, only the shared rite's next host is expected, until that rite.
  claim if rules.is_plain(terms.hosting) {
    if agenda.shared_at is some(at) and history.next_among(terms.round) is some(place) {
      result.expected == [Expectation { place, from: 0, until: at }]
    } else {
      result.expected.size == 0
    }
  }

  var expected = if family.customs.combine_same_day {
    for_combined_rites(family, terms, agenda)
  } else {
    for_separate_rites(terms, agenda)
  }

  if for_shared_rite(terms, history, agenda) is some(shared) { expected.push(shared) }

  Forecast {
    reached: 0,
    ahead: List.filled(history.days.size, 0),
    expected: proof_only(expected),
    by_start: expected.group_by(each => each.from),
    by_end: expected.group_by(each => each.until),
  }
}

// Moves on to the next occasion, so that `ahead` counts just the gatherings after it.
pub fn Forecast.advance(edit self) {
  proved require @reached < Size.max_items()
  claim never panics
  claim @reached == old @reached + 1
  claim @expected == old @expected and @ahead.size == (old @ahead).size

  recount(edit @ahead, @by_start.get(@reached) else [], @by_end.get(@reached) else [])
  prove every place, count in @ahead {
    count == times_expected(@expected, place, @reached + 1)
  } by {
    expectations_begin_and_end(@expected, place, @reached)
  }

  @reached += 1
}

fn recount(edit ahead: List<Int>, begun: [Expectation], ended: [Expectation]) {
  proved require every each in begun { each.place < ahead.size }
  proved require every each in ended { each.place < ahead.size }
  proved require every count in ahead { 0 <= count <= Size.max_items() }
  claim never panics
  claim ahead.size == (old ahead).size and every k, before in old ahead {
    ahead[k] == before + begun.count(each => each.place == k) - ended.count(each => each.place == k)
  }

  for each in begun { ahead[each.place] += 1 }
  for each in ended { ahead[each.place] -= 1 }
}

// The shared rite counts for its usual host, or else for the household that's next for it.
fn for_shared_rite(terms: Terms, history: SharedHistory, agenda: Agenda) -> Expectation? {
  proved require history.days.size == terms.family.households.size

  at = try agenda.shared_at
  first_day = agenda.year.first_day
  place = terms.usual_host(agenda.occasions[at], first_day)
    else history.next_among(terms.free_on(first_day))
  Expectation { place: try place, from: 0, until: at }
}

// Each rite at home is a gathering of its own, with or without choices, and counts for its usual
// host.
fn for_separate_rites(terms: Terms, agenda: Agenda) -> List<Expectation> {
  claim never panics
  claim are_for_usual_hosts(terms, result)

  var expected = List<Expectation>()
  for at, occasion in agenda.occasions {
    if occasion.is_shared { continue }
    place = terms.usual_host(occasion, agenda.year.first_day) else continue
    expected.push(Expectation { place, from: 0, until: at })
  }

  expected
}

// The rites at home that would share a day with no choices count as one gathering, for the usual
// host of the first that has one. If a choice has that rite held before the others, the next takes
// over.
fn for_combined_rites(family: Family, terms: Terms, agenda: Agenda) -> List<Expectation> {
  claim never panics
  claim are_for_usual_hosts(terms, result)

  var held_at = Map<Day, Size>()
  for at, occasion in agenda.occasions {
    invariant every k in 0..at {
      agenda.occasions[k].is_shared or held_at.has(agenda.occasions[k].day)
    }

    if not occasion.is_shared { held_at[occasion.day] = at }
  }

  var expected = List<Expectation>(), counted_until = Map<Day, Size>()
  for rite in agenda.rites {
    if rite.kind is :shared { continue }

    unchosen_day = rites.unchosen_day(family, agenda.year, rite)
    (from, until) = (counted_until.get(unchosen_day) else 0, held_at[rite.day])
    if until <= from { continue }

    place = terms.usual_host_at_home(rite, agenda.year.first_day) else continue
    expected.push(Expectation { place, from, until })
    counted_until[unchosen_day] = until
  }

  expected
}
