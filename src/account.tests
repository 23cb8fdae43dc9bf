import time
import ./family { Agreement, Excuse, HostedBefore, Household, UsualHost }
import ./plan
import ./rites
import ./samples {
  agreement, date, excuse, hosts_in, kims, kims_with, korean_holidays, korean_table, plan_for,
  usual, yeong_su, yong_gyun,
}

fn kims_from(from_year: time.Year) -> Family { Family { ..kims(), hosting: Hosting { from_year } } }

test "the account's first year is planned as by turns, and the next makes up for it" {
  expect plan.for_year(korean_table(), korean_holidays(), kims_with(""), 2027)
    == plan.for_year(korean_table(), korean_holidays(), kims(), 2027)
  expect hosts_in(kims_with(""), 2027) == "Andong, Daegu, Seoul, Seoul, Andong"
  expect hosts_in(kims_with(""), 2028) == "Daegu, Seoul, Daegu, Andong, Seoul"
}

test "a household that has hosted more before the account began comes later" {
  family = kims_with(`"hosted_before": [{"household": "andong", "gatherings": 3}]`)
  expect hosts_in(family, 2027) == "Daegu, Andong, Seoul, Seoul, Daegu"
}

// Rule 29
test "with more households than gatherings, those that have waited come first" {
  households =
    "ABCDEFGHIJKL".char_list().map(letter => Household { name: "{letter}", notice_days: 5 })
  family = Family { ..kims_with(""), households, first_turn_year: 2027 }
  expect hosts_in(family, 2027) == "B, C, D, A, E"
  expect hosts_in(family, 2028) == "F, G, H, B, I"
  expect hosts_in(family, 2029) == "J, K, L, C, D"
  expect hosts_in(family, 2030) == "A, E, F, D, G"
}

test "years before the account are planned by turns" {
  year = each(2025..2030)
  expect hosts_in(kims_from(each(2030, 9999)), year) == hosts_in(kims(), year)
}

// Rule 26
test "the account's earlier years need no holidays" {
  expect plan.for_year(korean_table(), korean_holidays(), kims_from(2025), 2027)
    == plan.for_year(korean_table(), korean_holidays(), kims(), 2027)
}

test "the account's earlier years need their months and their records" {
  expect hosts_in(kims_from(2024), 2027) fails lunar.OutsideTable.year(2024, 2025, 2030)

  var family = kims_from(2025)
  family.heads[0].from_year = 2026
  expect hosts_in(family, 2027) fails rites.MissingRecord.head(2025)

  // He's in the shared rite from 2028 on, so that year alone wouldn't need the date.
  family = kims_from(2027)
  family.ancestors[yong_gyun].memorial = none
  expect hosts_in(family, 2028) fails rites.MissingRecord.memorial("Kim Yong-gyun", 2027)
}

fn arranged(agreements: [Agreement], excuses: [Excuse]) -> Family {
  Family { ..kims(), hosting: Hosting { from_year: 2027, agreed: agreements, excused: excuses } }
}

// Rule 23
test "an agreed host has the gathering, and it counts from then on" {
  expect hosts_in(arranged([agreement("2027-06-13", "ANDONG")], []), 2027)
    == "Andong, Andong, Daegu, Seoul, Daegu"

  at_jeju = arranged([agreement("2027-11-13", "Jeju")], [])
  expect hosts_in(at_jeju, 2027) == "Andong, Daegu, Seoul, Jeju, Andong"
  expect hosts_in(at_jeju, 2028).split_text(", ").get(3) == "Seoul"
}

test "an agreed host has all of its day's gatherings" {
  var family = arranged([agreement("2027-05-04", "Jeju")], [])
  family.customs.combine_same_day = false
  expect hosts_in(family, 2027) == "Jeju, Jeju, Andong, Daegu, Seoul, Andong"
}

// Rule 30
test "an excuse only changes what's expected of a household if it covers the year's first day" {
  first_day = each("2027-02-08", "2027-10-01", "2027-11-13")
  expect hosts_in(arranged([], [excuse("Seoul", first_day, "2027-11-13")]), 2027)
    == if first_day == "2027-02-08" {
      "Andong, Daegu, Andong, Andong, Seoul"
    } else {
      "Andong, Daegu, Seoul, Andong, Daegu"
    }

  expect hosts_in(arranged([], [excuse("seoul", "2027-02-07", "2027-11-13")]), 2027)
    == "Daegu, Andong, Daegu, Andong, Seoul"
}

test "an agreed date with no gathering refuses its year and the later ones" {
  // The second is the day from which a rite has moved, and the others are the year's two ends.
  day = each("2027-06-14", "2027-09-21", "2027-02-07", "2028-01-26")
  expect hosts_in(
    arranged([agreement(day, "Andong")], []),
    each(2027, 2028),
  ) fails CannotHost.no_gathering(_)
}

// Rule 31
test "an agreed date with no gathering is ignored before the account, and after the year asked for" {
  family = arranged(
    [
      agreement("2027-02-06", "Jeju"),
      agreement("2028-01-27", "Jeju"),
      agreement("2026-05-16", "Jeju"),
    ],
    [],
  )
  year = each(2026, 2027)
  expect hosts_in(family, year) == hosts_in(kims(), year)
}

// Rule 31
test "a fault in an agreement is reported, even if its date would be ignored" {
  family = arranged([agreement(each("2026-05-16", "2028-01-27"), "Busan")], [])
  expect hosts_in(family, 2027) fails BadFamily.unknown_household("Busan")
}

test "an agreement against a turn before the account refuses that year alone" {
  family = arranged([agreement("2026-05-14", "Jeju")], [])
  expect hosts_in(family, 2026) fails CannotHost(e)
    and e == :turn_against_agreement(date("2026-05-14"), "Seoul", "Jeju", 2027)
  year = each(2025, 2027)
  expect hosts_in(family, year) == hosts_in(kims(), year)
}

test "a day on which all who take turns are excused is refused, unless another host is agreed" {
  day = each("2027-09-19", "2027-11-13")
  excuses = ["Andong", "Daegu", "Seoul"].map(name => excuse(name, day, day))
  expect hosts_in(arranged([], excuses), each(2027, 2028)) fails CannotHost.nobody_free(_)
  expect hosts_in(arranged([agreement(day, "Jeju")], excuses), 2027).count("Jeju") == 1
}

fn with_usual(hosts: [UsualHost], excuses: [Excuse] = []) -> Family {
  Family { ..kims(), hosting: Hosting { from_year: 2027, usual: hosts, excused: excuses } }
}

test "a usual host has its ancestors' rites, and is spared the others beforehand" {
  family =
    with_usual([usual("Lady Yi of Jeonju", 26, "Andong"), usual("kim yeong-su", 28, "andong")])
  expect hosts_in(family, 2027) == "Daegu, Seoul, Andong, Seoul, Andong"
  expect hosts_in(family, 2028) == "Daegu, Seoul, Andong, Andong, Andong"
}

// Rule 28
test "the shared rite has a usual host of its own, and its ancestors' have no bearing on it" {
  family = kims_with(
    `"shared_host": "Andong", "usual": [`
      + `{"ancestor": "Kim Yong-gyun", "generation": 24, "household": "Toronto"}, `
      + `{"ancestor": "Kim Hyeon-dong", "generation": 27, "household": "Jeju"}]`
  )

  expect hosts_in(family, 2027) == "Toronto, Seoul, Daegu, Andong, Seoul"
  expect hosts_in(family, 2028) == "Jeju, Daegu, Seoul, Andong, Daegu"
  expect hosts_in(with_usual([usual("Kim Sang-ro", 22, "Jeju")]), 2027) == hosts_in(kims(), 2027)
}

test "a gathering goes to the first printed ancestor's usual host that's free" {
  hosts = [usual("Kim Hyeon-dong", 27, "Jeju"), usual("Kim Yong-gyun", 24, "Toronto")]
  excuses = ["Toronto", "Jeju"].map(name => excuse(name, "2027-05-04", "2027-05-04"))
  count = each(0..=2)
  expect hosts_in(with_usual(hosts, excuses[..count]), 2027)
    .starts_with(["Toronto", "Jeju", "Andong"][count])
}

test "an agreement comes before a usual host, who is still spared until that day" {
  family = kims_with(
    `"usual": [{"ancestor": "Kim Tae-jin", "generation": 25, "household": "Andong"}], `
      + `"agreed": [{"date": "2027-06-13", "household": "Jeju"}]`
  )

  expect hosts_in(family, 2027) == "Daegu, Jeju, Andong, Seoul, Daegu"
}

// Rule 30
test "a usual host is spared for a gathering that's printed later on the same day" {
  var family = with_usual([usual("Kim Hyeon-dong", 27, "Andong")])
  family.customs.combine_same_day = false
  expect hosts_in(family, 2027) == "Daegu, Andong, Seoul, Andong, Seoul, Daegu"
}

// Rule 20
test "a usual host isn't spared for an ancestor whose rites haven't begun" {
  var family = with_usual(each([], [usual("Kim Yeong-su", 28, "Andong")]))
  family.ancestors[yeong_su].died_in = 2027
  expect hosts_in(family, 2027) == "Andong, Daegu, Seoul, Seoul"
  expect plan_for(family, 2027).not_yet_begun == [family.ancestors[yeong_su]]
}

test "a usual host is spared once its ancestor's rites have begun" {
  var family = with_usual([usual("Kim Yeong-su", 28, "Andong")])
  family.ancestors[yeong_su].died_in = 2027
  expect hosts_in(family, 2028) == "Daegu, Seoul, Daegu, Andong, Andong"
}

fn figures(family: Family, year: Int) -> List<(Int, i128, Int)> {
  for_year(korean_table(), family, year).map(each => (each.this_year, each.in_all, each.shared))
}

test "a total includes what was hosted before the account, however large that is" {
  count = each(3, Int.max_value())
  family = kims_with(`"hosted_before": [{"household": "Andong", "gatherings": ` + "{count}" + "}]")
  expect figures(family, 2027)[0] == (1, i128(count) + 1, 0)
}

test "the account runs on through years that have no gatherings" {
  hosted_before: List<HostedBefore> = [HostedBefore { household: "Andong", gatherings: 1 }]
  hosting = Hosting { from_year: 2025, hosted_before }
  family = Family { ..kims(), ancestors: [kims().ancestors[yeong_su]], hosting }
  expect [2025, 2026].all(year => plan_for(family, year).gatherings.is_empty())
  expect figures(family, 2026) == [(0, 1, 0), (0, 0, 0), (0, 0, 0), (0, 0, 0), (0, 0, 0)]
  expect [2027, 2028]
      .flat_map(year => plan_for(family, year).gatherings)
      .map(each => (each.day, each.host))
    == [(samples.day("2027-11-28"), "Daegu"), (samples.day("2028-12-16"), "Seoul")]
}

test "three years of five gatherings come out even" {
  expect for_year(korean_table(), kims_from(2025), 2027)[..3]
      .map(each => (each.in_all, each.shared))
    == [(5, 1), (5, 1), (5, 1)]
}

test "a gathering counts for its real host alone, even one that takes no turns" {
  expect figures(arranged([agreement("2027-11-13", "Jeju")], []), 2027)
    == [(2, 2, 0), (1, 1, 0), (1, 1, 0), (1, 1, 1), (0, 0, 0)]
}

// Rule 29.
// Daegu is printed first on 05-04, but Andong is earlier in the round, so it has the fourth
// gathering.
test "two households that last hosted on the same day have waited equally long" {
  var family =
    with_usual([usual("Kim Yong-gyun", 24, "Daegu"), usual("Kim Hyeon-dong", 27, "Andong")])
  family.customs.combine_same_day = false
  expect hosts_in(family, 2027) == "Daegu, Andong, Seoul, Andong, Seoul, Daegu"
}
