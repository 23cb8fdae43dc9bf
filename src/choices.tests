import ./account
import ./family { Hosting, Name }
import ./lunar { DayOfMonth, MonthDay }
import ./plan { Plan }
import ./report
import ./samples {
  agreement, choice, date, day, hosts_of, hyeon_dong, jong_han, kims, kims_with, korean_holidays,
  korean_table, lady_pak, lady_yi, tae_jin, usual, yeong_su, yong_gyun,
}

fn planned(family: Family, chosen_days: [ChosenDay], year: Int = 2027) -> Plan {
  plan.for_year(korean_table(), korean_holidays(), Family { ..family, chosen_days }, year)
}

// Returns the text of each of 2027's gatherings.
fn printed(family: Family, chosen_days: [ChosenDay]) -> List<Text> {
  report.text("", planned(family, chosen_days))
    .trim_end()
    .split_text("\n\n")
    .list()[1..]
    .map(each => "{each}")
}

fn days_of(year: Plan) -> Text {
  year.gatherings.map(each => "{Date.from_day_number(each.day)}").join(", ").replace("2027-", "")
}

fn for_jong_han(chosen: Str = "2027-09-25") -> ChosenDay { choice("Kim Jong-han", 26, chosen) }

fn for_lady_yi(chosen: Str = "2027-09-25") -> ChosenDay { choice("lady yi of jeonju", 26, chosen) }

fn for_byeong_hak() -> ChosenDay { choice("Kim Byeong-hak", 23, "2027-11-14") }

test "naming anyone in a combined rite moves it, and nothing else" {
  chosen_days: List<ChosenDay> =
    each([for_jong_han()], [for_lady_yi()], [for_jong_han(), for_lady_yi()])
  var expected = printed(kims(), [])
  expected[2] = """
    Sat 2027-09-25 (lunar 8/25), hosted by Seoul
      Combined rite "Jong-han and his wife" for 8/22, moved from Tue 2027-09-21
        Kim Jong-han (generation 26)
        Lady Yi of Jeonju (generation 26)
      Invite by Tue 2027-08-10: Toronto
      Invite by Wed 2027-09-08: Jeju
      Invite by Mon 2027-09-20: Andong, Daegu, Seoul
    """
  expect printed(kims(), chosen_days) == expected
  expect planned(kims(), chosen_days, 2028) == planned(kims(), [], 2028)
}

test "naming anyone in the shared rite moves it" {
  var expected = printed(kims(), [])
  expected[3] = """
    Sun 2027-11-14 (lunar 10/17), hosted by Seoul
      Shared rite for 10/15, moved from Fri 2027-11-12
        Kim Sang-ro (generation 22)
        Kim Byeong-hak (generation 23)
      Invite by Thu 2027-09-30: Toronto
      Invite by Mon 2027-11-01: Jeju
      Invite by Mon 2027-11-08: Andong, Daegu, Seoul
    """
  expect printed(kims(), [for_byeong_hak()]) == expected
}

test "the other rite of a gathering stays where it was" {
  var family = kims()
  for position in [yong_gyun, hyeon_dong] { family.ancestors[position].movable = true }
  expect days_of(planned(family, [])) == "05-02, 06-13, 09-19, 11-13, 11-28"

  year = planned(family, [choice("Kim Hyeon-dong", 27, "2027-05-08")])
  expect days_of(year) == "05-02, 05-08, 06-13, 09-19, 11-13, 11-28"
  expect hosts_of(year) == "Andong, Daegu, Seoul, Andong, Seoul, Daegu"
  expect year.gatherings[1].invitations.map(each => each.send_by)
    == ["04-30", "04-30", "04-30", "04-23", "03-26"].map(each => day("2027-{each}"))
}

test "a rite is combined with the others of its chosen day" {
  var family = kims()
  family.ancestors.push(lady_pak(8, 26))
  expect days_of(planned(family, [])) == "05-04, 06-13, 09-19, 09-25, 11-13, 11-28"

  year = planned(family, [for_jong_han()])
  expect hosts_of(year) == "Andong, Daegu, Seoul, Seoul, Andong"
  expect year.gatherings[2].day == day("2027-09-25")
  expect year.gatherings[2].rites.map(rite => (rite.kind, rite.date)) == [
    (:combined("Jong-han and his wife"), MonthDay { month: 8, day: 22 }),
    (:own("Lady Pak of Miryang", 27), MonthDay { month: 8, day: 26 }),
  ]
}

test "excuses and the account go by the chosen day" {
  family =
    kims_with(`"excused": [{"household": "Seoul", "from": "2027-11-14", "through": "2027-11-20"}]`)
  expect hosts_of(planned(family, [])) == "Andong, Daegu, Seoul, Seoul, Andong"
  expect hosts_of(planned(family, [for_byeong_hak()])) == "Andong, Daegu, Seoul, Andong, Daegu"

  tallies =
    account.for_year(korean_table(), Family { ..family, chosen_days: [for_byeong_hak()] }, 2027)
  expect report.account_text(tallies).starts_with("Andong: 2 this year, 2 in all, 1 shared\n")
}

test "an agreement goes by the chosen day" {
  family = kims_with(`"agreed": [{"date": "2027-09-25", "household": "Jeju"}]`)
  expect hosts_of(planned(family, [for_jong_han()])) == "Andong, Daegu, Jeju, Seoul, Andong"
}

test "the shared rite comes first on its chosen day, and an agreed host has both gatherings" {
  var family = Family { ..kims(), chosen_days: [choice("Kim Sang-ro", 22, "2027-11-14")] }
  family.ancestors.insert(0, lady_pak(10, 18))
  that_day =
    planned(family, family.chosen_days).gatherings.filter(each => each.day == day("2027-11-14"))
  expect that_day.map(each => (each.rites.map(rite => rite.kind), each.host))
    == [([:shared], "Seoul"), ([:own("Lady Pak of Miryang", 27)], "Andong")]

  family.hosting = Hosting { from_year: 2027, agreed: [agreement("2027-11-14", "Jeju")] }
  expect hosts_of(planned(family, family.chosen_days)) == "Andong, Daegu, Seoul, Jeju, Jeju, Andong"
  expect report.account_text(account.for_year(korean_table(), family, 2027))
    .contains("\nJeju: 2 this year, 2 in all, 1 shared\n")
}

test "a usual host or a choice is for one generation's bearer of a name" {
  hosting = Hosting { from_year: 2027, usual: [usual("LADY YI OF JEONJU", 25, "Jeju")] }
  var family = Family { ..kims(), hosting }
  memorial = MonthDay { month: 7, day: 10 }
  family.ancestors.push(Ancestor {
    name: "Lady Yi of Jeonju",
    generation: 25,
    memorial,
    movable: true,
  })

  (chosen_days, days): (List<ChosenDay>, Str) = each(
    ([], "05-04, 06-13, 08-08, 09-19, 11-13, 11-28"),
    ([choice("lady yi of jeonju", 26, "2027-09-25")], "05-04, 06-13, 08-08, 09-25, 11-13, 11-28"),
    ([choice("lady yi of jeonju", 25, "2027-08-14")], "05-04, 06-13, 08-14, 09-19, 11-13, 11-28"),
  )

  expect days_of(planned(family, chosen_days)) == days
  expect hosts_of(planned(family, chosen_days)) == "Andong, Daegu, Jeju, Seoul, Seoul, Andong"
}

// Adds Lady Pak on this day of month 8, with Andong as her usual host in an account from 2027.
fn with_lady_pak(memorial_day: DayOfMonth, jong_hans_host: Name) -> Family {
  hosts = [usual("Lady Pak of Miryang", 27, "Andong"), usual("Kim Jong-han", 26, jong_hans_host)]
  var family = Family { ..kims(), hosting: Hosting { from_year: 2027, usual: hosts } }
  family.ancestors.push(lady_pak(8, memorial_day))
  family
}

test "a choice that joins two gatherings changes no earlier host" {
  family = with_lady_pak(26, "Daegu")
  expect hosts_of(planned(family, [])) == "Seoul, Andong, Daegu, Andong, Seoul, Daegu"
  expect hosts_of(planned(family, [for_jong_han()])) == "Seoul, Andong, Daegu, Seoul, Andong"
}

test "the account credits those who had hosted before a choice joined two gatherings" {
  family = with_lady_pak(26, "Jeju")
  tallies =
    account.for_year(korean_table(), Family { ..family, chosen_days: [for_jong_han()] }, 2027)
  expect report.account_text(tallies).starts_with("Andong: 1 this year, 1 in all, 0 shared\n")
  expect hosts_of(planned(family, [for_jong_han()])) == "Daegu, Seoul, Jeju, Seoul, Andong"
}

test "a choice that parts a gathering changes no earlier host" {
  family = with_lady_pak(20, "Jeju")
  expect hosts_of(planned(family, [])) == "Andong, Daegu, Jeju, Seoul, Andong"
  expect hosts_of(planned(family, [for_jong_han()])) == "Andong, Daegu, Andong, Jeju, Seoul, Daegu"
}

test "where rites aren't combined, each on a day counts for its own usual host" {
  var family = with_lady_pak(20, "Daegu")
  family.customs.combine_same_day = false
  expect hosts_of(planned(family, [])) == "Seoul, Andong, Daegu, Daegu, Andong, Seoul, Andong"
  expect hosts_of(planned(family, [for_jong_han()]))
    == "Seoul, Andong, Daegu, Andong, Daegu, Seoul, Andong"
}

// Rule 30.
// With no choices she'd be with Kim Jong-han on 09-19, at Jeju. Once that gathering has been held,
// her rite counts for Seoul, which would otherwise have Lady Choe's on 09-22.
test "a rite that's still to come after the rest of its gathering counts for its own usual host" {
  var family = with_lady_pak(22, "Jeju")
  if edit family.ancestors.last() is some(her) { her.movable = true }
  if edit family.hosting is some(hosting) { hosting.usual[0].household = "Seoul" }
  memorial = MonthDay { month: 8, day: 23 }
  family.ancestors.push(Ancestor { name: "Lady Choe", generation: 27, memorial })

  year = planned(family, [choice("Lady Pak of Miryang", 27, "2027-09-25")])
  expect days_of(year) == "05-04, 06-13, 09-19, 09-22, 09-25, 11-13, 11-28"
  expect hosts_of(year) == "Andong, Daegu, Jeju, Andong, Seoul, Seoul, Daegu"
}

// Returns why 2027 is refused, or none if it's planned.
fn refusal(family: Family, chosen_days: [ChosenDay]) -> Reason? {
  _ = planned(family, chosen_days) catch UnusableChoice(e) { return e.reason }
  none
}

test "two dates for one rite refuse that year, and without an account, no other" {
  chosen_days = [for_jong_han(), for_lady_yi("2027-09-26")]
  expect refusal(kims(), chosen_days) == :clashes_with(for_jong_han())
  expect planned(kims(), chosen_days, 2028) == planned(kims(), [], 2028)

  // Nor does it matter to an account that starts later.
  family = Family { ..kims(), hosting: Hosting { from_year: 2028 } }
  expect planned(family, chosen_days, 2028) == planned(family, [], 2028)
}

test "a choice for someone who isn't honored that year is refused" {
  var family = kims()
  family.ancestors[lady_yi].died_in = each(2027, 2028)
  expect refusal(family, each([for_lady_yi()], [for_jong_han(), for_lady_yi()])) == :not_honored
  expect refusal(family, [for_jong_han()]) is none
}

test "a choice can't take a rite out of its lunar year" {
  // Kim Yeong-su's rite is due on the year's first day, or on its last.
  (memorial_day, inside, outside) =
    each((2, "2027-02-13", "2027-02-06"), (1, "2028-01-22", "2028-01-29"))
  var family = kims()
  family.ancestors[yeong_su].memorial = MonthDay { month: 1, day: memorial_day }
  family.ancestors[yeong_su].movable = true
  family.households = family.households[..1]

  expect refusal(family, [choice("Kim Yeong-su", 28, inside)]) is none
  expect refusal(family, [choice("Kim Yeong-su", 28, each(outside, "0000-01-01", "9999-12-31"))])
    == :outside_year(date("2027-02-07"), date("2028-01-26"))
}

// Rule 32
test "a choice that's filed under another year refuses this one from its first day to its last" {
  year = each(0, 2026, 2028, 9999)
  inside = ChosenDay { ..for_jong_han(each("2027-02-07", "2028-01-26")), year }
  expect refusal(kims(), [for_jong_han(), inside]) == :misfiled(2027)

  outside = ChosenDay { ..for_jong_han(each("2027-02-06", "2028-01-27")), year }
  expect planned(kims(), [outside]) == planned(kims(), [])
}

// Rule 33.
// A choice never overrides the rule on which rites move, or how far.
test "a rite that isn't movable can only be chosen for the day that it's due" {
  expect planned(kims(), [choice("Kim Hyeon-dong", 27, "2027-05-04")]) == planned(kims(), [])
  expect refusal(kims(), [choice("Kim Hyeon-dong", 27, each("2027-05-05", "2027-05-08"))])
    == :not_movable(date("2027-05-04"))

  var family = kims()
  family.ancestors[each(jong_han, lady_yi)].movable = false
  expect refusal(family, [for_jong_han()]) == :not_movable(date("2027-09-21"))

  // The shared rite has a mark of its own.
  family.shared_rite.movable = false
  for edit ancestor in family.ancestors { ancestor.movable = true }
  expect refusal(family, [for_byeong_hak()]) == :not_movable(date("2027-11-12"))
}

test "a movable rite can't be chosen for a weekday, even the one that it's due" {
  expect refusal(kims(), [for_jong_han(each("2027-09-20", "2027-09-21", "2027-09-24"))]) == :weekday
}

test "a movable rite can be chosen for six days from the day that it's due, but not for seven" {
  // Kim Tae-jin's rite is due on Sunday 06-13, and with the second date, on the day before.
  var family = kims()
  for edit ancestor in family.ancestors { ancestor.movable = true }
  expect days_of(planned(family, [choice("Kim Tae-jin", 25, "2027-06-19")])).contains("06-19")
  expect refusal(family, [choice("Kim Tae-jin", 25, each("2027-06-06", "2027-06-20"))])
    == :too_far(date("2027-06-13"))

  family.ancestors[tae_jin].memorial = MonthDay { month: 5, day: 9 }
  expect days_of(planned(family, [choice("Kim Tae-jin", 25, "2027-06-06")])).contains("06-06")
}
