import ./samples { agreement, choice, excuse, kims, kims_with, lady_yi, tae_jin }

fn read_with(before: Str, after: Str) -> Family {
  Family.from_json(samples.family_json.utf8_lossy().replace(before, after))
}

test "the example is read, and nothing is movable unless it's marked" {
  family = kims()
  family.check()
  expect family.ancestors[tae_jin] == Ancestor {
    name: "Kim Tae-jin",
    generation: 25,
    memorial: MonthDay { month: 5, day: 10, leap: true },
    movable: false,
  }
}

test "a missing custom, a misspelled field or an impossible value is refused" {
  expect read_with(`"on_eve": true,`, "") fails json.Error { path: "customs.on_eve", .. }
  expect read_with(`"leap": true`, `"laep": true`) fails json.Error { .. }
  expect read_with(`"day": 30`, `"day": 31`) fails json.Error {
    path: "ancestors[2].memorial.day",
    ..,
  }

  expect read_with("Kim Sang-ro", each(" ", `a\nb`, `\u001b[2J`)) fails json.Error {
    path: "ancestors[0].name",
    ..,
  }
}

// Rule 23
test "an ancestor can't be listed twice, however the name was typed" {
  var family = kims()
  family.ancestors.push(Ancestor { name: "김", generation: 20 })
  family.ancestors.push(Ancestor { name: "김", generation: 21 })
  family.check()

  family.ancestors.push(Ancestor {
    name: each("김", "김 ", "\u{1100}\u{1175}\u{11b7}"),
    generation: 21,
  })

  expect family.check() fails :repeated_ancestor(_, 21)
}

// Rule 23
test "a space inside a name, or an invisible character, makes it another name" {
  var family = kims()
  name = each("Kim  Tae-jin", "Kim\u{a0}Tae-jin", "Kim Tae\u{ad}-jin")
  family.ancestors.push(Ancestor { name, generation: 25 })
  family.check()
}

test "a misspelled combined rite is refused" {
  var family = kims()
  family.ancestors[lady_yi].combined_rite = "Jonghan and his wife"
  expect family.check() fails :lone_combined_rite(_)
}

test "each year has one head, in whatever order they're listed" {
  var family = kims()
  if each(false, true) { family.heads.reverse() }
  expect family.head_in(1998) is none
  expect [1999, 2027, 2028, 9999].map(year => family.head_in(year)?.generation) == [28, 28, 29, 29]

  family.heads.push(Head { from_year: 2028, generation: 30 })
  expect family.check() fails :two_heads(2028)
}

// Rule 23
test "households need different names, and one of them has to host" {
  var family = kims()
  family.households[1].name = "andong"
  expect family.check() fails :repeated_household("andong")

  family.households = kims().households[each(3, 5)..]
  expect family.check() fails :no_host
}

test "hosting needs only its first year, and its names match however they were typed" {
  expect kims().hosting is none
  expect kims_with("").hosting == Hosting { from_year: 2027 }
  expect Family.from_json(samples.json_with_hosting("")) fails json.Error {
    path: "hosting.from_year",
    ..,
  }

  expect kims_with(`"excuses": []`) fails json.Error { .. }

  kims_with(
    `"shared_host": "ANDONG", "hosted_before": [{"household": " seoul", "gatherings": 0}], `
      + `"usual": [{"ancestor": "kim tae-jin ", "generation": 25, "household": "andong"}], `
      + `"agreed": [{"date": "2027-06-13", "household": "JEJU"}], `
      + `"excused": [{"household": "daegu", "from": "2027-06-13", "through": "2027-06-13"}]`
  ).check()
}

test "a negative count, or an excuse that ends before it begins, can't be read" {
  expect kims_with(`"hosted_before": [{"household": "Seoul", "gatherings": -1}]`) fails json.Error {
    path: "hosting.hosted_before[0].gatherings",
    ..,
  }

  expect kims_with(
    `"excused": [{"household": "Seoul", "from": "2027-05-02", "through": "2027-05-01"}]`
  ) fails json.Error { path: "hosting.excused[0]", .. }
}

test "hosting can't name an unknown household or ancestor" {
  fields = each(
    `"shared_host": "Busan"`,
    `"hosted_before": [{"household": "Busan", "gatherings": 1}]`,
    `"usual": [{"ancestor": "Kim Tae-jin", "generation": 25, "household": "Busan"}]`,
    `"agreed": [{"date": "1990-01-01", "household": "Busan"}]`,
    `"excused": [{"household": "Busan", "from": "2027-05-01", "through": "2027-05-01"}]`,
  )

  expect kims_with(fields).check() fails :unknown_household("Busan")
  expect kims_with(`"usual": [{"ancestor": "Kim Tae-jin", "generation": 26, "household": "Jeju"}]`)
    .check() fails :unknown_ancestor("Kim Tae-jin", 26)
}

test "hosting can't settle anything twice, even in the same way" {
  count = `{"household": "Seoul", "gatherings": 1}`
  expect kims_with("\"hosted_before\": [{count}, {count.lower_ascii()}]").check() fails :two_counts(
    "seoul"
  )

  usual = `{"ancestor": "Kim Tae-jin", "generation": 25, "household": "Jeju"}`
  expect kims_with("\"usual\": [{usual}, {usual.lower_ascii()}]").check() fails :two_usual_hosts(
    "kim tae-jin",
    25,
  )

  agreed = `{"date": "2027-06-13", "household": "Jeju"}`
  expect kims_with("\"agreed\": [{agreed}, {agreed}]").check() fails :two_agreements(_)
}

fn agreed_around_an_excuse(agreed_date: Str) -> Family {
  hosting = Hosting {
    from_year: 2027,
    agreed: [agreement(agreed_date, "Jeju")],
    excused: [excuse("JEJU", "2027-06-13", "2027-06-15")],
  }

  Family { ..kims(), hosting }
}

test "a household can't be agreed for a day on which it's excused" {
  agreed_around_an_excuse(each("2027-06-12", "2027-06-16")).check()
  expect agreed_around_an_excuse(each("2027-06-13", "2027-06-15"))
    .check() fails :agreed_while_excused("Jeju", _)
}

fn read_choice(fields: [Str]) -> Family {
  read_with(`"heads"`, `"chosen_days": [{` + fields.join(", ") + `}], "heads"`)
}

test "chosen days are optional, but each needs all four of its fields" {
  expect kims().chosen_days == []

  var fields: List<Str> = [
    `"year": 2027`,
    `"ancestor": "Kim Jong-han"`,
    `"generation": 26`,
    `"date": "2027-09-25"`,
  ]
  expect read_choice(fields).chosen_days == [choice("Kim Jong-han", 26, "2027-09-25")]

  at = each(0..4)
  _ = fields.remove(at)
  expect read_choice(fields) fails json.Error { path, .. }
    and path == "chosen_days[0].{["year", "ancestor", "generation", "date"][at]}"
}

test "a choice has to name an ancestor, however the name was typed" {
  Family { ..kims(), chosen_days: [choice(" kim JONG-HAN", 26, "2027-09-25")] }.check()

  unknown = each(choice("Kim Jong-han", 25, "2027-09-25"), choice("Kim Jonghan", 26, "2027-09-25"))
  expect Family { ..kims(), chosen_days: [unknown] }.check() fails :choice_for_unknown(_, _)
}

test "an ancestor can have one choice for each year, and no more" {
  first = choice("Kim Jong-han", 26, "2027-09-25")
  var family = Family { ..kims(), chosen_days: [first, ChosenDay { ..first, year: 2028 }] }
  family.ancestors.push(Ancestor { name: "Kim Jong-han", generation: 20 })
  family.chosen_days.push(ChosenDay { ..first, generation: 20 })
  family.check()

  family.chosen_days.push(choice("kim jong-han", 26, each("2027-09-25", "2027-09-26")))
  expect family.check() fails :two_choices("kim jong-han", 26, 2027)
}
