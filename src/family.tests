import ./samples { kims }

fn read_with(before: Str, after: Str) -> Family {
  Family.from_json(samples.family_json.utf8_lossy().replace(before, after))
}

test "the example is read, and nothing is movable unless it's marked" {
  family = kims()
  family.check()
  expect family.ancestors[3] == Ancestor {
    name: "Kim Tae-jin",
    generation: 25,
    memorial: MonthDay { month: 5, day: 10, leap: true },
    movable: false,
  }
}

test "a missing custom, a misspelled field or an impossible value is refused" {
  expect read_with(`"on_eve": true,`, "") fails json.Error { path: "customs.on_eve", .. }
  expect read_with(`"leap": true`, `"laep": true`) fails json.Error { .. }
  expect read_with(`"day": 30`, `"day": 31`) fails json.Error {
    path: "ancestors[2].memorial.day",
    ..,
  }

  expect read_with("Kim Sang-ro", each(" ", `a\nb`, `\u001b[2J`)) fails json.Error {
    path: "ancestors[0].name",
    ..,
  }
}

test "an ancestor can't be listed twice, however the name was typed" {
  var family = kims()
  family.ancestors.push(Ancestor { name: "김", generation: 20 })
  family.ancestors.push(Ancestor { name: "김", generation: 21 })
  family.check()

  family.ancestors.push(Ancestor {
    name: each("김", "김 ", "\u{1100}\u{1175}\u{11b7}"),
    generation: 21,
  })

  expect family.check() fails :repeated_ancestor(_, 21)
}

test "a misspelled combined rite is refused" {
  var family = kims()
  family.ancestors[5].combined_rite = "Jonghan and his wife"
  expect family.check() fails :lone_combined_rite(_)
}

test "each year has one head, in whatever order they're listed" {
  var family = kims()
  if each(false, true) { family.heads.reverse() }
  expect family.head_in(1998) is none
  expect [1999, 2027, 2028, 9999].map(year => family.head_in(year)?.generation) == [28, 28, 29, 29]

  family.heads.push(Head { from_year: 2028, generation: 30 })
  expect family.check() fails :two_heads(2028)
}

test "households need different names, and one of them has to host" {
  var family = kims()
  family.households[1].name = "andong"
  expect family.check() fails :repeated_household("andong")

  family.households = kims().households[each(3, 5)..]
  expect family.check() fails :no_host
}
