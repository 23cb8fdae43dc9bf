// How each field of the terms stands to the records that it was made from.
part of terms

spec fn is_at(family: Family, place: Int, name: Name) -> Bool {
  0 <= place < family.households.size and is_same_name(name, family.households[place].name)
}

spec fn are_places(family: Family, places: Map<Text, Size>) -> Bool {
  (every key, at in places {
    at < family.households.size and unicode.name_key(family.households[at].name) == key
  }) and every household in family.households { places.has(unicode.name_key(household.name)) }
}

pub spec fn is_round(family: Family, round: [Size]) -> Bool {
  (every place in round {
    place < family.households.size and family.households[place].hosts
  })
    and every place, household in family.households {
      if household.hosts { round.has(place) }
    }
}

spec fn has_agreements(family: Family, hosting: Hosting, agreed: Map<Day, Size>) -> Bool {
  opaque
  (every day, _ in agreed { rules.has_agreement(hosting, day) }) and every each in hosting.agreed {
    agreed.get(each.date.day_number()) is some(place)
      and is_at(family, place, each.household)
      and not is_excused(hosting, each.household, each.date.day_number())
  }
}

spec fn has_shared_host(family: Family, hosting: Hosting, shared_host: Size?) -> Bool {
  name = hosting.shared_host else return shared_host is none
  shared_host is some(place) and is_at(family, place, name)
}

spec fn has_usual_hosts(family: Family, hosting: Hosting, usual: Map<AncestorKey, Size>) -> Bool {
  opaque
  (every key, _ in usual {
    any each in hosting.usual { identity(each.ancestor, each.generation) == key }
  })
    and every each in hosting.usual {
      usual.get(identity(each.ancestor, each.generation)) is some(place)
        and is_at(family, place, each.household)
    }
}

spec fn has_excuses(family: Family, hosting: Hosting, excuses: [List<Excuse>]) -> Bool {
  opaque
  excuses.size == family.households.size and every place, household in family.households {
    (every excuse in excuses[place] {
      hosting.excused.has(excuse) and is_same_name(excuse.household, household.name)
    })
      and every excuse in hosting.excused {
        if is_same_name(excuse.household, household.name) { excuses[place].has(excuse) }
      }
  }
}
