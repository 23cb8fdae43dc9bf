// Why grouping the ancestors by kind puts together those who belong together.
part of rites

proof fn filter_twice<T: Exact>(
  items: [T],
  first: fn(T) -> Bool,
  second: fn(T) -> Bool,
  both: fn(T) -> Bool,
) {
  require every item in items { both(item) == (first(item) and second(item)) }
  claim identical(items.filter(first).filter(second), items.filter(both))
}

proof fn a_kind_is_a_company(family: Family, head: Head, year: Int, ancestor: Ancestor, key: Kind) {
  require family.ancestors.has(ancestor), kind_for(family, head, ancestor).key() == key
  require have_rite_keys(family.ancestors)
  require every other in family.ancestors {
    if ancestor.name == other.name and ancestor.generation == other.generation { ancestor == other }
  }

  claim family.ancestors
      .filter(each => may_be_honored(family, head, each, year))
      .filter(each => kind_for(family, head, each).key() == key)
    == rules.candidates_with(family, head, year, ancestor)

  filter_twice(
    family.ancestors,
    each => may_be_honored(family, head, each, year),
    each => kind_for(family, head, each).key() == key,
    each => rules.is_candidate(family, head, year, each)
      and rules.belong_together(family, head, ancestor, each),
  )
}

proof fn a_company_is_its_owed_candidates(
  family: Family,
  head: Head,
  year: Int,
  ancestor: Ancestor,
) {
  claim rules.candidates_with(family, head, year, ancestor)
      .filter(each => is_owed_a_rite(family, head, year, each))
    == rules.company_of(family, head, year, ancestor)

  filter_twice(
    family.ancestors,
    each => rules.is_candidate(family, head, year, each)
      and rules.belong_together(family, head, ancestor, each),
    each => is_owed_a_rite(family, head, year, each),
    each => is_owed_a_rite(family, head, year, each)
      and rules.belong_together(family, head, ancestor, each),
  )
}

proof fn count_of_filtered(ancestors: [Ancestor], is_kept: fn(Ancestor) -> Bool, wanted: Ancestor) {
  claim ancestors.filter(is_kept).sum(ancestor => Int(ancestor == wanted))
    == if is_kept(wanted) { ancestors.sum(ancestor => Int(ancestor == wanted)) } else { 0 }
}

// The rites hold just those who are owed one, so a choice applies to a rite if it names one of
// them.
proof fn applied_if_honored(family: Family, head: Head, year: Int, rites: [Rite]) {
  require every rite in rites {
    every ancestor in rite.ancestors {
      family.ancestors.has(ancestor) and is_owed_a_rite(family, head, year, ancestor)
    }
  }

  require every ancestor in family.ancestors {
    if is_owed_a_rite(family, head, year, ancestor) {
      any rite in rites { rite.ancestors.has(ancestor) }
    }
  }

  claim are_all_applied(family, year, rites) == rules.choices_name_the_honored(family, head, year)
}
