// Why grouping the ancestors by kind puts together those who belong together.
part of rites

proof fn filter_twice<T: Exact>(
  items: [T],
  first: fn(T) -> Bool,
  second: fn(T) -> Bool,
  both: fn(T) -> Bool,
) {
  require every item in items { both(item) == (first(item) and second(item)) }
  claim identical(items.filter(first).filter(second), items.filter(both))
}

proof fn a_kind_is_a_company(family: Family, head: Head, year: Int, ancestor: Ancestor, key: Kind) {
  require family.ancestors.has(ancestor), kind_for(family, head, ancestor).key() == key
  require have_rite_keys(family.ancestors)
  require every other in family.ancestors {
    if ancestor.name == other.name and ancestor.generation == other.generation { ancestor == other }
  }

  claim family.ancestors
      .filter(each => is_honored(family, each, year))
      .filter(each => kind_for(family, head, each).key() == key)
    == rules.company_of(family, head, year, ancestor)

  filter_twice(
    family.ancestors,
    each => is_honored(family, each, year),
    each => kind_for(family, head, each).key() == key,
    each => is_owed_a_rite(family, year, each)
      and rules.belong_together(family, head, ancestor, each),
  )
}
