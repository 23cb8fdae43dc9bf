// What the secretary records about the family.
import json { Json }
import time
import unicode
import ./customs { Customs }
import ./lunar { MonthDay }
import ./notice { WorkingDays }

pub type Name = Text where is_name(it), "must be one line of text, and not blank"

fn is_name(text: Str) -> Bool {
  not text.is_blank() and not text.chars.any(char => char.is_unsafe_to_print())
}

// Generations are counted down from the founder, who is 1, as in the lineage's register.
pub type Generation = Int where it >= 1

pub data Ancestor {
  name: Name,
  generation: Generation,
  memorial: MonthDay? = none,  // An ancestor who is only honored in the shared rite needs none.
  died_in: time.Year? = none,  // Without this lunar year, the ancestor is honored in every year.
  movable: Bool = false,
  combined_rite: Name? = none,  // Ancestors who name the same rite are honored together.
}

// What tells one ancestor from another, however the name was typed. A name may recur in another
// generation, since a register often names a wife by her clan alone.
pub data AncestorKey { name_key: Text, generation: Int }

fn key_for(name: Str, generation: Int) -> AncestorKey {
  AncestorKey { name_key: unicode.name_key(name), generation }
}

internal fn Ancestor.key(self) -> AncestorKey { key_for(@name, @generation) }

// The head of the lineage, from a lunar year until the next head's.
pub data Head { from_year: time.Year, generation: Generation }

// The annual rite for all the older generations.
pub data SharedRite { date: MonthDay, movable: Bool = false }

// Households take their turns in the order in which they're listed. One that lives too far away
// can be left out of the turns.
pub data Household { name: Name, notice_days: WorkingDays, hosts: Bool = true }

pub type GatheringCount = Int where it >= 0

pub data HostedBefore { household: Name, gatherings: GatheringCount }

// The household that has an ancestor's rite at home whenever it's free.
pub data UsualHost { ancestor: Name, generation: Generation, household: Name }

internal fn UsualHost.ancestor_key(self) -> AncestorKey { key_for(@ancestor, @generation) }

// The household has all of that day's gatherings.
pub data Agreement { date: time.Date, household: Name }

pub data Excuse { household: Name, from: time.Date, through: time.Date }
  where from <= through, "ends before it begins"

pub fn Excuse.covers(self, day: Int) -> Bool { @from.day_number() <= day <= @through.day_number() }

// From this lunar year on, hosts are chosen by an account of who has hosted, and not by turns.
pub data Hosting {
  from_year: time.Year,
  shared_host: Name? = none,  // This is the shared rite's usual host.
  hosted_before: List<HostedBefore> = [],
  usual: List<UsualHost> = [],
  agreed: List<Agreement> = [],
  excused: List<Excuse> = [],
}

// In this lunar year, the rite that honors the ancestor is held on `date`.
pub data ChosenDay { year: time.Year, ancestor: Name, generation: Generation, date: time.Date }

internal fn ChosenDay.ancestor_key(self) -> AncestorKey { key_for(@ancestor, @generation) }

pub data Family {
  name: Name,
  customs: Customs,
  shared_rite: SharedRite,
  heads: List<Head>,
  ancestors: List<Ancestor>,
  households: List<Household>,
  first_turn_year: time.Year,  // In this lunar year, the first household has the first turn.
  hosting: Hosting? = none,
  chosen_days: List<ChosenDay> = [],
}

Family is Json

// A misspelled field is refused, since skipping it could move a rite.
pub fn Family.from_json(text: Str) -> Family fails json.Error { json.decode_strict<Family>(text) }

pub type BadFamily =
  | repeated_ancestor(name: Text, generation: Int)
  | lone_combined_rite(Text)
  | two_heads(year: Int)
  | repeated_household(Text)
  | no_host
  | unknown_household(Text)
  | unknown_ancestor(name: Text, generation: Int)
  | two_counts(household: Text)
  | two_usual_hosts(ancestor: Text, generation: Int)
  | two_agreements(time.Date)
  | agreed_while_excused(household: Text, date: time.Date)
  | choice_for_unknown(ancestor: Text, generation: Int)
  | two_choices(ancestor: Text, generation: Int, year: Int)

BadFamily is Shown {
  fn text(self) -> Text {
    match self {
      :repeated_ancestor(name, generation) => "{name} is listed twice in generation {generation}"
      :lone_combined_rite(name) => "only one ancestor names the combined rite \"{name}\""
      :two_heads(year) => "two heads begin in {year}"
      :repeated_household(name) => "the household {name} is listed twice"
      :no_host => "no household can host"
      :unknown_household(name) => "\"hosting\" names {name}, which isn't one of the households"
      :unknown_ancestor(name, generation) =>
        "\"hosting\" names {name}, who isn't an ancestor in generation {generation}"
      :two_counts(name) => "the household {name} is in \"hosted_before\" twice"
      :two_usual_hosts(name, generation) =>
        "{name} of generation {generation} is in \"usual\" twice"
      :two_agreements(date) => "{date} is in \"agreed\" twice"
      :agreed_while_excused(name, date) => "{name} is both agreed and excused on {date}"
      :choice_for_unknown(name, generation) =>
        "\"chosen_days\" names {name}, who isn't an ancestor in generation {generation}"
      :two_choices(name, generation, year) =>
        "{name} of generation {generation} is in \"chosen_days\" twice for {year}"
    }
  }
}

pub spec fn have_different_names(households: [Household]) -> Bool {
  every j in 0..households.size {
    every i in 0..j { households[i].name != households[j].name }
  }
}

// Nobody is listed twice, however the name was typed, and no year has two heads. Each combined rite
// has at least two ancestors, and there's a household to host.
pub spec fn is_sound(family: Family) -> Bool {
  all_differ(identities(family))
    and all_differ(family.households.map(each => unicode.name_key(each.name)))
    and all_differ(family.heads.map(head => head.from_year))
    and family.households.any(household => household.hosts)
    and (if family.hosting is some(hosting) { is_sound_hosting(family, hosting) })
    and has_sound_choices(family)
    and every ancestor in family.ancestors {
      if ancestor.combined_rite is some(name) {
        times_named(family.ancestors, unicode.name_key(name)) >= 2
      }
    }
}

// It only names those whom the records list, and settles nothing twice. No household is agreed for
// a day on which it's excused.
pub spec fn is_sound_hosting(family: Family, hosting: Hosting) -> Bool {
  opaque
  knows_households(family, hosting)
    and knows_ancestors(family, hosting)
    and settles_nothing_twice(hosting)
    and agreed_hosts_are_free(hosting)
}

pub spec fn knows_households(family: Family, hosting: Hosting) -> Bool {
  (if hosting.shared_host is some(name) { is_household(family, name) })
    and (every each in hosting.hosted_before { is_household(family, each.household) })
    and (every each in hosting.usual { is_household(family, each.household) })
    and (every each in hosting.agreed { is_household(family, each.household) })
    and every each in hosting.excused { is_household(family, each.household) }
}

spec fn knows_ancestors(family: Family, hosting: Hosting) -> Bool {
  every usual in hosting.usual {
    any ancestor in family.ancestors { is_usual_host_of(usual, ancestor) }
  }
}

pub spec fn settles_nothing_twice(hosting: Hosting) -> Bool {
  all_differ(hosting.hosted_before.map(each => unicode.name_key(each.household)))
    and all_differ(hosting.usual.map(each => identity(each.ancestor, each.generation)))
    and all_differ(hosting.agreed.map(each => each.date))
}

pub spec fn agreed_hosts_are_free(hosting: Hosting) -> Bool {
  every each in hosting.agreed {
    not is_excused(hosting, each.household, each.date.day_number())
  }
}

// Each choice names one of the ancestors, and nobody is named twice for one year.
pub spec fn has_sound_choices(family: Family) -> Bool {
  opaque
  all_differ(family.chosen_days.map(each => (each.year, identity(each.ancestor, each.generation))))
    and every choice in family.chosen_days {
      any ancestor in family.ancestors { is_choice_for(choice, ancestor) }
    }
}

// The key that the claims expect. It's kept apart from `key_for`, so that a slip there shows.
pub spec fn identity(name: Text, generation: Int) -> AncestorKey {
  AncestorKey { name_key: unicode.name_key(name), generation }
}

spec fn identities(family: Family) -> [AncestorKey] {
  family.ancestors.map(each => identity(each.name, each.generation))
}

spec fn are_keys_of(family: Family, keys: Set<AncestorKey>) -> Bool {
  every key: AncestorKey { keys.has(key) == identities(family).has(key) }
}

pub spec fn is_choice_for(choice: ChosenDay, ancestor: Ancestor) -> Bool {
  is_same_name(choice.ancestor, ancestor.name) and choice.generation == ancestor.generation
}

pub spec fn is_same_name(one: Name, other: Name) -> Bool {
  unicode.name_key(one) == unicode.name_key(other)
}

pub spec fn is_household(family: Family, name: Name) -> Bool {
  any household in family.households { is_same_name(household.name, name) }
}

pub spec fn is_usual_host_of(usual: UsualHost, ancestor: Ancestor) -> Bool {
  is_same_name(usual.ancestor, ancestor.name) and usual.generation == ancestor.generation
}

pub spec fn is_excused(hosting: Hosting, household: Name, day: Int) -> Bool {
  opaque
  any excuse in hosting.excused {
    is_same_name(excuse.household, household)
      and excuse.from.day_number() <= day <= excuse.through.day_number()
  }
}

spec fn all_differ<T: Exact + Equal>(items: [T]) -> Bool {
  every j in 0..items.size {
    every i in 0..j { items[i] != items[j] }
  }
}

spec fn times_named(ancestors: [Ancestor], rite_key: Text) -> Int {
  ancestors.count(each => each.combined_rite is some(name) and unicode.name_key(name) == rite_key)
}

proof fn uses_are_counted(ancestors: [Ancestor], rite_key: Text) {
  claim ancestors
      .filter_map(each => each.combined_rite)
      .filter(name => unicode.name_key(name) == rite_key).size
    == times_named(ancestors, rite_key)
}

// Making a name's key could run out of memory, so a proof has to be told that these can be made.
pub spec fn have_rite_keys(ancestors: [Ancestor]) -> Bool {
  every ancestor in ancestors {
    if ancestor.combined_rite is some(name) { unicode.name_key(name) returns _ }
  }
}

// What the rest of the library relies on, once `check` has passed.
pub spec fn is_checked(family: Family) -> Bool {
  is_sound(family)
    and have_rite_keys(family.ancestors)
    and have_different_names(family.households)
    and (every ancestor in family.ancestors { family.ancestors.count_of(ancestor) == 1 })
    and every one in family.ancestors {
      every other in family.ancestors {
        if one.name == other.name and one.generation == other.generation { one == other }
      }
    }
}

// Refuses records that contradict each other, or that look like a slip of the pen.
pub fn Family.check(self) fails BadFamily {
  claim succeeds == is_sound(self)
  claim if succeeds { is_checked(self) }

  known = @ancestor_keys()

  // A misspelled rite would part a couple without a word.
  rites = @ancestors.filter_map(each => each.combined_rite).group_by(name => unicode.name_key(name))
  prove every key, uses in rites { uses.size == times_named(@ancestors, key) } by {
    uses_are_counted(@ancestors, key)
  }

  for ancestor in @ancestors {
    name = ancestor.combined_rite else continue
    if rites[unicode.name_key(name)].size == 1 { fail BadFamily.lone_combined_rite(name) }
  }

  if find_repeat(@heads.map(head => head.from_year)) is some(at) {
    fail BadFamily.two_heads(@heads[at].from_year)
  }

  if find_repeat(@households.map(household => unicode.name_key(household.name))) is some(at) {
    fail BadFamily.repeated_household(@households[at].name)
  }

  if not @households.any(household => household.hosts) { fail BadFamily.no_host }
  if @hosting is some(hosting) { check_hosting(self, hosting, known) }
  @check_choices(known)
}

// Returns the keys that the other records may name, and refuses an ancestor who is listed twice.
fn Family.ancestor_keys(self) -> Set<AncestorKey> fails BadFamily {
  claim succeeds == all_differ(identities(self))
  claim if succeeds { are_keys_of(self, result) }

  var keys = Set<AncestorKey>()
  for ancestor in @ancestors {
    if not keys.add(ancestor.key()) {
      fail BadFamily.repeated_ancestor(ancestor.name, ancestor.generation)
    }
  }

  keys
}

// Refuses the choices that are faulty whatever the year.
fn Family.check_choices(self, known: Set<AncestorKey>) fails BadFamily {
  proved require are_keys_of(self, known)
  claim succeeds == has_sound_choices(self)

  for choice in @chosen_days {
    if not known.has(choice.ancestor_key()) {
      fail BadFamily.choice_for_unknown(choice.ancestor, choice.generation)
    }
  }

  if find_repeat(@chosen_days.map(each => (each.year, each.ancestor_key()))) is some(at) {
    choice = @chosen_days[at]
    fail BadFamily.two_choices(choice.ancestor, choice.generation, choice.year)
  }
}

fn check_hosting(family: Family, hosting: Hosting, known: Set<AncestorKey>) fails BadFamily {
  proved require are_keys_of(family, known)
  claim succeeds == is_sound_hosting(family, hosting)

  check_households_named(family, hosting)
  check_ancestors_named(family, hosting, known)
  check_repeats(hosting)
  check_agreed_hosts(hosting)
}

fn check_households_named(family: Family, hosting: Hosting) fails BadFamily {
  claim succeeds == knows_households(family, hosting)

  households = Set.of(family.households.map(each => unicode.name_key(each.name)))
  if hosting.shared_host is some(name) { check_household(households, name) }
  for each in hosting.hosted_before { check_household(households, each.household) }
  for each in hosting.usual { check_household(households, each.household) }
  for each in hosting.agreed { check_household(households, each.household) }
  for each in hosting.excused { check_household(households, each.household) }
}

fn check_ancestors_named(family: Family, hosting: Hosting, known: Set<AncestorKey>)
    fails BadFamily {
  proved require are_keys_of(family, known)
  claim succeeds == knows_ancestors(family, hosting)

  for usual in hosting.usual {
    if not known.has(usual.ancestor_key()) {
      fail BadFamily.unknown_ancestor(usual.ancestor, usual.generation)
    }
  }
}

fn check_repeats(hosting: Hosting) fails BadFamily {
  claim succeeds == settles_nothing_twice(hosting)

  if find_repeat(hosting.hosted_before.map(each => unicode.name_key(each.household))) is some(at) {
    fail BadFamily.two_counts(hosting.hosted_before[at].household)
  }

  if find_repeat(hosting.usual.map(each => each.ancestor_key())) is some(at) {
    fail BadFamily.two_usual_hosts(hosting.usual[at].ancestor, hosting.usual[at].generation)
  }

  if find_repeat(hosting.agreed.map(each => each.date)) is some(at) {
    fail BadFamily.two_agreements(hosting.agreed[at].date)
  }
}

fn check_agreed_hosts(hosting: Hosting) fails BadFamily {
  claim succeeds == agreed_hosts_are_free(hosting)

  excuses = hosting.excused.group_by(excuse => unicode.name_key(excuse.household))
  for agreement in hosting.agreed {
    own = excuses.get(unicode.name_key(agreement.household)) else continue
    if own.any(excuse => excuse.covers(agreement.date.day_number())) {
      fail BadFamily.agreed_while_excused(agreement.household, agreement.date)
    }
  }
}

fn check_household(keys: Set<Text>, name: Name) fails BadFamily {
  if not keys.has(unicode.name_key(name)) { fail BadFamily.unknown_household(name) }
}

// Returns the position of the first key that equals an earlier one.
fn find_repeat<K: Key + Copy + Owned>(keys: [K]) -> Size? {
  claim (result is none) == all_differ(keys)
  claim if result is some(at) { at < keys.size }

  var seen = Set<K>()
  for at, key in keys {
    if not seen.add(key) { return at }
  }

  none
}

// Returns the `hosting` records, if they apply to this lunar year.
pub fn Family.hosting_in(self, year: Int) -> read Hosting? {
  claim result
    == if @hosting is some(hosting) and hosting.from_year <= year { @hosting } else { none }

  hosting = try @hosting
  if hosting.from_year <= year { hosting } else { none }
}

// Returns the head of the lineage in a lunar year, or none if the records start later.
pub fn Family.head_in(self, year: Int) -> Head? {
  claim (result is none) == @heads.all(head => head.from_year > year)
  claim if result is some(head) {
    @heads.has(head)
      and head.from_year <= year
      and not @heads.any(other => head.from_year < other.from_year <= year)
  }

  @heads.filter(head => head.from_year <= year).max_by(head => head.from_year)
}
