// Compares whole plans with a slow model, which walks through the year a day at a time and shares
// no logic with the library. main.tests compares the printed plan with it too.
import time { Date }
import ./choices { UnusableChoice }
import ./customs { Customs }
import ./family { Ancestor, ChosenDay, Family, Head, Household, SharedRite }
import ./lunar { MonthDay, Table }
import ./notice { Holidays }
import ./plan
import ./rites
import ./samples { YearShape, kims, months_from }

// Every table has this year, and may have the one before and the one after.
pub const middle_year = 2000

pub type Few = Int where 0 <= it <= 6

// Dates are drawn from the edges of months and of the year, so that they collide and spill over.
pub data EdgeDate { month: Few, day: Few, leap: Bool }

fn EdgeDate.month_day(self) -> MonthDay {
  MonthDay {
    month: [1, 1, 2, 6, 11, 12, 12][@month],
    day: [1, 1, 2, 15, 29, 30, 30][@day],
    leap: @leap,
  }
}

pub data Person {
  generation: Few,
  memorial: EdgeDate,
  died: Few?,
  movable: Bool,
  combined: Bool?,
  spelling: Few,
}

// Each row is one combined rite, in the ways that its name might be typed or pasted.
const rite_spellings: [[Str; 4]; 2] = [
  ["합사", "\u{1112}\u{1161}\u{11b8}\u{1109}\u{1161}", "합사 ", "\u{3000}합사"],
  ["金 elders", "\u{f90a} elders", "金 Elders", " 金 ELDERS"],
]

fn Person.combined_rite(self) -> Text? { rite_spellings[Int(try @combined)][@spelling % 4] }

fn rite_row(ancestor: Ancestor) -> Int? {
  name = try ancestor.combined_rite
  rite_spellings.find_where(row => row.any(spelling => spelling == name))
}

pub data EdgeYear { is_long: [Bool; 13], leap_month: Few? }

pub fn EdgeYear.shape(self) -> YearShape {
  leap_month = @leap_month.map(at => EdgeDate { month: at, day: 0, leap: true }.month_day().month)
  YearShape { is_long: @is_long, leap_month }
}

pub data World {
  year_before: EdgeYear?,
  middle: EdgeYear,
  year_after: EdgeYear?,
  first_weekday: Few,
  customs: Customs,
  generations_at_home: Few,
  shared_date: EdgeDate,
  shared_moves: Bool,
  people: List<Person>,
  other_households: [(Few, Bool)?; 4],
  first_turn: Few,
  holidays: List<u8>,
}

pub fn World.months(self) -> List<lunar.Month> {
  years = [@year_before, some(@middle), @year_after]
  shapes = years.map(drawn => (drawn else @middle).shape())
  months_from(middle_year - 1, 10_600 + @first_weekday, shapes)
    .filter(month => years[month.year - middle_year + 1] is not none)
}

pub fn World.public_holidays(self) -> Holidays {
  days = @holidays.flat_map(n => [10_590, 10_950, 11_320].map(start => start + Int(n) * 3 / 2))
  Holidays {
    from: Date.from_day_number(10_000),
    through: Date.from_day_number(12_000),
    days: Map.of(days, day => (Date.from_day_number(day), "holiday")),
  }
}

pub fn World.records(self, chosen_days: [ChosenDay] = []) -> Family {
  var ancestors = List<Ancestor>()
  for at, person in @people {
    has_partner = @people.count(other => other.combined == person.combined) > 1
    ancestors.push(Ancestor {
      name: "ancestor {at}",
      generation: person.generation + 1,
      memorial: person.memorial.month_day(),
      died_in: person.died.map(n => middle_year + 1 - n),
      movable: person.movable,
      combined_rite: if has_partner { person.combined_rite() } else { none },
    })
  }

  // Their names are out of alphabetical order, so that sorting them would be noticed.
  var households: List<Household> = [Household { name: "main house", notice_days: 3 }]
  for at, other in @other_households {
    (notice, hosts) = other else continue
    households.push(Household { name: "household {at}", notice_days: 1 + notice * notice, hosts })
  }

  Family {
    name: "family",
    customs: Customs { ..@customs, generations_at_home: @generations_at_home },
    shared_rite: SharedRite { date: @shared_date.month_day(), movable: @shared_moves },
    heads: [
      Head { from_year: middle_year + 1, generation: 7 },
      Head { from_year: middle_year, generation: 6 },
      Head { from_year: 0, generation: 5 },
    ],
    ancestors,
    households,
    first_turn_year: middle_year - @first_turn,
    chosen_days,
  }
}

// Each field picks one of the possibilities, counting from 0 and going round.
pub data Wish { year: u8, rite: u8, ancestor: u8, day: u8 }

fn pick<T: Copy + Owned>(items: [T], drawn: u8) -> T? {
  if items.is_empty() { none } else { items[Int(drawn) % items.size] }
}

fn choice_for(ancestor: Ancestor, year: time.Year, date: Date) -> ChosenDay {
  ChosenDay { year, ancestor: ancestor.name.upper_ascii(), generation: ancestor.generation, date }
}

// Few dates that were drawn freely could be used, so these are drawn from each rite's possible
// days. Any two wishes for one rite get the same date.
pub fn usable_choices(months: Table, family: Family, wishes: [Wish?]) -> List<ChosenDay> {
  years = Set.of(months.months.map(month => month.year)).keys()
  var chosen = List<ChosenDay>(), dates = Map<(Int, Text), Date>()
  for drawn in wishes {
    wish = drawn else continue
    year = months.year(years[Int(wish.year) % years.size])
    rite = pick(rites.of_year(family, year), wish.rite) else continue
    movable = if rite.kind is :shared {
      family.shared_rite.movable
    } else {
      rite.ancestors.all(each => each.movable)
    }

    days = possible_days(almanac(year.months), Date.from_day_number(rite.due), movable)
    date =
      dates.get_or_insert((year.number, rite.ancestors[0].name), days[Int(wish.day) % days.size])
    chosen.push_unique(
      choice_for(pick(rite.ancestors, wish.ancestor) else continue, year.number, date)
    )
  }

  chosen
}

pub type Shift = Int where -8 <= it <= 8

// A choice for any ancestor, and for any day near the one that its rite is due in the middle year.
// It may be filed under another year.
data Whim { ancestor: u8, shift: Shift, misfiling: Few }

fn World.choices(self, wishes: [Wish?], whims: [Whim?]) -> List<ChosenDay> {
  (months, family) = (Table.new(@months()), @records())
  year = months.year(middle_year)
  var chosen = usable_choices(months, family, wishes)
  for drawn in whims {
    whim = drawn else continue
    ancestor = pick(family.ancestors, whim.ancestor) else continue
    own = rites.of_year(family, year).filter(rite => rite.ancestors.has(ancestor))
    due = own.first()?.due else year.last_day
    filed_under = middle_year + [0, 0, 0, 0, 1, -1, 45][whim.misfiling]
    choice = choice_for(ancestor, filed_under, Date.from_day_number(due + whim.shift))

    // Naming an ancestor twice makes the records faulty, which family.tests covers.
    chosen.retain(each => each.year != filed_under or each.ancestor != choice.ancestor)
    chosen.push(choice)
  }

  chosen
}

// The model
data Leaf { solar: Date, year: Int, lunar: MonthDay }

fn almanac(months: [lunar.Month]) -> List<Leaf> {
  var leaves = List<Leaf>(), solar = Date.from_day_number(months[0].first_day)
  for month in months {
    for day in 1..=month.days {
      leaves.push(Leaf {
        solar,
        year: month.year,
        lunar: MonthDay { month: month.number, day, leap: month.leap },
      })

      solar = solar.plus_days(1) else panic("the year is near 2000")
    }
  }

  leaves
}

fn due_on(leaves: [Leaf], customs: Customs, date: MonthDay, on_eve: Bool) -> Date {
  is_repeated = leaves.any(leaf => leaf.lunar.leap and leaf.lunar.month == date.month)
  counts_as_regular = on_eve and date.month == 1 and date.day == 1
  wanted = MonthDay {
    ..date,
    leap: date.leap
      and is_repeated
      and customs.leap_month == :leap_month_if_any
      and not counts_as_regular,
  }

  var at = leaves.find_last_where(
    leaf => leaf.lunar == wanted
      or leaf.lunar == MonthDay { ..wanted, day: wanted.day.clamp(1, 29) }
  ) else panic("every month has 29 days")
  if leaves[at].lunar != wanted and customs.missing_thirtieth == :next_day { at += 1 }

  due = if on_eve { (at - 1).floor_mod(leaves.size) } else { min(at, leaves.size - 1) }
  leaves[due].solar
}

fn customary_date(leaves: [Leaf], customs: Customs, due_date: Date, movable: Bool) -> Date {
  if not movable { return due_date }

  weekends = leaves.map(leaf => leaf.solar).filter(solar => solar.weekday() >= 6)
  weekends.min_by(solar => {
    offset = time.days_between(due_date, solar)
    is_unwanted =
      (customs.weekend == :before and offset > 0) or (customs.weekend == :after and offset < 0)
    (is_unwanted, offset.abs(), offset)
  }) else panic("a year has weekends")
}

fn possible_days(leaves: [Leaf], due: Date, movable: Bool) -> List<Date> {
  if not movable { return [due] }

  leaves
    .map(leaf => leaf.solar)
    .filter(solar => solar.weekday() >= 6 and time.days_between(due, solar).abs() <= 6)
}

data Refused {}

pub fn names(choice: ChosenDay, honored: [Ancestor]) -> Bool {
  honored.any(ancestor => ancestor.name.equals_no_case_ascii(choice.ancestor))
}

fn held_on(leaves: [Leaf], family: Family, honored: [Ancestor], due: Date, movable: Bool) -> Date {
  dates = family.chosen_days
    .filter(choice => choice.year == leaves[0].year and names(choice, honored))
    .map(choice => choice.date)
  if dates.is_empty() { return customary_date(leaves, family.customs, due, movable) }

  possible_days(leaves, due, movable).first_where(day => dates.all(date => date == day))
    else fail Refused {}
}

data Service { title: Text, memorial: MonthDay, due: Date, honored: List<Ancestor> }
data Meeting { date: Date, services: List<Service>, host: Text = "", deadlines: List<Date> = [] }

fn share_a_rite(one: Ancestor, other: Ancestor) -> Bool {
  one == other or (one.combined_rite is not none and rite_row(one) == rite_row(other))
}

fn died_on_new_year(ancestor: Ancestor) -> Bool {
  ancestor.memorial is some(MonthDay { month: 1, day: 1, .. })
}

fn expected_meetings(leaves: [Leaf], holidays: Holidays, family: Family) -> List<Meeting> {
  customs = family.customs
  year = leaves[0].year
  head = [5, 6, 7][year - middle_year + 1]

  var elders = List<Ancestor>(), at_home = List<Ancestor>()
  for ancestor in family.ancestors {
    is_elder = ancestor.generation + customs.generations_at_home < head
    if ancestor.died_in is some(died_in) and died_in >= year {
      if died_in > year or is_elder or not customs.on_eve { continue }
      first = at_home.first_where(other => share_a_rite(other, ancestor)) else ancestor
      if not died_on_new_year(ancestor) or not died_on_new_year(first) { continue }
    }

    if is_elder { elders.push(ancestor) } else { at_home.push(ancestor) }
  }

  for choice in family.chosen_days {
    if choice.year == year and not names(choice, elders + at_home) { fail Refused {} }
    if choice.year != year and leaves.any(leaf => leaf.solar == choice.date) { fail Refused {} }
  }

  var meetings = List<Meeting>()
  for ancestor in at_home {
    together = at_home.filter(other => share_a_rite(other, ancestor))
    if together[0] != ancestor { continue }

    memorial = ancestor.memorial else panic("everyone here has one")
    due = due_on(leaves, customs, memorial, customs.on_eve)
    date = held_on(leaves, family, together, due, together.all(each => each.movable))
    title = ancestor.combined_rite.map(name => "Combined rite \"{name}\"") else "Rite"
    service = Service { title, memorial, due, honored: together }
    if customs.combine_same_day and meetings.find_where(other => other.date == date) is some(at) {
      meetings[at].services.push(service)
    } else {
      meetings.push(Meeting { date, services: [service] })
    }
  }

  meetings.sort_by(meeting => meeting.date)
  if not elders.is_empty() {
    due = due_on(leaves, customs, family.shared_rite.date, false)
    date = held_on(leaves, family, elders, due, family.shared_rite.movable)
    service = Service {
      title: "Shared rite",
      memorial: family.shared_rite.date,
      due,
      honored: elders,
    }

    meetings.insert(0, Meeting { date, services: [service] })
  }

  var queue = family.households.filter(each => each.hosts).map(each => each.name)
  for _ in family.first_turn_year..year { queue.rotate_left(1) }
  for _ in year..family.first_turn_year { queue.rotate_right(1) }
  for edit meeting in meetings {
    meeting.host = queue[0]
    queue.rotate_left(1)

    earlier = holidays.from.through(meeting.date)
      .filter(date => date < meeting.date and date.weekday() <= 5 and not holidays.days.has(date))
    meeting.deadlines = family.households.map(each => earlier[earlier.size - each.notice_days])
  }

  meetings.sorted_by(meeting => meeting.date)
}

fn solar_text(date: Date) -> Text {
  "{["Mon", "Tue", "Wed", "Thu", "Fri", "Sat", "Sun"][date.weekday() - 1]} {date}"
}

fn lunar_text(date: MonthDay) -> Text {
  if date.leap { "leap {date.month}/{date.day}" } else { "{date.month}/{date.day}" }
}

fn meeting_lines(leaves: [Leaf], family: Family, meeting: Meeting) -> List<Text> {
  leaf = leaves.first_where(each => each.solar == meeting.date) else panic("it's held in the year")
  var lines: List<Text> = [
    "",
    "{solar_text(leaf.solar)} (lunar {lunar_text(leaf.lunar)}), hosted by {meeting.host}",
  ]
  for service in meeting.services {
    moved = if service.due == meeting.date { "" } else { ", moved from {solar_text(service.due)}" }
    lines.push("  {service.title} for {lunar_text(service.memorial)}{moved}")
    for each in service.honored { lines.push("    {each.name} (generation {each.generation})") }
  }

  earliest = meeting.deadlines.min() else panic("there's a household")
  for date in earliest.through(meeting.date) {
    var names = List<Text>()
    for at, household in family.households {
      if meeting.deadlines[at] == date { names.push(household.name) }
    }

    if not names.is_empty() {
      lines.push("  Invite by {solar_text(date)}: {names.join(", ")}")
    }
  }

  lines
}

// Returns what the secretary should see for this year, or none if the table lacks it.
pub fn World.expected_text(self, year: Int) -> Text? {
  leaves = almanac(@months()).filter(leaf => leaf.year == year)
  span = "{solar_text((try leaves.first()).solar)} to {solar_text((try leaves.last()).solar)}"
  leap =
    leaves.first_where(leaf => leaf.lunar.leap).map(leaf => ", with leap month {leaf.lunar.month}")

  family = @records()
  meetings = expected_meetings(leaves, @public_holidays(), family)
  var lines: List<Text> = ["{family.name}, lunar year {year}", span + (leap else "")]
  if meetings.is_empty() { lines.extend(["", "No gatherings."]) }
  for meeting in meetings { lines.extend(meeting_lines(leaves, family, meeting)) }

  left_out = family.ancestors.filter(
    ancestor => meetings.all(
      meeting => meeting.services.all(each => not each.honored.has(ancestor))
    )
  )
  if not left_out.is_empty() { lines.extend(["", "Rites not yet begun:"]) }
  for each in left_out {
    died_in = each.died_in else panic("anyone else is honored in every year")
    lines.push("  {each.name} (generation {each.generation}), died in lunar year {died_in}")
  }

  lines.join("\n") + "\n"
}

fn World.planned(self, year: Int, chosen_days: [ChosenDay] = []) -> List<Meeting> {
  planned = plan.for_year(Table.new(@months()), @public_holidays(), @records(chosen_days), year)
  planned.gatherings.map(gathering => Meeting {
    date: Date.from_day_number(gathering.day),
    services: gathering.rites.map(rite => Service {
      title: match rite.kind {
        :shared => "Shared rite"
        :combined(name) => "Combined rite \"{name}\""
        :own(_, _) => "Rite"
      },
      memorial: rite.date,
      due: Date.from_day_number(rite.due),
      honored: rite.ancestors,
    }),
    host: gathering.host,
    deadlines: gathering.invitations.map(each => Date.from_day_number(each.send_by)),
  })
}

test "a plan matches the model" (world: World) {
  all_leaves = almanac(world.months())
  for year in middle_year - 2..=middle_year + 2 {
    leaves = all_leaves.filter(leaf => leaf.year == year)
    if leaves.is_empty() {
      expect world.planned(year) fails lunar.OutsideTable.year(..)
    } else {
      expect world.planned(year)
        == expected_meetings(leaves, world.public_holidays(), world.records())
    }
  }
}

fn World.check_against_model(self, chosen_days: [ChosenDay]) {
  for year, leaves in almanac(@months()).group_by(leaf => leaf.year) {
    expected = expected_meetings(leaves, @public_holidays(), @records(chosen_days)) catch _ {
      expect @planned(year, chosen_days) fails UnusableChoice { choice, .. }
        and (choice.year == year or leaves.any(leaf => leaf.solar == choice.date))
      continue
    }

    expect @planned(year, chosen_days) == expected
  }
}

test "a plan matches the model when days are chosen" (world: World, wishes: [Wish?; 6]) {
  world.check_against_model(world.choices(wishes, []))
}

test "a choice is refused just when the model refuses it" (
  world: World,
  wishes: [Wish?; 2],
  whims: [Whim?; 2],
) {
  world.check_against_model(world.choices(wishes, whims))
}

// Rule 10.
// This doesn't use the model. It compares the plans with and without one of the choices.
test "a choice never changes the day of another rite, or anything in another year" (
  world: World,
  wishes: [Wish?; 6],
) {
  var others = world.choices(wishes, [])
  choice = others.pop() else return
  for year in Set.of(world.months().map(month => month.year)) {
    (before, after) = (world.planned(year, others), world.planned(year, others + [choice]))
    if year != choice.year { expect after == before }
    for meeting in before {
      for service in meeting.services {
        date = if year == choice.year and names(choice, service.honored) {
          choice.date
        } else {
          meeting.date
        }

        expect after.any(each => each.date == date and each.services.has(service))
      }
    }
  }
}

// Few drawn worlds have several recent deaths on 1/1, so this moves every death close to one.
fn World.around_new_year(self) -> World {
  var world = copy self
  world.customs.on_eve = true
  for edit person in world.people {
    person.memorial.month %= 3
    person.memorial.day %= 3
    person.died = person.died.map(n => n % 3)
  }

  world
}

// Rule 7
test "a plan matches the model when many have just died around the new year" (drawn: World) {
  world = drawn.around_new_year()
  leaves = almanac(world.months()).filter(leaf => leaf.year == middle_year)
  expect world.planned(middle_year)
    == expected_meetings(leaves, world.public_holidays(), world.records())
}

// This doesn't use the model. An anniversary is 12 months on, or up to 14 across two leap months,
// and the eve and a missing thirtieth can each shift a rite by a day.
test "an own rite falls due about a year after the death, and after the rite before it" (
  shapes: [EdgeYear; 3],
  customs: Customs,
  died_in_first_year: Bool,
) {
  months = months_from(2000, 10_600, shapes.map(each => each.shape()))
  calendar = Table.new(months)
  var family = Family { ..kims(), customs }
  for death in almanac(months) {
    if death.year > 2000 or 2 < death.lunar.day < 29 { continue }
    died_in: time.Year? = if died_in_first_year { 2000 } else { none }
    family.ancestors = [Ancestor { name: "Yi", generation: 28, memorial: death.lunar, died_in }]

    var days: List<Int> = if died_in_first_year { [death.solar.day_number()] } else { [] }
    for year in 2000..=2002 {
      for rite in rites.of_year(family, calendar.year(year)) { days.push(rite.due) }
    }

    expect days.size >= 3
    for at in 1..days.size { expect 12 * 29 - 2 <= days[at] - days[at - 1] <= 14 * 30 + 2 }
  }
}

// Rule 5
test "in a year, no host has two more gatherings than another" (world: World) {
  meetings = world.planned(middle_year)
  hosts = world.records().households.filter(household => household.hosts)
  loads = hosts.map(host => meetings.count(meeting => meeting.host == host.name))
  expect loads.all(load => loads.all(other => load <= other + 1))
}

test "every day of a table converts as the almanac has it" (world: World) {
  months = Table.new(world.months())
  leaves = almanac(world.months())
  for leaf in leaves {
    expect months.date_of(leaf.solar) == lunar.Date { year: leaf.year, month_day: leaf.lunar }
  }

  for outside in [
    leaves[0].solar.day_number() - 1,
    leaves[leaves.size - 1].solar.day_number() + 1,
  ] {
    expect months.date_of(Date.from_day_number(outside)) fails :date(..)
  }
}
