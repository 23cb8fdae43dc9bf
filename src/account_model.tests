// Compares the account of hosting with a slow model, which keeps a diary of every gathering and
// reads it afresh for each choice. It takes the gatherings from the plans of the same family
// without `hosting`, which model.tests checks, and shares no logic with the account.
import time { Date }
import ./account
import ./cannot_host { CannotHost }
import ./family { Agreement, Excuse, Family, HostedBefore, Hosting, Name, UsualHost }
import ./lunar { Day, Table }
import ./model { EdgeDate, EdgeYear, Few, Person, Wish, World, names, usable_choices }
import ./notice { Holidays }
import ./plan { Gathering, Plan }
import ./samples { date, months_from }

const first_year = 1997
const last_year = 2002

// A day on or beside a gathering or a year's first day, where a slip would show.
data EdgeDay { landmark: u8, shift: Few }

data Scene {
  world: World,
  shapes: [EdgeYear; 6],
  years_before_account: Few,
  hosted_before: [Few?; 5],
  shared_host: Few?,
  usual: [Few?; 6],
  agreed: [(u8, Few)?; 4],
  stray_agreement: (EdgeDay, Few)?,
  excused: [(EdgeDay, EdgeDay, Few)?; 4],
  wishes: [Wish?; 4],
}

fn Scene.months(self) -> Table {
  Table.new(months_from(first_year, 9900, @shapes.map(each => each.shape())))
}

fn Scene.records(self, hosting: Hosting?) -> Family {
  family = @world.records()
  Family { ..family, hosting, chosen_days: usable_choices(@months(), family, @wishes) }
}

fn Scene.plan_for(self, family: Family, year: Int) -> Plan {
  holidays = Holidays { from: date("1996-01-01"), through: date("2004-01-01"), days: Map() }
  plan.for_year(@months(), holidays, family, year)
}

fn Scene.planned(self, hosting: Hosting?, year: Int) -> Plan { @plan_for(@records(hosting), year) }

fn Scene.plans_by_turn(self) -> List<Plan> {
  List.filled_by(@shapes.size, at => @planned(none, first_year + at))
}

fn EdgeDay.among(self, plans: [Plan]) -> Date {
  landmarks = plans.flat_map(each => [each.year.first_day] + each.gatherings.map(held => held.day))
  Date.from_day_number(landmarks[Int(@landmark) % landmarks.size] + [0, 0, 0, 0, 0, -1, 1][@shift])
}

// Names are in capitals here, and in lower case in the rest of the records.
fn Scene.household(self, drawn: Few) -> Name {
  households = @world.records().households
  households[drawn % households.size].name.upper_ascii()
}

fn Scene.hosting(self, plans: [Plan]) -> Hosting {
  family = @world.records()
  var hosting = Hosting {
    from_year: first_year + @years_before_account % 3,
    shared_host: @shared_host.map(drawn => @household(drawn)),
  }

  for at, household in family.households {
    gatherings = @hosted_before[at] else continue
    hosting.hosted_before.push(HostedBefore { household: household.name.upper_ascii(), gatherings })
  }

  for at, ancestor in reverse family.ancestors.first_items(@usual.size) {
    hosting.usual.push(UsualHost {
      ancestor: ancestor.name.upper_ascii(),
      generation: ancestor.generation,
      household: @household(@usual[at] else continue),
    })
  }

  for drawn in @excused {
    (one, other, household) = drawn else continue
    ends = [one.among(plans), other.among(plans)].sorted()
    hosting.excused.push(Excuse {
      household: @household(household),
      from: ends[0],
      through: ends[1],
    })
  }

  var agreements = List<(Date, Few)>()
  days = plans.flat_map(each => each.gatherings.map(held => Date.from_day_number(held.day)))
  for drawn in @agreed {
    (at, household) = drawn else continue
    if not days.is_empty() { agreements.push((days[Int(at) % days.size], household)) }
  }

  if @stray_agreement is some((day, household)) { agreements.push((day.among(plans), household)) }

  // Any others would make the records faulty, which family.tests covers.
  for (day, drawn) in agreements {
    household = @household(drawn)
    if is_free(hosting, household, day) and not hosting.agreed.any(each => each.date == day) {
      hosting.agreed.push(Agreement { date: day, household })
    }
  }

  hosting
}

// In few drawn scenes does a choice join or part gatherings that have usual hosts. So in this one,
// six movable rites early in the year mostly have usual hosts, and many fall within days of 2/1.
// Two earlier rites have none.
data Crowd { scene: Scene, days: [Few; 6], usual: [Few; 6], wishes: [Wish; 4] }

// All of a crowd's choices are for this year of the table.
const second_year: u8 = 1

fn person_on(month: Few, day: Few) -> Person {
  memorial = EdgeDate { month, day, leap: false }
  Person { generation: 6, memorial, died: none, movable: true, combined: none, spelling: 0 }
}

fn Crowd.as_scene(self) -> Scene {
  var scene = copy @scene
  scene.world.people = @days.map(day => if day < 3 { person_on(2, day) } else { person_on(1, day) })
    + [person_on(1, 2), person_on(1, 3)]
    + scene.world.people.first_items(2)
  scene.world.other_households[0] = (0, true)
  scene.world.other_households[1] = (0, true)
  for at, drawn in @usual {
    scene.usual[at] = if drawn < 6 { drawn } else { none }
  }

  for at, wish in @wishes { scene.wishes[at] = Wish { ..wish, year: second_year } }
  scene.years_before_account %= 2
  scene
}

// The model
data Entry { year: Int, day: Day, is_shared: Bool, host: Text }

data Diary { family: Family, hosting: Hosting, entries: List<Entry> = [] }

fn is_free(hosting: Hosting, name: Str, day: Date) -> Bool {
  not hosting.excused.any(
    each => each.household.equals_no_case_ascii(name) and each.from <= day and day <= each.through
  )
}

// The host is free, and no other household is agreed for that day.
fn suits(hosting: Hosting, gathering: Gathering) -> Bool {
  day = Date.from_day_number(gathering.day)
  is_free(hosting, gathering.host, day)
    and hosting.agreed.all(
      each => each.date != day or each.household.lower_ascii() == gathering.host
    )
}

fn Diary.hosted(self, name: Str) -> List<Entry> { @entries.filter(entry => entry.host == name) }

fn Diary.total_before(self, name: Str, year: Int) -> Int {
  @hosting.hosted_before
      .filter(each => each.household.lower_ascii() == name)
      .sum(each => each.gatherings)
    + @hosted(name).count(entry => entry.year < year)
}

fn Diary.free_in_turn(self, day: Day) -> List<Name> {
  var queue = @family.households.filter(each => each.hosts).map(each => each.name)
  for _ in @family.first_turn_year..@hosting.from_year { queue.rotate_left(1) }
  for _ in @hosting.from_year..@family.first_turn_year { queue.rotate_right(1) }
  queue.filter(name => is_free(@hosting, name, Date.from_day_number(day)))
}

fn Diary.by_steps_2_and_3(self, gathering: Gathering, day: Day) -> Text? {
  is_shared = gathering.rites[0].kind is :shared
  wanted = if is_shared {
    [@hosting.shared_host].filter_map(name => name)
  } else {
    gathering.rites.flat_map(rite => rite.ancestors).flat_map(ancestor => {
      @hosting.usual
        .filter(each => each.ancestor.lower_ascii() == ancestor.name)
        .map(each => each.household)
    })
  }

  for name in wanted {
    if is_free(@hosting, name, Date.from_day_number(day)) { return name.lower_ascii() }
  }

  if not is_shared { return none }

  // Each host of a shared rite goes to the back of the queue.
  var queue = @free_in_turn(day)
  for entry in @entries {
    if entry.is_shared and queue.find(entry.host) is some(at) { queue.push(queue.remove(at)) }
  }

  queue.first()
}

// Adds the year's gatherings to the diary. `unchosen` is the same year with no choices.
fn Diary.add(edit self, by_turn: Plan, unchosen: Plan) fails CannotHost {
  year = by_turn.year
  for agreement in @hosting.agreed {
    day = agreement.date.day_number()
    if year.first_day <= day <= year.last_day and by_turn.gatherings.all(each => each.day != day) {
      fail CannotHost.no_gathering(agreement.date)
    }
  }

  on_first_day = copy self
  for at, gathering in by_turn.gatherings {
    day = Date.from_day_number(gathering.day)
    to_come = by_turn.gatherings[at + 1..].flat_map(each => each.rites.map(rite => rite.kind))
    ahead = unchosen.gatherings
      .map(each => Gathering { ..each, rites: each.rites.filter(rite => to_come.has(rite.kind)) })
      .filter(each => not each.rites.is_empty())
      .filter_map(each => on_first_day.by_steps_2_and_3(each, year.first_day))
    by_burden = @free_in_turn(gathering.day).sorted_by(
      name => (
        @hosted(name).count(entry => entry.year == year.number)
          + ahead.count(other => other == name),
        @total_before(name, year.number),
        @hosted(name).last().map(entry => Int(entry.day)) else 0,
      )
    )

    is_shared = gathering.rites[0].kind is :shared
    var choices =
      @hosting.agreed.filter(each => each.date == day).map(each => each.household.lower_ascii())
    if @by_steps_2_and_3(gathering, gathering.day) is some(name) { choices.push(name) }
    if not is_shared { choices.extend(by_burden.map(name => "{name}")) }
    host = choices.first() else fail CannotHost.nobody_free(day)
    @entries.push(Entry { year: year.number, day: gathering.day, is_shared, host })
  }
}

fn Diary.tallies(self, year: Int) -> List<account.Tally> {
  @family.households.map(each => account.Tally {
    household: each.name,
    this_year: @hosted(each.name).count(entry => entry.year == year),
    in_all: @total_before(each.name, year + 1),
    shared: @hosted(each.name).count(entry => entry.is_shared),
  })
}

fn Scene.check_against_model(self, plans: [Plan], hosting: Hosting) {
  family = @records(hosting)
  var diary = Diary { family, hosting }, refusal: CannotHost? = none
  for by_turn in plans {
    year = by_turn.year.number
    if year < hosting.from_year {
      if by_turn.gatherings.all(each => suits(hosting, each)) {
        expect @planned(hosting, year) == by_turn
      } else {
        expect @planned(hosting, year) fails CannotHost(_)
      }

      continue
    }

    if refusal is none {
      unchosen = @plan_for(@world.records(), year)
      diary.add(by_turn, unchosen) catch e { refusal = e }
    }

    if refusal is some(reason) {
      expect @planned(hosting, year) fails CannotHost(e) and e == reason
      expect account.for_year(@months(), family, year) fails CannotHost(e) and e == reason
      continue
    }

    // Nothing but the hosts may differ from the plan by turns.
    var expected = copy by_turn
    for at, entry in diary.entries.filter(entry => entry.year == year) {
      expected.gatherings[at].host = entry.host
    }

    expect @planned(hosting, year) == expected
    expect account.for_year(@months(), family, year) == diary.tallies(year)
  }
}

test "plans and accounts match the model" (scene: Scene) {
  plans = scene.plans_by_turn()
  scene.check_against_model(plans, scene.hosting(plans))
}

// Rule 29.
// With no arrangements, no year is refused, and the rules for ties decide far more.
test "plans and accounts match the model when nothing is arranged" (scene: Scene) {
  plans = scene.plans_by_turn()
  drawn = scene.hosting(plans)
  hosting = Hosting { from_year: drawn.from_year, hosted_before: drawn.hosted_before }
  scene.check_against_model(plans, hosting)
}

// Rule 30
test "plans and accounts match the model when choices join and part gatherings" (crowd: Crowd) {
  scene = crowd.as_scene()
  plans = scene.plans_by_turn()
  scene.check_against_model(plans, scene.hosting(plans))
}

// Rule 9.
// This doesn't use the model. It drops all the agreements and excuses from some day on.
test "an agreement or an excuse never changes a host before its own day" (scene: Scene, drawn: u8) {
  hosting = scene.hosting(scene.plans_by_turn())
  starts = hosting.agreed.map(each => each.date) + hosting.excused.map(each => each.from)
  if starts.is_empty() { return }

  start = starts[Int(drawn) % starts.size]
  without = Hosting {
    ..hosting,
    agreed: hosting.agreed.filter(each => each.date < start),
    excused: hosting.excused.filter(each => each.from < start),
  }

  for year in first_year..=last_year {
    planned = scene.planned(hosting, year) catch CannotHost(_) { continue }
    before = planned.gatherings.filter(each => each.day < start.day_number())
    if before.is_empty() { continue }

    other = scene.planned(without, year) catch CannotHost(e) {
      // A dropped agreement may have been the only way to host its day.
      expect e is :nobody_free(day)
        and day >= start
        and hosting.agreed.any(each => each.date == day)
      continue
    }

    expect other.gatherings.first_items(before.size) == before
  }
}

// This doesn't use the model. It compares the plans with and without each of the choices.
fn Scene.check_earlier_hosts(self) {
  // An agreement would refuse the plan that has no gathering on its day.
  family = @records(Hosting { ..@hosting(@plans_by_turn()), agreed: [] })
  for choice in family.chosen_days {
    without = Family { ..family, chosen_days: family.chosen_days.filter(each => each != choice) }
    (before, after) = (
      @plan_for(without, choice.year),
      @plan_for(family, choice.year),
    ) catch CannotHost(_) {
      continue
    }

    left = before.gatherings.first_where(
      each => each.rites.any(rite => names(choice, rite.ancestors))
    ) else panic("the choice can be used")
    start = min(left.day, choice.date.day_number())
    expect after.gatherings.filter(each => each.day < start)
      == before.gatherings.filter(each => each.day < start)
  }
}

// Rule 11
test "a choice never changes a host before both its day and the one that it leaves" (crowd: Crowd) {
  crowd.scene.check_earlier_hosts()
  crowd.as_scene().check_earlier_hosts()
}
