// Writes a plan, or the account of hosting, as text for the secretary.
import time
import ./account { Tally }
import ./family { Ancestor }
import ./lunar { Day, Year }
import ./plan { Gathering, Plan }
import ./rites { Rite }
import ./week

pub fn text(family_name: Str, plan: Plan) -> Text {
  year = plan.year
  var out = "{family_name}, lunar year {year.number}\n"
  out.add("{show(year.first_day)} to {show(year.last_day)}")
  if year.months.first_where(month => month.leap) is some(leap) {
    out.add(", with leap month {leap.number}")
  }

  out.add("\n")
  if plan.gatherings.is_empty() { out.add("\nNo gatherings.\n") }
  for gathering in plan.gatherings { add_gathering(edit out, year, gathering) }
  if not plan.not_yet_begun.is_empty() { out.add("\nRites not yet begun:\n") }
  for ancestor in plan.not_yet_begun {
    out.add("  {name_of(ancestor)}")
    if ancestor.died_in is some(died_in) { out.add(", died in lunar year {died_in}") }
    out.add("\n")
  }

  out
}

fn add_gathering(edit out: Text, year: Year, gathering: Gathering) {
  lunar_date = year.month_day(gathering.day)
  out.add("\n{show(gathering.day)} (lunar {lunar_date}), hosted by {gathering.host}\n")
  for rite in gathering.rites { add_rite(edit out, rite) }

  by_deadline = gathering.invitations.sorted_by(invitation => invitation.send_by)
  for batch in by_deadline.chunks_by(invitation => invitation.send_by) {
    households = batch.map(invitation => invitation.household).join(", ")
    out.add("  Invite by {show(batch[0].send_by)}: {households}\n")
  }
}

fn add_rite(edit out: Text, rite: Rite) {
  title = match rite.kind {
    :shared => "Shared rite"
    :combined(name) => "Combined rite \"{name}\""
    :own(_, _) => "Rite"
  }

  out.add("  {title} for {rite.date}")
  if rite.day != rite.due { out.add(", moved from {show(rite.due)}") }
  out.add("\n")
  for ancestor in rite.ancestors { out.add("    {name_of(ancestor)}\n") }
}

fn name_of(ancestor: Ancestor) -> Text { "{ancestor.name} (generation {ancestor.generation})" }

fn show(day: Day) -> Text { "{week.short_name(day)} {time.Date.from_day_number(day)}" }

pub fn account_text(tallies: [Tally]) -> Text {
  tallies
    .map(
      each => "{each.household}: {each.this_year} this year, {each.in_all} in all, {each.shared} shared\n"
    )
    .join("")
}
