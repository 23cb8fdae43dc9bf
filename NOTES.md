# Notes

## Open questions
SPEC.md is silent on these. Each has been decided for now, and the owner may want otherwise.

1. **Which year has the eve of New Year's Day?** With rites on the eve, a death on 1/1 is honored
   on the *last* day of each lunar year, so that every year holds exactly one rite. For the same
   reason, a death on 12/30 stays on the 29th of a short last month, even where the custom is
   `next_day`, and a rite that would move to a weekend in another year moves the other way.
2. **May a combined rite move if only some of its ancestors are marked movable?** No. All must be.
3. **Are the days of notice working days?** Yes. Saturdays, Sundays and public holidays don't count.
6. **May two houses host on one day?** Yes. Gatherings that aren't combined take a turn each, so every
   household is invited to both. The alternative is one host for all of a day's gatherings.
7. **Should hosting even out over the years?** It only does so exactly while each year has as many
   gatherings. Otherwise the totals drift apart, since no year looks at the ones before it. The
   alternative is to carry the turns on, which needs the tables for every year since the first.
8. **Should a slip in a lunar year be refused?** It isn't. The table's `year` isn't compared with its
   solar dates, so it may count from another era, and a table that's a year out is accepted. Nor is
   a `leap` memorial date compared with the months of `died_in`.

## Rules that must always hold
1. From the year after death on, every ancestor is honored exactly once in each lunar year, even one
   with a repeated month.
2. A rite is on the day that the family's customs give, unless the family marked it as movable.
   Then it's on a weekend, less than a week from that day.
3. A date outside the supplied tables is refused, and never guessed.
4. The generations that are too old for rites at home are in the shared rite, and nobody else is.
5. Every gathering has a host, and in a year no host has two more gatherings than another.
6. Every household gets its full notice, however the public holidays fall.
7. Nobody is honored in the year of death, except in a rite at home that's due on that year's last
   day, for a death on 1/1 or leap 1/1.
8. With rites on the eve, a rite at home for 1/1 or leap 1/1 is due on the last day of the lunar year.

## Other rules
- A table's last year is taken to be whole, so one that ends with month 12 has no leap month 12.
- A year has at most one leap month, and a table that gives it two is refused.
- The eve is taken after the customs for leap months and thirtieths, and before a move to a weekend.
- From a Wednesday, the `nearest` weekend is the one before. A rite that's due on a weekend stays.
- The shared rite is never on the eve, and never combined with a rite at home. It follows the customs
  for leap months and thirtieths, and isn't held in a year when nobody is in it.
- Gatherings are listed by date, and the shared rite comes first on its day.
- A combined rite is held for the memorial date of its first listed ancestor who is honored at home
  that year. If that ancestor has no date, the year is refused, as it is for anyone with an own rite.
- An ancestor is honored in the year of death exactly when the family keeps the eve, the death was on
  1/1, and the ancestor's rite is at home and goes by a memorial date of 1/1. In a combined rite, that
  date may be the ancestor's own, if nobody who's honored at home that year is listed earlier.
- With rites on the eve, a memorial date of leap 1/1 counts as 1/1, in that rule too, and under either
  custom for leap months. It's still printed as "leap 1/1". This isn't so for the shared rite's date.
- Until an ancestor's rites begin, the ancestor has no bearing on a rite, or on whether it may move.
- A combined rite that only one ancestor names is refused, as a likely misspelling.
- Two spellings are one name, of an ancestor, a household or a combined rite, if they differ only in
  case, in spaces at either end, or in how Unicode stores the same letters. A space inside a name, or
  an invisible character, makes it another name. A combined rite is printed as its first ancestor
  that year has it.
- Two ancestors may share a name only in different generations, and two households may not.
- A year before the first head's is refused.
- Each year's turns start one household further down the list. The shared rite has the first turn,
  and the other gatherings follow by date. So editing the list changes the hosts of past years too.
- Every household is invited to every gathering, including its host. Notice counts the day of sending,
  and not the day of the gathering.
- A deadline may be earlier than the table of months, since it only needs the list of holidays. If any
  count leaves that list, the whole year is refused.
- The command won't follow a link from one of the three files to somewhere outside their folder.
