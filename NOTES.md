# Notes

## Open questions
1. **Whom does the rest of a parted gathering count for, once its first part has been held?** For the
   first usual host among the rites that are still to come, since those are what step 4 counts. The
   alternative is the host that the whole gathering would have had, which could count that household
   twice. Both keep rule 12, and no case of the ticket tells them apart.

## Rules that must always hold
1. From the year after death on, every ancestor is honored exactly once in each lunar year, even one
   with a repeated month. Every ancestor is in every plan exactly once, either in a rite or as not yet
   begun.
2. A rite is on the day that the family's customs give, unless the family marked it as movable.
   Then it's on a weekend, less than a week from that day. A choice never overrides this.
3. A date outside the supplied tables is refused, and never guessed.
4. The generations that are too old for rites at home are in the shared rite, and nobody else is.
5. Every gathering has a host. In a year, no household that takes turns has two more gatherings than
   another, unless the year is in the account of hosting and there are usual hosts, agreements or
   excuses.
6. Every household gets its full notice, however the public holidays fall.
7. Nobody is honored in the year of death, except in a rite at home that's due on that year's last
   day, for a death on 1/1 or leap 1/1.
8. With rites on the eve, a rite at home for 1/1 or leap 1/1 is due on the last day of the lunar year.
9. No plan, in any year, has a household host while it's excused.
10. An agreement or an excuse never changes the host of a gathering on a day before its own. It may
    refuse that gathering's year.
11. A choice never changes the day of another rite, or any day in another year. It may refuse the year
    that its date is in, and in the account, the later ones.
12. A choice never changes the host of a gathering that's earlier than both the chosen day and the day
    that its rite would have had.
13. Records that are faulty for one year are so for every year, even one that the table lacks.

## Other rules
- A table's last year is taken to be whole, so one that ends with month 12 has no leap month 12.
- The table's `year` isn't compared with its solar dates, since some registers count from another era.
  Nor is a `leap` memorial date compared with the months of `died_in`, since most deaths are older
  than the table.
- A year has at most one leap month, and a table that gives it two is refused.
- The eve is taken after the customs for leap months and thirtieths, and before a move to a weekend.
- No custom takes a rite out of its lunar year. A death on 12/30 stays on the 29th of a short last
  month, even where the custom is `next_day`, and a rite that would move to a weekend in another year
  moves the other way.
- A combined rite only moves if all who are honored in it that year are marked movable.
- From a Wednesday, the `nearest` weekend is the one before. A rite that's due on a weekend stays,
  unless another day is chosen for it.
- The shared rite is never on the eve, and never combined with a rite at home. It follows the customs
  for leap months and thirtieths, and isn't held in a year when nobody is in it.
- Gatherings are listed by date, and the shared rite comes first on its day.
- A combined rite is held for the memorial date of its first listed ancestor who is honored at home
  that year. If that ancestor has no date, the year is refused, as it is for anyone with an own rite.
- An ancestor is honored in the year of death exactly when the family keeps the eve, the death was on
  1/1, and the ancestor's rite is at home and goes by a memorial date of 1/1. In a combined rite, that
  date may be the ancestor's own, if nobody who's honored at home that year is listed earlier.
- With rites on the eve, a memorial date of leap 1/1 counts as 1/1, in that rule too, and under either
  custom for leap months. It's still printed as "leap 1/1". This isn't so for the shared rite's date.
- Until an ancestor's rites begin, the ancestor has no bearing on a rite, or on whether it may move.
- A combined or shared rite doesn't wait for a first anniversary in the year after death. So someone
  who died on 12/30, and is second in a combined rite for 1/2 on the eve, is honored the next day.
- A combined rite that only one ancestor names is refused, as a likely misspelling.
- Two spellings are one name, of an ancestor, a household or a combined rite, if they differ only in
  case, in spaces at either end, or in how Unicode stores the same letters. A space inside a name, or
  an invisible character, makes it another name. A combined rite is printed as its first ancestor
  that year has it.
- Two ancestors may share a name only in different generations, and two households may not.
- A year before the first head's is refused.
- Without `hosting`, or before its `from_year`, each year's turns start one household further down the
  list. The shared rite has the first turn, and the other gatherings follow by date. No such year
  looks at the years before it, so the households' totals can drift apart.
- Hosts are worked out afresh on each run, so editing the records changes the hosts of past years too.
- Gatherings that aren't combined take a turn each, even on one day. A family that wants one house for
  a day's rites at home can combine them.
- Days of notice are working days. Saturdays, Sundays and public holidays don't count.
- Every household is invited to every gathering, including its host. Notice counts the day of sending,
  and not the day of the gathering.
- A deadline may be earlier than the table of months, since it only needs the list of holidays. If any
  count leaves that list, the whole year is refused.
- The command won't follow a link from one of the three files to somewhere outside their folder.

## Other rules, for the account of hosting
- README.md gives the four steps that choose a host. Not having hosted since `from_year` is longest of
  all, and remaining ties go round the list, from the household with `from_year`'s first turn.
- Two households that last hosted on the same day have waited equally long.
- A gathering that has its host counts for that host, as it's really held. The rites still to come
  count this year as the gatherings that they'd form with no choices. Each of those counts for the usual
  host, or the shared rite's next host, that it would get from those free on the year's first day.
  A gathering that's printed later on the same day is still to come.
- Only the year that's planned needs holidays. An agreed date after the year that's asked for is
  ignored, and so is one before `from_year` that has no gathering.
- Before `from_year`, an excuse or an agreement that clashes with a turn refuses that year's plan, and
  no other. So an agreement refuses it if two households have turns on that day.
- A fault in an agreement makes the records faulty, even if its date is otherwise ignored.
- An agreement is for the day on which a gathering is held, after any move or choice.
- An ancestor's usual host has no bearing on the shared rite, or before the ancestor's rites begin.
- A household may have several excuses, and they may overlap.
- A host is printed as the list of households spells it.

## Other rules, for chosen days
- README.md says what a choice moves, and which choices are refused.
- Within rule 12, a choice may change the hosts of other gatherings, and in the account, those of later
  years.
- A chosen date outside its lunar year refuses that year, which would otherwise lose the rite (rule 1).
- A choice that's filed under another year refuses the year that its date is in, even if its own year
  is outside the table or before the account, and even if that rite has the date anyway.
- A choice of the day that a rite has anyway is accepted, even if the rite isn't movable.
