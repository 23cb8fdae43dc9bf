# Notes

No question about the spec is open.

A comment on each claim or test that checks a rule gives its number. To find those of rule 5, run
`git grep -nw "Rule 5" src test`.

## Rules that must always hold
1. From the year after death on, every ancestor is honored exactly once in each lunar year, even one
   with a repeated month. Every ancestor is in every plan exactly once, either in a rite or as not yet
   begun.
2. A rite is on the day that the family's customs give, unless the family marked it as movable.
   Then it's on a weekend, less than a week from that day. A choice never overrides this.
3. A date outside the supplied tables is refused, and never guessed.
4. The generations that are too old for rites at home are in the shared rite, and nobody else is.
5. Every gathering has a host. In a year, no household that takes turns has two more gatherings than
   another, unless the year is in the account of hosting and there are usual hosts, agreements or
   excuses.
6. Every household gets its full notice, however the public holidays fall.
7. With rites on the eve, a rite at home for 1/1 is due on the last day of the lunar year. An ancestor
   is honored in the year of death exactly when that death was on 1/1 and the ancestor's rite is such a
   rite, and never sooner. A combined rite may go by that ancestor's own date, as rule 19 says. Here a
   memorial date of leap 1/1 counts as 1/1, under either custom for leap months, though it's still
   printed as "leap 1/1".
8. No plan, in any year, has a household host while it's excused.
9. An agreement or an excuse never changes the host of a gathering on a day before its own. It may
   refuse that gathering's year.
10. A choice never changes the day of another rite, or any day in another year. It may refuse a year
    (rule 32).
11. A choice never changes the host of a gathering that's earlier than both the chosen day and the day
    that its rite would have had. It may change other hosts, and in the account, those of later years.
12. Records that are faulty for one year are so for every year, even one that the table lacks.

## Other rules
These are the ones that neither SPEC.md nor README.md gives.

### Days and rites
13. A year has at most one leap month, and a table that gives it two is refused.
14. A year before the first head's is refused.
15. The eve is taken after the customs for leap months and thirtieths, and before a move to a weekend.
16. No custom takes a rite out of its lunar year. A death on 12/30 stays on the 29th of a short last
    month, even where the custom is `next_day`, and a rite that would move to a weekend in another year
    moves the other way.
17. From a Wednesday, the `nearest` weekend is the one before. A rite that's due on a weekend stays,
    unless another day is chosen for it.
18. The shared rite is never on the eve, and never in one gathering with a rite at home. It follows the
    customs for leap months and thirtieths, even for leap 1/1, and isn't held in a year when nobody is
    in it.
19. A combined rite takes its memorial date, and the spelling of its name, from its first listed
    ancestor who is honored at home that year. If that ancestor has no date, the year is refused, as it
    is for anyone with an own rite.
20. Until an ancestor's rites begin, the ancestor has no bearing on a rite, on whether it may move, or
    on its usual host.
21. A combined or shared rite doesn't wait for a first anniversary in the year after death. So someone
    who died on 12/30, and is second in a combined rite for 1/2 on the eve, is honored the next day.
22. Gatherings are listed by date, and the shared rite comes first on its day.

### Names, files and notice
23. Two spellings are one name, of an ancestor, a household or a combined rite, if they differ only in
    case, in spaces at either end, or in how Unicode stores the same letters. A space inside a name, or
    an invisible character, makes it another name. A host is printed as the list of households spells it.
24. The command won't follow a link from one of the three files to somewhere outside their folder.
25. Every household is invited to every gathering, including its host. Notice counts the day of
    sending, but not the day of the gathering, a Saturday, a Sunday or a public holiday.
26. Only the year that's planned needs holidays. A deadline may be earlier than the table of months,
    but if any count leaves the list of holidays, the whole year is refused.

### Hosts
27. Outside the account, each year's turns start one household further down the list. The shared rite
    has the first turn, and the other gatherings follow by date. They take a turn each, even on one
    day, so an agreement for a day on which two households have turns refuses that year.
28. An ancestor's usual host has no bearing on the shared rite.
29. In steps 3 and 4 of the account, not having hosted since `from_year` is longest of all, and two
    households that last hosted on the same day have waited equally long. Remaining ties go round the
    list, from the household with `from_year`'s first turn.
30. In step 4, a gathering that has its host counts for that host, as it's really held. The rites still
    to come, even later on the same day, count as the gatherings that they'd form with no choices. Each
    counts for the usual host, or the shared rite's next host, that it would get from those free on the
    year's first day. So once the first part of a parted gathering has been held, the rest counts for
    its own first usual host.
31. An agreed date after the year that's asked for is ignored, and so is one before `from_year` that has
    no gathering. A fault in such an agreement still makes the records faulty.

### Chosen days
32. A choice that's filed under the wrong year refuses both that year and the one that its date is in,
    and in the account, the later ones. It refuses the year of its date even if its own year is outside
    the table or before the account, and even if its rite has that date anyway.
33. A choice of the day that a rite has anyway is accepted, even if the rite isn't movable.
