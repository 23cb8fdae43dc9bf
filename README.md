# Ancestral Rite Calendar

Turns a lineage's lunar memorial dates into yearly gatherings, each with a date, a host and
invitation deadlines. It's a Stet library, with a small command that drives it.

    stet build src/rites/main.stet -o tmp/rites
    tmp/rites plan example 2027         # the gatherings of a lunar year
    tmp/rites hosts FOLDER 2027         # who has hosted what, if the family keeps an account
    tmp/rites lunar example 2028-06-23  # 2028-06-23 is leap 5/1 of lunar year 2028

The first prints [example/2027.txt](example/2027.txt), where a gathering looks like this:

    Sun 2027-09-19 (lunar 8/19), hosted by Seoul
      Combined rite "Jong-han and his wife" for 8/22, moved from Tue 2027-09-21
        Kim Jong-han (generation 26)
        Lady Yi of Jeonju (generation 26)
      Invite by Tue 2027-08-03: Toronto
      Invite by Wed 2027-09-01: Jeju
      Invite by Wed 2027-09-08: Andong, Daegu, Seoul

A plan ends with anyone who isn't honored that year. Check that list, since a wrong `died_in` puts an
ancestor there. A death on 2027-01-17, for one, is in lunar year 2026.

    Rites not yet begun:
      Kim Yeong-su (generation 28), died in lunar year 2027

The exit code is 1 if the files don't cover what was asked, a chosen day can't be used or a year can't
be hosted as arranged, 2 for a faulty file or command line, and 3 if output was lost. A closed pipe
ends it quietly, with 141.

## What the secretary supplies
Copy the folder example/, and edit its three files. Its family is made up, and its months and
holidays are samples, so check those against an official almanac. **Use a Korean almanac,** since
China's can differ by a day.

**months.csv** has a row for each lunar month, in order and in whole years, with the columns `year`,
`month`, `leap` (true or false), `first_day` and `days` (29 or 30).

**holidays.json** lists in `days` every public holiday `from` one date `through` another.

**family.json** has the family's `name`, and these:

| Field | Meaning |
|-|-|
| `customs.leap_month` | A death in a leap month is honored in the `regular_month`, or with `leap_month_if_any`, in the leap month when a year repeats that same month. Other deaths always keep to the regular month. With `on_eve`, a death on leap 1/1 counts as 1/1. |
| `customs.missing_thirtieth` | In a short month, the 30th becomes the `twenty_ninth` or the `next_day`. |
| `customs.on_eve` | If true, rites at home are held the day before. The eve of 1/1 is the last day of each lunar year. |
| `customs.weekend` | A movable rite goes to the Sunday `before`, the Saturday `after` or the `nearest` of the two. |
| `customs.combine_same_day` | If true, rites at home that fall on one day are one gathering. |
| `customs.generations_at_home` | How many generations above the head have rites at home, usually 4. Older ones are in the shared rite. |
| `shared_rite` | Its lunar `date`, and whether it's `movable`. |
| `heads` | The `generation` of each head of the lineage, `from_year` on. The founder's generation is 1. |
| `ancestors` | Each has a `name` and a `generation`, and may have a lunar `memorial` date, the lunar year `died_in`, `movable`, and the name of a `combined_rite` to share with others. |
| `households` | Each has a `name` and the working days of notice that it needs, `notice_days`. They host in this order, apart from those with `"hosts": false`. |
| `first_turn_year` | A lunar year in which the first household has the first turn. |
| `hosting` | Optional. It starts [an account of hosting](#an-account-of-hosting). |
| `chosen_days` | Optional. Each one [chooses a rite's day](#choosing-a-rites-day) for one year. |

**Start a new head in his first whole lunar year.** A head's `from_year` applies from that year's first
day. So if he succeeds in the autumn of 2027, give 2028, or an ancestor whose rite was held at home in
the spring is put in that year's shared rite too.

**Without an account, hosting totals can drift over the years.** The turns are even within each year,
but no year makes up for the ones before it. So one household can end up having hosted more often
than another. Hosts are worked out afresh on each run, so editing the records changes those of past
years too.

**Check the lunar years yourself,** because two slips aren't refused:
- A `year` in months.csv that doesn't match its solar dates, since some registers count years from
  another era. A table that's a year out is accepted.
- A `leap` memorial date in a year of death that had no such month, since most deaths are older than
  the table.

[NOTES.md](NOTES.md) has the finer rules, such as what happens around the new year.

## Choosing a rite's day
When the customs pick a bad day, add this to family.json. Each choice needs all four fields.

    "chosen_days": [
      {"year": 2027, "ancestor": "Kim Jong-han", "generation": 26, "date": "2027-09-25"}]

In that lunar year, the rite that honors that ancestor is held on `date`, with everyone who's in it.
It's printed as moved from the day that it's due, and any other rite of its gathering stays behind.
Hosts, agreements, excuses and deadlines go by the chosen day, so move any agreement along with it.
Gatherings that are earlier than both the chosen day and the day that the rite leaves keep their hosts.

**Only a movable rite can be moved,** and only to a Saturday or Sunday of its lunar year that's less
than a week from the day it's due. A combined rite is movable if all who are honored in it are marked.
A choice that breaks this refuses its year. So does one whose ancestor isn't honored that year, and so
do two that give one rite different dates. Naming an unknown ancestor, or one ancestor twice for a
year, makes the file faulty for every year.

**`year` is the lunar year,** so a choice of 2028-01-08 goes under 2027. Filed under any other year, it
refuses both that one and 2027.

## An account of hosting
Add this to family.json. Only `from_year` is required, and earlier years still go by turns.

    "hosting": {"from_year": 2027, "shared_host": "Andong",
      "hosted_before": [{"household": "Seoul", "gatherings": 2}],
      "usual": [{"ancestor": "Kim Tae-jin", "generation": 25, "household": "Andong"}],
      "agreed": [{"date": "2027-06-13", "household": "Jeju"}],
      "excused": [{"household": "Daegu", "from": "2027-05-01", "through": "2027-12-31"}]}

A household is free unless it's `excused` that day, both ends included, and its excuses may overlap.
Gatherings get their hosts in the order printed, and each goes to the first of these:
1. The household `agreed` for the day on which it's held. Use this to say who really hosted, too.
2. A usual host that's free. That's `shared_host` for the shared rite, and at home the `usual` host
   of the first printed ancestor who has a free one.
3. For the shared rite, the free household whose last shared rite is longest ago.
4. At home, the free household with the fewest gatherings this year, including those that it's
   expected to host later, as they'd be with no chosen days. Then it's the smallest total when the year
   began, which includes `hosted_before`, and then the longest since it hosted.

Only the first two can choose a household with `"hosts": false`. `rites hosts FOLDER YEAR` needs no
holidays.json, and prints a line for each household as at that year's end:

    Andong: 2 this year, 2 in all, 1 shared

**A year before the account can't change its hosts.** Its plan is refused if a gathering's host is
excused that day, or another household is agreed for it. To spare that host, start the account in that
year. `from_year` is a lunar year, so an account from 2028 doesn't cover 2028-01-05.

**Keep the old entries.** Nothing is saved, so each run works through every year from `from_year`.
They all need their months and records, and removing an old agreement, excuse or choice changes the
account. A gathering that nobody is free for, an agreed date with no gathering, or a choice that can't
be used refuses its year and every later one.

**Record past hosts as `agreed` before you add a household or change its `hosts`.** Do so for every
gathering since `from_year`. Otherwise those years are worked out again with the new list, and the
account credits households that didn't host.

## As a library
Add this folder to a Stet project with `stet add FOLDER lineage/rite_calendar`.
[rite_calendar.stet](rite_calendar.stet) lists what it offers. `plan_year` is the entry point, and
`hosting_account` gives the account's figures. They read no files, and their inputs can be built as
values too.

```stet
import lineage/rite_calendar { Family, Holidays, Table, plan_year }
import time

pub fn print_hosts(months_csv: Str, holidays_json: Str, family_json: Str) {
  months = Table.from_csv(months_csv)
  holidays = Holidays.from_json(holidays_json)
  family = Family.from_json(family_json)
  for gathering in plan_year(months, holidays, family, 2027).gatherings {
    Console.print("{time.Date.from_day_number(gathering.day)} at {gathering.host}")
  }
}
```

## What's proved, and what's tested
It's **proved** that `plan_year` and `hosting_account` never crash or loop forever, short of running
out of memory. It's also proved when they answer and when they refuse. Whatever the year, both report
the records as faulty exactly when they aren't sound, which means that they break one of these:
- No household is listed twice, nor any ancestor twice in one generation. No two heads begin in one
  year, each combined rite has at least two ancestors, and some household hosts.
- Any `hosting` names only known households and ancestors, has no household's count, ancestor's usual
  host or agreed date twice, and has no agreement with a household that's excused that day.
- Every choice, for any year, names a known ancestor, and none names one twice for a year.

With sound records, `plan_year` returns a plan exactly when all of these hold:
- The table has the year, and the family has a head for it.
- Each rite at home has a memorial date to go by.
- Each of the year's choices names someone who is honored in it, and those for one rite agree.
- No day of the year is chosen under another `year`.
- A movable rite's chosen day is on a weekend of that lunar year, less than a week from the day that
  it's due. Any other rite's chosen day is the day that it's due.
- The list of holidays covers every household's notice for every rite.
- If the year is in the account, the account can be kept that far. That is, in each year from
  `from_year` through this one, the table and the records give the gatherings, each gathering has a
  possible host, and each agreed date has a gathering.
- If the year is before the account, no gathering's turn falls to a household that's excused that day,
  or on a day for which another is agreed.

With sound records, `hosting_account` returns figures exactly when the year is in the account, and the
account can be kept that far. It lists every household, in order.

These are **proved** of every plan. [src/rules.stet](src/rules.stet) has most of the exact wording.
- Every ancestor is in the plan exactly once, either in a rite or as not yet begun. Those not yet begun
  are in the order of the records.
- Each of the family's ancestors is honored exactly once, from the year after death on, and nobody
  else is. An ancestor with no `died_in` is honored in every year. A combined or shared rite has its
  own date, which may come before an ancestor's first anniversary.
- An ancestor is honored in the year of death exactly when the family keeps the eve, the death was on
  1/1 or leap 1/1, and the rite is at home and for one of those two dates. Nobody is honored sooner.
- The shared rite is for those who are more than `generations_at_home` above that year's head. Of the
  rest, those who name one combined rite are honored together, and the others have a rite each.
- A rite at home is due on the day that the customs give its first ancestor's memorial date. The shared
  rite goes by its own date, and is never on the eve. A date in a regular month is counted from that
  month, even in a year that repeats it.
- With rites on the eve, a rite at home for 1/1 or leap 1/1 is due on the last day of the lunar year.
  Any other rite is due on its lunar date, or a day sooner for the eve. In a month with no thirtieth,
  the custom for that may make it one more day sooner.
- A rite is held on the day that it's due, unless it's marked movable. Then it's on a weekend of that
  lunar year. The customs move it five days at most, and a choice six.
- Every choice whose `year` is the plan's is followed, and no chosen date in that year is passed over.
  No choice changes the day that a rite is due, or the day of another rite, or any day in another year.
- Gatherings are in order of date. Rites at home on one day share a gathering exactly when the family
  combines them, and the shared rite never does.
- Outside the account, hosts take turns. The shared rite has the first, the other gatherings follow by
  date, and each year starts one household further down the list.
- In any year, no household hosts while it's excused, or on a day for which another is agreed.
- In the account, the host is the household agreed for that day, or else one of the gathering's usual
  hosts if any is free, or else one that takes turns. The choice among several such households is only
  tested.
- In a year, no household that takes turns has two more gatherings than another, unless the year is
  in the account and there are usual hosts, agreements or excuses.
- Every household has a deadline for every gathering. It's the last day that leaves the full notice,
  and the list of holidays covers every day that was counted.

It's also **proved** that a list of months is accepted as a table exactly when it runs from a month 1
to a month 12, with no gap, overlap, misnumbered month or second leap month in a year, and ends by
9999-12-31. A solar date is converted exactly when the table has it, and as the table says.

**The proofs take the records at their word.** A `died_in` that's too late only shows in the list of
rites not yet begun, and one that's too early isn't noticed. A table that stops just before a leap
month 12 is accepted as whole.

**The proofs stop** at the library's values. They rely on Stet's own libraries for solar dates and
weekdays, and for whether two spellings are one name (NOTES.md says when). These are only **tested**:
- Reading the three files and printing a plan. The command's output is compared with a model that
  walks a day at a time through generated tables of up to three years. It's also run on examples and
  on damaged files. With choices, that model is compared with the library's plans, and the printed
  plan is checked by examples.
- Which usual host comes first, steps 3 and 4 with their ties, and the account's figures. These are
  compared with a model on generated tables of six years, and on examples.
- That an agreement or an excuse never changes a host on a day before its own, on those tables.
- That a choice never changes the host of a gathering that's earlier than both the chosen day and the
  day that its rite would have had, on those tables.
- Which fault or other reason a refusal gives, its wording, and the exit codes, by examples.
- The order of the rites within a gathering, and of gatherings at home on one day, against the model.
- That an ancestor's own rite is due 12 to 14 months after the death or the rite before it, on
  generated tables of three years.
- That hosting evens out over a round of years that each have as many gatherings, by examples.
- That another project can add the library and run the example above, by a script.
- Size. A script plans for 200,000 ancestors and 1,000 households, which takes about a second.
  Another keeps an account for 9,990 years, in some seven seconds, and one of ten years for 100,000
  ancestors, in three. A third chooses a day for every rite, over as many years and as many ancestors.

The files are **checked when they're read**, for values out of range, misspelled fields in the JSON,
excuses that end before they begin, and holidays outside their list's span. Nothing checks the months
against the moon, or that the holidays are all there.
