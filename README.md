# Ancestral Rite Calendar

This is for the secretary of a Korean lineage association, who keeps the ancestors' memorial dates by
the lunar calendar. It turns those dates into a year's gatherings, each with a solar date, a host and
deadlines for the invitations. It's a Stet library, with a small command that drives it.

Each recent ancestor has a yearly rite at home. Several of them, such as a couple, can be honored
together in a **combined rite**. The older generations have no rites of their own, and are all honored
once a year in the **shared rite**. Households host by turns, or by an account of who has hosted.

## Running it
Run these in this folder. They build the command, and plan lunar year 2027 for an example family.

```sh
stet build src/rites/main.stet -o tmp/rites
tmp/rites plan example 2027
```

That prints [example/2027.txt](example/2027.txt), where a gathering looks like this:

    Sun 2027-09-19 (lunar 8/19), hosted by Seoul
      Combined rite "Jong-han and his wife" for 8/22, moved from Tue 2027-09-21
        Kim Jong-han (generation 26)
        Lady Yi of Jeonju (generation 26)
      Invite by Tue 2027-08-03: Toronto
      Invite by Wed 2027-09-01: Jeju
      Invite by Wed 2027-09-08: Andong, Daegu, Seoul

A plan ends with anyone who isn't honored that year, in the order of the records. Check that list, since
a wrong `died_in` puts an ancestor there. A death on 2027-01-17, for one, is in lunar year 2026.

    Rites not yet begun:
      Kim Yeong-su (generation 28), died in lunar year 2027

Two more commands give a day's lunar date, and what each household has hosted by a year's end.

```sh
tmp/rites lunar example 2028-06-23
tmp/rites hosts example_with_account 2027
```

The exit code is 1 if the files don't cover what was asked, a chosen day can't be used or a year can't
be hosted as arranged, 2 for a faulty file or command line, and 3 if output was lost. A closed pipe
ends it quietly, with 141.

## What the secretary supplies
Copy the folder example/, and edit its three files. Its family is made up, and its months and
holidays are samples, so check those against an official almanac. **Use a Korean almanac,** since
China's can differ by a day.

**months.csv** has a row for each lunar month, in order and in whole years, with the columns `year`,
`month`, `leap` (true or false), `first_day` and `days` (29 or 30).

**holidays.json** lists in `days` every public holiday `from` one date `through` another.

**family.json** has the family's `name`, and these:

| Field | Meaning |
|-|-|
| `customs.leap_month` | A death in a leap month is honored in the `regular_month`, or with `leap_month_if_any`, in the leap month when a year repeats that same month. Other deaths always keep to the regular month. With `on_eve`, a death on leap 1/1 counts as 1/1. |
| `customs.missing_thirtieth` | In a short month, the 30th becomes the `twenty_ninth` or the `next_day`. |
| `customs.on_eve` | If true, rites at home are held the day before. The eve of 1/1 is the last day of each lunar year. |
| `customs.weekend` | A movable rite goes to the Sunday `before`, the Saturday `after` or the `nearest` of the two. |
| `customs.combine_same_day` | If true, rites at home that fall on one day are one gathering. |
| `customs.generations_at_home` | How many generations above the head have rites at home, usually 4. Older ones are in the shared rite. |
| `shared_rite` | Its lunar `date`, and whether it's `movable`. |
| `heads` | The `generation` of each head of the lineage, `from_year` on. The founder's generation is 1. |
| `ancestors` | Each has a `name` and a `generation`, and may have a lunar `memorial` date, the lunar year `died_in`, `movable`, and the name of a `combined_rite` to share with others. |
| `households` | Each has a `name` and the working days of notice that it needs, `notice_days`. They host in this order, apart from those with `"hosts": false`. |
| `first_turn_year` | A lunar year in which the first household has the first turn. |
| `hosting` | Optional. It starts [an account of hosting](#an-account-of-hosting). |
| `chosen_days` | Optional. Each one [chooses a rite's day](#choosing-a-rites-day) for one year. |

**Start a new head in his first whole lunar year.** A head's `from_year` applies from that year's first
day. So if he succeeds in the autumn of 2027, give 2028, or an ancestor whose rite was held at home in
the spring is put in that year's shared rite too.

**Without an account, hosting totals can drift over the years.** The turns are even within each year,
but no year makes up for the ones before it. So one household can end up having hosted more often
than another. Hosts are worked out afresh on each run, so editing the records changes those of past
years too.

**Check the lunar years yourself,** because two slips aren't refused:
- A `year` in months.csv that doesn't match its solar dates, since some registers count years from
  another era. A table that's a year out is accepted.
- A `leap` memorial date in a year of death that had no such month, since most deaths are older than
  the table.

**A faulty record refuses every year.** No household may be listed twice, nor any ancestor twice in one
generation. No two heads may begin in one year, a combined rite needs at least two ancestors, and some
household has to host.

[NOTES.md](NOTES.md) has the finer rules, such as what happens around the new year.

## Choosing a rite's day
When the customs pick a bad day, add this to family.json. Each choice needs all four fields.

    "chosen_days": [
      {"year": 2027, "ancestor": "Kim Jong-han", "generation": 26, "date": "2027-09-25"}]

In that lunar year, the rite that honors that ancestor is held on `date`, with everyone who's in it.
It's printed as moved from the day that it's due, and any other rite of its gathering stays behind.
Hosts, agreements, excuses and deadlines go by the chosen day, so move any agreement along with it.
Gatherings that are earlier than both the chosen day and the day that the rite leaves keep their hosts.

**Only a movable rite can be moved,** and only to a Saturday or Sunday of its lunar year that's less
than a week from the day it's due. A combined rite is movable if all who are honored in it are marked.
A choice that breaks this refuses its year. So does one whose ancestor isn't honored that year, and so
do two that give one rite different dates. Naming an unknown ancestor, or one ancestor twice for a
year, makes the file faulty for every year.

**`year` is the lunar year,** so a choice of 2028-01-08 goes under 2027. Filed under any other year, it
refuses both that one and 2027.

## An account of hosting
Add this to family.json, as example_with_account/ does. Only `from_year` is required, and earlier
years still go by turns.

    "hosting": {"from_year": 2027, "shared_host": "Andong",
      "hosted_before": [{"household": "Seoul", "gatherings": 2}],
      "usual": [{"ancestor": "Kim Tae-jin", "generation": 25, "household": "Andong"}],
      "agreed": [{"date": "2027-06-13", "household": "Jeju"}],
      "excused": [{"household": "Daegu", "from": "2027-05-01", "through": "2027-12-31"}]}

A household is free unless it's `excused` that day, both ends included, and its excuses may overlap.
Gatherings get their hosts in the order printed, and each goes to the first of these:
1. The household `agreed` for the day on which it's held. Use this to say who really hosted, too.
2. A usual host that's free. That's `shared_host` for the shared rite, and at home the `usual` host
   of the first printed ancestor who has a free one.
3. For the shared rite, the free household whose last shared rite is longest ago.
4. At home, the free household with the fewest gatherings this year, including those that it's
   expected to host later, as they'd be with no chosen days. Then it's the smallest total when the year
   began, which includes `hosted_before`, and then the longest since it hosted.

Only the first two can choose a household with `"hosts": false`. The file is faulty if `hosting` names
an unknown household or ancestor, gives a household's count, an ancestor's usual host or an agreed date
twice, or agrees a household for a day on which it's excused.

The `hosts` command needs no holidays.json, and refuses a year that isn't in the account. It prints a
line for each household, in their order:

    Andong: 2 this year, 2 in all, 1 shared

**A year before the account can't change its hosts.** Its plan is refused if a gathering's host is
excused that day, or another household is agreed for it. To spare that host, start the account in that
year. `from_year` is a lunar year, so an account from 2028 doesn't cover 2028-01-05.

**Keep the old entries.** Nothing is saved, so each run works through every year from `from_year`.
They all need their months and records, and removing an old agreement, excuse or choice changes the
account. A gathering that nobody is free for, an agreed date with no gathering, or a choice that can't
be used refuses its year and every later one.

**Record past hosts as `agreed` before you add a household or change its `hosts`.** Do so for every
gathering since `from_year`. Otherwise those years are worked out again with the new list, and the
account credits households that didn't host.

## As a library
These commands start a Stet project beside this folder, and add the library to it.

```sh
library=$PWD
stet new ../my_app tool empty
cd ../my_app
stet add "$library" lineage/rite_calendar
```

[rite_calendar.stet](rite_calendar.stet) lists what it offers. `plan_year` is the entry point, and
`hosting_account` gives the account's figures. They read no files, and their inputs can be built as
values too.

```stet
import lineage/rite_calendar { Family, Holidays, Table, plan_year }
import time

pub fn print_hosts(months_csv: Str, holidays_json: Str, family_json: Str) {
  months = Table.from_csv(months_csv)
  holidays = Holidays.from_json(holidays_json)
  family = Family.from_json(family_json)
  for gathering in plan_year(months, holidays, family, 2027).gatherings {
    Console.print("{time.Date.from_day_number(gathering.day)} at {gathering.host}")
  }
}
```

## What's proved, and what's tested
These are **proved** of the library. The exact claims are in [src/plan.stet](src/plan.stet) and
[src/rules.stet](src/rules.stet), and NOTES.md says how to find those for one rule.
- Planning a year or working out the account never crashes or loops forever, short of running out of
  memory. Each gives an answer exactly when the files cover the year and the records allow it, and
  reports faulty records whatever the year.
- Every ancestor is in a plan exactly once, in the right rite or as not yet begun.
- Every rite is on the day that the customs or a valid choice give. Only a movable one is moved, to a
  weekend of its year: five days at most by the customs, and six by a choice.
- Gatherings are in order of date, and each deadline is the last day that leaves its household the
  full notice.
- Outside the account, hosts take their turns. In it, the host is the one agreed, or else a free usual
  host, or else one that takes turns. No household hosts while it's excused, or against an agreement.
- In a year, no household that takes turns has two more gatherings than another, unless the year is in
  an account that has usual hosts, agreements or excuses.
- A table is accepted exactly when it has whole years of months in order, with at most one leap month
  in each, and ends by 9999-12-31. A solar date is converted exactly when the table has it.

These are only **tested**, on examples, and many of them against slow models on generated families:
- The tests check reading the files, printing, the reason that a refusal gives, and the exit codes.
- They check which usual host comes first, steps 3 and 4 of the account, and its figures.
- They check that an agreement, an excuse or a choice never changes an earlier host.
- They check the order of a gathering's rites, and of the gatherings at home on one day.
- Scripts run the commands and the code on this page, and the largest inputs. A plan for 200,000
  ancestors and 1,000 households takes about a second, and an account of 9,990 years some six.

**The proofs take the records at their word.** A `died_in` that's too late only shows in the list of
rites not yet begun, and one that's too early isn't noticed. A table that stops just before a leap
month 12 is accepted as whole. The proofs also rely on Stet's own libraries for solar dates and
weekdays, and for whether two spellings are one name.

The files are **checked when they're read**, for values out of range, misspelled fields in the JSON,
excuses that end before they begin, and holidays outside their list's span. Nothing checks the months
against the moon, or that the holidays are all there.
