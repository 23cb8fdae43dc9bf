# Reviews

## 2027-01-07, at 4ef52d2: no bug found

### What I tried
- **A separate model,** written from the tickets and NOTES.md after reading the code, against the built
  command's whole output and exit code. That was some 16,000 runs on 4,500 generated families, crowded
  around the new year, leap months and thirtieths, with choices, agreements, excuses and usual hosts.
  They never differed.
- **Files:** as a spreadsheet saves them, in other encodings, cut short, doubled, with repeated or
  misspelled keys, nulls and the largest numbers, and reached through links. Names in Hangul and Hanja,
  stored in different ways. The table's first and last days, and a full disk for the output.
- **The library,** from another project, with a table, an account and a choice built as values.
- **Size:** 200 years of account take 0.5 s for 300 ancestors, 100 households and 2,000 excuses. They
  take 36 s for 2,000 ancestors whose rites aren't combined, 500 households and 20,000 excuses, which
  I don't take for a real lineage.

### For the owner to decide
None of these breaks a stated rule, but each could hurt a user. The worst is first. Each was seen on
the example, changed as it says.

1. **Should a choice be allowed any day?** This is NOTES.md's open question. Kim Tae-jin's rite is due
   on Sun 2027-06-13. Choosing the day before refuses 2027, since he isn't marked movable. Marking him
   gets round that, but for every year: his rite of 2026 goes from 06-23 to 06-21. Even then the next
   Sunday, 2027-06-20, is refused as too far. Nor can Kim Jong-han's movable rite be chosen for its
   own due day, Tue 2027-09-21.
2. **Should a choice be reported in the year that its date is in?** Give Kim Yeong-su a movable rite
   for 12/10, and choose 2028-01-08 with `"year": 2028`, the solar year. The plan for 2027 keeps
   2028-01-02 with no warning. The slip only shows when 2028 is planned, after the rite. With 2072
   typed for 2027, the ticket's first choice is ignored likewise.
3. **Should a plan list the ancestors whose rites haven't begun?** A wrong `died_in` leaves one out with
   no warning. For a death on 2027-01-17, which is 12/10 of lunar 2026, `"died_in": 2027` loses the
   first anniversary. So does 4359, which is 2026 in the Dangi era, and every later one too.
4. **Should a household have a year in which it joins the account?** With `from_year` 2025, adding Busan
   after Seoul credits it with two gatherings by 2026 that it never hosted, takes one each from Daegu
   and Seoul, and changes four hosts of 2027. NOTES.md says that edits change the past, but README.md
   only warns against removing entries.
5. **Should names that look alike be one name?** Kim Tae-jin, listed again with a no-break space in
   his name, is honored twice. Two households that differ only by a doubled or invisible space
   each take turns.
6. **Should a table say whether its last year has a leap month 12?** One that stops before that row is
   accepted, and a rite on the eve of 1/1 comes 29 days early. Such a month is very rare.

These gaps are as the documents say, and the owner has already settled them:
- With every `year` in months.csv one too high, the plan for 2027 has 2026's dates, and honors Kim
  Yeong-su on the day before his death. A `leap` date in a year of death without that month is accepted.
- Someone who died on 12/30 can be honored the next day, in a combined rite.
- With no account, twelve households and five gatherings, one hosts five years running.
- An agreed date whose year is mistyped to before `from_year` is ignored with no warning.
- Rites on one day that aren't combined can be at two houses.

For library users: `plan_text` panics on a plan that the caller has edited to put a gathering outside
its lunar year. `plan_year` never returns such a plan.

## 2027-01-07, second review, at 676daf1: no bug found

### What I tried
- **Real months.** I worked out Korea's lunar months for 1900 to 2100 from the new moons and the sun.
  The example's 74 rows all match. The next two checks use such a table, often around 2033's leap 11.
- **Older versions.** On 600 generated families, the output and exit code match 9aab305's when there
  are no choices (rule 12), and c0857ea's when there's no account either.
- **One change at a time,** on those families, with some 35,000 runs in all. Choices move only their own
  rites. An excuse changes no earlier host. Agreeing the planned host, repeating excuses, or reordering
  heads, choices and `hosting`'s lists changes nothing. `hosts` adds up to the printed plans, `lunar`
  agrees with them, and every deadline recounts.
- **The command line:** odd folder names (Hangul, EUC-KR bytes, quotes, a line break), odd years and
  dates, other time zones and locales, and no standard output.
- **Files:** one folder inside another, a named pipe, a plan given back as input, odd entries in
  holidays.json, and family.json rewritten during 2,000 runs. Each gave a whole plan or a refusal.
- **The library:** records written as JSON and read back, a shortened table, and years out of order.
- **Size:** a combined rite of 50,000, 25,000 couples, and 5,000 usual hosts over 50 years each take
  under a second. 10,000 households that all need a year's notice take 14 s for 300 ancestors.

### For the owner to decide
These are besides the six above. None breaks a stated rule, but each could hurt a user. The worst is
first. Each was seen on the example, changed as it says, and all but the last give no warning.

1. **Should a choice change the hosts of gatherings that are already over?** Start the account in 2027,
   and add Lady Pak of Miryang (27, 8/26) with Andong as her usual host, and Daegu as Kim Jong-han's.
   Seoul hosts on 05-04, and Andong on 06-13. Now choose 2027-09-25 for Kim Jong-han, as the family
   might in August. Those two hosts swap. With Jeju as his usual host, they go from Daegu and Seoul to
   Andong and Daegu, so the account credits Andong with a gathering that Seoul held. NOTES.md allows
   this, but README.md doesn't tell the secretary to record past hosts as `agreed` first.
2. **Should a household be able to stop hosting from a given year?** With the account from 2027, setting
   Daegu's `"hosts": false` in 2028 takes away the gathering that it held in 2027, and moves that year's
   shared rite from Seoul to Andong. An excuse through 9999-12-31 avoids this, but nothing says so.
   It's the other half of question 4 above.
3. **Should an excuse apply before the account starts?** Give Kim Yeong-su the date 12/10, start the
   account in 2028, and excuse Andong from 2028-01-01 through 2028-12-31. Andong still hosts on
   2028-01-05, which is in lunar 2027.
4. **Should a year with no holidays at all be refused?** Raise `through` to 2029-12-31 and enter none.
   Seoul's deadline for 2029-09-29 is then 09-24, which is Chuseok's substitute holiday. With Chuseok
   entered, it's 09-20.
5. **Should a memorial date that goes unused be reported?** Generation 8, typed for Kim Yeong-su's 28,
   puts the head's father in the shared rite and drops his own. Two couples that both call their
   combined rite "Grandparents" become one rite, on the first couple's date.
6. **Should a new head be able to start within a year?** If the head changes in the autumn of 2027 and
   `from_year` says 2027, Kim Yong-gyun is in November's shared rite, after his rite at home in May.
   Saying 2028 avoids it, but README.md doesn't say which year to give.
7. **Should README.md ask for a Korean almanac in particular?** A table in which 2027 begins on 02-06,
   as China's does, is accepted, and a rite in month 1 comes a day early.
8. **Should a fault in holidays.json name its date?** Two holidays on one day, as on 2028-10-03, have
   to share an entry. Listing both gives only `"days.*": appears twice`, and a mistyped date isn't
   named either, so the secretary has to search the whole list.
