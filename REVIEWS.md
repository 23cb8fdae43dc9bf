# Reviews

## 2027-01-07, at 4ef52d2: no bug found

### What I tried
- **A separate model,** written from the tickets and NOTES.md after reading the code, against the built
  command's whole output and exit code. That was some 16,000 runs on 4,500 generated families, crowded
  around the new year, leap months and thirtieths, with choices, agreements, excuses and usual hosts.
  They never differed.
- **Files:** as a spreadsheet saves them, in other encodings, cut short, doubled, with repeated or
  misspelled keys, nulls and the largest numbers, and reached through links. Names in Hangul and Hanja,
  stored in different ways. The table's first and last days, and a full disk for the output.
- **The library,** from another project, with a table, an account and a choice built as values.
- **Size:** 200 years of account take 0.5 s for 300 ancestors, 100 households and 2,000 excuses. They
  take 36 s for 2,000 ancestors whose rites aren't combined, 500 households and 20,000 excuses, which
  I don't take for a real lineage.

### For the owner to decide
None of these breaks a stated rule, but each could hurt a user. The worst is first. Each was seen on
the example, changed as it says.

1. **Should a choice be allowed any day?** This is NOTES.md's open question. Kim Tae-jin's rite is due
   on Sun 2027-06-13. Choosing the day before refuses 2027, since he isn't marked movable. Marking him
   gets round that, but for every year: his rite of 2026 goes from 06-23 to 06-21. Even then the next
   Sunday, 2027-06-20, is refused as too far. Nor can Kim Jong-han's movable rite be chosen for its
   own due day, Tue 2027-09-21.
2. **Should a choice be reported in the year that its date is in?** Give Kim Yeong-su a movable rite
   for 12/10, and choose 2028-01-08 with `"year": 2028`, the solar year. The plan for 2027 keeps
   2028-01-02 with no warning. The slip only shows when 2028 is planned, after the rite. With 2072
   typed for 2027, the ticket's first choice is ignored likewise.
3. **Should a plan list the ancestors whose rites haven't begun?** A wrong `died_in` leaves one out with
   no warning. For a death on 2027-01-17, which is 12/10 of lunar 2026, `"died_in": 2027` loses the
   first anniversary. So does 4359, which is 2026 in the Dangi era, and every later one too.
4. **Should a household have a year in which it joins the account?** With `from_year` 2025, adding Busan
   after Seoul credits it with two gatherings by 2026 that it never hosted, takes one each from Daegu
   and Seoul, and changes four hosts of 2027. NOTES.md says that edits change the past, but README.md
   only warns against removing entries.
5. **Should names that look alike be one name?** Kim Tae-jin, listed again with a no-break space in
   his name, is honored twice. Two households that differ only by a doubled or invisible space
   each take turns.
6. **Should a table say whether its last year has a leap month 12?** One that stops before that row is
   accepted, and a rite on the eve of 1/1 comes 29 days early. Such a month is very rare.

These gaps are as the documents say, and the owner has already settled them:
- With every `year` in months.csv one too high, the plan for 2027 has 2026's dates, and honors Kim
  Yeong-su on the day before his death. A `leap` date in a year of death without that month is accepted.
- Someone who died on 12/30 can be honored the next day, in a combined rite.
- With no account, twelve households and five gatherings, one hosts five years running.
- An agreed date whose year is mistyped to before `from_year` is ignored with no warning.
- Rites on one day that aren't combined can be at two houses.

For library users: `plan_text` panics on a plan that the caller has edited to put a gathering outside
its lunar year. `plan_year` never returns such a plan.
