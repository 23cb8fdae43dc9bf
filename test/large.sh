#!/bin/sh
# Runs the built program, $PROGRAM, on a table that nearly fills the solar calendar, and on a
# lineage far larger than a real one.
set -eu

scratch=$(mktemp -d)
trap 'rm -rf "$scratch"' EXIT
cd "$scratch"

mkdir large
python3 - <<'PYTHON'
import datetime, json

with open("large/months.csv", "w") as table:
    table.write("year,month,leap,first_day,days\n")
    day, count = datetime.date(1, 2, 1), 0
    for year in range(1, 9991):
        for month in range(1, 13):
            is_repeated = year * 7 % 19 < 7 and month == year % 12 + 1
            for leap in ["false", "true"][: 1 + is_repeated]:
                days = 30 - count % 2
                table.write(f"{year},{month},{leap},{day},{days}\n")
                day, count = day + datetime.timedelta(days), count + 1

holidays = {f"{year:04}-{month:02}-03": "휴일" for year in range(1, 10000) for month in range(1, 13)}
with open("large/holidays.json", "w") as file:
    json.dump({"from": "0001-01-01", "through": "9999-12-31", "days": holidays}, file)

ancestors = [
    {"name": f"조상 {n}", "generation": n % 30 + 1, "movable": n % 7 == 0,
     "memorial": {"month": n // 30 % 12 + 1, "day": n // 360 % 30 + 1, "leap": n % 11 == 0}}
    for n in range(100_000)
]

# All of these have just died on 1/1. Only those whose rite is led by one of them are honored.
ancestors.append({"name": "어른", "generation": 30, "combined_rite": "봄",
                  "memorial": {"month": 3, "day": 3}})
ancestors += [
    {"name": f"고인 {n}", "generation": 30, "combined_rite": ["봄", "설"][n % 2],
     "memorial": {"month": 1, "day": 1}, "died_in": 9975}
    for n in range(100_000)
]
with open("large/family.json", "w") as file:
    json.dump({
        "name": "큰 문중",
        "customs": {"leap_month": "leap_month_if_any", "missing_thirtieth": "next_day",
                    "on_eve": True, "weekend": "after", "combine_same_day": True,
                    "generations_at_home": 4},
        "shared_rite": {"date": {"month": 10, "day": 15}},
        "heads": [{"from_year": 1, "generation": 31}],
        "ancestors": ancestors,
        "households": [{"name": f"집 {n}", "notice_days": n % 60 + 1} for n in range(1000)],
        "first_turn_year": 1,
    }, file)
PYTHON

# 9975 repeats a month. Each ancestor has to appear in it exactly once.
"$PROGRAM" plan large 9975 > plan
grep -q 'with leap month' plan
test "$(grep -c '^    조상' plan)" = 100000
test "$(grep '^    조상' plan | sort -u | wc -l)" -eq 100000
test "$(grep -c '^    고인' plan)" = 50000
test "$(grep -c '^    고인 [0-9]*[13579] ' plan)" = 50000
test "$(grep -c '^  고인' plan)" = 50000
test "$(grep -c '^  고인 [0-9]*[02468] (generation 30), died in lunar year 9975$' plan)" = 50000

test "$("$PROGRAM" lunar large 0001-02-01)" = "0001-02-01 is 1/1 of lunar year 1"

code=0
"$PROGRAM" plan large 9991 > refused 2> message || code=$?
test "$code" = 1
test ! -s refused
grep -q 'outside the table' message

# A plan that couldn't be written mustn't pass for a whole one.
code=0
"$PROGRAM" plan large 9975 > /dev/full 2> message || code=$?
test "$code" = 3
grep -q 'the output is incomplete' message
