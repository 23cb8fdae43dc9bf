#!/bin/sh
# Runs the built program, $PROGRAM, on an account that spans nearly the whole solar calendar, and on
# one with far more ancestors, households and arrangements than a real lineage has.
set -eu

scratch=$(mktemp -d)
trap 'rm -rf "$scratch"' EXIT
cd "$scratch"

mkdir long wide
python3 - <<'PYTHON'
import datetime, json

first_days, rows, day = {}, ["year,month,leap,first_day,days"], datetime.date(1, 2, 1)
for year in range(1, 9991):
    for month in range(1, 13):
        first_days[year, month] = day
        days = 30 - month % 2
        rows.append(f"{year},{month},false,{day},{days}")
        day += datetime.timedelta(days)

def write(folder, ancestors, households, hosting):
    with open(f"{folder}/months.csv", "w") as file:
        file.write("\n".join(rows) + "\n")
    with open(f"{folder}/holidays.json", "w") as file:
        json.dump({"from": "0001-01-01", "through": "9999-12-31", "days": {}}, file)
    with open(f"{folder}/family.json", "w") as file:
        json.dump({
            "name": "큰 문중",
            "customs": {"leap_month": "regular_month", "missing_thirtieth": "next_day",
                        "on_eve": False, "weekend": "after", "combine_same_day": True,
                        "generations_at_home": 4},
            "shared_rite": {"date": {"month": 10, "day": 15}},
            "heads": [{"from_year": 1, "generation": 6}],
            "ancestors": [{"name": "시조", "generation": 1}] + [
                {"name": f"조상 {n}", "generation": 5,
                 "memorial": {"month": n % 12 + 1, "day": n // 12 % 29 + 1}}
                for n in range(ancestors)
            ],
            "households": [{"name": f"집 {n}", "notice_days": 5} for n in range(households)]
                + [{"name": "먼 집", "notice_days": 5, "hosts": False}],
            "first_turn_year": 1,
            "hosting": hosting,
        }, file)

# Each year has five gatherings, of which one is agreed, and some household is excused.
write("long", 4, 12, {
    "from_year": 1,
    "agreed": [{"date": str(first_days[year, 1]), "household": "먼 집"} for year in range(1, 9991)],
    "excused": [{"household": f"집 {year % 12}", "from": str(first_days[year, 2]),
                 "through": str(first_days[year, 11])} for year in range(1, 9991)],
})

# Each year has 349 gatherings. The usual host of every one at home is always excused.
write("wide", 100_000, 1000, {
    "from_year": 9981,
    "usual": [{"ancestor": f"조상 {n}", "generation": 5, "household": "집 0"} for n in range(100_000)],
    "excused": [{"household": "집 0", "from": "0001-01-01", "through": "9999-12-31"}],
})
PYTHON

in_all() { sed 's/.* \([0-9]*\) in all.*/\1/' account | awk '{ sum += $1 } END { print sum }'; }

"$PROGRAM" hosts long 9990 > account
test "$(in_all)" = $((9990 * 5))
grep -qx '먼 집: 1 this year, 9990 in all, 0 shared' account
"$PROGRAM" plan long 9990 > plan
test "$(grep -c 'hosted by' plan)" = 5
test "$(grep -c 'hosted by 집 6$' plan)" = 0

"$PROGRAM" hosts wide 9990 > account
test "$(in_all)" = $((10 * 349))
grep -qx '집 0: 0 this year, 0 in all, 0 shared' account
test "$(grep -c ' 1 this year' account)" = 349
test "$(grep -c ' 1 shared' account)" = 10
test "$(grep -c ' [34] in all, 0 shared' account)" = 989
"$PROGRAM" plan wide 9990 > plan
test "$(grep 'hosted by' plan | sed 's/.*hosted by //' | sort -u | wc -l)" -eq 349
