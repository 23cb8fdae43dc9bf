#!/bin/sh
# Runs the built program, $PROGRAM, with a day chosen for every ancestor: in each year of an account
# that spans nearly the whole solar calendar, and in two years of a lineage of 100,000.
set -eu

scratch=$(mktemp -d)
trap 'rm -rf "$scratch"' EXIT
cd "$scratch"

mkdir long wide
python3 - <<'PYTHON'
import datetime, json

first_days, rows, day = {}, ["year,month,leap,first_day,days"], datetime.date(1, 2, 1)
for year in range(1, 9991):
    for month in range(1, 13):
        first_days[year, month] = day
        days = 30 - month % 2
        rows.append(f"{year},{month},false,{day},{days}")
        day += datetime.timedelta(days)

# Half of the ancestors are in the shared rite, on 10/15, and the rest have their own, on 1/15 to 9/15.
def month_of(n):
    return 10 if n % 2 else n % 9 + 1

def named(n):
    return f"조상 {n}", 1 if n % 2 else 5

# The customs would give the Saturday after, unless a rite is due on a Sunday.
def choice(year, n):
    due = first_days[year, month_of(n)] + datetime.timedelta(14)
    sunday = due + datetime.timedelta(6 - due.weekday())
    return dict(zip(["ancestor", "generation"], named(n)), year=year, date=str(sunday))

def write(folder, ancestors, years):
    with open(f"{folder}/months.csv", "w") as file:
        file.write("\n".join(rows) + "\n")
    with open(f"{folder}/holidays.json", "w") as file:
        json.dump({"from": "0001-01-01", "through": "9999-12-31", "days": {}}, file)
    with open(f"{folder}/family.json", "w") as file:
        json.dump({
            "name": "큰 문중",
            "customs": {"leap_month": "regular_month", "missing_thirtieth": "next_day",
                        "on_eve": False, "weekend": "after", "combine_same_day": True,
                        "generations_at_home": 4},
            "shared_rite": {"date": {"month": 10, "day": 15}, "movable": True},
            "heads": [{"from_year": 1, "generation": 6}],
            "ancestors": [
                dict(zip(["name", "generation"], named(n)), movable=True,
                     memorial={"month": month_of(n), "day": 15})
                for n in range(ancestors)
            ],
            "households": [{"name": f"집 {n}", "notice_days": 5} for n in range(3)],
            "first_turn_year": 1,
            "hosting": {"from_year": years[0]},
            "chosen_days": [choice(year, n) for year in years for n in range(ancestors)],
        }, file)

write("long", 4, range(1, 9991))
write("wide", 100_000, range(9989, 9991))
PYTHON

"$PROGRAM" hosts long 9990 > account
test "$(grep -c ': 1 this year, 9990 in all, 3330 shared' account)" = 3

"$PROGRAM" plan wide 9990 > plan
test "$(grep -c 'hosted by' plan)" = 10
test "$(grep -c '^Sun .*hosted by' plan)" = 10
test "$(grep '^    조상' plan | sort -u | wc -l)" -eq 100000
