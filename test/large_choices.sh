#!/bin/sh
# Runs the built program, $PROGRAM, with a day chosen for every ancestor: in each year of an account
# that spans nearly the whole solar calendar, and in two years of a lineage of 100,000.
set -eu

support=$(cd "$(dirname "$0")/support" && pwd)
scratch=$(mktemp -d)
trap 'rm -rf "$scratch"' EXIT
cd "$scratch"

PYTHONPATH="$support" python3 -B - <<'PYTHON'
import datetime, lineage

# Half of the ancestors are in the shared rite, on 10/15, and the rest have their own, on 1/15 to 9/15.
def month_of(n):
    return 10 if n % 2 else n % 9 + 1

def named(n):
    return f"조상 {n}", 1 if n % 2 else 5

# The customs would give the Saturday after, unless a rite is due on a Sunday.
def choice(year, n):
    due = lineage.first_days[year, month_of(n)] + datetime.timedelta(14)
    sunday = due + datetime.timedelta(6 - due.weekday())
    return dict(zip(["ancestor", "generation"], named(n)), year=year, date=str(sunday))

def write(folder, ancestors, years):
    lineage.write(
        folder,
        shared_rite_moves=True,
        ancestors=[
            dict(zip(["name", "generation"], named(n)), movable=True,
                 memorial={"month": month_of(n), "day": 15})
            for n in range(ancestors)
        ],
        households=lineage.households(3),
        hosting={"from_year": years[0]},
        chosen_days=[choice(year, n) for year in years for n in range(ancestors)],
    )

write("long", 4, lineage.years)
write("wide", 100_000, range(9989, 9991))
PYTHON

"$PROGRAM" hosts long 9990 > account
test "$(grep -c ': 1 this year, 9990 in all, 3330 shared' account)" = 3

"$PROGRAM" plan wide 9990 > plan
test "$(grep -c 'hosted by' plan)" = 10
test "$(grep -c '^Sun .*hosted by' plan)" = 10
test "$(grep '^    조상' plan | sort -u | wc -l)" -eq 100000
