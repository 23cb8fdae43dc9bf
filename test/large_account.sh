#!/bin/sh
# Runs the built program, $PROGRAM, on an account that spans nearly the whole solar calendar, and on
# one with far more ancestors, households and arrangements than a real lineage has.
set -eu

support=$(cd "$(dirname "$0")/support" && pwd)
scratch=$(mktemp -d)
trap 'rm -rf "$scratch"' EXIT
cd "$scratch"

PYTHONPATH="$support" python3 -B - <<'PYTHON'
import lineage
from lineage import first_days, years

def write(folder, ancestors, households, hosting):
    lineage.write(
        folder,
        ancestors=[{"name": "시조", "generation": 1}] + [
            {"name": f"조상 {n}", "generation": 5,
             "memorial": {"month": n % 12 + 1, "day": n // 12 % 29 + 1}}
            for n in range(ancestors)
        ],
        households=lineage.households(households)
            + [{"name": "먼 집", "notice_days": 5, "hosts": False}],
        hosting=hosting,
    )

# Each year has five gatherings, of which one is agreed, and some household is excused.
write("long", 4, 12, {
    "from_year": 1,
    "agreed": [{"date": str(first_days[year, 1]), "household": "먼 집"} for year in years],
    "excused": [{"household": f"집 {year % 12}", "from": str(first_days[year, 2]),
                 "through": str(first_days[year, 11])} for year in years],
})

# Each year has 349 gatherings. The usual host of every one at home is always excused.
write("wide", 100_000, 1000, {
    "from_year": 9981,
    "usual": [{"ancestor": f"조상 {n}", "generation": 5, "household": "집 0"} for n in range(100_000)],
    "excused": [{"household": "집 0", "from": "0001-01-01", "through": "9999-12-31"}],
})
PYTHON

in_all() { sed 's/.* \([0-9]*\) in all.*/\1/' account | awk '{ sum += $1 } END { print sum }'; }

"$PROGRAM" hosts long 9990 > account
test "$(in_all)" = $((9990 * 5))
grep -qx '먼 집: 1 this year, 9990 in all, 0 shared' account
"$PROGRAM" plan long 9990 > plan
test "$(grep -c 'hosted by' plan)" = 5
test "$(grep -c 'hosted by 집 6$' plan)" = 0

"$PROGRAM" hosts wide 9990 > account
test "$(in_all)" = $((10 * 349))
grep -qx '집 0: 0 this year, 0 in all, 0 shared' account
test "$(grep -c ' 1 this year' account)" = 349
test "$(grep -c ' 1 shared' account)" = 10
test "$(grep -c ' [34] in all, 0 shared' account)" = 989
"$PROGRAM" plan wide 9990 > plan
test "$(grep 'hosted by' plan | sed 's/.*hosted by //' | sort -u | wc -l)" -eq 349
