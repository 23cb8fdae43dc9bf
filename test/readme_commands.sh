#!/bin/sh
# Builds and runs the command just as the README shows.
set -eu

. "$(dirname "$0")/support/readme.sh"

readme_code sh 'Running it' > commands
sh -eu commands > printed

cat example/2027.txt - > expected <<'TEXT'
2028-06-23 is leap 5/1 of lunar year 2028
Andong: 2 this year, 2 in all, 1 shared
Daegu: 0 this year, 0 in all, 0 shared
Seoul: 2 this year, 4 in all, 0 shared
Jeju: 1 this year, 1 in all, 0 shared
Toronto: 0 this year, 0 in all, 0 shared
TEXT

# The build's own report comes first.
sed -n '/^The Kims of Andong/,$p' printed | diff expected -

# The two examples have the same tables.
cmp example/months.csv example_with_account/months.csv
cmp example/holidays.json example_with_account/holidays.json
