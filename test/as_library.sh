#!/bin/sh
# Adds the library to a new project, by the README's commands, and runs its example there.
set -eu

. "$(dirname "$0")/support/readme.sh"

eval "$(readme_code sh 'As a library')"
readme_code stet 'As a library' > src/readme.stet
cp "$project"/example/* src/
cat > src/main.stet <<'STET'
import ./readme

const months: [u8] = embed "months.csv"
const holidays: [u8] = embed "holidays.json"
const family: [u8] = embed "family.json"

fn main() { readme.print_hosts(months.utf8_lossy(), holidays.utf8_lossy(), family.utf8_lossy()) }
STET

stet run src/main.stet > hosts
diff - hosts <<'HOSTS'
2027-05-04 at Andong
2027-06-13 at Daegu
2027-09-19 at Seoul
2027-11-13 at Seoul
2027-11-28 at Andong
HOSTS
