#!/bin/sh
# Rule 24: The built program, $PROGRAM, won't follow a link to a file outside the family's folder.
set -eu

example=$(cd "$(dirname "$0")/../example" && pwd)
scratch=$(mktemp -d)
trap 'rm -rf "$scratch"' EXIT
cd "$scratch"

for name in months.csv family.json holidays.json; do
  cp -R "$example" kim
  mv "kim/$name" outside
  ln -s ../outside "kim/$name"

  code=0
  "$PROGRAM" plan kim 2027 > plan 2> message || code=$?
  test "$code" = 2
  test ! -s plan
  grep -qx "rites: kim/$name: access is denied" message
  rm -r kim outside
done
