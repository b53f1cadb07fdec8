#!/bin/sh
# No real stroke is known to fail its measure or lose its link. So this forces both faults in a copy
# of the page, for strokes that start 451 and 452 mm down the wall, and runs forced_faults.txt there
# as the page's tests.
set -eu

copy=$(mktemp -d)
trap 'rm -rf "$copy"' EXIT
mkdir "$copy/site"
cp package.stet "$copy"
cp -R site/src site/index.html site/style.css "$copy/site"
cp test/forced_faults.txt "$copy/site/src/app.tests"
cd "$copy"

# Puts a line before the one line of a file that has this text.
force() {
  [ "$(grep -cF "$2" "$1")" = 1 ] || { echo "$1 should have one line with: $2"; exit 1; }
  awk -v text="$2" -v line="$3" 'index($0, text) { print "  " line } { print }' "$1" > forced
  mv forced "$1"
}

force site/src/rules/ease.stet 'curve = follow(relaxed(' \
  'if points[0].y == 451.0 { went_astray() }'
force site/src/rules/backwork.stet 'distance = (to - from).length()' \
  'if end.at.y == 452.0 or start.at.y == 452.0 { link_is_lost() }'

stet test site/src/app.tests --only forced
