#!/bin/sh
# Makes every map that a player can ask for, and plays each one. It takes several minutes.
set -e
cd "$(dirname "$0")/.."

# Expects a line to be true in this many cases.
check() {
  report=$(stet eval "$1" --for 60m "$2")
  echo "$report"
  echo "$report" | grep -q "true (all $3 cases)"
}

check site/src/world.tests 'is_unchanged(each(0..20))' 20
check site/src/drawing.tests 'is_sound(each(1..=9999))' 9999
check site/src/layout.tests 'honors_each_doubt(each(1..=9999))' 9999
check site/src/shortest.tests 'has_exact_way(each(1..=9999))' 9999
