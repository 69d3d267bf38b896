#!/bin/sh
# Makes every map that a player can ask for, and plays each one. It takes several minutes.
set -e
cd "$(dirname "$0")/.."
report=$(stet eval site/src/drawing.tests --for 30m 'is_sound(each(1..=9999))')
echo "$report"
echo "$report" | grep -q 'true (all 9999 cases)'
