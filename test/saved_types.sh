#!/bin/sh
# Changes a caller's action and result types, and checks that a change which would misread its saved
# runs doesn't build.
set -eu

work=$(mktemp -d)
trap 'rm -rf "$work"' EXIT

fail() {
  echo "$1" >&2
  exit 1
}

# Expects the program, once it's edited by this sed script, to be stopped for its saved data's sake.
expect_stopped() {
  sed "$1" "$work/released" > "$program"
  if stet build "$program" --dev -o "$work/built" > "$work/log" 2>&1; then fail "$1 was built"; fi
  grep -q old-bytes "$work/log" || fail "$1 failed for another reason: $(cat "$work/log")"
}

# The demo, with the saved/ that's committed.
mkdir "$work/demo"
cp -R package.stet saga.stet src saved demo "$work/demo"
cd "$work/demo"
program=demo/main.stet
cp "$program" "$work/released"
stet check "$program"
expect_stopped 's/cancel(/refund(/g'
expect_stopped 's/| send_itinerary$/| send_itinerary(Int)/
  s/Action.send_itinerary/&(1)/
  s/:send_itinerary/&(_)/'
