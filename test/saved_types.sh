#!/bin/sh
# Changes the action and result types of programs that follow the demo and README.md. A change that
# would misread their saved runs mustn't build, and UPGRADING.md's ways of making it have to work.
set -eu

package=$PWD
work=$(mktemp -d)
trap 'rm -rf "$work"' EXIT

fail() {
  echo "$1" >&2
  exit 1
}

# Expects the program to be stopped for its saved runs' sake, once this sed script has changed it.
expect_stopped() {
  sed "$1" "$work/released" > "$program"
  if stet build "$program" --dev -o "$work/built" > "$work/log" 2>&1; then fail "$1 was built"; fi
  grep -q old-bytes "$work/log" || fail "$1 failed for another reason: $(cat "$work/log")"
}

# The demo, with the saved/ that's committed.
mkdir "$work/demo"
cp -R package.stet saga.stet src saved demo "$work/demo"
cd "$work/demo"
program=demo/main.stet
cp "$program" "$work/released"
stet check "$program"
expect_stopped 's/cancel(/refund(/g'
expect_stopped 's/| send_itinerary$/| send_itinerary(Int)/
  s/Action.send_itinerary/&(1)/
  s/:send_itinerary/&(_)/'

# Prints the sample with this file name.
sample() {
  sed -n "/^\`\`\`stet file=$1\$/,/^\`\`\`\$/p" "$package/README.md" "$package/UPGRADING.md" |
    sed '1d;$d'
}

# A program that's made from README.md's sample. It either saves a run in which the flight has
# succeeded, or loads and aborts it.
mkdir -p "$work/trips/src"
cd "$work/trips"
cp "$package/package.stet" .
stet add "$package" scope/saga
program=src/main.stet
{ sample trips.stet; cat; } > "$work/released" <<'END'

fn main() {
  if Env.args().is_empty() {
    flight = saga.step("flight", Action.book("flight"), undo: Action.cancel("flight"))
    var trip = Trip.new(saga.sequence([flight, saga.point_of_no_return("pay", Action.charge)]))
    for command in trip.advance(Clock.now()) {
      trip.report(command.ticket, :succeeded(Booking { reference: "F-42" }))
    }

    save(trip)
    return
  }

  // It's saved again first, so that the new types have to read their own runs too.
  save(load())
  var trip = load()
  _ = trip.abort()
  for command in trip.advance(Clock.now()) {
    Console.print("{command.action} {command.step_result?.reference else "none"}")
  }
}
END
cp "$work/released" "$program"
stet accept
stet run "$program"
cp trip.json "$work/trip.json"

expect_stopped 's/reference/code/'
expect_stopped 's/cancel(/refund(/'
expect_stopped 's/reference: Text?/reference: Text/'
expect_stopped 's/reference: Text?/&, seat: Int/; s/"F-42"/&, seat: 1/'
expect_stopped 's/| charge$/| charge(Int)/; s/Action.charge/&(1)/'

# Changes the program by a sed script, adds a sample's declarations, and expects it to print this
# for the run that the first release saved.
expect_carried() {
  { sed "$1" "$work/released"; sample "$2"; } > "$program"
  cp "$work/trip.json" .
  printed=$(stet run "$program" -- abort)
  [ "$printed" = "$3" ] || fail "with $2, the compensation was $printed"
}

expect_carried '/^pub type Action/d; /^pub data Booking/d; s/reference/code/; s/cancel(/refund(/' \
  renamed.stet 'refund("flight") F-42'
expect_carried '/^pub data Booking/d
  s/reference: "F-42"/codes: []/
  s/?.reference/?.codes.first()/' upgraded.stet 'cancel("flight") F-42'
