// The trips that the tests start from. Every step has the default policy.
import saga { Plan, choice, optional, parallel, sequence }
import ./driver { Driver, no_return, step, usual }

// Nothing has gone out yet.
pub fn plain_trip() -> Driver {
  Driver(sequence([step("flight", usual), step("hotel", usual), no_return("payment", usual)]))
}

// The flight has succeeded, and the Ritz has gone out. The inn is its fallback.
pub fn trip_with_fallback() -> Driver { trip_preferring(step("ritz", usual)) }

// The same, but a shuttle follows the Ritz in its alternative.
pub fn trip_with_shuttle() -> Driver {
  trip_preferring(sequence([step("ritz", usual), step("shuttle", usual)]))
}

fn trip_preferring(take ritz: Plan<Text>) -> Driver {
  var driver = Driver(sequence([
    step("flight", usual),
    choice([ritz, step("inn", usual)]),
    no_return("payment", usual),
    optional(saga.step_without_undo("email", Text("do email"))),
  ]))

  expect driver.advance(0) == "do flight" and driver.after("do flight", :succeeded(1)) == "do ritz"
  driver
}

// The flight has succeeded, and the Ritz and its car have gone out. Nothing follows the choice.
pub fn trip_with_car() -> Driver {
  stay = parallel([step("ritz", usual), step("car", usual)])
  var driver = Driver(sequence([step("flight", usual), choice([stay, step("inn", usual)])]))
  expect driver.advance(0) == "do flight"
  expect driver.after("do flight", :succeeded(0)) == "do ritz, do car"
  driver
}
