import server/scenarios { becomes_true, read_file, run_command, start_command, write_file }

test "the trip is booked, though the hotel has to be asked twice" with scenarios {
  scenarios.run(main, autostart: false, () => {
    ran = run_command("")
    expect ran.exit_code == 0 and read_file("trip.json") is none
    expect ran.stdout.lines() == [
      `book("flight"): succeeded with flight-42`,
      `book("hotel"): unknown`,
      `book("hotel"): succeeded with hotel-42`,
      `charge("visa"): succeeded with receipt-7`,
      `send_itinerary: succeeded with message-1`,
      "The trip is completed.",
    ]
  })
}

test "a second hotel is booked when the first is full" with scenarios {
  scenarios.run(main, autostart: false, () => {
    ran = run_command("full")
    expect ran.exit_code == 0 and read_file("trip.json") is none
    expect ran.stdout.lines() == [
      `book("full hotel"): refused`,
      `book("flight"): succeeded with flight-42`,
      `book("second hotel"): succeeded with second hotel-42`,
      `charge("visa"): succeeded with receipt-7`,
      `send_itinerary: succeeded with message-1`,
      "The trip is completed.",
    ]
  })
}

test "a trip whose e-mail bounces is still completed" {
  var trip = Trip.new(plan_trip("hotel", "visa"))
  while trip.status() is :running {
    for command in trip.advance(Clock.now()) {
      trip.report(
        command.ticket,
        if command.action is :send_itinerary { :refused } else { :succeeded("ok") },
      )
    }
  }

  expect trip.status() == :completed and trip.drops().map(drop => drop.name) == ["itinerary"]
}

test "a trip that's killed partway carries on, and a declined card cancels it" with scenarios {
  scenarios.run(main, autostart: false, () => {
    first = start_command("declined")
    expect becomes_true(1s, () => (read_file("trip.json") else "").contains("flight-42"))
    first.signal(:kill)

    ran = run_command("")
    expect ran.exit_code == 0
    expect ran.stdout.lines() == [
      `book("hotel"): succeeded with hotel-42`,
      `charge("declined"): none worked`,
      `cancel("hotel"): succeeded with refund for hotel-42`,
      `cancel("flight"): succeeded with refund for flight-42`,
      "The trip is aborted.",
    ]
  })
}

// Both bookings have succeeded, and the first attempt to charge a declined card is in flight.
fn paying_trip() -> Trip {
  var trip = Trip.new(plan_trip("hotel", "declined"))
  for booking in trip.advance(Clock.now()) {
    trip.report(booking.ticket, :succeeded("{booking.name}-42"))
  }

  expect trip.advance(Clock.now()).map(command => command.name) == ["payment"]
  trip
}

fn expect_to_be_canceled(trip: Trip) {
  write_file("trip.json", json.encode(SavedTrip(trip)))
  ran = run_command("")
  expect ran.exit_code == 0 and read_file("trip.json") is none
  expect ran.stdout.lines() == [
    `charge("declined"): none worked`,
    `cancel("hotel"): succeeded with refund for hotel-42`,
    `cancel("flight"): succeeded with refund for flight-42`,
    "The trip is aborted.",
  ]
}

test "a declined card cancels a trip whose payment was lost in a restart" with scenarios {
  scenarios.run(main, autostart: false, () => expect_to_be_canceled(paying_trip()))
}

test "it also cancels a trip that a plain refusal has left stuck" with scenarios {
  scenarios.run(main, autostart: false, () => {
    var trip = paying_trip()
    trip.reissue()
    for command in trip.advance(Clock.now()) { trip.report(command.ticket, :refused) }
    expect trip.advance(Clock.now()).is_empty() and trip.status() is :stuck(_)
    expect_to_be_canceled(trip)
  })
}

// The demo wrote this before it had SavedTrip, and was killed while the hotel was in flight.
const old_trip: [u8] = embed "old_trip.json"

test "a trip that an earlier demo saved carries on" with scenarios {
  scenarios.run(main, autostart: false, () => {
    write_file("trip.json", old_trip)
    ran = run_command("")
    expect ran.exit_code == 0 and read_file("trip.json") is none
    expect ran.stdout.lines() == [
      `book("hotel"): succeeded with hotel-42`,
      `charge("declined"): none worked`,
      `cancel("hotel"): succeeded with refund for hotel-42`,
      `cancel("flight"): succeeded with refund for flight-42`,
      "The trip is aborted.",
    ]
  })
}
