import server/scenarios { becomes_true, read_file, run_command, start_command }

test "the trip is booked, though the hotel has to be asked twice" with scenarios {
  scenarios.run(main, autostart: false, () => {
    ran = run_command("")
    expect ran.exit_code == 0 and read_file("trip.json") is none
    expect ran.stdout.lines() == [
      `book("flight"): succeeded with flight-42`,
      `book("hotel"): unknown`,
      `book("hotel"): succeeded with hotel-42`,
      `charge("visa"): succeeded with receipt-7`,
      `send_itinerary: succeeded with message-1`,
      "The trip is completed.",
    ]
  })
}

test "a trip that's killed partway carries on, and a declined card cancels it" with scenarios {
  scenarios.run(main, autostart: false, () => {
    first = start_command("declined")
    expect becomes_true(1s, () => (read_file("trip.json") else "").contains("flight-42"))
    first.signal(:kill)

    ran = run_command("")
    expect ran.exit_code == 0
    expect ran.stdout.lines() == [
      `book("hotel"): succeeded with hotel-42`,
      `charge("declined"): refused`,
      `cancel("hotel"): succeeded with refund for hotel-42`,
      `cancel("flight"): succeeded with refund for flight-42`,
      "The trip is aborted.",
    ]
  })
}
