// Books a trip: a flight and a hotel at once, then the payment, which can't be undone, and then an
// e-mail that the trip can do without. With the argument `full`, the hotel refuses and a second one
// is booked. With `declined`, the card is refused and both bookings are canceled.
//
// The run is kept in trip.json until it's over, so if you kill this and start it again, it carries
// on.
import io
import json { Json }
import queue { Queue }
import saga { Command, Outcome, Plan, Policy, Run, Ticket }
import tasks { Notify }

type Action = book(Text) | cancel(Text) | charge(card: Text) | send_itinerary

// Each action's result is a reference from the service that carried it out.
type Trip = Run<Action, Text>

// Once `stet accept` has recorded this in saved/, a change to the actions or results that would
// misread a saved trip doesn't build. If you copy this program, run that too, and commit saved/.
type SavedTrip = distinct Trip
SavedTrip is Json { is_saved = true }

const trip_file: Path = "trip.json"

fn plan_trip(hotel: Str, card: Str) -> Plan<Action> {
  brisk = Policy { timeout: 1s, first_delay: 200ms }
  saga.sequence([
    saga.parallel([
      saga.step("flight", Action.book("flight"), undo: :cancel("flight"), brisk),
      saga.choice([
        saga.step("hotel", Action.book(hotel), undo: :cancel(hotel), brisk),
        saga.step(
          "second hotel",
          Action.book("second hotel"),
          undo: :cancel("second hotel"),
          brisk,
        ),
      ]),
    ]),
    saga.point_of_no_return("payment", Action.charge(card)),
    saga.optional(saga.step_without_undo("itinerary", Action.send_itinerary, Policy {
      attempts: 10,
    })),
  ])
}

// This stands in for the real services. With those, send the trip's id and the step's name as an
// idempotency key, so that a repeat does nothing new, and a cancellation can bar a booking that
// hasn't arrived yet.
fn perform(command: Command<Action, Text>) -> Outcome<Text> {
  match command.action {
    :book("full hotel") => :refused
    :book(item) => {
      // The hotel never answers its first request.
      is_lost = item == "hotel" and command.ticket.attempt == 1
      if tasks.sleep(if is_lost { 1h } else { 100ms }) is not :woke { return :unknown }
      :succeeded("{item}-42")
    }
    :cancel(item) => :succeeded("refund for {command.step_result else "any {item}"}")
    // The payment service declines the idempotency key, and not just this request. So its answer
    // also covers an attempt that was lost, and bars one that's still on its way.
    :charge(card) => if card == "declined" { :none_worked } else { :succeeded("receipt-7") }
    :send_itinerary => :succeeded("message-1")
  }
}

// The commands' tasks leave their outcomes here, for the task that owns the run.
shared port Inbox = Mailbox { put, take_all, is_empty }

type Mailbox { reports: List<(Ticket, Outcome<Text>)> = [] }

fn Mailbox.put(edit self, ticket: Ticket, take outcome: Outcome<Text>) {
  @reports.push((ticket, outcome))
}

fn Mailbox.take_all(edit self) -> List<(Ticket, Outcome<Text>)> { replace(edit @reports, []) }
fn Mailbox.is_empty(self) -> Bool { @reports.is_empty() }

// Runs the trip until it has finished or is stuck. `start` hands a command to a task of its own.
fn coordinate(edit trip: Trip, arrivals: Notify, start: fn(take Command<Action, Text>) -> Bool) {
  loop {
    for (ticket, outcome) in Inbox.take_all() { trip.report(ticket, outcome) }
    commands = trip.advance(Clock.now())

    // Save before sending, or a crash could forget a step that has to be compensated.
    io.save(trip_file, json.encode(SavedTrip(copy trip)))

    // A command that can't be started times out, like any other that's lost.
    for command in commands { _ = start(command) }

    now = Clock.now()
    wake = trip.wake_at(now) else return
    _ = arrivals.wait_until(wake - now, () => not Inbox.is_empty())
  }
}

fn carry_out(command: Command<Action, Text>, arrivals: Notify) {
  outcome = tasks.limit_waits(command.deadline - Clock.now(), () => perform(command))
  Console.print("{command.action}: {outcome}")
  Inbox.put(command.ticket, outcome)
  arrivals.wake_all()
}

fn load_or_start(hotel: Str, card: Str) -> Trip {
  saved = io.read(trip_file) catch io.Error { reason: :missing, .. } {
    return Trip.new(plan_trip(hotel, card))
  }

  // Whatever was in flight ended with the last process, and a stuck trip is worth another try.
  // Neither call sends a step that was skipped.
  var trip = json.decode_saved<SavedTrip>(saved).value
  trip.reissue()
  trip.retry()
  trip
}

fn main() -> u8 {
  hotel = if Env.args().any(arg => arg == "full") { "full hotel" } else { "hotel" }
  card = if Env.args().any(arg => arg == "declined") { "declined" } else { "visa" }
  var trip = load_or_start(hotel, card)
  arrivals = Notify.new()
  with Inbox = Mailbox {} {
    Queue<Command<Action, Text>>.new(16).feed_workers(
      max_tasks: tasks.unlimited,
      produce: start => coordinate(edit trip, arrivals, start),
      work: command => carry_out(command, arrivals),
    )
  }

  status = trip.status()
  Console.print("The trip is {status}.")
  if status is :stuck(_) { return 1 }
  io.remove(trip_file)
  0
}
