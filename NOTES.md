# Notes

## Open questions
- **Can a point of no return be refused?** SPEC.md says that a run only goes forward once one "may have been passed". We take that to last while any attempt at it might have worked. If every attempt is reported to have had no effect, even late, it wasn't passed, and the run is undone. Otherwise a declined card could never release a booking.
- **Should a point of no return wait for the branches beside it?** We start it as soon as the steps before it are done, as the plan says. So a failure in a branch beside it can leave the run stuck. To avoid that, put it after the parallel steps.
- **Should a refused retry settle the attempts before it?** We say no, since one that timed out or was lost in a restart may still have worked. So if a restart catches a payment in flight and the card is then declined, the run is stuck, with its bookings held, and `retry` can't free it. Someone has to report on the lost attempt. The demo never does, so it would stay stuck. The alternative is an outcome that means "no attempt worked", for services that know that from the idempotency key.
- **Should a compensation wait for a retry that's still out?** Say that attempt 1 times out, attempt 2 is sent, and then attempt 1 succeeds. We stop waiting for attempt 2, so an abort compensates at once, and doesn't do so again if attempt 2 lands afterward. SPEC.md has compensations cope with that. Waiting for its deadline would make it rarer, but would add to what's saved.
- **Should a run detect a caller's mix-ups?** It takes another run's outcome as its own if the ticket's numbers match. And a saved run that has lost its `cause` field before any compensation forgets a requested abort, since that's just how a run with no cause is saved. Catching them would take an id in each ticket, and a new saved format.

## Rules that must always hold
1. Nothing is left behind. A run only says that it's aborted once every step that may have completed, even one that timed out, has been compensated. If it can't get there, it says that it's stuck, and names them all.
2. Nothing happens out of order. A step starts only after those that it follows have succeeded, and is compensated only after those that follow it have been.
3. Nothing is compensated while a point of no return may have been passed, and nothing goes forward once compensation has begun.
4. A run never hangs silently. It has finished, is stuck, or says when to wake it, and trouble in one branch doesn't hold up compensation in the branch beside it.
5. Hearing an outcome again changes nothing, however much later it comes.
6. A run that's saved and loaded decides just what it would have decided anyway.
7. An abort is never forgotten. A run that wants to turn back keeps its first cause, and starts no step unless a point of no return succeeds.

## Other rules
- An aborted run waits for a step that's in flight to answer or time out before it compensates that step, and doesn't retry it. A success from any of its attempts ends that wait, and so does `reissue`.
- A step whose attempts all failed or were refused isn't compensated. One that timed out is, even if its retry was refused.
- A success counts from any attempt and at any time, and the first one's result is kept. It doesn't call off an abort that has begun, unless the step is a point of no return.
- Only the attempt that's being waited for can end its step's retries. A refusal that comes after `advance` has timed it out, or after `reissue`, just rules out that attempt.
- A success overrides an earlier failure of the same ticket, so it can reopen an aborted run. Its step is then compensated, even if those before it already have been. If that's a point of no return and compensation has begun, the run halts: it's stuck for good, and lists what remains in both directions.
- While a run wants to turn back and a point of no return is in doubt, it retries only that step.
- A run is only stuck once every branch has gone as far as it can.
- A completed run can't be aborted, and an empty plan is completed from the start.
- An attempt times out at its deadline exactly, and the pause before a retry counts from the `advance` that notices. A clock that goes back only delays them.
- Saved runs and tickets have to stay readable, as JSON and as bytes. tests/saved_run.json and tests/saved_runs/ are from the first version, and are never rewritten.
