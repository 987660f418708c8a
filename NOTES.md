# Notes

## Open questions
None.

## Rules that must always hold
1. Nothing is left behind. A run only says that it's aborted once every step that may have completed, even one that timed out, has been compensated. If it can't get there, it says that it's stuck, and names them all.
2. Nothing happens out of order. A step starts only after those that it follows have succeeded, apart from those in alternatives that weren't needed, or were dropped and are unwound. It's compensated only after those that follow it have been, though a step in a dropped alternative waits for none outside that.
3. Nothing is compensated while any attempt at a point of no return may have worked, and nothing goes forward once compensation has begun. The one exception is unwinding a dropped alternative, which isn't turning back, and goes on whatever has come of a point of no return outside it.
4. A run never hangs silently. It has finished, is stuck, or says when to wake it, and trouble in one branch doesn't hold up compensation in the branch beside it.
5. Hearing an outcome again changes nothing, however much later it comes, even after `retry` has sent new attempts.
6. A run that's saved and loaded decides just what it would have decided anyway.
7. An abort is never forgotten. A run that wants to turn back keeps its first cause, and starts no step unless a point of no return succeeds.
8. `:none_worked` never rules out a later attempt, or an attempt at another action.
9. Nobody is booked or charged twice. No alternative starts while an earlier one may have left something to undo or passed a point of no return.
10. A completed run has compensated all that its dropped alternatives may have done, and nothing else.
11. A dropped alternative is never taken up again, whatever is reported or retried.
12. A skipped step's action isn't sent again until that step is retried by its name, even if the run is saved, loaded, reissued and retried in between.
13. Nothing but a late success reopens a run that's completed or aborted.

## Other rules
- Reporting `:none_worked` does just what reporting `:refused` would do for that ticket and for each earlier ticket of the same step and direction. It can be reported at any time, also for a ticket that has had another outcome. A plain `:refused` speaks for its own attempt alone.
- A point of no return whose every attempt is reported to have had no effect, even late, wasn't passed.
- A point of no return doesn't wait for the branches beside it, so a failure in one of those can leave the run stuck. To avoid that, put it after the parallel steps.
- An aborted run waits for a step that's in flight to answer or time out before it compensates that step, and doesn't retry it. `reissue` ends that wait, and so does skipping the step.
- A success from any attempt ends the wait, so a compensation doesn't wait for a retry that's still out, and isn't sent again if that retry lands afterward.
- A step whose attempts are all reported to have had no effect isn't compensated. One that timed out is, even if its retry was `:refused`.
- A success counts from any attempt and at any time, and the first one's result is kept. It doesn't call off an abort that has begun, unless the step is a point of no return.
- Only a skip, or the attempt that's being waited for, can end a step's retries. A refusal that comes after `advance` has timed it out, or after `reissue`, just rules out that attempt. A `:none_worked` that comes then rules out the earlier ones too, but doesn't end the retries either.
- A success overrides an earlier report that its attempt had no effect, `:none_worked` included, so it can reopen an aborted run. Its step is then compensated, even if those before it already have been. If that's a point of no return, and the run has sent a compensation to turn back or has dropped an alternative around it, the run halts: it's stuck for good, unwinds nothing more, and lists what remains in both directions.
- While a run wants to turn back and a point of no return is in doubt, it retries only that step, and goes on unwinding its dropped alternatives.
- Only `advance` drops an alternative. So a point of no return whose success is heard before then keeps its alternative, even if all of its attempts had been ruled out.
- A drop that's waiting on a point of no return keeps the step and setback that first called for it. Neither a retry nor that step's late success calls it off, unless it's a point of no return.
- Giving up on a step drops its alternative even if the run is turning back, or an alternative around that one has been dropped. A compensation that was sent to turn back still counts as turning back afterward.
- Where dropped alternatives nest, a late success waits only for steps in the innermost one, whichever way the run is going.
- While a late success in a dropped alternative remains to be compensated, the steps after it aren't retried either, and aren't blockers.
- An empty alternative succeeds at once, so those after it are never tried. Their steps still need names of their own.
- The drops are in the order of the steps that caused them.
- A run is only stuck once every branch has gone as far as it can.
- A completed run can't be aborted, and an empty plan is completed from the start.
- A completed run that a late success has reopened can be aborted like any other that's running.
- A step can be skipped once its action has gone out, until it succeeds or is given up on. If it's in a dropped alternative, or the run is going backward or has halted, its action also has to be in flight or to have been skipped since the last `advance`. A step that's only held up for now, as by a point of no return in doubt, can be skipped.
- The next `advance` gives up on a skipped step with the setback `:skipped`, and the run moves on as it does after a refusal.
- A skip rules out no attempt. So a skipped step that may have completed is compensated, and a skipped point of no return that's in doubt holds up its fallback and any turning back.
- Until that `advance`, skipping the step again says yes and changes nothing, and neither `retry` nor `retry_step` calls the skip off. The setback is `:skipped` even if a failure or a refusal is reported just before or after. A success that's heard by then still counts, and the step isn't given up on.
- A skip never touches a compensation, even that of the step that's skipped, which `retry` treats like any other.
- An attempt times out at its deadline exactly, and the pause before a retry counts from the `advance` that notices. A clock that goes back delays them, but a pause is over if it would end more than its own policy's `max_delay` after the time given. That's judged afresh for each time given, so a pause that was over while it wasn't its action's turn is waited out if it's within `max_delay` by then.
- Sending each outcome to the right run, and keeping a saved run whole, are up to the caller. A run takes another run's outcome as its own if the ticket's numbers match, and one that has lost its `cause` field before any compensation forgets a requested abort.
- Saved runs and tickets have to stay readable, as JSON and as bytes. tests/saved_runs/ and demo/old_trip.json are from the versions that first wrote them, and are never rewritten.
