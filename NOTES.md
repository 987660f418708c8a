# Notes

## Open questions
None.

## Rules that must always hold
1. Nothing is left behind. A run only says that it's aborted once every step that may have completed, even one that timed out, has been compensated. If it can't get there, it says that it's stuck, and names them all.
2. Nothing happens out of order. A step starts only after those that it follows have succeeded, apart from those in alternatives that weren't needed, or were dropped and are unwound. It's compensated only after those that follow it have been, though a step in a dropped alternative waits for none outside that.
3. Nothing is compensated while any attempt at a point of no return may have worked, and nothing goes forward once compensation has begun. The one exception is unwinding a dropped alternative, which isn't turning back, and goes on whatever has come of a point of no return outside it.
4. A run never hangs silently. It has finished, is stuck, or says when to wake it, and trouble in one branch doesn't hold up compensation in the branch beside it.
5. Hearing an outcome again changes nothing, however much later it comes, even after `retry` has sent new attempts.
6. A run that's saved and loaded decides just what it would have decided anyway.
7. An abort is never forgotten. A run that wants to turn back keeps its first cause, and starts no step unless a point of no return succeeds.
8. `:none_worked` never rules out a later attempt, or an attempt at another action.
9. Nobody is booked or charged twice. No alternative starts while an earlier one may have left something to undo or passed a point of no return.
10. A completed run has compensated all that its dropped alternatives may have done, and nothing else.
11. A dropped alternative is never taken up again, whatever is reported or retried.
12. A skipped step's action isn't sent again until that step is retried by its name, even if the run is saved, loaded, reissued and retried in between.
13. Nothing but a late success reopens a run that's completed or aborted.
14. Saved runs and tickets stay readable, as JSON and as bytes. tests/saved_runs/ and demo/old_trip.json are from the versions that first wrote them, and are never rewritten.

## Other rules
These are the ones that neither SPEC.md nor README.md gives.

- Every step needs a name of its own, even one behind an empty alternative, which is never tried.
- A point of no return doesn't wait for the branches beside it, so a failure in one of those can leave the run stuck. To avoid that, put it after the parallel steps.
- A success doesn't call off an abort, or a drop that's waiting on a point of no return, unless it's a point of no return's. Nor does a retry. The `cause` or the drop keeps the step and setback that first called for it, and a run keeps its `cause` even if it goes on to complete.
- A step that succeeds after it was ruled out is compensated even if those before it already have been.
- Only `advance` drops an alternative. So a point of no return whose success is heard before then keeps its alternative, even if all of its attempts had been ruled out.
- Giving up on a step drops its alternative even if the run is turning back, or an alternative around that one has been dropped. A compensation that was sent to turn back still counts as turning back afterward.
- While a late success in a dropped alternative remains to be compensated, the steps after it aren't retried, and aren't blockers.
- A step that's only held up for now, as by a point of no return in doubt, can be skipped.
- Until the next `advance`, only a success calls off a skip. Skipping again changes nothing, nor do `retry` and `retry_step`, and the setback is `:skipped` even if a failure or a refusal is reported just before or after.
- An attempt times out at its deadline exactly, and the pause before a retry counts from the `advance` that notices. There's no pause for what `retry` or `retry_step` sends again.
- A clock that goes back delays timeouts and pauses, but a pause is over if it would end more than its own policy's `max_delay` after the time given. That's judged afresh for each time given, so a pause that was over while it wasn't its action's turn is waited out if it's within `max_delay` by then.
