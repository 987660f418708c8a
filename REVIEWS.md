# Reviews

## 2027-01-06, at 3a448f0
**No bug was found.** The package was tried from a separate program that added it with `stet add`:
- 200,000 random nested plans, against services that keep real bookings and report truthfully, with lost, late and repeated outcomes, aborts, skips, retries and restarts. None was left booked after an abort, booked twice, undone out of order or stuck without a blocker, and all finished once the services recovered.
- Empty groups and alternatives, an empty name, a 1us timeout, a `first_delay` above `max_delay`, 100,000 attempts at one step, and 40,000 optional steps timing out at once.
- Saving with a user's own types (defaults, optionals, `()`, infinity, odd text), and loading a JSON run cut short at every byte, which is always refused.
- README.md's example, and the demo with each argument, also killed and restarted at four moments.

### For the owner to decide
README.md or NOTES.md names each of these gaps, so none counts as a bug. Each was seen, and could hurt a user. The worst is first.

1. **A skip lets a completed trip be canceled.** The plan is flight, and then a choice of (ritz beside car) or inn. Flight succeeds, car fails once, ritz is refused and inn succeeds. The run is completed, and `abort` says `:too_late`. Now `skip("car")` says yes, and an `abort` before the next `advance` is `:accepted`, so inn and flight are canceled. No outcome was late or untrue. This is the open question in NOTES.md. Should `skip` say no for a step that the run no longer wants?
2. **Skipping a dead hotel in flight may never reach the fallback.** The plan is a choice of ritz, with ten attempts, or inn. Ritz goes out, isn't answered and is skipped. Its cancellation goes to the same service, and fails ten times. After 511s the run is stuck, and inn was never sent. That's the wait that the ticket set out to end. A point of no return that's skipped in flight leaves the run stuck at once. Is it enough that the caller can report that the attempt had no effect?
3. **A booking that lands after its cancellation is kept without warning.** In a choice of ritz (one attempt) or inn, ritz times out, its cancellation succeeds, inn succeeds, and then ritz reports success. The run stays completed and sends nothing. Both rooms are booked unless the cancellation barred the late booking, as SPEC.md requires it to. Should the run tell the caller of such a success?
4. **An abort can be followed by a new charge.** The plan is flight, and then the point of no return payment. Payment is reported `:unknown`, and `abort` says `:undecided`. A second later payment is sent again, which charges the card even if the first attempt never arrived.
5. **A saved run that has lost a field can load and do harm.** Without `alternatives`, a choice of ritz or inn books inn after ritz has succeeded. Without `cause`, a run that was aborted before any compensation goes forward again.
6. **A run takes another run's outcome as its own.** Given the success of the first command of a run that books a car, a run that books a hotel says that it's completed.
7. **`retry` can't leave out a skipped step.** Past a point of no return, cache is skipped and mail, beside it, is refused. Retrying to get mail going sends cache again too.
8. **Deeply nested drops are slow.** Each level is `optional(parallel([the level before, a step]))`, every step times out, and the compensations are answered one at a time. That takes 3 ms for 100 levels, 2s for 1,000 and 205s for 5,000, against 0.6s for 5,000 optional steps side by side. A real plan is unlikely to be that deep.
