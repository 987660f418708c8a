# Reviews

## 2027-01-06, at 3a448f0
**No bug was found.** The package was tried from a separate program that added it with `stet add`:
- 200,000 random nested plans, against services that keep real bookings and report truthfully, with lost, late and repeated outcomes, aborts, skips, retries and restarts. None was left booked after an abort, booked twice, undone out of order or stuck without a blocker, and all finished once the services recovered.
- Empty groups and alternatives, an empty name, a 1us timeout, a `first_delay` above `max_delay`, 100,000 attempts at one step, and 40,000 optional steps timing out at once.
- Saving with a user's own types (defaults, optionals, `()`, infinity, odd text), and loading a JSON run cut short at every byte, which is always refused.
- README.md's example, and the demo with each argument, also killed and restarted at four moments.

### For the owner to decide
README.md or NOTES.md names each of these gaps, so none counts as a bug. Each was seen, and could hurt a user. The worst is first.

1. **A skip lets a completed trip be canceled.** The plan is flight, and then a choice of (ritz beside car) or inn. Flight succeeds, car fails once, ritz is refused and inn succeeds. The run is completed, and `abort` says `:too_late`. Now `skip("car")` says yes, and an `abort` before the next `advance` is `:accepted`, so inn and flight are canceled. No outcome was late or untrue. This is the open question in NOTES.md. Should `skip` say no for a step that the run no longer wants?
2. **Skipping a dead hotel in flight may never reach the fallback.** The plan is a choice of ritz, with ten attempts, or inn. Ritz goes out, isn't answered and is skipped. Its cancellation goes to the same service, and fails ten times. After 511s the run is stuck, and inn was never sent. That's the wait that the ticket set out to end. A point of no return that's skipped in flight leaves the run stuck at once. Is it enough that the caller can report that the attempt had no effect?
3. **A booking that lands after its cancellation is kept without warning.** In a choice of ritz (one attempt) or inn, ritz times out, its cancellation succeeds, inn succeeds, and then ritz reports success. The run stays completed and sends nothing. Both rooms are booked unless the cancellation barred the late booking, as SPEC.md requires it to. Should the run tell the caller of such a success?
4. **An abort can be followed by a new charge.** The plan is flight, and then the point of no return payment. Payment is reported `:unknown`, and `abort` says `:undecided`. A second later payment is sent again, which charges the card even if the first attempt never arrived.
5. **A saved run that has lost a field can load and do harm.** Without `alternatives`, a choice of ritz or inn books inn after ritz has succeeded. Without `cause`, a run that was aborted before any compensation goes forward again.
6. **A run takes another run's outcome as its own.** Given the success of the first command of a run that books a car, a run that books a hotel says that it's completed.
7. **`retry` can't leave out a skipped step.** Past a point of no return, cache is skipped and mail, beside it, is refused. Retrying to get mail going sends cache again too.
8. **Deeply nested drops are slow.** Each level is `optional(parallel([the level before, a step]))`, every step times out, and the compensations are answered one at a time. That takes 3 ms for 100 levels, 2s for 1,000 and 205s for 5,000, against 0.6s for 5,000 optional steps side by side. A real plan is unlikely to be that deep.

## 2027-01-06, again, at 2f6bdd6
**No bug was found.** This review looked where the one above didn't, also from separate programs:
- Upgrades. Callers were built on three earlier versions (6fe3037, 1139f8d and 82589cc) and on this one, and each was given the same 3,000 random histories. The last two got 3,000 more with choices. All decided alike, and this version loaded every run that the others had saved partway, as JSON and as bytes.
- Every state that four small plans with choices and points of no return can reach on first attempts, with contradictory outcomes, aborts, skips, retries and reissues in any order. Each of the 11 million read back from bytes. The drops and a stuck run's lists were in order with no repeats, and each blocker was listed as remaining and could be settled by hand.
- Saving actions and results that are themselves runs, text that looks like a saved run, maps, raw JSON, null, and JSON 100 levels deep. All read back, apart from raw JSON's whitespace, which `json.encode` always drops.
- A sequence of 5,000 steps, there and back, which takes 1.3s, or 2.1s with 100 KB actions and results. 20,000 steps take 44s, since each call looks at every step.
- The demo run twice at once and paused past a deadline, and with trip.json empty, a folder, a link, removed in use, or impossible to save partway. `stet release` of the package passes too.

### For the owner to decide
These are beside the eight above. None breaks a stated rule, but each was seen, and could hurt a user. The worst is first.

1. **Saving as README.md and the demo do doesn't protect a run from a change to the caller's types.** Flight succeeds with `Booking { reference: "F-42" }`, whose field is optional, and the run is saved. The caller's next release renames that field. It builds and loads the run without a word, and flight's cancellation goes out with no reference. Renaming an action's case makes the run unreadable instead. With `json.decode_saved` in place of the demo's `json.decode`, and `stet accept`, the compiler stops both. A versioned type's `upgrade` was refused until the run was put inside a type that says `is_saved = true`. Should README.md and the demo show that way?
2. **A caller that restarts as the demo does undoes a skip.** The plan is a choice of the points of no return visa or amex. Visa is skipped in flight, so the run is stuck on it. The demo calls `reissue` and `retry` on every load, and those calls send visa's charge again. The demo never skips, but README.md offers it as the start to copy. Should it warn of that?
3. **A clock that's briefly ahead can put off a compensation for as long.** Flight's cancellation fails once, and the `advance` that notices is given a time one year ahead. Once the clock is right again, the run says that it's compensating, and asks to be woken in a year. `retry`, `reissue` and `skip` don't end the pause, though `max_delay` is 1h. Should anything?
4. **A rollback to before choices is worse than README.md says.** It warns only of runs that have choices, and from JSON 1139f8d does book inn after ritz has succeeded. But from bytes it also refused all of 3,000 runs that this version saved with no choice or skip. Their JSON loaded.
5. **A declined card is tried again if the answer is late.** Payment times out at 30s, and is then reported `:none_worked`. Its second attempt still goes out at 31s.
6. **A step that crashes its caller is sent forever.** With one attempt allowed and a `reissue` at each restart, attempt 1,001 goes out, and the run is still running.
7. **An aborted run still gives a canceled booking.** Flight succeeds and is compensated, and `result_of("flight")` returns its result, though a dropped step has none.
