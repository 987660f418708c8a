// Coordinates a job whose steps can't share a transaction, but can be undone.

pub module

import ./src/policy
import ./src/progress

pub type Policy = policy.Policy
pub type Outcome<Result: Owned> = progress.Outcome<Result>
pub type Setback = progress.Setback
