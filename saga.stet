// Coordinates a job whose steps can't share a transaction, but can be undone.

pub module

part src/plan

import ./src/policy as policies
import ./src/progress

pub type Policy = policies.Policy
pub type Outcome<Result: Owned> = progress.Outcome<Result>
pub type Setback = progress.Setback
