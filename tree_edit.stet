// Compares two ordered trees by the Zhang-Shasha algorithm, under the caller's costs.

pub module

import ./trees/forest

pub type Forest<Label: Owned> = forest.Forest<Label>
pub type Orphan = forest.Orphan
pub type Edit<Label: Owned> = forest.Edit<Label>
pub type Misfit = forest.Misfit
pub type BadScript = forest.BadScript
