// Compares two ordered trees by the Zhang-Shasha algorithm, under the caller's costs.

pub module

import ./trees/forest

pub type Forest<Label: Owned> = forest.Forest<Label>
pub type Orphan = forest.Orphan
