// What happens to a node's label if it's paired with a certain other node.
import ../trees/costs { Cost }

// Either the label is unchanged, or it's relabelled at some cost, which may be 0. There's one for
// each pair of nodes, so it's packed in an Int. With a `Cost?`, flat outlines take up to half as
// long again in native code.
pub type Change = distinct Int where it >= unchanged_code

const unchanged_code = -1

// The cost of relabelling, or none if the label is unchanged.
pub spec fn Change.unpacked(self) -> Int? {
  if Int(self) == unchanged_code { none } else { some(Int(self)) }
}

pub inline fn Change.unchanged() -> Change { Change(unchanged_code) }
pub inline fn Change.relabelled(cost: Cost) -> Change { Change(cost) }
pub inline fn Change.is_unchanged(self) -> Bool { Int(self) == unchanged_code }

// An unchanged label costs nothing. Its code is the only one below 0, so that needs no branch.
pub inline fn Change.cost(self) -> Cost { max(Int(self), 0) }
