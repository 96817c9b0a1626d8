// Which nodes of two forests correspond.

// A node of the first forest that becomes a node of the second, by their positions.
pub data Pair { first: Size, second: Size }
