// Finds the nodes of two forests that their labels identify with each other.
import ../trees/forest { Forest }
import ../trees/pairing { Pair }

// These stand in for a node's partner or suitor, if it has none or more than one.
const nobody = -1
const several = -2

// Returns the namesakes, in the first forest's preorder. Their labels are equal, and either that
// label occurs once in each forest, or neither has a sibling with it and their parents are
// namesakes. Roots count as siblings whose parents are namesakes.
pub fn find<Label: Owned + Equal>(first: Forest<Label>, second: Forest<Label>) -> List<Pair> {
  claim every pair in result { pair.first < first.size() and pair.second < second.size() }
  claim result.all_distinct(pair => pair.first)

  var partners = List.filled(first.size(), nobody)
  pair_sole_labels(
    edit partners,
    first.labels,
    nodes(first.depths),
    second.labels,
    nodes(second.depths),
  )
  pair_sole_labels(
    edit partners,
    first.labels,
    roots(first.depths),
    second.labels,
    roots(second.depths),
  )

  var pairs = List<Pair>()
  for i in 0..first.size() {
    // This is why the partner has children to look up.
    invariant partners.all(j => j < second.size())

    j = Size.of(partners[i]) else continue
    pairs.push(Pair { first: i, second: j })
    pair_sole_labels(
      edit partners,
      first.labels,
      first.children(i),
      second.labels,
      second.children(j),
    )
  }

  pairs
}

fn nodes(depths: [Size]) -> List<Size> {
  claim result.all(at => at < depths.size)

  List.filled_by(depths.size, at => Size(at))
}

fn roots(depths: [Size]) -> List<Size> {
  claim result.all(at => at < depths.size)

  nodes(depths).filter(at => depths[at] == 0)
}

// Pairs the nodes whose label occurs once among `these` and once among `those`.
//
// Labels can't be hashed or sorted, and comparing one forest's with each other would take the
// square of its size, even against a tiny forest. So this only compares across the two.
// allow(slow-guard): it goes through the nodes anyway
fn pair_sole_labels<Label: Owned + Equal>(
  edit partners: [Int],
  first: [Label],
  these: [Size],
  second: [Label],
  those: [Size],
) {
  require partners.size == first.size
  require these.all(i => i < first.size), those.all(j => j < second.size)
  require partners.all(j => j < second.size)
  claim partners.all(j => j < second.size)

  // A node that has a partner already is the only one of these with its label.
  unpaired = these.filter(i => partners[i] == nobody)
  var suitors = List.filled(unpaired.size, nobody)
  for j in those {
    invariant suitors.all(suitor => suitor < second.size)

    at = unpaired.find_where(i => first[i] == second[j]) else continue
    if not unpaired[at + 1..].any(i => first[i] == second[j]) {
      suitors[at] = if suitors[at] == nobody { j } else { several }
    }
  }

  for at, i in unpaired {
    if suitors[at] >= 0 { partners[i] = suitors[at] }
  }
}
