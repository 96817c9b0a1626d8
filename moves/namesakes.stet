// Finds the nodes of two forests that their labels identify with each other.
import ../trees/forest { Forest }
import ../trees/pairing { Pair }

// Returns the namesakes, in the first forest's preorder. Their labels are equal, and either that
// label occurs once in each forest, or neither has a sibling with it and their parents are
// namesakes. Roots count as siblings whose parents are namesakes.
pub fn find<Label: Owned + Equal>(first: Forest<Label>, second: Forest<Label>) -> List<Pair> {
  claim every pair in result { pair.first < first.size() and pair.second < second.size() }
  claim result.all_distinct(pair => pair.first)

  var partners = List<Size?>.filled(first.size(), none)
  pair_sole_labels(
    edit partners,
    first.labels,
    nodes(first.depths),
    second.labels,
    nodes(second.depths),
  )
  pair_sole_labels(
    edit partners,
    first.labels,
    roots(first.depths),
    second.labels,
    roots(second.depths),
  )

  var pairs = List<Pair>()
  for i in 0..first.size() {
    j = partners[i] else continue
    pairs.push(Pair { first: i, second: j })
    pair_sole_labels(
      edit partners,
      first.labels,
      first.children(i),
      second.labels,
      second.children(j),
    )
  }

  pairs
}

spec fn are_below(partners: [Size?], size: Int) -> Bool {
  every partner in partners {
    if partner is some(j) { j < size }
  }
}

fn nodes(depths: [Size]) -> List<Size> { List.filled_by(depths.size, at => Size(at)) }
fn roots(depths: [Size]) -> List<Size> { nodes(depths).filter(at => depths[at] == 0) }

// Pairs the nodes whose label occurs once among `these` and once among `those`.
//
// Labels can't be hashed or sorted, and comparing one forest's with each other would take the
// square of its size, even against a tiny forest. So this only compares across the two.
// allow(slow-guard): it goes through the nodes anyway
fn pair_sole_labels<Label: Owned + Equal>(
  edit partners: [Size?],
  first: [Label],
  these: [Size],
  second: [Label],
  those: [Size],
) {
  require partners.size == first.size
  require these.all(i => i < first.size), those.all(j => j < second.size)
  claim if are_below(old partners, second.size) { are_below(partners, second.size) }

  // A node that has a partner already is the only one of these with its label.
  unpaired = these.filter(i => partners[i] is none)
  var suitors = List<List<Size>>.filled(unpaired.size, [])
  for j in those {
    invariant every found in suitors {
      every suitor in found { suitor < second.size }
    }

    at = unpaired.find_where(i => first[i] == second[j]) else continue
    if not unpaired[at + 1..].any(i => first[i] == second[j]) { suitors[at].push(j) }
  }

  for at, i in unpaired {
    if suitors[at] is [j] { partners[i] = j }
  }
}
