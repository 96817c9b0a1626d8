// Writes the script that a pairing stands for.
import ./forest { Edit, Forest }
import ./outline
import ./pairing { Pair }

// Returns the edits that turn the first forest into the second and keep just the nodes of `pairs`,
// which are in preorder.
//
// It relabels, then deletes from the last node to the first, and then inserts from the first to the
// last. So the nodes before an edit are always as they are in one of the two forests, and its
// position needs no adjusting. Only kept nodes come after it, which makes it quick to apply.
pub fn for_pairing<Label: Owned + Equal + Copy>(
  first: Forest<Label>,
  second: Forest<Label>,
  pairs: [Pair],
) -> List<Edit<Label>> {
  var script = List<Edit<Label>>()
  add_relabellings(edit script, first, second, pairs)
  add_deletions(edit script, first, pairs.map(pair => pair.first))
  add_insertions(edit script, second, pairs.map(pair => pair.second))
  script
}

fn add_relabellings<Label: Owned + Equal + Copy>(
  edit script: List<Edit<Label>>,
  first: Forest<Label>,
  second: Forest<Label>,
  pairs: [Pair],
) {
  for pair in pairs {
    (from, to) = (first.labels[pair.first], second.labels[pair.second])
    if from != to { script.push(:relabel(pair.first, from, to)) }
  }
}

fn add_deletions<Label: Owned + Copy>(
  edit script: List<Edit<Label>>,
  first: Forest<Label>,
  kept: [Size],
) {
  var next = kept.size  // The kept nodes from `next` on have been passed.
  for at, label in reverse first.labels {
    if next > 0 and kept[next - 1] == at { next -= 1 } else { script.push(:delete(at, label)) }
  }
}

fn add_insertions<Label: Owned + Copy>(
  edit script: List<Edit<Label>>,
  second: Forest<Label>,
  kept: [Size],
) {
  ends = outline.subtree_ends(second.depths)
  var next = 0  // The kept nodes before `next` have been passed.
  for at, label in second.labels {
    if next < kept.size and kept[next] == at {
      next += 1
    } else {
      descendants = kept.partition_point(node => node < ends[at]) - next
      script.push(:insert(at, label, second.depths[at], descendants))
    }
  }
}
