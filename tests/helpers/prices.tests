// Costs that a test can generate.
import tree_edit { Cost, Costs, Forest }
import ./samples { Color }

// Any costs at all for three labels. They needn't be symmetric or obey the triangle inequality, and
// they're small so that there are many ties.
pub type Price = Int where 0 <= it <= 9
pub data Prices { insert: [Price; 3], delete: [Price; 3], relabel: [[Price; 3]; 3] }

pub fn Prices.costs(self, factor: Cost = 1) -> Costs<Color> {
  Costs {
    insert: price(_, @insert, factor),
    delete: price(_, @delete, factor),
    relabel: pair_price(_, _, @relabel, factor),
  }
}

fn price(color: Color, prices: [Price; 3], factor: Cost) -> Cost { prices[Int(color)] * factor }

fn pair_price(from: Color, to: Color, prices: [[Price; 3]; 3], factor: Cost) -> Cost {
  prices[Int(from)][Int(to)] * factor
}

// The most that the prices can be multiplied by, if these forests are to be compared.
pub fn largest_factor(first: Forest<Color>, second: Forest<Color>, prices: Prices) -> Cost {
  replacement = first.labels.sum(color => Int(prices.delete[Int(color)]))
    + second.labels.sum(color => Int(prices.insert[Int(color)]))
  Int.max_value() / max(replacement, 9)  // Each price has to fit too.
}

// Prices under which many edits are free, and many relabellings tie with deleting and inserting.
pub fn with_more_ties(prices: Prices) -> Prices {
  var low = copy prices
  for a in 0..3 {
    low.insert[a] %= 2
    low.delete[a] %= 2
    for b in 0..3 { low.relabel[a][b] %= 3 }
  }

  low
}
