# Workarounds for users' proofs

Some of this package's code is written oddly so that its users can prove and release their programs. The
package's own proofs don't show when that breaks. Only the user_*.sh scripts in test/ and slow/ do, so run
them after you change any of the code below.

## Generic code mustn't depend on claims

A user's release proves the guards in generic code again, for their own labels and costs. If just one of
those guards needs a claim, the prover takes on the package's claims and every `proved require` too. That's
slow, and some of them are false for floats, Maps or a type's own `equals`, so the release can be refused.

So in code that's generic in the label, each guard follows from a `where`, a `require` or a short claim, and
no `proved require` needs the claims about labels. A function that has one at all is `internal` or private.

| Workaround | What it does | What fails without it |
|-|-|-|
| The `never` in `Scoring.cheapest` (search/scoring.stet) | It tests that the pairs are in range, which is proved anyway. `compare` can then pass them on without the search's claims. | test/user_repeats_no_proofs.sh |
| The `allows` test in `proposed_moves` (with_moves.stet) | It's always true, but only claims about the labels show that. With it, `plan.add` needs none. | test/user_repeats_no_proofs.sh |
| `Rearrangement.size` (trees/rearrangement.stet) | It repeats the size of `numbered`. No method writes it, so callers know without a claim that moves leave it alone. | test/user_repeats_no_proofs.sh |
| `is_valid` in trees/script.stet | It's a condition on each claim, in place of a `proved require` that every user would have to prove for their labels. | test/user_repeats_no_proofs.sh |
| `is_valid` in `carry_out` (with_moves.stet) | It does the same. | Nothing fails, but test/user_awkward_labels.sh takes about three times as long. |

## A `proved require` mustn't call ordinary code

The package's own proof takes such a call to return, even if it's only `Int.max_value()`. A user's prover
has to assume that it does, and a fact that rests on an assumption can't settle a guard. So a program that
says `must not panic` couldn't be proved.

| Workaround | What it does | What fails without it |
|-|-|-|
| `largest_cost` (search/scoring.stet) | It's a constant for `Int.max_value()`. | test/user_must_lines.sh |
| `Window.has_pairs` (search/problem.stet) | It's a spec function for `not window.is_empty()`. | test/user_must_lines.sh |

## `stet add` proves less than `stet prove` does

It can refuse the package over a guard that the package's own proof settles.

| Workaround | What it does | What fails without it |
|-|-|-|
| `sum` is in search/tables.stet, and not beside `larger` in rows.stet | Only its callers know why it can't overflow, and `stet add` only sees that if they're in its module. | test/user_adds_package.sh |
