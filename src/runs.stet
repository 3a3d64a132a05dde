// Lemmas about the runs that `chunks_by` makes of a list.

// Each run of a sorted list is sorted, and it comes after the one before it.
pub proof fn runs_are_sorted<T: Exact, K: Equal + Exact>(
  items: [T],
  key: fn(T) -> K,
  before: fn(T, T) -> Bool,
) {
  require items.sorted(before)
  decreases items.size

  spec runs = items.chunks_by(key)

  claim every run in runs { run.sorted(before) }
  claim every at in 1..runs.size { not before(runs[at][0], runs[at - 1][0]) }
  claim every at in 1..runs.size { key(runs[at][0]) != key(runs[at - 1][0]) }

  if runs.size > 0 {
    rest = items[runs[0].size..]
    prove identical(runs, [items[..runs[0].size]] + rest.chunks_by(key))
    runs_are_sorted(rest, key, before)
  }
}

// No item is left out of the runs.
pub proof fn runs_have_every_item<T: Exact, K: Equal + Exact>(items: [T], key: fn(T) -> K) {
  decreases items.size

  spec runs = items.chunks_by(key)
  claim every item in items {
    any run in runs { run.has(item) }
  }

  if runs.size > 0 {
    rest = items[runs[0].size..]
    runs_have_every_item(rest, key)
  }
}
