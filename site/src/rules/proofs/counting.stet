// Proves that counting by groups, as the forecast does, gives what counting roll by roll would.
// Nothing here is built.

// `tally` has how many of the items have each key, and an item's key settles what it's worth. So a
// sum over the tally equals the sum over the items.
pub proof fn sum_by_tally<X: Exact, K: Key + Copy>(
  tally: Map<K, Int>,
  total: fn(MapEntry<K, Int>) -> Int,
  items: [X],
  item_key: fn(X) -> K,
  item_worth: fn(X) -> Int,
  worth: fn(K) -> Int,
) {
  require every x in items {
    tally.has(item_key(x)) and item_worth(x) == worth(item_key(x))
  }

  require every key, ways in tally { ways == items.count(x => item_key(x) == key) }
  require every entry in tally.entry_list() { total(entry) == entry.value * worth(entry.key) }

  claim tally.entry_list().sum(total) == items.sum(item_worth)

  sum_by_groups_with_keys(
    tally.entry_list(),
    entry => entry.key,
    total,
    items,
    item_key,
    item_worth,
    worth,
  )
}

// Say that items are grouped by a key, which settles what each is worth. Then a group's `total` can
// be worked out from its key and its size alone.
proof fn sum_by_groups_with_keys<G: Exact, X: Exact, K: Exact>(
  groups: [G],
  group_key: fn(G) -> K,
  total: fn(G) -> Int,
  items: [X],
  item_key: fn(X) -> K,
  item_worth: fn(X) -> Int,
  worth: fn(K) -> Int,
) {
  require every later, g in groups {
    every earlier in 0..later { group_key(groups[earlier]) != group_key(g) }
  }

  require every x in items {
    any g in groups { item_key(x) == group_key(g) }
  }

  require every x in items { item_worth(x) == worth(item_key(x)) }
  require every g in groups {
    total(g) == items.count(x => item_key(x) == group_key(g)) * worth(group_key(g))
  }

  claim groups.sum(total) == items.sum(item_worth)

  prove every g in groups {
    total(g) == items.sum(x => if item_key(x) == group_key(g) { item_worth(x) } else { 0 })
  } by {
    sum_of_equals(
      items,
      x => item_key(x) == group_key(g),
      worth(group_key(g)),
      x => if item_key(x) == group_key(g) { item_worth(x) } else { 0 },
    )
  }

  prove every x in items {
    item_worth(x) == groups.sum(g => if item_key(x) == group_key(g) { item_worth(x) } else { 0 })
  } by {
    sum_of_one(groups, group_key, item_key(x), item_worth(x), g => if item_key(x) == group_key(g) {
      item_worth(x)
    } else {
      0
    })
  }

  sum_by_rows_or_columns(
    groups,
    items,
    (g, x) => if item_key(x) == group_key(g) { item_worth(x) } else { 0 },
    total,
    item_worth,
  )
}

proof fn sum_of_equals<T: Exact>(xs: [T], counts: fn(T) -> Bool, worth: Int, f: fn(T) -> Int) {
  require every x in xs {
    f(x) == if counts(x) { worth } else { 0 }
  }

  claim xs.sum(f) == xs.count(counts) * worth
}

proof fn sum_of_one<T: Exact, K: Exact>(
  xs: [T],
  key: fn(T) -> K,
  wanted: K,
  worth: Int,
  f: fn(T) -> Int,
) {
  require every later, x in xs {
    every earlier in 0..later { key(xs[earlier]) != key(x) }
  }

  require every x in xs {
    f(x) == if wanted == key(x) { worth } else { 0 }
  }

  claim xs.sum(f) == if any x in xs { wanted == key(x) } { worth } else { 0 }

  if not xs.is_empty() { sum_of_one(xs[..xs.size - 1], key, wanted, worth, f) }
}
