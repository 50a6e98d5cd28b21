// Facts about sums over a table's rows, which are the same for any table.

// `rows` has the entries that `is_wanted` picks, and no others.
pub spec fn are_picked<K: Key, V>(
  rows: SpecMap<K, V>,
  entries: [(K, V)],
  is_wanted: fn((K, V)) -> Bool,
) -> Bool {
  entries.all_distinct(entry => entry.0)
    and every entry in entries {
      identical(rows.get(entry.0), if is_wanted(entry) { some(entry.1) } else { none })
    }
    and every key: K {
      not rows.has(key) or any entry in entries { entry.0 == key }
    }
}

// So a sum over them is a sum over the entries, without those that weren't picked.
pub proof fn sum_of_picked<K: Key, V>(
  rows: SpecMap<K, V>,
  entries: [(K, V)],
  is_wanted: fn((K, V)) -> Bool,
  amount: fn(K, V) -> Int,
) {
  require are_picked(rows, entries, is_wanted)
  claim rows.entry_list().sum(row => amount(row.key, row.value))
    == entries.sum(entry => if is_wanted(entry) { amount(entry.0, entry.1) } else { 0 })
  decreases entries.size

  if entries.last() is some(last) {
    spec rest = entries[..entries.size - 1]
    sum_of_picked(rows.without(last.0), rest, is_wanted, amount)
  }
}

// If each key has the same amount in two tables, where no row is 0, they have the same sum.
pub proof fn same_amounts<K: Key, V>(
  one: SpecMap<K, V>,
  other: SpecMap<K, V>,
  amount: fn(V) -> Int,
) {
  require every key: K {
    (if one.get(key) is some(row) { amount(row) } else { 0 })
      == (if other.get(key) is some(row) { amount(row) } else { 0 })
  }

  claim one.entry_list().sum(row => amount(row.value))
    == other.entry_list().sum(row => amount(row.value))
  decreases one.size() + other.size()

  if (one.entry_list().first() else other.entry_list().first()) is some(row) {
    same_amounts(one.without(row.key), other.without(row.key), amount)
  }
}

// If no item is in two groups, the sizes of some groups add up to the number of items in them.
pub proof fn sum_of_groups<T: Exact, G: Exact>(
  items: [T],
  groups: [G],
  is_in: fn(T, G) -> Bool,
  size: fn(G) -> Int,
  is_wanted: fn(G) -> Bool,
) {
  require every group in groups { size(group) == items.count(item => is_in(item, group)) }
  require every i in 0..groups.size {
    every j in 0..i {
      every item in items { not (is_in(item, groups[i]) and is_in(item, groups[j])) }
    }
  }

  claim groups.sum(group => if is_wanted(group) { size(group) } else { 0 })
    == items.count(item => groups.any(group => is_wanted(group) and is_in(item, group)))
  decreases groups.size

  if groups.last() is some(last) {
    spec rest = groups[..groups.size - 1]
    sum_of_groups(items, rest, is_in, size, is_wanted)
  }
}

// If a narrower test passes as many items as a wider one, it passes the same ones.
pub proof fn same_count<T: Exact>(items: [T], narrow: fn(T) -> Bool, wide: fn(T) -> Bool) {
  require every item in items { not narrow(item) or wide(item) }
  claim items.count(narrow) <= items.count(wide)
  claim if items.count(narrow) == items.count(wide) {
    every item in items { narrow(item) == wide(item) }
  }
}

pub proof fn size_of_picked<K: Key, V>(
  rows: SpecMap<K, V>,
  entries: [(K, V)],
  is_wanted: fn((K, V)) -> Bool,
) {
  require are_picked(rows, entries, is_wanted)
  claim rows.size() == entries.count(is_wanted)

  sum_of_picked(rows, entries, is_wanted, (_, _) => 1)
}
