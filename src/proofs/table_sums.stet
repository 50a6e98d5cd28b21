// Facts about sums over a table's rows, which are the same for any table.

// `rows` has the entries that `is_wanted` picks, and no others.
pub spec fn are_picked<K: Key, V>(
  rows: SpecMap<K, V>,
  entries: [(K, V)],
  is_wanted: fn((K, V)) -> Bool,
) -> Bool {
  entries.all_distinct(entry => entry.0)
    and every entry in entries {
      identical(rows.get(entry.0), if is_wanted(entry) { some(entry.1) } else { none })
    }
    and every key: K {
      not rows.has(key) or any entry in entries { entry.0 == key }
    }
}

// So a sum over them is a sum over the entries, without those that weren't picked.
pub proof fn sum_of_picked<K: Key, V>(
  rows: SpecMap<K, V>,
  entries: [(K, V)],
  is_wanted: fn((K, V)) -> Bool,
  amount: fn(K, V) -> Int,
) {
  require are_picked(rows, entries, is_wanted)
  claim rows.entry_list().sum(row => amount(row.key, row.value))
    == entries.sum(entry => if is_wanted(entry) { amount(entry.0, entry.1) } else { 0 })
  decreases entries.size

  if entries.last() is some(last) {
    spec rest = entries[..entries.size - 1]
    sum_of_picked(rows.without(last.0), rest, is_wanted, amount)
  } else {
    prove rows.size() == 0 by {
      if rows.entry_list().size > 0 { prove rows.has(rows.entry_list()[0].key) }
    }
  }
}

// If each key has the same amount in two tables, where no row is 0, they have the same sum.
pub proof fn same_amounts<K: Key, V>(
  one: SpecMap<K, V>,
  other: SpecMap<K, V>,
  amount: fn(V) -> Int,
) {
  require every key: K {
    (if one.get(key) is some(row) { amount(row) } else { 0 })
      == (if other.get(key) is some(row) { amount(row) } else { 0 })
  }

  claim one.entry_list().sum(row => amount(row.value))
    == other.entry_list().sum(row => amount(row.value))
  decreases one.size() + other.size()

  if (one.entry_list().first() else other.entry_list().first()) is some(row) {
    same_amounts(one.without(row.key), other.without(row.key), amount)
  }
}
