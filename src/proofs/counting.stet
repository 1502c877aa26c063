// Facts about counting a list's items, which several modules' proofs use.

// A count can be added up group by group, if the groups are those that `group_by` makes.
pub proof fn count_by_groups<T, K: Key>(
  items: [T],
  key: fn(T) -> K,
  groups: Map<K, List<T>>,
  is_wanted: fn(T) -> Bool,
) {
  require every item in items { groups.has(key(item)) }
  require every name, group in groups { identical(group, items.filter(item => key(item) == name)) }

  claim groups.entry_list().sum(group => group.value.count(is_wanted)) == items.count(is_wanted)

  sum_by_groups(items, key, groups, item => Int(is_wanted(item)))
}
