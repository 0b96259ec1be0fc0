// Why no item is in two clusters.
part of clusters

proof fn new_group_shares_nothing<T: Copy + Equal>(
  groups: [List<T>],
  group: List<T>,
  waiting: [T],
  items: [T],
) {
  require items.all_distinct(it => it) and share_nothing(groups)
  require is_permutation(groups.flat_map(it => it) + group + waiting, items)
  claim share_nothing(groups + [group])

  spec done = groups.flat_map(it => it)
  spec all = done + group + waiting
  permutation_distinct(all, items, it => it)
}
