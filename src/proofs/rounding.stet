part of rounding

proof fn one_count_changes(
  group_of: [Size],
  group: Int,
  counts: [Int],
  at: Int,
  count: Int,
  end: Int,
) {
  require counts.size == group_of.size, 0 <= at < counts.size, 0 <= end <= counts.size

  spec added = if at < end and group_of[at] == group { count - counts[at] } else { 0 }
  claim sum_in(group_of, group, counts.with_item_at(at, count), end)
    == sum_in(group_of, group, counts, end) + added

  if end > 0 {
    one_count_changes(group_of, group, counts, at, count, end - 1)
  }
}

// Each count is in just one group.
proof fn groups_add_up(group_of: [Size], counts: [Int], sums: [Int], end: Int) {
  require counts.size == group_of.size, 0 <= end <= counts.size
  require every group in group_of { group < sums.size }
  require every group in 0..sums.size { sums[group] == sum_in(group_of, group, counts, end) }
  claim sums.sum() == counts[..end].sum()

  if end > 0 {
    last = group_of[end - 1]
    groups_add_up(group_of, counts, sums.with_item_at(last, sums[last] - counts[end - 1]), end - 1)
  }
}

proof fn one_group_has_all(group_of: [Size], counts: [Int], end: Int) {
  require counts.size == group_of.size, 0 <= end <= counts.size
  require every group in group_of { group == 0 }
  claim sum_in(group_of, 0, counts, end) == counts[..end].sum()

  if end > 0 { one_group_has_all(group_of, counts, end - 1) }
}

// The groups of any steps that are allowed are within their reach.
proof fn allowed_is_in_reach(batch: Batch, reach: Bounds, steps: [Size]) {
  require batch.allows(steps), batch.has_reach(reach)
  claim every group in 0..reach.least.size { reach.least[group] <= reach.most[group] }
  claim reach.least.sum() <= batch.total <= reach.most.sum()

  spec sums =
    range_list(0, reach.least.size).map(group => sum_in(batch.group_of, group, steps, steps.size))
  groups_add_up(batch.group_of, steps, sums, steps.size)
  prove every group in 0..sums.size { reach.least[group] <= sums[group] <= reach.most[group] }
}

spec fn Batch.has_reach(self, reach: Bounds) -> Bool {
  size = @group_of.size
  reach.least.size == @groups.least.size and every group in 0..reach.least.size {
    reach.least[group]
        == max(sum_in(@group_of, group, @materials.least, size), @groups.least[group])
      and reach.most[group]
        == min(sum_in(@group_of, group, @materials.most, size), @groups.most[group])
  }
}
