fn cells(xs: [Int]) -> Cells { Set.of(xs.map(x => Hexagon { x, y: 0 })) }

test "a set that overlaps two groups joins them" {
  sets = [cells([1, 2]), cells([9]), cells([3, 4]), cells([2, 3])]
  expect overlapping_groups(sets).map(group => group.size) == [1, 3]
}

test "the commonest cell isn't taken if two others do better" {
  sets = [[0, 1, 3], [0, 1, 4], [0, 2, 5], [0, 2, 6], [1, 7, 8], [2, 9, 10]].map(xs => cells(xs))
  expect few_cells_covering(sets) == cells([1, 2])
}

test "a group that's too large to search is still covered" {
  sets = List.filled_by(30, x => cells([x, x + 1]))
  chosen = few_cells_covering(sets)
  expect sets.all(set => set.has_any(chosen))
  expect chosen.size == 15
}
