import ./samples { clockwise }

test "neighbors that share their N make a comb, numbered in reading order" {
  left = clockwise("nectar", 0, 0, start: 0)
  right = clockwise("pollen", 1, 0, start: 4)
  below = clockwise("eleven", 0, 1, start: 4)
  expect Comb.of([right, left])?.answers == [left, right]
  expect joints_of([left, right]) == [Joint { first: 1, first_side: 3, second: 0, second_side: 0 }]
  expect joints_of([left, right, below]).size == 3
}

test "neighbors that disagree are refused" {
  start = each(0, 1, 2, 3, 5)
  expect Comb.of([clockwise("nectar", 0, 0, start: 0), clockwise("pollen", 1, 0, start)]) is none
}

test "a word that's used twice is refused" {
  expect Comb.of([clockwise("nectar", 0, 0, start: 0), clockwise("nectar", 1, 0, start: 3)]) is none
}

test "two words around one number are refused, even if they agree" {
  expect Comb.of([clockwise("stable", 0, 0, start: 0), clockwise("tables", 0, 0, start: 1)]) is none
}

test "answers in two pieces are refused, even if each has a neighbor" {
  top = [clockwise("nectar", 0, 0, start: 0), clockwise("pollen", 1, 0, start: 4)]
  bottom = [clockwise("drones", 0, 2, start: 0), clockwise("meadow", 1, 2, start: 0)]
  expect Comb.of(top) is not none and Comb.of(bottom) is not none
  expect Comb.of(top[..] + bottom[..]) is none
  expect Comb.of([top[0], bottom[0]]) is none
}

test "a comb needs an answer" { expect Comb.of([]) is none }

// The right arm is only reached from below, against the order of the numbers.
test "a comb shaped like a U is one piece" {
  sites = [(0, 0), (0, 1), (0, 2), (1, 2), (2, 1), (2, 0)]
  answers = List.filled_by(sites.size, at => {
    clockwise("aaaaaa", i32(sites[at].0), i32(sites[at].1), start: 0)
  })

  expect are_all_joined(answers, joints_of(answers))
  broken = answers.filter(answer => answer.site != Site { column: 1, row: 2 })
  expect not are_all_joined(broken, joints_of(broken))
}
