import ./samples { clockwise }

test "neighbors that share their N make a comb, numbered in reading order" {
  left = clockwise("nectar", 0, 0, start: 0)
  right = clockwise("pollen", 1, 0, start: 4)
  below = clockwise("eleven", 0, 1, start: 4)
  expect Comb.of([right, left])?.answers == [left, right]
  expect joints_of([left, right]) == [Joint { first: 1, first_side: 3, second: 0, second_side: 0 }]
  expect joints_of([left, right, below]).size == 3
}

test "neighbors that disagree are refused" {
  start = each(0, 1, 2, 3, 5)
  expect Comb.of([clockwise("nectar", 0, 0, start: 0), clockwise("pollen", 1, 0, start)]) is none
}

test "a word that's used twice is refused" {
  expect Comb.of([clockwise("nectar", 0, 0, start: 0), clockwise("nectar", 1, 0, start: 3)]) is none
}

test "two words around one number are refused, even if they agree" {
  expect Comb.of([clockwise("stable", 0, 0, start: 0), clockwise("tables", 0, 0, start: 1)]) is none
}
