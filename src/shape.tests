fn across(text: Str) -> List<Int> {
  (Shape.read(text) else panic("the test's shape is valid")).sites().map(site => site.center().x)
}

test "rows are centered, or staggered if they're the same length" {
  expect across("2,3,2") == [0, 4, -2, 2, 6, 0, 4]
  expect across("2, 2, 2") == [0, 4, -2, 2, 0, 4]
  expect across("1,4") == [0, -6, -2, 2, 6]
}

test "each row needs a length of at least one" {
  expect Shape.read(each("", "3,", "3,0,3", "-1", "3x4", "99999999999999999999")) is none
}
