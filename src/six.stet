// Words have six letters and hexagons have six sides, so this program builds many arrays of six.

pub fn of<T>(item: fn(Int) -> T) -> [T; 6] {
  [item(0), item(1), item(2), item(3), item(4), item(5)]
}
