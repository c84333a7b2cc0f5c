// A slow, plain solver, written from the spec's words. It calls nothing of the program's.

// A position on the page or the grid.
pub type Spot = (Int, Int)

// An answer, and the six cells around its number, in order. `arrow` has those cells from the one
// beside its dot onward, if the puzzle shows how it runs.
pub data Circle { word: List<Char>, cells: List<Spot>, arrow: List<Spot>? = none }

// Every different way to fill the cells, given these letters.
pub fn ways_to_enter(circles: [Circle], given: Map<Spot, Char>) -> List<Map<Spot, Char>> {
  circle = circles.first() else return [given]
  var tried = List<Map<Spot, Char>>(), ways = List<Map<Spot, Char>>()
  for start in 0..6 {
    for step in [1, 5] {
      path = List.filled_by(6, at => circle.cells[(start + step * at) % 6])
      if circle.arrow is some(shown) and path != shown { continue }

      var letters = given, is_consistent = true
      for at, letter in circle.word {
        if letters.get_or_insert(path[at], letter) != letter { is_consistent = false }
      }

      if is_consistent and not tried.has(letters) {
        ways.append(ways_to_enter(circles[1..], letters))
        tried.push(letters)
      }
    }
  }

  ways
}

// Expects the key to be the only solution, and each starter to be needed.
pub fn expect_fair(circles: [Circle], starters: Map<Spot, Char>, key: Map<Spot, Char>) {
  expect ways_to_enter(circles, starters) == [key]
  for spot, _ in starters {
    expect ways_to_enter(circles, starters.filter((other, _) => other != spot)).size > 1
  }
}

// Whether `count` of the key's letters, or fewer, can rule out all of these other ways.
pub fn can_rule_out(others: [Map<Spot, Char>], key: Map<Spot, Char>, count: Int) -> Bool {
  other = others.first() else return count >= 0
  count > 0 and key.any((spot, letter) => {
    other[spot] != letter
      and can_rule_out(others.filter(way => way[spot] == letter), key, count - 1)
  })
}
