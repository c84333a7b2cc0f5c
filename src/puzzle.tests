import random
import ./comb { Answer }
import ./fill
import ./grid { Site }
import ./grow
import ./model { Circle, Spot }
import ./ring { Placement }
import ./samples { clockwise, puzzle_of }
import ./shape { Shape }
import ./six
import ./words { Entry }

fn circles_and_key(puzzle: Puzzle) -> (List<Circle>, Map<Spot, Char>) {
  var circles = List<Circle>(), key = Map<Spot, Char>()
  for at, answer in puzzle.comb.answers {
    cells = answer.site.cells().map(cell => (cell.x, cell.y))
    for side, cell in cells { key[cell] = puzzle.comb.key[at][side] }
    step = if answer.placement.is_clockwise { 1 } else { 5 }
    path = List.filled_by(6, done => cells[(answer.placement.start + step * done) % 6])
    arrow = if puzzle.arrows.has(at + 1) { path } else { none }
    circles.push(Circle { word: answer.entry.word.map(letter => letter), cells, arrow })
  }

  (circles, key)
}

fn expect_fair(puzzle: Puzzle) {
  (circles, key) = circles_and_key(puzzle)
  starters = key.filter(((x, y), _) => puzzle.starters.has(Hexagon { x, y }))
  expect starters.size == puzzle.starters.size
  model.expect_fair(circles, starters, key)
}

test "a lone word needs one starter for its place, and one for its direction" {
  puzzle = puzzle_of([clockwise("nectar", 0, 0, start: each(0..6))])
  expect puzzle.starters.size == 2
  expect_fair(puzzle)
}

test "placements that give the same letters need no starter to tell them apart" {
  expect_fair(puzzle_of([clockwise(each("banana", "murmur", "redder"), 0, 0, start: 0)]))
  expect puzzle_of([clockwise("zzzzzz", 0, 0, start: 0)]).starters.size == 0
}

// Its two Ns would also fix it, and neither of them could be spared.
test "BANANA gets just its B" {
  banana = clockwise("banana", 0, 0, start: each(0..6))
  expect puzzle_of([banana]).starters.keys() == [banana.site.cell(banana.placement.start)]
}

test "words that hold each other in place get no starters" {
  puzzle = puzzle_of([
    clockwise("abcdef", 0, 0, start: 0),
    clockwise("ghiajk", 1, 0, start: 0),
    clockwise("lmnobi", 0, 1, start: 0),
  ])
  expect puzzle.starters.is_empty()
  expect_fair(puzzle)
}

test "a lone word with an arrow needs no starter" {
  puzzle = puzzle_of([clockwise(each("nectar", "banana"), 0, 0, start: each(0..6))], arrows: [1])
  expect puzzle.starters.is_empty()
  expect_fair(puzzle)
}

// They share only N, so an arrow on either leaves the other just its direction to choose.
test "an arrow spares the starters that it makes needless, and no others" {
  pair = [clockwise("nectar", 0, 0, start: 0), clockwise("unfold", 1, 0, start: 2)]
  (arrows, needed): (List<Int>, Int) = each(([], 2), ([1], 1), ([2], 1), ([1, 2], 0))
  puzzle = puzzle_of(pair, arrows)
  expect puzzle.starters.size == needed
  expect_fair(puzzle)
}

// So few letters make for many ambiguities, and for words that repeat themselves.
type LetterCount = Int where 2 <= it <= 5

test "answers in one piece make a puzzle that the model finds fair" (
  seed: u32,
  letter_count: LetterCount,
) {
  var rng = random.new(seed), letters = Map<Hexagon, Char>(), answers = List<Answer>()
  for at in rng.sample([0, 1, 2, 3, 4, 5], rng.between(1, 3)) {
    site = Site { column: i32(at % 3), row: i32(at / 3) }
    word: Ring = six.of(side => {
      letters.get_or_insert(site.cell(side), Char(u8(65 + rng.below(letter_count))))
    })

    if answers.any(answer => answer.entry.word == word) { continue }
    placement = Placement { start: 0, is_clockwise: true }
    answers.push(Answer { site, entry: Entry { word, clue: "A clue", line: at + 1 }, placement })
  }

  filled = Comb.of(answers)
  expect (filled is not none) == samples.is_one_piece(answers)
  whole = filled else return
  arrows = each(Arrows(), samples.some_numbers(answers.size, edit rng))
  expect_fair(Puzzle(whole, arrows))

  // Only a very tangled comb uses up its rounds, and the proof doesn't say that what follows ends.
  for rounds in 0..=1 { expect_fair(Puzzle(whole, arrows, rounds)) }
}

// With no effort the comb is loose, and so has more ambiguities than usual.
test "with real words, no other choice of cells would need fewer starters" (seed: u32) {
  var rng = random.new(seed)
  entries = rng.sample(words.parse_list(samples.bank_list), rng.between(1, 6))
  filled = grow.grow_comb(entries, edit rng, effort: 0) catch grow.LeftOver(_) { return }
  puzzle = Puzzle(filled, each(Arrows(), samples.some_numbers(entries.size, edit rng)))
  expect_fair(puzzle)

  (circles, key) = circles_and_key(puzzle)
  others = model.ways_to_enter(circles, Map()).filter(way => way != key)
  expect not model.can_rule_out(others, key, puzzle.starters.size - 1)
}

test "starters are found for a wide comb with many loose answers" {
  entries = List.filled_by(64, n => {
    samples.entry(n.to_radix(2, 6).replace("0", "a").replace("1", "b"))
  })

  outline = Shape.read("40,10,10") else panic("the test's shape is valid")
  filled = fill.fill_comb(entries, outline, random.new(2))
  expect not Puzzle(filled, each(Arrows(), Set.of([1, 20, 60]))).starters.is_empty()
}
