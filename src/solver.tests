import random
import ./ring { rings_of }
import ./samples { word }

// The right side of the first answer is the left side of the second.
const side_by_side = [Joint { first: 1, first_side: 3, second: 0, second_side: 0 }]

test "a word that's held by one cell can be turned over" {
  key = [word("nectar"), word("llenpo")]
  turned: List<Ring> = [word("nectar"), word("lopnel")]
  expect find_other(key, [[key[0]], rings_of(word("pollen"))], side_by_side) == turned
}

test "there's no other way if the other rings disagree with a neighbor" {
  key = [word("nectar"), word("llenpo")]
  expect find_other(key, [[key[0]], [word("pollen"), key[1]]], side_by_side) is none
}

// Each ring has a match in each neighbor, so nothing is dropped until there's a guess.
test "a circle of three that can't be closed is ruled out by guessing" {
  joints = [(1, 0), (2, 1), (2, 0)].map(((first, second)) => {
    Joint { first, first_side: 0, second, second_side: if first - second == 2 { 0 } else { 1 } }
  })

  key = [word("kkxxxx"), word("kkxxxx"), word("kkxxxx")]
  twisted: List<Ring> = [word("abxxxx"), word("baxxxx"), word("kkxxxx")]
  straight: List<Ring> = [word("aaxxxx"), word("bbxxxx"), word("kkxxxx")]
  expect find_other(key, [twisted, straight, straight], joints) is none
  expect find_other(key, [twisted, twisted, straight], joints) is not none
}

type CircleSize = Int where 3 <= it <= 9

// The hub's other ring forces a circle to alternate A and B. An odd circle can't, which only a
// second guess shows. The rest have no joints, so 2^200 ways to fill them could come in between.
test "answers that have no part in a dead end don't delay the search, in any order" (
  seed: u32,
  size: CircleSize,
) {
  var rng = random.new(seed), order = List.filled_by(size + 201, at => at)
  rng.shuffle(edit order)
  (circle, hub) = (order[..size], order[size])
  key = List.filled(order.size, word("kkkxxx"))
  var options = List.filled(order.size, [word("zzzxxx"), word("kkkxxx")].map(ring => ring))
  var joints: List<Joint> = [Joint { first: hub, first_side: 2, second: circle[0], second_side: 2 }]
  for step, at in circle {
    options[at] = [word("abzxxx"), word("bazxxx"), word("kkkxxx")]
    joints.push(Joint {
      first: at,
      first_side: 1,
      second: circle[(step + 1) % size],
      second_side: 0,
    })
  }

  other = find_other(key, options, joints) else panic("any loose answer makes a second way")
  if size % 2 == 1 { expect other[hub] == key[hub] }

  for at in order[size + 1..] { options[at] = [key[at]] }
  expect (find_other(key, options, joints) is none) == (size % 2 == 1)
}
