import ./ring { rings_of }
import ./samples { word }

// The right side of the first answer is the left side of the second.
const side_by_side = [Joint { first: 1, first_side: 3, second: 0, second_side: 0 }]

test "a word that's held by one cell can be turned over" {
  key = [word("nectar"), word("llenpo")]
  turned: List<Ring> = [word("nectar"), word("lopnel")]
  expect find_other(key, [[key[0]], rings_of(word("pollen"))], side_by_side) == turned
}

test "there's no other way if the other rings disagree with a neighbor" {
  key = [word("nectar"), word("llenpo")]
  expect find_other(key, [[key[0]], [word("pollen"), key[1]]], side_by_side) is none
}

// Each ring has a match in each neighbor, so nothing is dropped until there's a guess.
test "a circle of three that can't be closed is ruled out by guessing" {
  joints = [(1, 0), (2, 1), (2, 0)].map(((first, second)) => {
    Joint { first, first_side: 0, second, second_side: if first - second == 2 { 0 } else { 1 } }
  })

  key = [word("kkxxxx"), word("kkxxxx"), word("kkxxxx")]
  twisted: List<Ring> = [word("abxxxx"), word("baxxxx"), word("kkxxxx")]
  straight: List<Ring> = [word("aaxxxx"), word("bbxxxx"), word("kkxxxx")]
  expect find_other(key, [twisted, straight, straight], joints) is none
  expect find_other(key, [twisted, twisted, straight], joints) is not none
}
