// The twelve ways to wrap a word around a number.
import ./grid { Side }
import ./six
import ./words { Word }

// The letters around a number, indexed by their side.
pub type Ring = [Char; 6]

pub data Placement { start: Side, is_clockwise: Bool }

// Whether the word can be read in the ring, from that cell and in that direction.
pub spec fn reads(ring: Ring, word: Word, start: Int, is_clockwise: Bool) -> Bool {
  every at in 0..6 {
    ring[(if is_clockwise { start + at } else { start - at }).floor_mod(6)] == word[at]
  }
}

pub spec fn spells(ring: Ring, word: Word) -> Bool {
  any start in 0..6 {
    reads(ring, word, start, true) or reads(ring, word, start, false)
  }
}

pub fn wrap(word: Word, placement: Placement) -> Ring {
  claim reads(result, word, placement.start, placement.is_clockwise)

  six.of(side => {
    steps = if placement.is_clockwise { side - placement.start } else { placement.start - side }
    word[steps.floor_mod(6)]
  })
}

proof fn only_one_ring(ring: Ring, word: Word, placement: Placement) {
  claim if reads(ring, word, placement.start, placement.is_clockwise) {
    ring == wrap(word, placement)
  }
}

pub fn placements() -> List<Placement> {
  claim every placement: Placement { result.has(placement) }

  var all = List<Placement>()
  for start in 0..6 {
    all.push(Placement { start, is_clockwise: true })
    all.push(Placement { start, is_clockwise: false })
  }

  all
}

// Every ring that spells the word, once each. A word such as BANANA has fewer than twelve.
pub fn rings_of(word: Word) -> List<Ring> {
  claim every ring: Ring { result.has(ring) == spells(ring, word) }

  var rings = List<Ring>()
  all = placements()
  for at, placement in all {
    invariant every done in all[..at] { rings.has(wrap(word, done)) }

    rings.push_unique(wrap(word, placement))
  }

  prove every ring: Ring {
    every start in 0..6 {
      if reads(ring, word, start, true) or reads(ring, word, start, false) { rings.has(ring) }
    }
  } by {
    only_one_ring(ring, word, Placement { start, is_clockwise: true })
    only_one_ring(ring, word, Placement { start, is_clockwise: false })
  }

  rings
}
