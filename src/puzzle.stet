// Turns a filled comb into a puzzle, by choosing its starter letters.
import ./comb { Comb, Joint, agree, joints_of }
import ./grid { Hexagon }
import ./ring { Ring, rings_of, spells }
import ./solver

// Whether a solver who has answered every clue could write these rings in an empty comb.
spec fn is_way_to_enter(filled: Comb, rings: [Ring]) -> Bool {
  agree(filled.answers, rings)
    and every at in 0..filled.answers.size { spells(rings[at], filled.answers[at].entry.word) }
}

// Whether the rings have the key's letter in each of these cells.
spec fn keeps(filled: Comb, rings: [Ring], cells: Set<Hexagon>, except: Hexagon?) -> Bool {
  rings.size == filled.answers.size and every at in 0..rings.size {
    every side in 0..6 {
      cell = filled.answers[at].site.cell(side)
      if cells.has(cell) and except != cell { rings[at][side] == filled.key[at][side] }
    }
  }
}

spec fn has_one_way(filled: Comb, starters: Set<Hexagon>, except: Hexagon?) -> Bool {
  every rings: [Ring] {
    if is_way_to_enter(filled, rings) and keeps(filled, rings, starters, except) {
      rings == filled.key
    }
  }
}

pub type Puzzle { pub readonly comb: Comb, pub readonly starters: Set<Hexagon> }
  // With the starters, the key is the only way to enter the answers.
  claim has_one_way(@comb, @starters, except: none)
  // Without any one starter, there would be another.
  claim every starter in @starters { not has_one_way(@comb, @starters, except: starter) }

pub fn Puzzle.new(filled: Comb) -> Puzzle {
  claim result.comb == filled

  joints = joints_of(filled.answers)

  // First give away every cell that a second way gets wrong, until no second way is left.
  var starters = Set<Hexagon>()
  while second_way(filled, joints, starters) is some(other) {
    starters.extend(differences(filled, other))
  }

  // Then take back each one that the rest make needless.
  candidates = starters.keys()
  for done, cell in candidates {
    invariant has_one_way(filled, starters, except: none)
    invariant every starter in starters {
      candidates[done..].has(starter) or not has_one_way(filled, starters, except: starter)
    }

    var fewer = starters
    fewer.swap_remove(cell)
    if second_way(filled, joints, fewer) is none { starters = fewer }
  }

  Puzzle { comb: filled, starters }
}

fn second_way(filled: Comb, joints: [Joint], starters: Set<Hexagon>) -> List<Ring>? {
  proved require every joint: Joint {
    joints.has(joint) == comb.is_shared_cell(filled.answers, joint)
  }

  claim (result is none) == has_one_way(filled, starters, except: none)

  options = List.filled_by(filled.answers.size, at => options_for(filled, at, starters))
  solver.find_other(filled.key, options, joints)
}

// The rings that spell one answer and keep its starters.
fn options_for(filled: Comb, at: Size, starters: Set<Hexagon>) -> List<Ring> {
  claim every ring: Ring {
    result.has(ring)
      == (spells(ring, filled.answers[at].entry.word) and every side in 0..6 {
        if starters.has(filled.answers[at].site.cell(side)) { ring[side] == filled.key[at][side] }
      })
  }

  answer = filled.answers[at]
  var rings = rings_of(answer.entry.word)
  for side in 0..6 {
    invariant every ring: Ring {
      rings.has(ring)
        == (spells(ring, answer.entry.word) and every done in 0..side {
          if starters.has(answer.site.cell(done)) { ring[done] == filled.key[at][done] }
        })
    }

    if starters.has(answer.site.cell(side)) {
      rings.retain(ring => ring[side] == filled.key[at][side])
    }
  }

  rings
}

fn differences(filled: Comb, other: [Ring]) -> List<Hexagon> {
  var cells = List<Hexagon>()
  for at, answer in filled.answers {
    for side in 0..6 {
      if other[at][side] != filled.key[at][side] { cells.push(answer.site.cell(side)) }
    }
  }

  cells
}
