// Turns a filled comb into a puzzle, by choosing its starter letters.
import ./comb { Answer, Comb, Joint, agree, joints_of }
import ./cover { Cells }
import ./grid { Hexagon }
import ./ring { Ring, reads, rings_of, spells }
import ./solver

// Words with few different letters can have a huge number of ambiguities, so the search for the
// fewest starters stops after this many second ways.
const usual_rounds = 50

// The numbers of the answers that have an arrow on the puzzle. The first answer's is 1.
pub type Arrows = Set<Int>

// Whether a solver who has answered every clue could write these rings in an empty comb.
spec fn is_way_to_enter(filled: Comb, rings: [Ring]) -> Bool {
  agree(filled.answers, rings)
    and every at in 0..filled.answers.size { spells(rings[at], filled.answers[at].entry.word) }
}

// Whether the rings have the key's letter in each of these cells.
spec fn keeps(filled: Comb, rings: [Ring], cells: Cells, except: Hexagon?) -> Bool {
  rings.size == filled.answers.size and every at in 0..rings.size {
    every side in 0..6 {
      cell = filled.answers[at].site.cell(side)
      if cells.has(cell) and except != cell { rings[at][side] == filled.key[at][side] }
    }
  }
}

// Whether each answer that has an arrow begins at its dot, and runs the way that it points.
spec fn follows(filled: Comb, rings: [Ring], arrows: Arrows) -> Bool {
  rings.size == filled.answers.size and every at in 0..rings.size {
    if arrows.has(at + 1) { follows_arrow(filled.answers[at], rings[at]) }
  }
}

spec fn follows_arrow(answer: Answer, ring: Ring) -> Bool {
  reads(ring, answer.entry.word, answer.placement.start, answer.placement.is_clockwise)
}

spec fn has_one_way(filled: Comb, arrows: Arrows, starters: Cells, except: Hexagon?) -> Bool {
  every rings: [Ring] {
    if is_way_to_enter(filled, rings)
        and follows(filled, rings, arrows)
        and keeps(filled, rings, starters, except) {
      rings == filled.key
    }
  }
}

// `has_one_way` rules out a second solution, and this shows that there's a first.
pub proof fn key_is_a_solution(filled: Comb, arrows: Arrows) {
  claim is_way_to_enter(filled, filled.key) and follows(filled, filled.key, arrows)
}

pub type Puzzle {
  pub readonly comb: Comb,
  pub readonly arrows: Arrows,
  pub readonly starters: Cells,
}
  claim every number in @arrows { 1 <= number <= @comb.answers.size }
  // With the arrows and the starters, the key is the only way to enter the answers.
  claim has_one_way(@comb, @arrows, @starters, except: none)
  // Without any one starter, there would be another.
  claim every starter in @starters { not has_one_way(@comb, @arrows, @starters, except: starter) }

pub fn Puzzle.new(filled: Comb, arrows: Arrows = Set(), rounds: Int = usual_rounds) -> Puzzle {
  require every number in arrows { 1 <= number <= filled.answers.size }
  claim result.comb == filled and result.arrows == arrows

  joints = joints_of(filled.answers)

  // The rules don't depend on the proposal. If it leaves a second way, give away every cell that
  // this way gets wrong.
  var starters = propose_starters(filled, arrows, joints, rounds)
  while second_way(filled, arrows, joints, starters) is some(other) {
    for cells in ambiguities(filled, other) { starters.add_all(cells) }
  }

  Puzzle { comb: filled, arrows, starters: only_needed(filled, arrows, joints, starters) }
}

// Takes back each starter that the rest make needless.
fn only_needed(filled: Comb, arrows: Arrows, joints: [Joint], take starters: Cells) -> Cells {
  proved require every joint: Joint {
    joints.has(joint) == comb.is_shared_cell(filled.answers, joint)
  }

  proved require has_one_way(filled, arrows, starters, except: none)
  claim has_one_way(filled, arrows, result, except: none)
  claim every starter in result { not has_one_way(filled, arrows, result, except: starter) }

  candidates = starters.keys()
  for done, cell in candidates {
    invariant has_one_way(filled, arrows, starters, except: none)
    invariant every starter in starters {
      candidates[done..].has(starter) or not has_one_way(filled, arrows, starters, except: starter)
    }

    var fewer = starters
    fewer.swap_remove(cell)

    // A starter that was needed is still needed once another is gone.
    prove every starter in fewer {
      if has_one_way(filled, arrows, fewer, except: starter) {
        has_one_way(filled, arrows, starters, except: starter)
      }
    } by {
      more_letters_keep_one_way(filled, arrows, fewer, starter, starters, starter)
    }

    // Leaving this cell out is the same as taking it back.
    proof more_letters_keep_one_way(filled, arrows, starters, cell, fewer, none)
    if second_way(filled, arrows, joints, fewer) is none { starters = fewer }
  }

  starters
}

proof fn more_letters_keep_one_way(
  filled: Comb,
  arrows: Arrows,
  few: Cells,
  few_except: Hexagon?,
  more: Cells,
  more_except: Hexagon?,
) {
  require every cell in few {
    few_except == cell or (more.has(cell) and more_except != cell)
  }

  claim if has_one_way(filled, arrows, few, few_except) {
    has_one_way(filled, arrows, more, more_except)
  }
}

// Collects ambiguities until the few cells that settle them also settle the whole comb.
fn propose_starters(filled: Comb, arrows: Arrows, joints: [Joint], rounds: Int) -> Cells {
  proved require every joint: Joint {
    joints.has(joint) == comb.is_shared_cell(filled.answers, joint)
  }

  var found = List<Cells>(), starters = Cells()
  for _ in 0..rounds {
    other = second_way(filled, arrows, joints, starters) else break
    found.append(ambiguities(filled, other))
    starters = cover.few_cells_covering(found)
  }

  starters
}

fn second_way(filled: Comb, arrows: Arrows, joints: [Joint], starters: Cells) -> List<Ring>? {
  proved require every joint: Joint {
    joints.has(joint) == comb.is_shared_cell(filled.answers, joint)
  }

  claim (result is none) == has_one_way(filled, arrows, starters, except: none)

  options = List.filled_by(filled.answers.size, at => options_for(filled, arrows, at, starters))
  solver.find_other(filled.key, options, joints)
}

// The rings that spell one answer, follow its arrow if it has one, and keep its starters.
fn options_for(filled: Comb, arrows: Arrows, at: Size, starters: Cells) -> List<Ring> {
  claim every ring: Ring {
    result.has(ring)
      == (spells(ring, filled.answers[at].entry.word)
        and (if arrows.has(at + 1) { follows_arrow(filled.answers[at], ring) })
        and every side in 0..6 {
          if starters.has(filled.answers[at].site.cell(side)) { ring[side] == filled.key[at][side] }
        })
  }

  answer = filled.answers[at]
  var rings = rings_of(answer.entry.word)
  if arrows.has(at + 1) { rings.retain(ring => ring == answer.ring()) }
  for side in 0..6 {
    invariant every ring: Ring {
      rings.has(ring)
        == (spells(ring, answer.entry.word)
          and (if arrows.has(at + 1) { follows_arrow(answer, ring) })
          and every done in 0..side {
            if starters.has(answer.site.cell(done)) { ring[done] == filled.key[at][done] }
          })
    }

    if starters.has(answer.site.cell(side)) {
      rings.retain(ring => ring[side] == filled.key[at][side])
    }
  }

  rings
}

// The cells that a second way gets wrong, split into parts that don't depend on each other. Each
// part would be a second way by itself, so each needs a starter.
fn ambiguities(filled: Comb, other: [Ring]) -> List<Cells> {
  var by_answer = List<Cells>()
  for at, answer in filled.answers {
    var wrong = Cells()
    for side in 0..6 {
      if other[at][side] != filled.key[at][side] { wrong.add(answer.site.cell(side)) }
    }

    if not wrong.is_empty() { by_answer.push(wrong) }
  }

  cover.overlapping_groups(by_answer).map(group => Set.of(group.flat_map(cells => cells.keys())))
}
