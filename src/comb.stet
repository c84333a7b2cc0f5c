// A filled comb. The searches only propose answers, and `Comb.of` decides whether they make one.
import ./grid { Side, Site }
import ./ring { Placement, Ring }
import ./words { Entry }

pub data Answer { site: Site, entry: Entry, placement: Placement }

pub fn Answer.ring(self) -> Ring { ring.wrap(@entry.word, @placement) }

// One cell as two answers see it. `first` and `second` are positions in the comb's answers.
pub data Joint { first: Size, first_side: Side, second: Size, second_side: Side }

pub spec fn is_shared_cell(answers: [Answer], joint: Joint) -> Bool {
  joint.second < joint.first < answers.size
    and answers[joint.first].site.cell(joint.first_side)
      == answers[joint.second].site.cell(joint.second_side)
}

pub spec fn has_one_letter(joint: Joint, rings: [Ring]) -> Bool {
  joint.first < rings.size
    and joint.second < rings.size
    and rings[joint.first][joint.first_side] == rings[joint.second][joint.second_side]
}

pub fn Joint.is_kept_by(self, rings: [Ring]) -> Bool {
  claim result == has_one_letter(self, rings)

  rings[@first][@first_side] == rings[@second][@second_side]
}

// Whether these rings, one around each answer's number, agree in every shared cell.
pub spec fn agree(answers: [Answer], rings: [Ring]) -> Bool {
  rings.size == answers.size and every joint: Joint {
    if is_shared_cell(answers, joint) { has_one_letter(joint, rings) }
  }
}

pub fn joints_of(answers: [Answer]) -> List<Joint> {
  claim every joint: Joint { result.has(joint) == is_shared_cell(answers, joint) }

  var joints = List<Joint>()
  for first in 0..answers.size {
    for second in 0..first {
      invariant every joint: Joint {
        joints.has(joint)
          == (is_shared_cell(answers, joint)
            and (joint.first < first or (joint.first == first and joint.second < second)))
      }

      joints.append(joints_between(answers, first, second))
    }
  }

  joints
}

fn joints_between(answers: [Answer], first: Size, second: Size) -> List<Joint> {
  require second < first < answers.size
  claim every joint: Joint {
    result.has(joint)
      == (is_shared_cell(answers, joint) and joint.first == first and joint.second == second)
  }

  var joints = List<Joint>()
  for first_side in 0..6 {
    for second_side in 0..6 {
      invariant every joint: Joint {
        joints.has(joint)
          == (is_shared_cell(answers, joint)
            and joint.first == first
            and joint.second == second
            and (joint.first_side < first_side
              or (joint.first_side == first_side and joint.second_side < second_side)))
      }

      if answers[first].site.cell(first_side) == answers[second].site.cell(second_side) {
        joints.push(Joint { first, first_side, second, second_side })
      }
    }
  }

  joints
}

// `is_in` puts each answer in a group or leaves it out. This says whether the group shares no cell
// with the rest.
spec fn stands_alone(answers: [Answer], is_in: [Bool]) -> Bool {
  is_in.size == answers.size and every joint: Joint {
    if is_shared_cell(answers, joint) { is_in[joint.first] == is_in[joint.second] }
  }
}

// There's an answer, and a group can stand alone only if it has all the answers or none.
spec fn is_one_piece(answers: [Answer]) -> Bool {
  answers.size > 0 and every is_in: [Bool] {
    if stands_alone(answers, is_in) {
      every at in 0..answers.size { is_in[at] == is_in[0] }
    }
  }
}

// The first answer is reached, and no group that stands alone parts it from another that is.
spec fn go_with_first(answers: [Answer], is_reached: [Bool]) -> Bool {
  is_reached.size == answers.size > 0 and is_reached[0] and every is_in: [Bool] {
    if stands_alone(answers, is_in) {
      every at in 0..answers.size {
        if is_reached[at] { is_in[at] == is_in[0] }
      }
    }
  }
}

// Spreads out from the first answer, through the shared cells.
fn are_all_joined(answers: [Answer], joints: [Joint]) -> Bool {
  proved require every joint: Joint { joints.has(joint) == is_shared_cell(answers, joint) }
  claim result == is_one_piece(answers)

  if answers.is_empty() { return false }
  var is_reached = List.filled(answers.size, false)
  is_reached[0] = true
  while joints.any(joint => is_reached[joint.first] != is_reached[joint.second]) {
    invariant go_with_first(answers, is_reached)

    for joint in joints {
      if is_reached[joint.first] or is_reached[joint.second] {
        is_reached[joint.first] = true
        is_reached[joint.second] = true
      }
    }
  }

  // What was reached shares no cell with the rest, so anything left over is a second piece.
  prove stands_alone(answers, is_reached)
  not is_reached.has(false)
}

// No word is used twice, and no two answers circle the same number.
spec fn has_no_repeats(answers: [Answer]) -> Bool {
  every i in 0..answers.size {
    every j in 0..i {
      answers[i].entry.word != answers[j].entry.word and answers[i].site != answers[j].site
    }
  }
}

fn are_all_different(answers: [Answer]) -> Bool {
  claim result == has_no_repeats(answers)

  for i in 0..answers.size {
    for j in 0..i {
      if answers[i].entry.word == answers[j].entry.word or answers[i].site == answers[j].site {
        return false
      }
    }
  }

  true
}

// Row by row from the top, and from left to right in each.
spec fn is_in_reading_order(answers: [Answer]) -> Bool {
  every at in 1..answers.size {
    (before, after) = (answers[at - 1].site.center(), answers[at].site.center())
    before.y < after.y or (before.y == after.y and before.x < after.x)
  }
}

// The answers are in the order of their numbers, and `key` has the letters around each.
pub type Comb { pub readonly answers: List<Answer>, pub readonly key: List<Ring> }
  // Neighboring answers agree in every shared cell.
  claim agree(@answers, @key)
  // Every answer circles its own number, as its placement says.
  claim every at, answer in @answers {
    ring.reads(@key[at], answer.entry.word, answer.placement.start, answer.placement.is_clockwise)
  }
  claim has_no_repeats(@answers)
  claim is_one_piece(@answers)
  claim is_in_reading_order(@answers)

// Numbers the answers in reading order. Returns none if they break one of a comb's rules.
pub fn Comb.of(proposed: [Answer]) -> Comb? {
  // No answer is dropped, added or changed.
  claim if result is some(made) { is_permutation(made.answers, proposed) }

  // A good comb is never refused.
  claim (result is not none) == keep_the_rules(in_reading_order(proposed))

  answers = in_reading_order(proposed)
  if not are_all_different(answers) { return none }
  key = answers.map(answer => answer.ring())
  joints = joints_of(answers)
  if not joints.all(joint => joint.is_kept_by(key)) { return none }
  if not are_all_joined(answers, joints) { return none }
  Comb { answers, key }
}

spec fn keep_the_rules(answers: [Answer]) -> Bool {
  has_no_repeats(answers)
    and is_one_piece(answers)
    and agree(answers, answers.map(answer => answer.ring()))
}

fn in_reading_order(answers: [Answer]) -> List<Answer> {
  answers.sorted_by(answer => (answer.site.row, answer.site.column))
}
