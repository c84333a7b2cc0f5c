// A filled comb. The searches only propose answers, and `Comb.of` decides whether they make one.
import ./grid { Side, Site }
import ./ring { Placement, Ring }
import ./words { Entry }

pub data Answer { site: Site, entry: Entry, placement: Placement }

pub fn Answer.ring(self) -> Ring { ring.wrap(@entry.word, @placement) }

// One cell as two answers see it. `first` and `second` are positions in the comb's answers.
pub data Joint { first: Size, first_side: Side, second: Size, second_side: Side }

pub spec fn is_shared_cell(answers: [Answer], joint: Joint) -> Bool {
  joint.second < joint.first < answers.size
    and answers[joint.first].site.cell(joint.first_side)
      == answers[joint.second].site.cell(joint.second_side)
}

pub spec fn has_one_letter(joint: Joint, rings: [Ring]) -> Bool {
  joint.first < rings.size
    and joint.second < rings.size
    and rings[joint.first][joint.first_side] == rings[joint.second][joint.second_side]
}

pub fn Joint.is_kept_by(self, rings: [Ring]) -> Bool {
  claim result == has_one_letter(self, rings)

  rings[@first][@first_side] == rings[@second][@second_side]
}

// Whether these rings, one around each answer's number, agree in every shared cell.
pub spec fn agree(answers: [Answer], rings: [Ring]) -> Bool {
  rings.size == answers.size and every joint: Joint {
    if is_shared_cell(answers, joint) { has_one_letter(joint, rings) }
  }
}

pub fn joints_of(answers: [Answer]) -> List<Joint> {
  claim every joint: Joint { result.has(joint) == is_shared_cell(answers, joint) }

  var joints = List<Joint>()
  for first in 0..answers.size {
    for second in 0..first {
      invariant every joint: Joint {
        joints.has(joint)
          == (is_shared_cell(answers, joint)
            and (joint.first < first or (joint.first == first and joint.second < second)))
      }

      joints.append(joints_between(answers, first, second))
    }
  }

  joints
}

fn joints_between(answers: [Answer], first: Size, second: Size) -> List<Joint> {
  require second < first < answers.size
  claim every joint: Joint {
    result.has(joint)
      == (is_shared_cell(answers, joint) and joint.first == first and joint.second == second)
  }

  var joints = List<Joint>()
  for first_side in 0..6 {
    for second_side in 0..6 {
      invariant every joint: Joint {
        joints.has(joint)
          == (is_shared_cell(answers, joint)
            and joint.first == first
            and joint.second == second
            and (joint.first_side < first_side
              or (joint.first_side == first_side and joint.second_side < second_side)))
      }

      if answers[first].site.cell(first_side) == answers[second].site.cell(second_side) {
        joints.push(Joint { first, first_side, second, second_side })
      }
    }
  }

  joints
}

// The answers are in the order of their numbers, and `key` has the letters around each.
pub type Comb { pub readonly answers: List<Answer>, pub readonly key: List<Ring> }
  // Neighboring answers agree in every shared cell.
  claim agree(@answers, @key)
  // Every answer circles its own number, as its placement says.
  claim every at, answer in @answers {
    ring.reads(@key[at], answer.entry.word, answer.placement.start, answer.placement.is_clockwise)
  }
  // No word is used twice, and no two answers circle the same number.
  claim every i in 0..@answers.size {
    every j in 0..i {
      @answers[i].entry.word != @answers[j].entry.word and @answers[i].site != @answers[j].site
    }
  }

// Numbers the answers in reading order. Returns none if they break one of a comb's rules.
pub fn Comb.of(proposed: [Answer]) -> Comb? {
  answers = proposed.sorted_by(answer => (answer.site.row, answer.site.column))
  for i in 0..answers.size {
    for j in 0..i {
      if answers[i].entry.word == answers[j].entry.word or answers[i].site == answers[j].site {
        return none
      }
    }
  }

  key = answers.map(answer => answer.ring())
  if not joints_of(answers).all(joint => joint.is_kept_by(key)) { return none }
  Comb { answers, key }
}
