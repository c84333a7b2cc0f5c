// An exhaustive search for a second way to fill a comb. `options` lists, for each answer, the rings
// that may still go around its number.
import ./comb { Joint, has_one_letter }
import ./grid { Side }
import ./ring { Ring }

pub spec fn fits(rings: [Ring], options: [List<Ring>], joints: [Joint]) -> Bool {
  rings.size == options.size
    and (every at in 0..options.size { options[at].has(rings[at]) })
    and every joint in joints { has_one_letter(joint, rings) }
}

// Returns a way to fill the comb that isn't `key`, or none if there is no such way.
pub fn find_other(key: [Ring], take options: List<List<Ring>>, joints: [Joint]) -> List<Ring>? {
  claim if result is some(other) { fits(other, old options, joints) and other != key }
  claim if result is none {
    every rings: [Ring] {
      if fits(rings, old options, joints) { rings == key }
    }
  }

  loop {
    invariant every rings: [Ring] {
      if rings != key {
        fits(rings, options, joints) == fits(rings, old options, joints)
      }
    }

    narrow(edit options, joints)
    if options.any(rings => rings.is_empty()) { return none }
    at = next_to_guess(key, options) else return only_filling(key, options, joints)

    // Guessing against the key finds a filling that differs from it in many places at once.
    guess = if options[at][0] != key[at] { options[at][0] } else { options[at][1] }
    var trial = options
    trial[at] = [guess]
    if find_other(key, trial, joints) is some(other) { return other }
    options[at].retain(ring => ring != guess)
  }
}

// Answers that can no longer have the key's ring go first, since only they can lead to a dead end.
// Once they're settled, the key fits all the rest. In plain order, the search would try every way
// to enter the unrelated answers before it backed out of a bad guess.
fn next_to_guess(key: [Ring], options: [List<Ring>]) -> Int? {
  claim if result is some(at) { 0 <= at < options.size and options[at].size > 1 }
  claim if result is none {
    every rings in options { rings.size <= 1 }
  }

  for at, rings in options {
    if rings.size > 1 and not rings.has(key[at]) { return at }
  }

  options.find_where(rings => rings.size > 1)
}

// Finishes the search when each answer has one ring left.
fn only_filling(key: [Ring], options: [List<Ring>], joints: [Joint]) -> List<Ring>? {
  proved require every rings in options { rings.size == 1 }
  claim if result is some(other) { fits(other, options, joints) and other != key }
  claim if result is none {
    every rings: [Ring] {
      if fits(rings, options, joints) { rings == key }
    }
  }

  filling = options.map(rings => rings[0])
  if filling != key and joints.all(joint => joint.is_kept_by(filling)) { filling } else { none }
}

// Drops the rings that no ring of a neighbor agrees with, until there are none to drop.
fn narrow(edit options: List<List<Ring>>, joints: [Joint]) {
  claim every rings: [Ring] {
    fits(rings, options, joints) == fits(rings, old options, joints)
  }

  var has_dropped = true
  while has_dropped {
    has_dropped = false
    for joint in joints {
      if narrow_at(edit options, joint) { has_dropped = true }
    }
  }
}

// Returns whether a ring was dropped.
fn narrow_at(edit options: List<List<Ring>>, joint: Joint) -> Bool {
  claim options.size == (old options).size
  claim every at in 0..options.size {
    every ring in options[at] { (old options)[at].has(ring) }
  }

  claim every rings: [Ring] {
    if fits(rings, old options, [joint]) { fits(rings, options, [joint]) }
  }

  first = agreeing(options[joint.first], joint.first_side, options[joint.second], joint.second_side)
  second = agreeing(options[joint.second], joint.second_side, first, joint.first_side)
  has_dropped = first.size < options[joint.first].size or second.size < options[joint.second].size
  options[joint.first] = first
  options[joint.second] = second
  has_dropped
}

fn agreeing(rings: [Ring], side: Side, others: [Ring], other_side: Side) -> List<Ring> {
  claim every ring in result { rings.has(ring) }
  claim every ring in rings {
    every other in others {
      if ring[side] == other[other_side] { result.has(ring) }
    }
  }

  rings.filter(ring => others.any(other => other[other_side] == ring[side]))
}
