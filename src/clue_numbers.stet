// The answers that get an arrow on the puzzle, written as their numbers with commas between them,
// such as 1,10.
import big { Nat }
import unicode

// A number that's too large for an Int is still a whole number, which is past the comb's last.
pub data ClueNumbers { numbers: List<Nat> }

ClueNumbers is Shown {
  fn text(self) -> Text { @numbers.map(number => number.decimal()).join(",") }
}

pub ClueNumbers is FromText {
  misfit = "must be whole numbers from 1 up with commas between them, such as 1,10"

  fn read(text: Str) -> ClueNumbers? {
    var numbers = List<Nat>()
    for part in text.split(',') {
      number = try Nat.parse_decimal(unicode.trim(part), max_digits: part.size)
      if number.is_zero() { return none }
      numbers.push(number)
    }

    ClueNumbers { numbers }
  }
}

pub data NoSuchAnswer { highest: Nat, last: Size }

pub fn NoSuchAnswer.messages(self) -> List<Text> {
  ["there's no answer {@highest}, since the comb has {@last}"]
}

// The numbers, once each, for a comb whose last answer is `last`.
pub fn up_to(last: Size, named: [Nat]) -> Set<Int> {
  // No number is dropped or added, and it fails just when one is past the last.
  claim if succeeds {
    every number: Int {
      result.has(number) == any given in named { given.value() == number }
    }
  }

  claim fails == any given in named { given.value() > last }

  var found = Set<Int>(), highest = Nat.zero()
  for number in named {
    if number.compare(highest) > 0 { highest = number }
    if number.to_u64() is some(small) and small <= last { found.add(Int(small)) }
  }

  if highest.compare(Nat.from_u64(u64(last))) > 0 { fail NoSuchAnswer { highest, last } }
  found
}
