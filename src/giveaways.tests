import unicode
import ./samples { clockwise, comb_of }

fn is_given_away(answer: Str, title: Str) -> Bool {
  not find(comb_of([clockwise(answer, 0, 0, start: 0)]), title).is_empty()
}

test "no accent on any letter hides a giveaway, in the answer or in the text" {
  for code in 0..0x110000 {
    c = Char.of(u32(code)) else continue
    if not unicode.is_letter(c) or words.parse_word("abcde{c}") is none { continue }
    split = unicode.nfd("{c}")
    bare = unicode.split_where(split, part => unicode.category(part) is :nonspacing_mark).join("")
    if bare == split { continue }

    for typed in ["{c}", split, bare, unicode.upper(bare)] {
      expect is_given_away("abcde{c}", "abcde{typed}")
      expect is_given_away("{bare}abcde", "{typed}abcde")
    }
  }
}

// Unicode can split the Korean and Tamil letters, but not into a letter and accents.
test "letters that differ by more than accents give nothing away" {
  (letter, other) = each(("ø", "o"), ("ł", "l"), ("ß", "s"), ("한", "하"), ("ஔ", "ஒ"))
  expect is_given_away("abcde{letter}", "abcde{letter}")
  expect not is_given_away("abcde{letter}", "abcde{other}")
  expect not is_given_away("abcde{other}", "abcde{letter}")
}

test "SS doesn't match ß" {
  expect not is_given_away("straße", "STRASSE") and not is_given_away("strass", "Straße")
}
