test "lines break at spaces" {
  expect lines("Yard full of hives", width: 100, font_size: 10) == ["Yard full of hives"]
  expect lines("Yard full of hives", width: 45, font_size: 10) == ["Yard full", "of hives"]
}

test "a word that's wider than a line is cut" {
  expect lines("bzzzzzz", width: 20, font_size: 10) == ["bzz", "zzz", "z"]
}

test "nothing is lost but spaces" (text: Text) {
  clue = unicode.words(text).join(" ")
  expect lines(clue, width: 50, font_size: 10).join("").replace(" ", "") == clue.replace(" ", "")
}

// The scripts that are written from right to left, by their ISO 15924 codes.
const right_to_left_scripts = """
  Adlm Arab Armi Avst Chrs Cprt Elym Gara Hatr Hebr Hung Khar Lydi Mand Mani Mend Merc Mero Narb
  Nbat Nkoo Orkh Ougr Palm Phli Phlp Phnx Prti Rohg Samr Sarb Sidt Sogd Sogo Syrc Thaa Yezi
  """

// The tatweel, which stretches a word, belongs to no one script because several of them share it.
test "every letter runs the way that its script does" {
  for code in 0..0x110000 {
    c = Char.of(u32(code)) else continue
    if not unicode.is_letter(c) { continue }
    expect is_right_to_left("{c}")
      == (right_to_left_scripts.contains(unicode.script(c).label) or c == '\u{640}')
  }
}

test "a text with no letter runs from left to right" {
  expect not is_right_to_left(each("", "12?", "\u{663}\u{61f}"))
}
