test "lines break at spaces" {
  expect lines("Yard full of hives", width: 100, font_size: 10) == ["Yard full of hives"]
  expect lines("Yard full of hives", width: 45, font_size: 10) == ["Yard full", "of hives"]
}

test "a word that's wider than a line is cut" {
  expect lines("bzzzzzz", width: 20, font_size: 10) == ["bzz", "zzz", "z"]
}

test "nothing is lost but spaces" (text: Text) {
  clue = unicode.words(text).join(" ")
  expect lines(clue, width: 50, font_size: 10).join("").replace(" ", "") == clue.replace(" ", "")
}
