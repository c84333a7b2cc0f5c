import ./samples { word }
import ./words { text_of }

test "a word begins in any cell and runs either way" {
  expect text_of(wrap(word("nectar"), Placement { start: 0, is_clockwise: true })) == "NECTAR"
  expect text_of(wrap(word("nectar"), Placement { start: 2, is_clockwise: true })) == "ARNECT"
  expect text_of(wrap(word("nectar"), Placement { start: 2, is_clockwise: false })) == "CENRAT"
}

test "placements that give the same letters count once" {
  expect ["nectar", "banana", "redder", "murmur", "zzzzzz"].map(text => rings_of(word(text)).size)
    == [12, 6, 6, 6, 1]
}
