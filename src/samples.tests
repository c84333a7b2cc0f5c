// Builds the words and answers that the tests use.
import ./comb { Answer }
import ./grid { Side, Site }
import ./ring { Placement }
import ./words { Entry, Word }

pub fn word(text: Str) -> Word {
  words.parse_word(text) else panic("the test's word has six letters")
}

pub fn entry(text: Str) -> Entry { Entry { word: word(text), clue: "A clue" } }

pub fn clockwise(text: Str, column: i32, row: i32, start: Side) -> Answer {
  Answer {
    site: Site { column, row },
    entry: entry(text),
    placement: Placement { start, is_clockwise: true },
  }
}
