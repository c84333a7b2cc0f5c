// Words, answers and checks that several tests use.
import ./comb { Answer }
import ./grid { Side, Site }
import ./ring { Placement }
import ./words { Entry, Word }

pub fn word(text: Str) -> Word {
  words.parse_word(text) else panic("the test's word has six letters")
}

pub fn entry(text: Str) -> Entry { Entry { word: word(text), clue: "A clue" } }

pub const hive_list: Str = embed "../examples/hive.txt"
pub const bank_list: Str = embed "../examples/bank.txt"

pub fn clockwise(text: Str, column: i32, row: i32, start: Side) -> Answer {
  Answer {
    site: Site { column, row },
    entry: entry(text),
    placement: Placement { start, is_clockwise: true },
  }
}

pub fn is_one_piece(answers: [Answer]) -> Bool {
  var reached = Set.of(answers[0].site.cells())
  for _ in answers {
    for answer in answers {
      if answer.site.cells().any(cell => reached.has(cell)) { reached.extend(answer.site.cells()) }
    }
  }

  answers.all(answer => reached.has(answer.site.cell(0)))
}
