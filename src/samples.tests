// Words, answers, combs and checks that several tests use.
import random { Rng }
import ./comb { Answer, Comb }
import ./grid { Hexagon, Side, Site }
import ./puzzle { Puzzle }
import ./ring { Placement }
import ./six
import ./words { Entry, Word }

pub fn word(text: Str) -> Word {
  words.parse_word(text) else panic("the test's word has six letters")
}

pub fn entry(text: Str) -> Entry { Entry { word: word(text), clue: "A clue", line: 1 } }

pub fn words_of(entries: [Entry]) -> Set<Word> { Set.of(entries.map(listed => listed.word)) }

pub const hive_list: Str = embed "../examples/hive.txt"
pub const bank_list: Str = embed "../examples/bank.txt"

pub fn clockwise(text: Str, column: i32, row: i32, start: Side) -> Answer {
  Answer {
    site: Site { column, row },
    entry: entry(text),
    placement: Placement { start, is_clockwise: true },
  }
}

pub fn comb_of(answers: [Answer]) -> Comb {
  Comb.of(answers) else panic("the test's answers make a comb")
}

pub fn puzzle_of(answers: [Answer], arrows: [Int] = []) -> Puzzle {
  Puzzle(comb_of(answers), Set.of(arrows))
}

// Made-up words that agree in their shared cells, in rows of the same length. Each has its own
// clue.
pub fn block_of_answers(columns: Int, rows: Int, edit rng: Rng) -> List<Answer> {
  var letters = Map<Hexagon, Char>()
  List.filled_by(columns * rows, at => {
    site = Site { column: i32(at % columns - at / columns / 2), row: i32(at / columns) }
    made_up: Word = six.of(side => {
      letters.get_or_insert(site.cell(side), Char(u8(65 + rng.below(26))))
    })

    clue = "Clue {at}" + " and so on".repeat(rng.below(8))
    placement = Placement { start: 0, is_clockwise: true }
    Answer { site, entry: Entry { word: made_up, clue, line: at + 1 }, placement }
  })
}

// At least one of the numbers from 1 to `last`.
pub fn some_numbers(last: Int, edit rng: Rng) -> Set<Int> {
  Set.of(rng.sample(List.filled_by(last, at => at + 1), rng.between(1, last)))
}

pub fn has_all(filled: Comb, entries: [Entry]) -> Bool {
  entries.all(wanted => filled.answers.any(answer => answer.entry == wanted))
}

pub fn is_one_piece(answers: [Answer]) -> Bool {
  var reached = Set.of(answers[0].site.cells())
  for _ in answers {
    for answer in answers {
      if answer.site.cells().any(cell => reached.has(cell)) { reached.extend(answer.site.cells()) }
    }
  }

  answers.all(answer => reached.has(answer.site.cell(0)))
}
