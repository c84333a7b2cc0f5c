import random
import ./samples

fn read_back(text: Str) -> List<Text> {
  parse_list(text).map(entry => "{text_of(entry.word)}={entry.clue}")
}

fn complaints(text: Str) -> List<Text> {
  _ = parse_list(text) catch error { return error.messages() }
  []
}

test "a line has a word, and then its clue" {
  expect read_back("nectar Sweet drink\nPOLLEN\t Gold  dust \n")
    == ["NECTAR=Sweet drink", "POLLEN=Gold dust"]
}

test "comments, blank lines, CR LF and a byte-order mark are skipped" {
  expect read_back("\u{feff}# May\r\n\r\n \u{a0}\r\nsmoker Tool #1\r\n") == ["SMOKER=Tool #1"]
}

test "a letter with an accent fills one cell, however it's typed" {
  expect read_back("abe\u{301}lia Shrub") == ["ABÉLIA=Shrub"]
  expect complaints("abe\u{301}lia Shrub\nABÉLIA Bush") == ["line 2: ABÉLIA is already on line 1"]
}

test "every bad line is reported" {
  expect complaints("honey Short\nnectar Fine\nbeehive Long\nbee-ox Dash\npollen\nNectar Again")
    == [
      "line 1: \"honey\" isn't a word of six letters",
      "line 3: \"beehive\" isn't a word of six letters",
      "line 4: \"bee-ox\" isn't a word of six letters",
      "line 5: POLLEN has no clue",
      "line 6: NECTAR is already on line 2",
    ]
}

test "a clue that can't be seen is no clue" {
  expect complaints("nectar \u{feff} \u{200b}") == ["line 1: NECTAR has no clue"]
}

test "a list needs a word" { expect parse_list(each("", "\n", "# none")) fails :empty }

test "any text is read or refused" (before: Text, after: Text) {
  entries = parse_list("{before}\nnectar {after}") catch _ { return }
  expect entries.all(entry => not entry.clue.is_blank())
}

test "a word is a repeat with either form of ß" {
  expect complaints("straße Road\nSTRAẞE Street") == ["line 2: STRAẞE is already on line 1"]
}

// Unicode calls these Korean fillers letters. As a starter, one would leave its cell blank.
test "a letter that can't be seen is refused" {
  expect parse_word("necta{each('\u{115f}', '\u{1160}', '\u{3164}', '\u{ffa0}')}") is none
}

test "a character that's ignored in a clue is refused in a word" {
  unseen = each('\u{ad}', '\u{200b}', '\u{34f}', '\u{3164}')
  expect repeated_clue_form("nec{unseen}tar") == repeated_clue_form("nectar")
  expect parse_word("nec{unseen}tar") is none and parse_word("nectar{unseen}") is none
}

// A spreadsheet on a Mac can save a list this way.
test "a line may end in a CR alone" {
  expect read_back("nectar Drink\rpollen Dust\r") == ["NECTAR=Drink", "POLLEN=Dust"]
}

// Unicode's mandatory line breaks. A word processor writes VT or LS for Shift-Return.
table LineEnd | text: Str {
  lf          | "\n"
  cr_lf       | "\r\n"
  cr          | "\r"
  vt          | "\u{b}"
  ff          | "\u{c}"
  nel         | "\u{85}"
  ls          | "\u{2028}"
  ps          | "\u{2029}"
}

test "however its lines end, a list has the same entries on the same lines" (ends: [LineEnd; 4]) {
  var list = ""
  for at, line in ["# May", "nectar Sweet drink", " ", "pollen Dust"] {
    list.add(line + ends[at].text)
  }

  expect read_back(list) == ["NECTAR=Sweet drink", "POLLEN=Dust"]
  expect complaints(list + "pollen Again") == ["line 5: POLLEN is already on line 4"]
}

// Text that's pasted from a PDF often has these.
test "a ligature counts as the letters that it joins" {
  expect complaints("\u{fb02}owers Blooms")
    == ["line 1: \"\u{fb02}owers\" isn't a word of six letters"]
  expect read_back("\u{fb02}ower Bloom") == ["FLOWER=Bloom"]
  expect parse_word("ab\u{fdfc}") == samples.word("ab\u{631}\u{6cc}\u{627}\u{644}")
}

// Unicode can spell these in plain letters too, but their own alphabets write each as one.
const digraphs = "ĲĳǄǅǆǇǈǉǊǋǌǱǲǳևໜໝゟヿ\u{675}\u{676}\u{677}\u{678}ŉẚ"

test "no other character puts several letters in one cell" {
  for code in 0..0x110000 {
    c = Char.of(u32(code)) else continue
    if not unicode.is_letter(c) or digraphs.contains("{c}") { continue }
    plain = unicode.nfkc("{c}")
    if plain.char_list().count(unicode.is_letter) < 2 { continue }

    for padding in 0..=5 {
      rest = "a".repeat(padding)
      expect parse_word("{c}{rest}") == parse_word("{plain}{rest}")
    }
  }
}

// Otherwise a word in answers.txt might not match the list that it came from.
test "a word in capitals reads back as the same word" {
  for code in 0..0x110000 {
    c = Char.of(u32(code)) else continue
    if not unicode.is_letter(c) { continue }
    word = parse_word("ab{c}def") else continue
    expect parse_word(text_of(word)) == word
  }
}

// Clues are the same just when they have the same `sense`.
table Clue       | typed: Str                               | sense: Int {
  plain          | "flower café"                            | 1
  capitals       | "FLOWER CAFÉ"                            | 1
  ligature       | "\u{fb02}ower café"                      | 1
  loose_accent   | "Flower cafe\u{301}"                     | 1
  spaces         | "flower \t\u{a0}café "                   | 1
  soft_hyphen    | "flow\u{ad}er café"                      | 1
  unseen_words   | "\u{200b} flower \u{2060} café \u{feff}" | 1
  parted_accent  | "flower cafe\u{200b}\u{301}"             | 1
  unseen_space   | "flower\u{200b}café"                     | 3
  no_accent      | "flower cafe"                            | 2
  no_space       | "flowercafé"                             | 3
  question       | "flower café?"                           | 4
  small_question | "flower café\u{fe56}"                    | 5
  sharp_s        | "straße"                                 | 6
  large_sharp_s  | "STRAẞE"                                 | 6
  double_s       | "strasse"                                | 7
  missing        | ""                                       | 8
}

test "an accent makes another clue, but capitals, ligatures, extra spaces and unseen marks don't" {
  clues = Clue.all.filter(clue => clue != :missing)
  for first in clues {
    for second in clues {
      expect complaints("nectar {first.typed}\npollen {second.typed}").is_empty()
        == (first.sense != second.sense)
    }
  }
}

// `seen` is the plain mark that a reader takes it for. The last few only look like one.
table Punctuation | typed: Str | seen: Str {
  apostrophe      | "'"        | "'"
  left_single     | "\u{2018}" | "'"
  right_single    | "\u{2019}" | "'"
  quote           | "\""       | "\""
  left_double     | "\u{201c}" | "\""
  right_double    | "\u{201d}" | "\""
  hyphen          | "-"        | "-"
  true_hyphen     | "\u{2010}" | "-"
  unbroken_hyphen | "\u{2011}" | "-"
  figure_dash     | "\u{2012}" | "-"
  en_dash         | "\u{2013}" | "-"
  em_dash         | "\u{2014}" | "-"
  bar             | "\u{2015}" | "-"
  period          | "."        | "."
  two_periods     | ".."       | ".."
  ellipsis        | "\u{2026}" | "..."
  backtick        | "`"        | "`"
  prime           | "\u{2032}" | "\u{2032}"
  low_double      | "\u{201e}" | "\u{201e}"
  double_bar      | "\u{2016}" | "\u{2016}"
  minus           | "\u{2212}" | "\u{2212}"
  two_dot_leader  | "\u{2025}" | "\u{2025}"
}

// Each clue has one or two of the marks, and the list has them all, in any order.
test "a clue is refused just if a reader sees the same marks in an earlier one" (seed: u32) {
  var rng = random.new(seed), clues = List<List<Punctuation>>()
  for first in Punctuation.all {
    clues.push([first])
    for second in Punctuation.all { clues.push([first, second]) }
  }

  rng.shuffle(edit clues)
  var list = "", expected = List<Text>(), first_lines = Map<Text, Int>()
  for at, marks in clues {
    word = text_of(six.of(place => Char(u8(65 + at / 10.pow(place) % 10))))
    list.add("{word} Bee{marks.map(mark => mark.typed).join("")}s\n")
    first_line = first_lines.get_or_insert(marks.map(mark => mark.seen).join(""), at + 1)
    if first_line != at + 1 {
      expected.push("line {at + 1}: {word} has the same clue as line {first_line}")
    }
  }

  expect complaints(list) == expected
}

type Written = nectar | pollen | meadow | clover | summer | bee
type Lines = List<(Written, Clue)> where 1 <= it.size <= 10

test "each bad line gets one message, and only a good word's clue is compared" (lines: Lines) {
  var expected = List<Text>(), compared = List<Int>()
  for at, (written, clue) in lines {
    (start, word) = ("line {at + 1}:", written.name.upper_ascii())
    if written is :bee {
      expected.push("{start} \"bee\" isn't a word of six letters")
    } else if clue is :missing {
      expected.push("{start} {word} has no clue")
    } else if compared.first_where(other => lines[other].0 == written) is some(first) {
      expected.push("{start} {word} is already on line {first + 1}")
    } else {
      if compared.first_where(other => lines[other].1.sense == clue.sense) is some(first) {
        expected.push("{start} {word} has the same clue as line {first + 1}")
      }

      compared.push(at)
    }
  }

  list = lines.map(((written, clue)) => "{written.name} {clue.typed}").join("\n")
  expect complaints(list) == expected
}

test "no clue in the examples spells out a word of its list" {
  entries = parse_list(each(samples.hive_list, samples.bank_list))
  clues = entries.map(entry => entry.clue.upper_ascii()).join("\n")
  expect entries.map(entry => text_of(entry.word)).filter(word => clues.contains(word)) == []
}

test "only the first word of each line is avoided" {
  found =
    parse_first_words("\u{feff}# pollen\r\n\n Nectar\rnectar  meadow\u{2028}\u{fb02}ower\tBloom")
  expect found.words.keys().map(text_of) == ["NECTAR", "FLOWER"] and found.bad_lines.is_empty()
}
