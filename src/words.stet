// Reads the editor's list, which has a word and its clue on each line, and files of words to
// avoid.
import unicode
import ./six
import ./spelling { is_invisible, repeated_clue_form, word_form }

// Six letters, in capitals.
pub type Word = [Char; 6]

// `line` is where it stands in the list, counting from 1.
pub data Entry { word: Word, clue: Text, line: Int }

pub type Mistake =
  | not_six_letters(written: Text)
  | no_clue(word: Word)
  | repeated(word: Word, first_line: Int)
  | same_clue(word: Word, first_line: Int)

pub data BadLine { number: Int, mistake: Mistake }

// Every bad line is reported, so that the editor can mend them all at once.
pub type ListError = empty | bad_lines(List<BadLine>)

pub fn text_of(word: Word) -> Text {
  var text = ""
  for letter in word { text.push_char(letter) }
  text
}

pub fn parse_word(written: Str) -> Word? {
  letters = word_form(written)
  if letters.size != 6 or not letters.all(c => unicode.is_letter(c) and not is_invisible(c)) {
    return none
  }

  six.of(at => letters[at])
}

fn first_word(line: Str) -> Word {
  written = unicode.words(line)[0]
  parse_word(written) else fail Mistake.not_six_letters(written)
}

fn parse_entry(line: Str, number: Int) -> Entry {
  word = first_word(line)
  clue = unicode.words(line)[1..].join(" ")
  if clue.chars.all(is_invisible) { fail Mistake.no_clue(word) }
  Entry { word, clue, line: number }
}

// The lines that aren't blank or comments, each with its number.
fn lines_with_words(text: Str) -> List<(Int, Text)> {
  var found = List<(Int, Text)>()
  for index, raw_line in lines_of(text.trim_prefix("\u{feff}")) {
    line = unicode.trim(raw_line)
    if not line.is_empty() and not line.starts_with("#") { found.push((index + 1, line)) }
  }

  found
}

// `Str.lines` knows only LF and CR LF. Any other break would pass for a space, and the next word
// would become part of a clue or a comment.
fn lines_of(text: Str) -> List<Text> {
  unicode.split_where(text.replace("\r\n", "\n"), is_line_break).map(line => "{line}")
}

fn is_line_break(c: Char) -> Bool {
  c is '\n' | '\r' | '\u{b}' | '\u{c}' | '\u{85}' | '\u{2028}' | '\u{2029}'
}

spec fn has_different_clues(entries: [Entry]) -> Bool {
  every i in 0..entries.size {
    every j in 0..i {
      repeated_clue_form(entries[i].clue) != repeated_clue_form(entries[j].clue)
    }
  }
}

pub fn parse_list(text: Str) -> List<Entry> {
  claim if succeeds { has_different_clues(result) }

  var entries = List<Entry>(), bad_lines = List<BadLine>()
  var line_of_word = Map<Word, Int>(), line_of_clue = Map<List<Char>, Int>()
  for (number, line) in lines_with_words(text) {
    invariant every entry in entries { line_of_clue.has(repeated_clue_form(entry.clue)) }

    entry = parse_entry(line, number) catch mistake {
      bad_lines.push(BadLine { number, mistake })
      continue
    }

    if line_of_word.get(entry.word) is some(first_line) {
      bad_lines.push(BadLine { number, mistake: :repeated(entry.word, first_line) })
      continue
    }

    // The word is taken even if its clue is refused.
    line_of_word[entry.word] = number
    clue = repeated_clue_form(entry.clue)
    if line_of_clue.get(clue) is some(first_line) {
      bad_lines.push(BadLine { number, mistake: :same_clue(entry.word, first_line) })
    } else {
      line_of_clue[clue] = number
      entries.push(entry)
    }
  }

  if not bad_lines.is_empty() { fail ListError.bad_lines(bad_lines) }
  if entries.is_empty() { fail ListError.empty }
  entries
}

pub data FirstWords { words: Set<Word>, bad_lines: List<BadLine> }

// Reads a text like a list, but only each line's first word counts.
pub fn parse_first_words(text: Str) -> FirstWords {
  var found = FirstWords { words: Set(), bad_lines: [] }
  for (number, line) in lines_with_words(text) {
    word = first_word(line) catch mistake {
      found.bad_lines.push(BadLine { number, mistake })
      continue
    }

    found.words.add(word)
  }

  found
}

pub fn BadLine.message(self) -> Text {
  problem = match @mistake {
    :not_six_letters(written) => "\"{written}\" isn't a word of six letters"
    :no_clue(word) => "{text_of(word)} has no clue"
    :repeated(word, first_line) => "{text_of(word)} is already on line {first_line}"
    :same_clue(word, first_line) => "{text_of(word)} has the same clue as line {first_line}"
  }

  "line {@number}: {problem}"
}

pub fn ListError.messages(self) -> List<Text> {
  match self {
    :empty => ["the list has no words"]
    :bad_lines(lines) => lines.map(line => line.message())
  }
}
