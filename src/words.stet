// Reads the editor's list, which has a word and its clue on each line, and files of words to
// avoid.
import unicode
import ./six

// Six letters, in capitals.
pub type Word = [Char; 6]

// `line` is where it stands in the list, counting from 1.
pub data Entry { word: Word, clue: Text, line: Int }

pub type Mistake =
  | not_six_letters(written: Text)
  | no_clue(word: Word)
  | repeated(word: Word, first_line: Int)
  | same_clue(word: Word, first_line: Int)

pub data BadLine { number: Int, mistake: Mistake }

// Every bad line is reported, so that the editor can mend them all at once.
pub type ListError = empty | bad_lines(List<BadLine>)

pub fn text_of(word: Word) -> Text {
  var text = ""
  for letter in word { text.push_char(letter) }
  text
}

pub fn parse_word(written: Str) -> Word? {
  letters = in_capitals(written)
  if letters.size != 6 or not letters.all(c => unicode.is_letter(c) and not is_invisible(c)) {
    return none
  }

  six.of(at => letters[at])
}

// The form in which clues and titles are compared, with a keyboard's quotes, hyphens and periods
// for a printer's. What can't be seen goes first, since it may stand between two spaces, or between
// a letter and its accent.
pub fn plain_form(written: Str) -> List<Char> {
  var seen = ""
  for c in written.chars {
    match c {
      '\u{2018}' | '\u{2019}' => seen.add("'")
      '\u{201c}' | '\u{201d}' => seen.add("\"")
      '\u{2010}'..='\u{2015}' => seen.add("-")
      '\u{2026}' => seen.add("...")
      else => if not unicode.is_default_ignorable(c) { seen.push_char(c) }
    }
  }

  in_capitals(unicode.words(seen).join(" "))
}

// Each accent is first joined to its letter, so that both ways of typing É are the same.
fn in_capitals(written: Str) -> List<Char> {
  unicode.nfc(without_ligatures(written))
    .char_list()
    .map(c => if unicode.is_letter(c) { capital(c) } else { c })
}

// NFKC on the whole text would also split the Dutch Ĳ, and make letters of signs such as ™.
fn without_ligatures(written: Str) -> Text {
  var spelled = ""
  for c in written.chars {
    if is_ligature(c) { spelled.add(unicode.nfkc("{c}")) } else { spelled.push_char(c) }
  }

  spelled
}

// Unicode's presentation forms of letters, such as the single character for "fl". The rial sign
// joins letters too, but the other signs among them are punctuation.
fn is_ligature(c: Char) -> Bool {
  c is '\u{fb00}'..='\u{fefc}' and (unicode.is_letter(c) or c == '\u{fdfc}')
}

// Unicode's usual capital for ß is SS, which needs two cells, so `upper_char` leaves it as it is.
fn capital(letter: Char) -> Char {
  if letter == 'ß' { 'ẞ' } else { unicode.upper_char(letter) }
}

// An accent stays apart from its letter where Unicode has no one character for both, as with R̃.
fn is_accent(c: Char) -> Bool { unicode.category(c) is :nonspacing_mark }

// É has one, since Unicode can split it off. Ø doesn't.
pub fn has_accent(letter: Char) -> Bool { unicode.nfd("{letter}").chars.any(is_accent) }

// The form in which a text is searched for giveaways.
pub fn bare_form(written: Str) -> List<Char> {
  plain_form(written).filter(c => not is_accent(c)).map(bare_letter)
}

pub fn bare_word(word: Word) -> Word { six.of(at => bare_letter(word[at])) }

// A letter such as ΐ has no capital until its accents are gone.
fn bare_letter(letter: Char) -> Char {
  if has_accent(letter) { capital(unicode.nfd("{letter}").char_list()[0]) } else { letter }
}

fn is_invisible(c: Char) -> Bool { c.is_space() or unicode.is_default_ignorable(c) }

fn first_word(line: Str) -> Word {
  written = unicode.words(line)[0]
  parse_word(written) else fail Mistake.not_six_letters(written)
}

fn parse_entry(line: Str, number: Int) -> Entry {
  word = first_word(line)
  clue = unicode.words(line)[1..].join(" ")
  if clue.chars.all(is_invisible) { fail Mistake.no_clue(word) }
  Entry { word, clue, line: number }
}

// The lines that aren't blank or comments, each with its number.
fn lines_with_words(text: Str) -> List<(Int, Text)> {
  var found = List<(Int, Text)>()
  for index, raw_line in lines_of(text.trim_prefix("\u{feff}")) {
    line = unicode.trim(raw_line)
    if not line.is_empty() and not line.starts_with("#") { found.push((index + 1, line)) }
  }

  found
}

// `Str.lines` knows only LF and CR LF. Any other break would pass for a space, and the next word
// would become part of a clue or a comment.
fn lines_of(text: Str) -> List<Text> {
  unicode.split_where(text.replace("\r\n", "\n"), is_line_break).map(line => "{line}")
}

fn is_line_break(c: Char) -> Bool {
  c is '\n' | '\r' | '\u{b}' | '\u{c}' | '\u{85}' | '\u{2028}' | '\u{2029}'
}

spec fn has_different_clues(entries: [Entry]) -> Bool {
  every i in 0..entries.size {
    every j in 0..i { plain_form(entries[i].clue) != plain_form(entries[j].clue) }
  }
}

pub fn parse_list(text: Str) -> List<Entry> {
  claim if succeeds { has_different_clues(result) }

  var entries = List<Entry>(), bad_lines = List<BadLine>()
  var line_of_word = Map<Word, Int>(), line_of_clue = Map<List<Char>, Int>()
  for (number, line) in lines_with_words(text) {
    invariant every entry in entries { line_of_clue.has(plain_form(entry.clue)) }

    entry = parse_entry(line, number) catch mistake {
      bad_lines.push(BadLine { number, mistake })
      continue
    }

    if line_of_word.get(entry.word) is some(first_line) {
      bad_lines.push(BadLine { number, mistake: :repeated(entry.word, first_line) })
      continue
    }

    // The word is taken even if its clue is refused.
    line_of_word[entry.word] = number
    clue = plain_form(entry.clue)
    if line_of_clue.get(clue) is some(first_line) {
      bad_lines.push(BadLine { number, mistake: :same_clue(entry.word, first_line) })
    } else {
      line_of_clue[clue] = number
      entries.push(entry)
    }
  }

  if not bad_lines.is_empty() { fail ListError.bad_lines(bad_lines) }
  if entries.is_empty() { fail ListError.empty }
  entries
}

pub data FirstWords { words: Set<Word>, bad_lines: List<BadLine> }

// Reads a text like a list, but only each line's first word counts.
pub fn parse_first_words(text: Str) -> FirstWords {
  var found = FirstWords { words: Set(), bad_lines: [] }
  for (number, line) in lines_with_words(text) {
    word = first_word(line) catch mistake {
      found.bad_lines.push(BadLine { number, mistake })
      continue
    }

    found.words.add(word)
  }

  found
}

pub fn BadLine.message(self) -> Text {
  problem = match @mistake {
    :not_six_letters(written) => "\"{written}\" isn't a word of six letters"
    :no_clue(word) => "{text_of(word)} has no clue"
    :repeated(word, first_line) => "{text_of(word)} is already on line {first_line}"
    :same_clue(word, first_line) => "{text_of(word)} has the same clue as line {first_line}"
  }

  "line {@number}: {problem}"
}

pub fn ListError.messages(self) -> List<Text> {
  match self {
    :empty => ["the list has no words"]
    :bad_lines(lines) => lines.map(line => line.message())
  }
}
