// The rules for comparing letters. There are three forms of a text, and each ignores more than the
// one before: `word_form`, `repeated_clue_form` and `giveaway_form`.
import unicode

// The letters that a word puts in its cells, in capitals. Each accent is first joined to its
// letter, so that both ways of typing É are the same.
pub fn word_form(written: Str) -> List<Char> {
  unicode.nfc(without_ligatures(written))
    .char_list()
    .map(c => if unicode.is_letter(c) { capital(c) } else { c })
}

// Two clues are the same if they have the same form here, with a keyboard's quotes, hyphens and
// periods for a printer's. What can't be seen goes first, since it may stand between two spaces, or
// between a letter and its accent.
pub fn repeated_clue_form(written: Str) -> List<Char> {
  var seen = ""
  for c in written.chars {
    match c {
      '\u{2018}' | '\u{2019}' => seen.add("'")
      '\u{201c}' | '\u{201d}' => seen.add("\"")
      '\u{2010}'..='\u{2015}' => seen.add("-")
      '\u{2026}' => seen.add("...")
      else => if not unicode.is_default_ignorable(c) { seen.push_char(c) }
    }
  }

  word_form(unicode.words(seen).join(" "))
}

// A title or a clue is searched for giveaways in this form, which has no accents.
pub fn giveaway_form(written: Str) -> List<Char> {
  repeated_clue_form(written).filter(c => not is_accent(c)).map(without_accents)
}

// Takes a letter from one of the forms. One such as ΐ has no capital until its accents are gone.
pub fn without_accents(letter: Char) -> Char {
  if has_accent(letter) { capital(unicode.nfd("{letter}").char_list()[0]) } else { letter }
}

// É has one, since Unicode can split it off. Ø doesn't.
pub fn has_accent(letter: Char) -> Bool { unicode.nfd("{letter}").chars.any(is_accent) }

// An accent stays apart from its letter where Unicode has no one character for both, as with R̃.
fn is_accent(c: Char) -> Bool { unicode.category(c) is :nonspacing_mark }

pub fn is_invisible(c: Char) -> Bool { c.is_space() or unicode.is_default_ignorable(c) }

// NFKC on the whole text would also split the Dutch Ĳ, and make letters of signs such as ™.
fn without_ligatures(written: Str) -> Text {
  var spelled = ""
  for c in written.chars {
    if is_ligature(c) { spelled.add(unicode.nfkc("{c}")) } else { spelled.push_char(c) }
  }

  spelled
}

// Unicode's presentation forms of letters, such as the single character for "fl". The rial sign
// joins letters too, but the other signs among them are punctuation.
fn is_ligature(c: Char) -> Bool {
  c is '\u{fb00}'..='\u{fefc}' and (unicode.is_letter(c) or c == '\u{fdfc}')
}

// Unicode's usual capital for ß is SS, which needs two cells, so `upper_char` leaves it as it is.
fn capital(letter: Char) -> Char {
  if letter == 'ß' { 'ẞ' } else { unicode.upper_char(letter) }
}
