// SVG neither wraps text nor works out which way it runs, so this does both.
import unicode
import unicode/wrapping

// In ems. The reader's machine picks the font, so these are a little wider than Arial's.
table char_width(c: Char) -> F64 {
  ' ' or 'i' or 'j' or 'l' or '.' or ',' or '\'' => 0.3
  'f' or 'r' or 't' or 'I' or '(' or ')' or '-' => 0.38
  'a'..='k' or 'n'..='v' or 'x'..='z' or '0'..='9' => 0.58
  'A'..='L' or 'N'..='V' or 'X'..='Z' or 'w' => 0.78
  else                                       => 1.05
}

fn width_of(text: Str) -> F64 { text.char_list().sum(c => char_width(c)) }

// Breaks at spaces where it can, and inside a word that's wider than a line.
pub fn lines(text: Str, width: Int, font_size: Int) -> List<Text> {
  ems = F64(width) / F64(font_size)
  wrapping.at_spaces(text, ems, width_of).flat_map(line => cut_to_fit(line, ems))
}

fn cut_to_fit(line: Str, ems: F64) -> List<Text> {
  var pieces = List<Text>(), piece = ""
  for grapheme in unicode.graphemes(line) {
    if not piece.is_empty() and width_of(piece + grapheme) > ems {
      pieces.push(replace(edit piece, ""))
    }

    piece.add(grapheme)
  }

  pieces + [piece]
}

// A text runs the way that its first letter does.
pub fn is_right_to_left(text: Str) -> Bool {
  first = text.chars.first_where(c => unicode.is_letter(c) and not unicode.is_default_ignorable(c))
  first is some(letter) and is_in_right_to_left_block(letter)
}

// Unicode sets these blocks aside for the alphabets that are written from right to left.
table is_in_right_to_left_block(letter: Char) -> Bool {
  '\u{590}'..='\u{8ff}' or '\u{fb1d}'..='\u{fdff}' or '\u{fe70}'..='\u{feff}' => true
  '\u{10800}'..='\u{10fff}' or '\u{1e800}'..='\u{1efff}' => true
  else => false
}
