// The words that have to be in the comb, written with commas between them, such as apiary,waggle.
import unicode
import ./words { Word }

pub data Theme { words: List<Word> }

Theme is Shown {
  fn text(self) -> Text { @words.map(words.text_of).join(",") }
}

pub Theme is FromText {
  misfit = "must be words of six letters with commas between them, such as apiary,waggle"

  fn read(text: Str) -> Theme? {
    var found = List<Word>()
    for part in text.split(',') { found.push(try words.parse_word(unicode.trim(part))) }
    Theme { words: found }
  }
}
