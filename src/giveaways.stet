// Finds the answers that the title or a printed clue spells out, so that the editor can be warned.
import ./comb { Comb }
import ./six
import ./words { Entry, Word, is_accent, plain_form }

pub type Source = title | clue(line: Int)

pub data Giveaway { source: Source, word: Word }

// The word's six letters stand together from here on, and no accent makes another of the last.
spec fn stands_at(letters: [Char], at: Int, word: Word) -> Bool {
  0 <= at <= letters.size - 6
    and (every place in 0..6 { letters[at + place] == word[place] })
    and (at + 6 == letters.size or not is_accent(letters[at + 6]))
}

spec fn stands_in(letters: [Char], word: Word) -> Bool {
  any at in 0..letters.size { stands_at(letters, at, word) }
}

// Whether the title or one of these entries' clues, as the giveaway says, has its word.
spec fn is_printed(giveaway: Giveaway, title: Str, entries: [Entry]) -> Bool {
  match giveaway.source {
    :title => stands_in(plain_form(title), giveaway.word)
    :clue(line) => any entry in entries {
      entry.line == line and stands_in(plain_form(entry.clue), giveaway.word)
    }
  }
}

// The title's come first, and then the clues', by their line in the list.
pub fn find(filled: Comb, title: Str) -> List<Giveaway> {
  // Every answer that the title or one of this comb's clues gives away is found, and nothing else.
  claim every giveaway: Giveaway {
    result.has(giveaway)
      == ((any answer in filled.answers { answer.entry.word == giveaway.word })
        and is_printed(giveaway, title, filled.answers.map(answer => answer.entry)))
  }

  entries = filled.answers.map(answer => answer.entry).sorted_by(entry => entry.line)
  answers = Set.of(filled.answers.map(answer => answer.entry.word))
  var found = found_in(:title, plain_form(title), answers)
  for done, entry in entries {
    invariant every giveaway: Giveaway {
      found.has(giveaway)
        == (answers.has(giveaway.word) and is_printed(giveaway, title, entries[..done]))
    }

    found.append(found_in(:clue(entry.line), plain_form(entry.clue), answers))
  }

  found
}

// Each answer is named once, in the order of first appearance.
fn found_in(source: Source, letters: [Char], answers: Set<Word>) -> List<Giveaway> {
  claim every giveaway: Giveaway {
    result.has(giveaway)
      == (giveaway.source == source
        and answers.has(giveaway.word)
        and stands_in(letters, giveaway.word))
  }

  var seen = Set<Word>()
  for at in 0..letters.size - 5 {
    invariant every word: Word {
      seen.has(word)
        == (answers.has(word) and any start in 0..at { stands_at(letters, start, word) })
    }

    word: Word = six.of(place => letters[at + place])
    if answers.has(word) and not (letters.get(at + 6) is some(next) and is_accent(next)) {
      seen.add(word)
    }
  }

  seen.keys().map(word => Giveaway { source, word })
}

pub fn Giveaway.warning(self) -> Text {
  text = match @source {
    :title => "the title"
    :clue(line) => "the clue on line {line}"
  }

  "warning: {text} gives away {words.text_of(@word)}"
}
