// Finds the answers that the title or a printed clue spells out, so that the editor can be warned.
import ./comb { Comb }
import ./six
import ./words { Entry, Word, bare_form, bare_word }

pub type Source = title | clue(line: Int)

pub data Giveaway { source: Source, word: Word }

// The word's six letters stand together from here on.
spec fn stands_at(letters: [Char], at: Int, word: Word) -> Bool {
  0 <= at <= letters.size - 6 and every place in 0..6 { letters[at + place] == word[place] }
}

spec fn stands_in(letters: [Char], word: Word) -> Bool {
  any at in 0..letters.size { stands_at(letters, at, word) }
}

// Whether the title or one of these entries' clues, as the giveaway says, has its word.
spec fn is_printed(giveaway: Giveaway, title: Str, entries: [Entry]) -> Bool {
  match giveaway.source {
    :title => stands_in(bare_form(title), giveaway.word)
    :clue(line) => any entry in entries {
      entry.line == line and stands_in(bare_form(entry.clue), giveaway.word)
    }
  }
}

// The title's come first, and then the clues', by their line in the list. Answers that differ only
// by accents come in Unicode's order.
pub fn find(filled: Comb, title: Str) -> List<Giveaway> {
  // Every answer that the title or one of this comb's clues gives away, whatever its accents, is
  // found, and nothing else.
  claim every giveaway: Giveaway {
    result.has(giveaway)
      == ((any answer in filled.answers { answer.entry.word == giveaway.word })
        and is_printed(
          Giveaway { ..giveaway, word: bare_word(giveaway.word) },
          title,
          filled.answers.map(answer => answer.entry),
        ))
  }

  spellings = by_bare_word(filled)
  respelled(find_bare(filled, title, Set.of(spellings.keys())), spellings)
}

// Finds the answers by their letters without accents.
fn by_bare_word(filled: Comb) -> Map<Word, List<Word>> {
  claim every bare, spelled in result {
    every word in spelled {
      bare_word(word) == bare and any answer in filled.answers { answer.entry.word == word }
    }
  }

  claim every answer in filled.answers {
    result.get(bare_word(answer.entry.word)) is some(spelled) and spelled.has(answer.entry.word)
  }

  filled.answers.map(answer => answer.entry.word).sorted().group_by(bare_word)
}

// Puts in each bare word's place the answers that it stands for.
fn respelled(found: [Giveaway], spellings: Map<Word, List<Word>>) -> List<Giveaway> {
  claim every giveaway: Giveaway {
    result.has(giveaway) == any bare in found {
      bare.source == giveaway.source
        and spellings.get(bare.word) is some(spelled)
        and spelled.has(giveaway.word)
    }
  }

  found.flat_map(bare => spellings[bare.word].map(word => Giveaway { ..bare, word }))
}

// Here the answers have no accents, and neither do the giveaways' words.
fn find_bare(filled: Comb, title: Str, answers: Set<Word>) -> List<Giveaway> {
  claim every giveaway: Giveaway {
    result.has(giveaway)
      == (answers.has(giveaway.word)
        and is_printed(giveaway, title, filled.answers.map(answer => answer.entry)))
  }

  entries = filled.answers.map(answer => answer.entry).sorted_by(entry => entry.line)
  var found = found_in(:title, bare_form(title), answers)
  for done, entry in entries {
    invariant every giveaway: Giveaway {
      found.has(giveaway)
        == (answers.has(giveaway.word) and is_printed(giveaway, title, entries[..done]))
    }

    found.append(found_in(:clue(entry.line), bare_form(entry.clue), answers))
  }

  found
}

// Each answer is named once, in the order of first appearance.
fn found_in(source: Source, letters: [Char], answers: Set<Word>) -> List<Giveaway> {
  claim every giveaway: Giveaway {
    result.has(giveaway)
      == (giveaway.source == source
        and answers.has(giveaway.word)
        and stands_in(letters, giveaway.word))
  }

  var seen = Set<Word>()
  for at in 0..letters.size - 5 {
    invariant every word: Word {
      seen.has(word)
        == (answers.has(word) and any start in 0..at { stands_at(letters, start, word) })
    }

    word: Word = six.of(place => letters[at + place])
    if answers.has(word) { seen.add(word) }
  }

  seen.keys().map(word => Giveaway { source, word })
}

pub fn Giveaway.warning(self) -> Text {
  text = match @source {
    :title => "the title"
    :clue(line) => "the clue on line {line}"
  }

  "warning: {text} gives away {words.text_of(@word)}"
}
