// Finds the answers that the title or a printed clue spells out, so that the editor can be warned.
import ./comb { Comb }
import ./six
import ./spelling { giveaway_form }
import ./words { Entry, Word }

pub type Source = title | clue(line: Int)

// `answer` is spelled as the key shows it.
pub data Giveaway { source: Source, answer: Word }

// An answer's letters without their accents, which is what a text is searched for.
type BareWord = [Char; 6]

fn bare_word(answer: Word) -> BareWord { six.of(at => spelling.without_accents(answer[at])) }

// The six letters stand together from here on.
spec fn stands_at(letters: [Char], at: Int, bare: BareWord) -> Bool {
  0 <= at <= letters.size - 6 and every place in 0..6 { letters[at + place] == bare[place] }
}

spec fn stands_in(letters: [Char], bare: BareWord) -> Bool {
  any at in 0..letters.size { stands_at(letters, at, bare) }
}

// The rule: a text gives an answer away if it spells it out, whatever the accents of either.
spec fn gives_away(text: Str, answer: Word) -> Bool {
  opaque
  stands_in(giveaway_form(text), bare_word(answer))
}

// Whether the title or one of these entries' clues, as the giveaway says, gives its answer away.
spec fn is_printed(giveaway: Giveaway, title: Str, entries: [Entry]) -> Bool {
  match giveaway.source {
    :title => gives_away(title, giveaway.answer)
    :clue(line) => any entry in entries {
      entry.line == line and gives_away(entry.clue, giveaway.answer)
    }
  }
}

// The title's come first, and then the clues', by their line in the list.
pub fn find(filled: Comb, title: Str) -> List<Giveaway> {
  // Every answer that the title or one of this comb's clues gives away is found, and nothing else.
  claim every giveaway: Giveaway {
    result.has(giveaway)
      == ((any answer in filled.answers { answer.entry.word == giveaway.answer })
        and is_printed(giveaway, title, filled.answers.map(answer => answer.entry)))
  }

  entries = filled.answers.map(answer => answer.entry).sorted_by(entry => entry.line)
  answers = Answers(filled)
  var found = answers.found_in(:title, title)
  for done, entry in entries {
    invariant every giveaway: Giveaway {
      found.has(giveaway)
        == (answers.has(giveaway.answer) and is_printed(giveaway, title, entries[..done]))
    }

    found.append(answers.found_in(:clue(entry.line), entry.clue))
  }

  found
}

// A comb's answers, filed so that a text can be searched for all of them at once.
type Answers { by_bare_word: Map<BareWord, List<Word>> }
  claim every bare, spellings in @by_bare_word {
    every answer in spellings { bare_word(answer) returns _ and bare_word(answer) == bare }
  }

spec fn Answers.has(self, answer: Word) -> Bool {
  any _, spellings in @by_bare_word { spellings.has(answer) }
}

fn Answers.new(filled: Comb) -> Answers {
  claim every word: Word {
    result.has(word) == any answer in filled.answers { answer.entry.word == word }
  }

  var by_bare_word = Map<BareWord, List<Word>>()
  sorted = filled.answers.map(answer => answer.entry.word).sorted()
  for done, answer in sorted {
    invariant every bare, spellings in by_bare_word {
      every word in spellings {
        bare_word(word) returns _ and bare_word(word) == bare and sorted.has(word)
      }
    }

    invariant every word in sorted[..done] {
      by_bare_word.get(bare_word(word)) is some(spellings) and spellings.has(word)
    }

    by_bare_word.get_or_insert(bare_word(answer), []).push(answer)
  }

  Answers { by_bare_word }
}

// Each answer is named once, in the order of first appearance. Those that differ only by accents
// come in Unicode's order.
fn Answers.found_in(self, source: Source, text: Str) -> List<Giveaway> {
  claim every giveaway: Giveaway {
    result.has(giveaway)
      == (giveaway.source == source and @has(giveaway.answer) and gives_away(text, giveaway.answer))
  }

  letters = giveaway_form(text)
  var seen = Set<Word>()
  for at in 0..letters.size - 5 {
    invariant every answer in seen { @has(answer) and gives_away(text, answer) }
    invariant every bare, spellings in @by_bare_word {
      every start in 0..at {
        if stands_at(letters, start, bare) {
          every answer in spellings { seen.has(answer) }
        }
      }
    }

    bare: BareWord = six.of(place => letters[at + place])
    prove every other: BareWord { stands_at(letters, at, other) == (other == bare) }
    if @by_bare_word.get(bare) is some(spellings) { seen.extend(spellings) }
  }

  prove every answer: Word {
    seen.has(answer) == (@has(answer) and gives_away(text, answer))
  }

  seen.keys().map(answer => Giveaway { source, answer })
}

pub fn Giveaway.warning(self) -> Text {
  text = match @source {
    :title => "the title"
    :clue(line) => "the clue on line {line}"
  }

  "warning: {text} gives away {words.text_of(@answer)}"
}
