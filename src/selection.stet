// Decides which of the list's words a comb may have.
import ./words { Entry, Word }

pub type SelectionError =
  | not_listed(theme_words: List<Word>)
  | all_avoided
  | no_room(theme_size: Int, room: Int)

// They keep their order, so the comb is the same as if the others' lines were commented out. `room`
// is the number of answers, if the editor chose one.
pub fn available(listed: [Entry], avoided: Set<Word>, theme: Set<Word>, room: Int?) -> List<Entry> {
  claim if succeeds {
    every entry: Entry {
      result.has(entry)
        == (listed.has(entry) and (theme.has(entry.word) or not avoided.has(entry.word)))
    }
  }

  // No theme word is passed over in silence.
  claim if succeeds {
    every word in theme {
      any entry in result { entry.word == word }
    }
  }

  missing = theme.difference(Set.of(listed.map(entry => entry.word)))
  if not missing.is_empty() { fail SelectionError.not_listed(missing.keys().sorted()) }

  entries = listed.filter(entry => theme.has(entry.word) or not avoided.has(entry.word))
  if entries.is_empty() { fail SelectionError.all_avoided }
  if room is some(size) and theme.size > size { fail SelectionError.no_room(theme.size, size) }
  entries
}

pub fn SelectionError.messages(self) -> List<Text> {
  match self {
    :not_listed(missing) =>
      missing.map(word => "theme word {words.text_of(word)} isn't in the list")
    :all_avoided => ["no word is left: every word of the list is avoided"]
    :no_room(theme_size, room) => ["there are {theme_size} theme words, and room for {room}"]
  }
}
