// Decides which of the list's words a comb may have.
import ./words { Entry, Word }

// The options that set the number of answers.
pub table SizeOption | takes: Str {
  rows               | "those rows take"
  count              | "that count takes"
}

// The number of answers that the editor asked for.
pub data Room { size: Int, set_by: SizeOption }

// `has_avoid_files` is true if `--avoid` was given, even if its files have no words.
pub data Request { theme: Set<Word>, avoided: Set<Word>, has_avoid_files: Bool, room: Room? }

pub type SelectionError =
  | not_listed(theme_words: List<Word>)
  | all_avoided
  | no_room(theme_size: Int, room: Int)
  | too_few_words(room: Room, found: Int, is_after_avoid: Bool)

// They keep their order, so the comb is the same as if the others' lines were commented out.
pub fn available(listed: [Entry], request: Request) -> List<Entry> {
  claim if succeeds {
    every entry: Entry {
      result.has(entry)
        == (listed.has(entry)
          and (request.theme.has(entry.word) or not request.avoided.has(entry.word)))
    }
  }

  // No theme word is passed over in silence.
  claim if succeeds {
    every word in request.theme {
      any entry in result { entry.word == word }
    }
  }

  Request { theme, avoided, has_avoid_files, room } = request
  missing = theme.difference(Set.of(listed.map(entry => entry.word)))
  if not missing.is_empty() { fail SelectionError.not_listed(missing.keys().sorted()) }

  entries = listed.filter(entry => theme.has(entry.word) or not avoided.has(entry.word))
  if entries.is_empty() { fail SelectionError.all_avoided }
  if room is some(asked) {
    if theme.size > asked.size { fail SelectionError.no_room(theme.size, asked.size) }
    if entries.size < asked.size {
      fail SelectionError.too_few_words(asked, entries.size, is_after_avoid: has_avoid_files)
    }
  }

  entries
}

pub fn SelectionError.messages(self) -> List<Text> {
  match self {
    :not_listed(missing) =>
      missing.map(word => "theme word {words.text_of(word)} isn't in the list")
    :all_avoided => ["no word is left: every word of the list is avoided"]
    :no_room(theme_size, room) => ["there are {theme_size} theme words, and room for {room}"]
    :too_few_words(room, found, is_after_avoid) => {
      after = if is_after_avoid { " after --avoid" } else { "" }
      ["{room.set_by.takes} {room.size} words, and the list has {found}{after}"]
    }
  }
}
