// The command line. The comments on `Options` are the text of `--help`.
import cli
import ./clue_numbers { ClueNumbers }
import ./selection { Room }
import ./shape { Shape }
import ./theme { Theme }
import ./words { Word }

// Makes a honeycomb crossword, and saves it as puzzle.svg, key.svg and answers.txt.
pub data Options {
  list: cli.File,  // a six-letter word and its clue on each line
  folder: cli.File,  // where to save the three files
  rows: Shape?,  // pick words for a regular comb, such as 3,4,3
  count: Count?,  // pick this many words for an irregular comb
  themes: List<Theme>,  // words that must be in the comb, even if they're avoided
  avoid: List<cli.File>,  // keep out the first word of each line, as in an earlier answers.txt
  arrows: List<ClueNumbers>,  // show on the puzzle where these answers begin, and how they run
  title: Text = "Words Around the Honeycomb",  // the heading of both pages
  seed: Int = 1,  // another number gives another puzzle
} where rows is none or count is none, "--rows and --count can't be given together"

pub type Count = Int where it >= 1

pub Options is cli.Cli {
  list as "WORDS",
  folder as "FOLDER",
  themes as "--theme WORD,WORD",
  avoid as "--avoid FILE",
  arrows as "--arrows N,N"
}

pub spec fn is_theme_word(word: Word, options: Options) -> Bool {
  any given in options.themes { given.words.has(word) }
}

pub spec fn is_named_for_arrow(number: Int, options: Options) -> Bool {
  any given in options.arrows {
    any named in given.numbers { named.value() == number }
  }
}

pub fn Options.theme_words(self) -> Set<Word> {
  claim every word: Word { result.has(word) == is_theme_word(word, self) }

  Set.of(@themes.flat_map(given => given.words))
}

pub fn Options.room(self) -> Room? {
  if @rows is some(outline) { return Room { size: outline.size(), set_by: :rows } }
  Room { size: try @count, set_by: :count }
}
