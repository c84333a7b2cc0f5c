// The command: reads the editor's list, makes the puzzle, and saves it with its key and answers.
part saving

import cli
import io
import random
import ./clue_numbers { ClueNumbers }
import ./fill
import ./giveaways { Giveaway }
import ./grow
import ./page
import ./puzzle { Puzzle }
import ./selection { Request, Room }
import ./shape { Shape }
import ./theme { Theme }
import ./words { Word }

// Makes a honeycomb crossword, and saves it as puzzle.svg, key.svg and answers.txt.
data Options {
  list: cli.File,  // a six-letter word and its clue on each line
  folder: cli.File,  // where to save the three files
  rows: Shape?,  // pick words for a regular comb, such as 3,4,3
  count: Count?,  // pick this many words for an irregular comb
  themes: List<Theme>,  // words that must be in the comb, even if they're avoided
  avoid: List<cli.File>,  // keep out the first word of each line, as in an earlier answers.txt
  arrows: List<ClueNumbers>,  // show on the puzzle where these answers begin, and how they run
  title: Text = "Words Around the Honeycomb",  // the heading of both pages
  seed: Int = 1,  // another number gives another puzzle
} where rows is none or count is none, "--rows and --count can't be given together"

type Count = Int where it >= 1

Options is cli.Cli {
  list as "WORDS",
  folder as "FOLDER",
  themes as "--theme WORD,WORD",
  avoid as "--avoid FILE",
  arrows as "--arrows N,N"
}

fn Options.theme_words(self) -> Set<Word> {
  claim every word: Word { result.has(word) == is_theme_word(word, self) }

  Set.of(@themes.flat_map(given => given.words))
}

fn Options.room(self) -> Room? {
  if @rows is some(outline) { return Room { size: outline.size(), set_by: :rows } }
  Room { size: try @count, set_by: :count }
}

// Each bad line comes with the name of its file.
type BadWordsToAvoid { lines: List<(Text, words.BadLine)> }

fn BadWordsToAvoid.messages(self) -> List<Text> {
  @lines.map(((file, line)) => "{file}: {line.message()}")
}

spec fn is_theme_word(word: Word, options: Options) -> Bool {
  any given in options.themes { given.words.has(word) }
}

spec fn is_named_for_arrow(number: Int, options: Options) -> Bool {
  any given in options.arrows {
    any named in given.numbers { named.value() == number }
  }
}

spec fn is_kept_out(word: Word, avoided: Set<Word>, options: Options) -> Bool {
  avoided.has(word) and not is_theme_word(word, options)
}

fn run(options: Options) {
  // What goes to be saved is one puzzle, its own key and its own answers, each in its place.
  claim before save(_, contents) {
    any Puzzle.new(_, _, _) returned made {
      page.render(made: made, sheet: :puzzle) returned contents.puzzle_svg
        and page.render(made: made, sheet: :key) returned contents.key_svg
        and contents.answers_txt == record_of(made.comb)
    }
  }

  // The puzzle has only entries of the list that aren't kept out, and with neither `--rows` nor
  // `--count` it has them all.
  claim before page.render(made, _, _) {
    any words.parse_list(_) returned listed {
      any read_avoided(files) returned avoided {
        identical(files, options.avoid)
          and (every answer in made.comb.answers {
            listed.has(answer.entry) and not is_kept_out(answer.entry.word, avoided, options)
          })
          and (options.rows is not none or options.count is not none or every entry in listed {
            is_kept_out(entry.word, avoided, options)
              or any answer in made.comb.answers { answer.entry == entry }
          })
      }
    }
  }

  // It has every theme word, and just the number of answers that was asked for.
  claim before page.render(made, _, _) {
    every word: Word {
      if is_theme_word(word, options) {
        any answer in made.comb.answers { answer.entry.word == word }
      }
    }
  }

  claim before page.render(made, _, _) {
    (if options.rows is some(outline) { made.comb.answers.size == outline.size() })
      and (if options.count is some(count) { made.comb.answers.size == count })
  }

  // It has an arrow for each number that `--arrows` names, and no other.
  claim before page.render(made, _, _) {
    every number: Int {
      made.arrows.has(number) == is_named_for_arrow(number, options)
    }
  }

  // No two clues on a sheet are the same, so a reader can tell which word goes with each number.
  claim before page.render(made, _, _) {
    every i, answer in made.comb.answers {
      every j in 0..i {
        words.plain_form(answer.entry.clue) != words.plain_form(made.comb.answers[j].entry.clue)
      }
    }
  }

  // Nothing is printed until the puzzle is saved.
  claim before Console.print(_) { save returned _ }

  // The summary is followed by a warning for each giveaway on the puzzle's sheet, and no more.
  claim if succeeds {
    any page.render(made, sheet, title) returned _ {
      any giveaways.find(searched, searched_title) returned found {
        sheet is :puzzle
          and searched == made.comb
          and searched_title == title
          and io.printed() == report_of(made, found)
      }
    }
  }

  (list, folder) = (options.list.path(), options.folder.path())
  refuse_to_save_over(list, "the list of words", folder)
  for file in options.avoid {
    refuse_to_save_over(file.path(), "the words to avoid in {file.text()}", folder)
  }

  listed = words.parse_list(io.read_text(list))
  request = Request {
    theme: options.theme_words(),
    avoided: read_avoided(options.avoid),
    has_avoid_files: not options.avoid.is_empty(),
    room: options.room(),
  }

  entries = selection.available(listed, request)
  var rng = random.new(options.seed)
  filled = if options.rows is some(outline) {
    fill.fill_comb(entries, outline, rng, theme: request.theme)
  } else if options.count is some(count) {
    grow.grow_to_count(entries, count, request.theme, edit rng)
  } else {
    grow.grow_comb(entries, edit rng)
  }

  arrows = clue_numbers.up_to(filled.answers.size, options.arrows.flat_map(given => given.numbers))
  made = Puzzle(filled, arrows)
  save(folder, Contents {
    puzzle_svg: page.render(made, :puzzle, options.title),
    key_svg: page.render(made, :key, options.title),
    answers_txt: record_of(made.comb),
  })

  print_report(made, giveaways.find(made.comb, options.title))
}

fn read_avoided(files: [cli.File]) -> Set<Word> {
  // Every file is read, and none of the words that are found in it is lost.
  claim if succeeds { io.read_text.calls.size == files.size }
  claim before io.read_text(path, _) { identical(path, files[io.read_text.calls.size].path()) }
  claim if succeeds {
    every io.read_text(_, _) returned text {
      if words.parse_first_words(text) returns parsed { result.has_all(parsed.words) }
    }
  }

  var avoided = Set<Word>(), bad_lines = List<(Text, words.BadLine)>()
  for file in files {
    invariant every io.read_text(_, _) returned text {
      if words.parse_first_words(text) returns parsed { avoided.has_all(parsed.words) }
    }

    found = words.parse_first_words(io.read_text(file.path()))
    avoided.add_all(found.words)
    for line in found.bad_lines { bad_lines.push((file.text(), line)) }
  }

  if not bad_lines.is_empty() { fail BadWordsToAvoid { lines: bad_lines } }
  avoided
}

spec fn report_of(made: Puzzle, found: [Giveaway]) -> [u8] {
  "{summary(made)}\n".bytes + found.flat_map(giveaway => "{giveaway.warning()}\n".bytes)
}

fn print_report(made: Puzzle, found: [Giveaway]) {
  claim io.printed() == report_of(made, found)

  Console.print(summary(made))
  for giveaway in found { Console.print(giveaway.warning()) }
}

fn summary(made: Puzzle) -> Text {
  answers = made.comb.answers.size.with_noun("answer", "answers")
  starters = made.starters.size.with_noun("starter letter", "starter letters")
  if made.arrows.is_empty() { return "{answers}, {starters}" }
  "{answers}, {starters}, {made.arrows.size.with_noun("arrow", "arrows")}"
}

fn report(exit_code: u8, messages: [Text]) -> u8 {
  for message in messages { io.print_error("honeycomb: {message}") }
  exit_code
}

fn main() -> u8 {
  options = cli.read<Options>("honeycomb") catch e { return cli.report(e) }
  run(options) catch e {
    return match e {
      words.ListError(error) => report(1, error.messages())
      BadWordsToAvoid(error) => report(1, error.messages())
      selection.SelectionError(error) => report(1, error.messages())
      fill.FillError(error) => report(1, error.messages())
      grow.LeftOver(error) => report(1, error.messages())
      grow.NoComb(error) => report(1, error.messages())
      clue_numbers.NoSuchAnswer(error) => report(1, error.messages())
      SavedOver(error) => report(2, error.messages())
      io.Error(error) => report(2, ["{error}"])
    }
  }

  0
}
