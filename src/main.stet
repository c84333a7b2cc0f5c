// The command: reads the editor's list, makes the puzzle, and saves it with its key and answers.
part avoiding, saving

import cli
import io
import random
import ./clue_numbers
import ./fill
import ./giveaways
import ./grow
import ./options { Options, is_named_for_arrow, is_theme_word }
import ./page
import ./puzzle { Puzzle }
import ./report { report_of }
import ./selection { Request }
import ./spelling { repeated_clue_form }
import ./words { Word }

spec fn is_kept_out(word: Word, avoided: Set<Word>, options: Options) -> Bool {
  avoided.has(word) and not is_theme_word(word, options)
}

fn run(options: Options) {
  // What goes to be saved is one puzzle, its own key and its own answers, each in its place.
  claim before save(_, contents) {
    any Puzzle.new(_, _, _) returned made {
      page.render(made: made, sheet: :puzzle) returned contents.puzzle_svg
        and page.render(made: made, sheet: :key) returned contents.key_svg
        and contents.answers_txt == record_of(made.comb)
    }
  }

  // The puzzle has only entries of the list that aren't kept out, and with neither `--rows` nor
  // `--count` it has them all.
  claim before page.render(made, _, _) {
    any words.parse_list(_) returned listed {
      any read_avoided(files) returned avoided {
        identical(files, options.avoid)
          and (every answer in made.comb.answers {
            listed.has(answer.entry) and not is_kept_out(answer.entry.word, avoided, options)
          })
          and (options.rows is not none or options.count is not none or every entry in listed {
            is_kept_out(entry.word, avoided, options)
              or any answer in made.comb.answers { answer.entry == entry }
          })
      }
    }
  }

  // It has every theme word, and just the number of answers that was asked for.
  claim before page.render(made, _, _) {
    every word: Word {
      if is_theme_word(word, options) {
        any answer in made.comb.answers { answer.entry.word == word }
      }
    }
  }

  claim before page.render(made, _, _) {
    (if options.rows is some(outline) { made.comb.answers.size == outline.size() })
      and (if options.count is some(count) { made.comb.answers.size == count })
  }

  // It has an arrow for each number that `--arrows` names, and no other.
  claim before page.render(made, _, _) {
    every number: Int {
      made.arrows.has(number) == is_named_for_arrow(number, options)
    }
  }

  // No two clues on a sheet are the same, so a reader can tell which word goes with each number.
  claim before page.render(made, _, _) {
    every i, answer in made.comb.answers {
      every j in 0..i {
        repeated_clue_form(answer.entry.clue) != repeated_clue_form(made.comb.answers[j].entry.clue)
      }
    }
  }

  // Nothing is printed until the puzzle is saved.
  claim before Console.print(_) { save returned _ }

  // The summary is followed by a warning for each giveaway on the puzzle's sheet, and no more.
  claim if succeeds {
    any page.render(made, sheet, title) returned _ {
      any giveaways.find(searched, searched_title) returned found {
        sheet is :puzzle
          and searched == made.comb
          and searched_title == title
          and io.printed() == report_of(made, found)
      }
    }
  }

  (list, folder) = (options.list.path(), options.folder.path())
  refuse_to_save_over(list, "the list of words", folder)
  for file in options.avoid {
    refuse_to_save_over(file.path(), "the words to avoid in {file.text()}", folder)
  }

  listed = words.parse_list(io.read_text(list))
  request = Request {
    theme: options.theme_words(),
    avoided: read_avoided(options.avoid),
    has_avoid_files: not options.avoid.is_empty(),
    room: options.room(),
  }

  entries = selection.available(listed, request)
  var rng = random.new(options.seed)
  filled = if options.rows is some(outline) {
    fill.fill_comb(entries, outline, rng, theme: request.theme)
  } else if options.count is some(count) {
    grow.grow_to_count(entries, count, request.theme, edit rng)
  } else {
    grow.grow_comb(entries, edit rng)
  }

  arrows = clue_numbers.up_to(filled.answers.size, options.arrows.flat_map(given => given.numbers))
  made = Puzzle(filled, arrows)
  save(folder, Contents {
    puzzle_svg: page.render(made, :puzzle, options.title),
    key_svg: page.render(made, :key, options.title),
    answers_txt: record_of(made.comb),
  })

  report.print(made, giveaways.find(made.comb, options.title))
}

fn complain(exit_code: u8, messages: [Text]) -> u8 {
  for message in messages { io.print_error("honeycomb: {message}") }
  exit_code
}

fn main() -> u8 {
  options = cli.read<Options>("honeycomb") catch e { return cli.report(e) }
  run(options) catch e {
    return match e {
      words.ListError(error) => complain(1, error.messages())
      BadWordsToAvoid(error) => complain(1, error.messages())
      selection.SelectionError(error) => complain(1, error.messages())
      fill.FillError(error) => complain(1, error.messages())
      grow.LeftOver(error) => complain(1, error.messages())
      grow.NoComb(error) => complain(1, error.messages())
      clue_numbers.NoSuchAnswer(error) => complain(1, error.messages())
      SavedOver(error) => complain(2, error.messages())
      io.Error(error) => complain(2, ["{error}"])
    }
  }

  0
}
