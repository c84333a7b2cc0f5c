// The command: reads the editor's list, makes the puzzle, and reports what went wrong.
import cli
import io
import random
import ./grow
import ./puzzle { Puzzle }
import ./words

// Makes a honeycomb crossword.
data Options {
  list: cli.File,  // a six-letter word and its clue on each line
  seed: Int = 1,   // another number gives another puzzle
}

Options is cli.Cli { list as "WORDS" }

fn run(options: Options) {
  entries = words.parse_list(io.read_text(options.list.path()))
  var rng = random.new(options.seed)
  Console.print(summary(Puzzle(grow.grow_comb(entries, edit rng))))
}

fn summary(made: Puzzle) -> Text {
  answers = made.comb.answers.size.with_noun("answer", "answers")
  starters = made.starters.size.with_noun("starter letter", "starter letters")
  "{answers}, {starters}"
}

fn report(exit_code: u8, messages: [Text]) -> u8 {
  for message in messages { io.print_error("honeycomb: {message}") }
  exit_code
}

fn main() -> u8 {
  options = cli.read<Options>("honeycomb") catch e { return cli.report(e) }
  run(options) catch e {
    return match e {
      words.ListError(:empty) => report(1, ["the list has no words"])
      words.ListError(:bad_lines(lines)) => report(1, lines.map(line => line.message()))
      grow.LeftOver(left) => report(
        1,
        left.words.map(
          word => "found no place where {words.text_of(word)} shares a letter with the comb"
        ),
      )
      io.Error(error) => report(2, ["{error}"])
    }
  }

  0
}
