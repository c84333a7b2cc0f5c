// The command: reads the editor's list, and reports what went wrong.
import cli
import io
import ./words

// Makes a honeycomb crossword.
data Options {
  list: cli.File,  // a six-letter word and its clue on each line
}

Options is cli.Cli { list as "WORDS" }

fn run(options: Options) {
  entries = words.parse_list(io.read_text(options.list.path()))
  Console.print(entries.size.with_noun("word", "words"))
}

fn report(exit_code: u8, messages: [Text]) -> u8 {
  for message in messages { io.print_error("honeycomb: {message}") }
  exit_code
}

fn main() -> u8 {
  options = cli.read<Options>("honeycomb") catch e { return cli.report(e) }
  run(options) catch e {
    return match e {
      words.ListError(:empty) => report(1, ["the list has no words"])
      words.ListError(:bad_lines(lines)) => report(1, lines.map(line => line.message()))
      io.Error(error) => report(2, ["{error}"])
    }
  }

  0
}
