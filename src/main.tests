// These tests run the real main on a simulated machine. So do those in scenes/, which has a file
// for each subject, and uses the helpers here.
import server/scenarios { CommandResult, read_file, run_command, write_file }
import ./printout
import ./proofread
import ./samples { hive_list }

pub const pair_list = "nectar Drink\npollen Dust\n"
pub const small_bank = "# Bank\nnectar  Sweet nectar\npollen  Gold pollen\n\nmeadow  Green meadow\n"

// The tests spell out the names for themselves.
pub table SavedFile | file: Str {
  puzzle            | "puzzle.svg"
  key               | "key.svg"
  answers           | "answers.txt"
}

pub fn with_list(list: Str, scene: fn()) {
  scenarios.run(main, autostart: false, files: [("list", list)], scene)
}

pub fn printed(lines: [Str]) -> CommandResult {
  CommandResult { stdout: lines.map(line => "{line}\n").join("") }
}

pub fn refusal(exit_code: u8, messages: [Str]) -> CommandResult {
  CommandResult { exit_code, stderr: messages.map(message => "honeycomb: {message}\n").join("") }
}

pub fn has_saved_nothing() -> Bool {
  SavedFile.all.all(output => read_file("out/{output.file}") is none)
}

pub fn saved(name: Str) -> Text { read_file(name) else panic("the file was saved") }

// Also expects answers.txt to have the answers that a reader finds, with their clues, by number.
pub fn solve_saved(list: Str, arrows: [Int] = []) -> List<Text> {
  answers = proofread.solve(list, saved("out/puzzle.svg"), saved("out/key.svg"), arrows)
  clues = printout.read(saved("out/puzzle.svg")).clues()
  expect saved("out/answers.txt")
    == List.filled_by(answers.size, at => "{answers[at]}  {clues[at].text()}\n").join("")
  answers
}

// The ways to choose a comb's words, for tests of what holds whichever it is.
pub type Choice = all_words | row_of_one | row_of_two | row_of_three | triangle | themed | avoiding

// `theme` and `avoided` are words of the list. This writes the file to avoid, if there is one.
pub fn Choice.options(self, theme: Str, avoided: Str) -> Text {
  match self {
    :all_words => ""
    :row_of_one => "--rows 1"
    :row_of_two => "--rows 2"
    :row_of_three => "--rows 3"
    :triangle => "--rows 2,1"
    :themed => "--count 3 --theme {theme}"
    :avoiding => {
      write_file("old", avoided)
      "--avoid old"
    }
  }
}

test "two words make a puzzle" with scenarios {
  with_list(pair_list, () => {
    expect run_command("list out --title May") == printed(["2 answers, 2 starter letters"])
    expect solve_saved(pair_list).sorted() == ["NECTAR", "POLLEN"]
    expect saved("out/puzzle.svg").contains(">May</text>")
    expect saved("out/key.svg").contains(">May</text>")
  })
}

test "answers.txt has each word in capitals, two spaces, and its clue as it's printed"
    with scenarios {
  with_list("# May\ne\u{301}toile \t A  <star> & so\u{ad}on \n", () => {
    expect run_command("list out").exit_code == 0
    expect saved("out/answers.txt") == "ÉTOILE  A <star> & so\u{ad}on\n"
  })
}

test "a reader can solve the saved puzzle, and gets the saved key" with scenarios {
  set_time_limit(120s)
  count = each(1, 5, 19)
  list = hive_list.lines()[1..=count].join("\n")
  with_list(list, () => {
    expect run_command("list out").exit_code == 0
    expect solve_saved(list).size == count
  })
}

test "the seed picks the puzzle, and mending a clue doesn't change it" with scenarios {
  with_list(pair_list, () => {
    _ = run_command("list a --seed 7")
    _ = run_command("list b --seed 8")
    write_file("list", pair_list.replace("Dust", "Gold"))
    _ = run_command("list c --seed 7")
    expect saved("a/key.svg") != saved("b/key.svg")
    expect saved("a/key.svg").replace("Dust", "Gold") == saved("c/key.svg")
  })
}
