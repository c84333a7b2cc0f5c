// These tests run the real main on a simulated machine. So do those in scenes/, which has a file
// for each subject, and uses the helpers here.
import server/scenarios { CommandResult, read_file, run_command, write_file }
import ./printout
import ./proofread
import ./samples { bank_list, hive_list }

pub const pair_list = "nectar Drink\npollen Dust\n"
pub const small_bank = "# Bank\nnectar  Sweet nectar\npollen  Gold pollen\n\nmeadow  Green meadow\n"

// The tests spell out the names for themselves.
pub table SavedFile | file: Str {
  puzzle            | "puzzle.svg"
  key               | "key.svg"
  answers           | "answers.txt"
}

pub fn with_list(list: Str, scene: fn()) {
  scenarios.run(main, autostart: false, files: [("list", list)], scene)
}

pub fn printed(lines: [Str]) -> CommandResult {
  CommandResult { stdout: lines.map(line => "{line}\n").join("") }
}

pub fn refusal(exit_code: u8, messages: [Str]) -> CommandResult {
  CommandResult { exit_code, stderr: messages.map(message => "honeycomb: {message}\n").join("") }
}

pub fn has_saved_nothing() -> Bool {
  ["puzzle.svg", "key.svg", "answers.txt"].all(name => read_file("out/{name}") is none)
}

pub fn saved(name: Str) -> Text { read_file(name) else panic("the file was saved") }

// Also expects answers.txt to have the answers that a reader finds, with their clues, by number.
pub fn solve_saved(list: Str, arrows: [Int] = []) -> List<Text> {
  answers = proofread.solve(list, saved("out/puzzle.svg"), saved("out/key.svg"), arrows)
  clues = printout.read(saved("out/puzzle.svg")).clues()
  expect saved("out/answers.txt")
    == List.filled_by(answers.size, at => "{answers[at]}  {clues[at].text()}\n").join("")
  answers
}

// The ways to choose a comb's words, for tests of what holds whichever it is.
pub type Choice = all_words | row_of_one | row_of_two | row_of_three | triangle | themed | avoiding

// `theme` and `avoided` are words of the list. This writes the file to avoid, if there is one.
pub fn Choice.options(self, theme: Str, avoided: Str) -> Text {
  match self {
    :all_words => ""
    :row_of_one => "--rows 1"
    :row_of_two => "--rows 2"
    :row_of_three => "--rows 3"
    :triangle => "--rows 2,1"
    :themed => "--count 3 --theme {theme}"
    :avoiding => {
      write_file("old", avoided)
      "--avoid old"
    }
  }
}

test "two words make a puzzle" with scenarios {
  with_list(pair_list, () => {
    expect run_command("list out --title May") == printed(["2 answers, 2 starter letters"])
    expect solve_saved(pair_list).sorted() == ["NECTAR", "POLLEN"]
    expect saved("out/puzzle.svg").contains(">May</text>")
    expect saved("out/key.svg").contains(">May</text>")
  })
}

test "answers.txt has each word in capitals, two spaces, and its clue as it's printed"
    with scenarios {
  with_list("# May\ne\u{301}toile \t A  <star> & so\u{ad}on \n", () => {
    expect run_command("list out").exit_code == 0
    expect saved("out/answers.txt") == "ÉTOILE  A <star> & so\u{ad}on\n"
  })
}

test "a reader can solve the saved puzzle, and gets the saved key" with scenarios {
  set_time_limit(120s)
  count = each(1, 5, 19)
  list = hive_list.lines()[1..=count].join("\n")
  with_list(list, () => {
    expect run_command("list out").exit_code == 0
    expect solve_saved(list).size == count
  })
}

test "--rows picks words for a regular comb" with scenarios {
  with_list(bank_list, () => {
    expect run_command("list out --rows 3,4,3 --seed {each(1..=3)}").exit_code == 0
    expect solve_saved(bank_list).size == 10
  })
}

test "rows that can't be filled are refused" with scenarios {
  with_list("nectar Drink\nfizzly Sparkling\n", () => {
    expect run_command("list out --rows 2,2147483647")
      == refusal(1, ["those rows take 2147483649 words, and the list has 2"])
    expect run_command("list out --rows 2")
      == refusal(1, ["these words can't fill those rows; add words, or ask for a smaller comb"])
    expect run_command("list out --rows 0").exit_code == 2
  })
}

test "the seed picks the puzzle, and mending a clue doesn't change it" with scenarios {
  with_list(pair_list, () => {
    _ = run_command("list a --seed 7")
    _ = run_command("list b --seed 8")
    write_file("list", pair_list.replace("Dust", "Gold"))
    _ = run_command("list c --seed 7")
    expect saved("a/key.svg") != saved("b/key.svg")
    expect saved("a/key.svg").replace("Dust", "Gold") == saved("c/key.svg")
  })
}

test "a word that fits nowhere is named" with scenarios {
  with_list("nectar Drink\nfizzly Sparkling\ndrones Males\n", () => {
    expect run_command("list out")
      == refusal(1, ["found no place where FIZZLY shares a letter with the comb"])
    expect has_saved_nothing()
  })
}

test "a count below 1, or with --rows, is a bad option" with scenarios {
  with_list(small_bank, () => {
    ran = run_command("list out --count {each("0", "-1", "two", "1 --rows 1")}")
    expect ran.exit_code == 2 and ran.stderr.contains("--count")
    expect has_saved_nothing()
  })
}

test "a count that can't be met is refused" with scenarios {
  with_list(small_bank, () => {
    write_file("old", "nectar")
    expect run_command("list out --count 2 --theme nectar,meadow,pollen,Nectar")
      == refusal(1, ["there are 3 theme words, and room for 2"])
    expect run_command("list out --count 9223372036854775807")
      == refusal(1, ["that count takes 9223372036854775807 words, and the list has 3"])
    expect run_command("list out --count 3 --avoid old")
      == refusal(1, ["that count takes 3 words, and the list has 2 after --avoid"])
    expect has_saved_nothing()
  })
}

const seven_list = """
  clutch  Batch of eggs
  cocoon  Silk wrapper for a pupa
  colony  One queen and all her subjects
  dances  Figures of eight on the comb, for instance
  hornet  Big striped raider at the entrance
  screen  Mesh floor
  sorrel  Sour-leaved herb
  """

const five_list = """
  forage  Go out looking for food
  insect  Any six-legged creature
  cedars  Trees that make long-lasting hives
  waggle  Dance that gives directions
  nature  The great outdoors
  """

test "--arrows puts the key's arrow on one answer, or on all of them" with scenarios {
  with_list(seven_list, () => {
    expect run_command("list out --rows 2,3,2 --arrows 4")
      == printed(["7 answers, 0 starter letters, 1 arrow"])
    _ = solve_saved(seven_list, arrows: [4])

    expect run_command("list out --rows 2,3,2 --arrows 1,2,3,4,5,6,7")
      == printed(["7 answers, 0 starter letters, 7 arrows"])
    _ = solve_saved(seven_list, arrows: [1, 2, 3, 4, 5, 6, 7])
  })
}

test "order, repeats and spaces make no difference to --arrows, and a second adds to the first"
    with scenarios {
  arrows = each("'7, 1,7' --arrows 1,2", "1,2,7", "' 2 ,\u{a0}007\t,1'")
  with_list(seven_list, () => {
    expect run_command("list out --rows 2,3,2 --arrows {arrows} --title 'Hornet Watch'")
      == printed(["7 answers, 0 starter letters, 3 arrows", "warning: the title gives away HORNET"])
    _ = solve_saved(seven_list, arrows: [1, 2, 7])
  })
}

test "a starter is given only if it's still needed with the arrows" with scenarios {
  (option, arrows, summary): (Str, List<Int>, Str) = each(
    ("", [], "5 answers, 1 starter letter"),
    ("--arrows 3", [3], "5 answers, 1 starter letter, 1 arrow"),
    ("--arrows 1,2,3,4,5", [1, 2, 3, 4, 5], "5 answers, 0 starter letters, 5 arrows"),
  )

  with_list(five_list, () => {
    expect run_command("list out {option}") == printed([summary])
    _ = solve_saved(five_list, arrows)
  })
}

test "--arrows changes no answer, number or letter, whatever the other options" (seed: u8)
    with scenarios {
  set_time_limit(120s)
  with_list(five_list, () => {
    choice = each(Choice.all)
    options = "--seed {seed} {choice.options(theme: "waggle", avoided: "insect")}"
    expect run_command("list plain {options}").exit_code == 0

    var rng = random.new(seed)
    arrows = samples.some_numbers(saved("plain/answers.txt").lines().size, edit rng).keys()
    expect run_command(
      "list out {options} --arrows {arrows.map(number => "{number}").join(",")}"
    ).exit_code == 0

    _ = solve_saved(five_list, arrows)
    expect saved("out/answers.txt") == saved("plain/answers.txt")
    expect unmarked(saved("out/key.svg")) == unmarked(saved("plain/key.svg"))
  })
}

// A key without the shading and the bold letters that mark its starters.
fn unmarked(key_svg: Str) -> Text {
  key_svg.replace("#fde9b0", "#fff").replace("'28' font-weight='bold'", "'28' font-weight='normal'")
}

test "anything but whole numbers from 1 up is a bad option for --arrows" with scenarios {
  with_list(five_list, () => {
    arrows = each("0,2", "00", "-1", "+1", "1.5", "1-3", "two", "", " ", "1,", "1,,2", "1 2")
    ran = run_command("list out --arrows '{arrows}'")
    expect ran.exit_code == 2 and ran.stdout == "" and ran.stderr.contains("--arrows")
    expect has_saved_nothing()
  })
}

test "the highest number past the comb's last is named, and nothing is saved" with scenarios {
  huge = "9".repeat(6000)
  (arrows, highest): (Text, Text) = each(
    ("4,5,2", "5"),
    ("4", "4"),
    ("10 --arrows 9,1", "10"),
    ("9223372036854775808,1", "9223372036854775808"),
    ("18446744073709551617,018446744073709551618,4", "18446744073709551618"),
    (huge, huge),
  )

  with_list(five_list, () => {
    write_file("out/puzzle.svg", "old")
    expect run_command("list out --count 3 --arrows {arrows}")
      == refusal(1, ["there's no answer {highest}, since the comb has 3"])
    expect saved("out/puzzle.svg") == "old"
    expect read_file("out/key.svg") is none and read_file("out/answers.txt") is none
  })
}

test "a number past the last is reported only if a comb was found" with scenarios {
  with_list(five_list, () => {
    expect run_command("list out --rows 2,3,2 --arrows 9")
      == refusal(1, ["those rows take 7 words, and the list has 5"])

    write_file("list", "nectar Drink\nfizzly Sparkling\n")
    expect run_command("list out --rows 2 --arrows 9")
      == refusal(1, ["these words can't fill those rows; add words, or ask for a smaller comb"])
  })
}
