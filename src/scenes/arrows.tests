// The arrows that `--arrows` puts on the puzzle.
import random
import server/scenarios { read_file, run_command, write_file }
import ../main { Choice, has_saved_nothing, printed, refusal, saved, solve_saved, with_list }
import ../samples

const seven_list = """
  clutch  Batch of eggs
  cocoon  Silk wrapper for a pupa
  colony  One queen and all her subjects
  dances  Figures of eight on the comb, for instance
  hornet  Big striped raider at the entrance
  screen  Mesh floor
  sorrel  Sour-leaved herb
  """

const five_list = """
  forage  Go out looking for food
  insect  Any six-legged creature
  cedars  Trees that make long-lasting hives
  waggle  Dance that gives directions
  nature  The great outdoors
  """

test "--arrows puts the key's arrow on one answer, or on all of them" with scenarios {
  with_list(seven_list, () => {
    expect run_command("list out --rows 2,3,2 --arrows 4")
      == printed(["7 answers, 0 starter letters, 1 arrow"])
    _ = solve_saved(seven_list, arrows: [4])

    expect run_command("list out --rows 2,3,2 --arrows 1,2,3,4,5,6,7")
      == printed(["7 answers, 0 starter letters, 7 arrows"])
    _ = solve_saved(seven_list, arrows: [1, 2, 3, 4, 5, 6, 7])
  })
}

test "order, repeats and spaces make no difference to --arrows, and a second adds to the first"
    with scenarios {
  arrows = each("'7, 1,7' --arrows 1,2", "1,2,7", "' 2 ,\u{a0}007\t,1'")
  with_list(seven_list, () => {
    expect run_command("list out --rows 2,3,2 --arrows {arrows} --title 'Hornet Watch'")
      == printed(["7 answers, 0 starter letters, 3 arrows", "warning: the title gives away HORNET"])
    _ = solve_saved(seven_list, arrows: [1, 2, 7])
  })
}

test "a starter is given only if it's still needed with the arrows" with scenarios {
  (option, arrows, summary): (Str, List<Int>, Str) = each(
    ("", [], "5 answers, 1 starter letter"),
    ("--arrows 3", [3], "5 answers, 1 starter letter, 1 arrow"),
    ("--arrows 1,2,3,4,5", [1, 2, 3, 4, 5], "5 answers, 0 starter letters, 5 arrows"),
  )

  with_list(five_list, () => {
    expect run_command("list out {option}") == printed([summary])
    _ = solve_saved(five_list, arrows)
  })
}

test "--arrows changes no answer, number or letter, whatever the other options" (seed: u8)
    with scenarios {
  set_time_limit(120s)
  with_list(five_list, () => {
    choice = each(Choice.all)
    options = "--seed {seed} {choice.options(theme: "waggle", avoided: "insect")}"
    expect run_command("list plain {options}").exit_code == 0

    var rng = random.new(seed)
    arrows = samples.some_numbers(saved("plain/answers.txt").lines().size, edit rng).keys()
    expect run_command(
      "list out {options} --arrows {arrows.map(number => "{number}").join(",")}"
    ).exit_code == 0

    _ = solve_saved(five_list, arrows)
    expect saved("out/answers.txt") == saved("plain/answers.txt")
    expect unmarked(saved("out/key.svg")) == unmarked(saved("plain/key.svg"))
  })
}

// A key without the shading and the bold letters that mark its starters.
fn unmarked(key_svg: Str) -> Text {
  key_svg.replace("#fde9b0", "#fff").replace("'28' font-weight='bold'", "'28' font-weight='normal'")
}

test "anything but whole numbers from 1 up is a bad option for --arrows" with scenarios {
  with_list(five_list, () => {
    arrows = each("0,2", "00", "-1", "+1", "1.5", "1-3", "two", "", " ", "1,", "1,,2", "1 2")
    ran = run_command("list out --arrows '{arrows}'")
    expect ran.exit_code == 2 and ran.stdout == "" and ran.stderr.contains("--arrows")
    expect has_saved_nothing()
  })
}

test "the highest number past the comb's last is named, and nothing is saved" with scenarios {
  huge = "9".repeat(6000)
  (arrows, highest): (Text, Text) = each(
    ("4,5,2", "5"),
    ("4", "4"),
    ("10 --arrows 9,1", "10"),
    ("9223372036854775808,1", "9223372036854775808"),
    ("18446744073709551617,018446744073709551618,4", "18446744073709551618"),
    (huge, huge),
  )

  with_list(five_list, () => {
    write_file("out/puzzle.svg", "old")
    expect run_command("list out --count 3 --arrows {arrows}")
      == refusal(1, ["there's no answer {highest}, since the comb has 3"])
    expect saved("out/puzzle.svg") == "old"
    expect read_file("out/key.svg") is none and read_file("out/answers.txt") is none
  })
}

test "a number past the last is reported only if a comb was found" with scenarios {
  with_list(five_list, () => {
    expect run_command("list out --rows 2,3,2 --arrows 9")
      == refusal(1, ["those rows take 7 words, and the list has 5"])

    write_file("list", "nectar Drink\nfizzly Sparkling\n")
    expect run_command("list out --rows 2 --arrows 9")
      == refusal(1, ["these words can't fill those rows; add words, or ask for a smaller comb"])
  })
}
