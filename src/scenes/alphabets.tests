// Accents and right-to-left text on the saved sheets.
import server/scenarios { run_command }
import ../main { Choice, printed, saved, solve_saved, with_list }
import ../printout

const accent_note = "Keep the accents: a letter with an accent is a different letter."

test "the puzzle says that accents count, just before the last line of its instructions"
    with scenarios {
  with_list("entrée  Door of the hive\nnectar  Sweet drink\n", () => {
    expect run_command("list out") == printed(["2 answers, 2 starter letters"])
    expect printout.read(saved("out/puzzle.svg")).notes()[2..]
      == [accent_note, "With the 2 letters given, the answers fit in just one way."]
    expect not saved("out/key.svg").contains("accent")
  })
}

table Letter  | typed: Str | has_accent: Bool {
  plain       | "e"        | false
  acute       | "é"        | true
  loose_acute | "e\u{301}" | true
  tilde       | "ñ"        | true
  dotted      | "İ"        | true
  two_accents | "ệ"        | true
  greek       | "ά"        | true
  cyrillic    | "й"        | true
  kana        | "が"       | true
  slashed     | "ø"        | false
  sharp_s     | "ẞ"        | false
  digraph     | "Ĳ"        | false
  // Unicode can split these two, but neither has a nonspacing mark.
  hangul      | "한"       | false
  tamil       | "ஔ"        | false
}

type Place = Int where 0 <= it <= 5

test "the puzzle speaks of accents just if one of its own answers has one" (
  letters: [Letter; 3],
  place: Place,
  has_arrow: Bool,
  seed: u8,
) with scenarios {
  set_time_limit(120s)

  // Two of the four As are always opposite each other, so the words can stand in a row.
  var list = ""
  for at, stem in ["aaaab", "aaaac", "aaaad"] {
    list.add("{stem[..place]}{letters[at].typed}{stem[place..]}  Café {at}\n")
  }

  with_list(list, () => {
    first_word = list.cut(' ').0
    choice = each(Choice.all)
    options = "--title Été --seed {seed} {choice.options(theme: first_word, avoided: first_word)}"
    (option, arrows): (Str, List<Int>) = if has_arrow { ("--arrows 1", [1]) } else { ("", []) }
    expect run_command("list out {options} {option}").exit_code == 0
    _ = solve_saved(list, arrows)
    expect saved("out/puzzle.svg").contains(accent_note)
      == [0, 1, 2].any(at => letters[at].has_accent and saved("out/answers.txt").contains("{at}"))
  })
}

test "a Hebrew clue and title read from right to left, on both sheets" with scenarios {
  (clue, title) = ("מי עושה דבש?", "מה בכוורת?")
  with_list("דבורים  {clue}\n", () => {
    expect run_command("list out --title '{title}'") == printed(["1 answer, 2 starter letters"])
    expect solve_saved("דבורים  {clue}") == ["דבורים"]
    for (name, line) in [("puzzle", "{clue}"), ("key", "דבורים – {clue}")] {
      marks = printout.read(saved("out/{name}.svg")).image.marks
      expect marks.filter(mark => mark.is_right_to_left()).map(mark => mark.text) == [title, line]
    }
  })
}
