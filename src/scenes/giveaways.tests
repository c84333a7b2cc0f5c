// The warnings of a title or a clue that spells out an answer.
import server/scenarios { CommandResult, run_command, write_file }
import ../main { Choice, printed, refusal, saved, with_list }

test "a clue that gives away its own answer is warned of, and printed as written" with scenarios {
  with_list("nectar  Sweet nectar of the gods\n", () => {
    expect run_command("list out")
      == printed(["1 answer, 2 starter letters", "warning: the clue on line 1 gives away NECTAR"])

    expect saved("out/puzzle.svg").contains(">Sweet nectar of the gods<")
  })
}

test "warnings come title first, then by line, then by first appearance" with scenarios {
  list = """
    # June
    pollen  Wild\u{fb02}ower dust, on a beekeeper's sleeve or a FLOWER

    keeper  One who may keep erasing the pol-len count
    flower  Pollen source
    """
  with_list(list, () => {
    expect run_command(`list out --title "The Keeper's Flowers"`) == printed([
      "3 answers, 3 starter letters",
      "warning: the title gives away KEEPER",
      "warning: the title gives away FLOWER",
      "warning: the clue on line 2 gives away FLOWER",
      "warning: the clue on line 2 gives away KEEPER",
      "warning: the clue on line 5 gives away POLLEN",
    ])
  })
}

test "a word that --rows left out is neither looked for nor has its clue searched" with scenarios {
  list = "nectar  It goes with pollen\npollen  It goes with nectar\n"
  with_list(list, () => {
    expect run_command("list out --rows 1") == printed(["1 answer, 2 starter letters"])
  })
}

test "an answer with an accent is given away with its accent or without" with scenarios {
  with_list("étoile  Etoile, with its accent\nmeadow  Where an e\u{301}toile shines\n", () => {
    expect run_command("list out") == printed([
      "2 answers, 2 starter letters",
      "warning: the clue on line 1 gives away ÉTOILE",
      "warning: the clue on line 2 gives away ÉTOILE",
    ])
  })
}

test "a Greek answer that's typed in capitals is given away by the word in small letters"
    with scenarios {
  with_list("ΚΥΨΕΛΗ  Το φέρνουν στην κυψέλη\n", () => {
    expect run_command("list out")
      == printed(["1 answer, 2 starter letters", "warning: the clue on line 1 gives away ΚΥΨΕΛΗ"])
  })
}

test "answers that differ only by accents are each named, as the key shows them" with scenarios {
  with_list("étoile  Star\nÇİÇEĞİ  Bal çiçeği\netoile  Dancer\n", () => {
    expect run_command("list out --title 'Une étoile'") == printed([
      "3 answers, 3 starter letters",
      "warning: the title gives away ETOILE",
      "warning: the title gives away ÉTOILE",
      "warning: the clue on line 2 gives away ÇİÇEĞİ",
    ])
  })
}

test "a character that can't be seen doesn't hide a giveaway" with scenarios {
  with_list("nectar  Sweet nec\u{ad}tar\n", () => {
    expect run_command("list out --title N\u{200b}ectar") == printed([
      "1 answer, 2 starter letters",
      "warning: the title gives away NECTAR",
      "warning: the clue on line 1 gives away NECTAR",
    ])
  })
}

test "the default title can give an answer away" with scenarios {
  with_list("around  On every side\n", () => {
    expect run_command("list out")
      == printed(["1 answer, 2 starter letters", "warning: the title gives away AROUND"])
  })
}

// Texts are built from these. `seen` is what a reader sees, in capitals and without accents.
table Piece    | typed: Str           | seen: Str {
  nectar       | "Nectar"             | "NECTAR"
  nec          | "nec"                | "NEC"
  tar          | "TAR"                | "TAR"
  tar_tilde    | "tar\u{303}"         | "TAR"
  tar_selector | "tar\u{fe0e}"        | "TAR"
  tar_parted   | "tar\u{200b}\u{303}" | "TAR"
  soft_hyphen  | "\u{ad}"             | ""
  zero_width   | "\u{200b}"           | ""
  nec_cedilla  | "néç"                | "NEC"
  acute        | "\u{301}"            | ""
  slashed      | "etøile"             | "ETØILE"
  get          | "get"                | "GET"
  flower       | "\u{fb02}ower"       | "FLOWER"
  accent       | "étoile"             | "ETOILE"
  loose_accent | "E\u{301}toile"      | "ETOILE"
  no_accent    | "etoile"             | "ETOILE"
  space        | " "                  | " "
  hyphen       | "-"                  | "-"
}

type Pieces = List<Piece> where it.size <= 6

fn typed(pieces: [Piece]) -> Text { pieces.map(piece => piece.typed).join("") }

fn warnings_for(name: Str, pieces: [Piece], answers: [Str]) -> List<Text> {
  seen = pieces.map(piece => piece.seen).join("")
  answers
    .filter(answer => seen.contains(answer.replace("É", "E")))
    .sorted()
    .sorted_by(answer => seen.cut_text(answer.replace("É", "E")).0.size)
    .map(answer => "warning: {name} gives away {answer}")
}

test "the warnings name just the answers that a reader could see on the sheet" (
  title: Pieces,
  clues: [Pieces; 5],
  seed: u8,
) with scenarios {
  set_time_limit(120s)
  listed: List<Str> = ["NECTAR", "TARGET", "FLOWER", "ÉTOILE", "ETOILE"]
  var list = ""
  for at, word in listed { list.add("# Not {word}\n\n{word} {at}{typed(clues[at])}\n") }

  with_list(list, () => {
    choice = each(Choice.all)
    options = "--seed {seed} {choice.options(theme: "étoile", avoided: "nectar")}"
    ran = run_command("list out --title='{typed(title)}' {options}")
    answers = listed.filter(word => saved("out/key.svg").contains(">{word} –"))
    var expected = warnings_for("the title", title, answers)
    for at, word in listed {
      if answers.has(word) {
        expected.append(warnings_for("the clue on line {3 * at + 3}", clues[at], answers))
      }
    }

    expect ran.exit_code == 0 and ran.stdout.starts_with("{answers.size} answer")
    expect ran.stdout.lines()[1..].join("\n") == expected.join("\n")
  })
}

test "a run that can't make or save its puzzle prints no warning" with scenarios {
  with_list("nectar Sweet nectar\n", () => {
    expect run_command("list out --rows 2")
      == refusal(1, ["those rows take 2 words, and the list has 1"])

    write_file("out/key.svg/in the way", "")
    expect run_command("list out") is CommandResult { exit_code: 2, stdout: "", .. }
  })
}
