// The words that `--avoid` keeps out.
import server/scenarios { run_command, write_file }
import ../main {
  Choice, SavedFile, has_saved_nothing, printed, refusal, saved, small_bank, with_list,
}
import ../samples { bank_list }

test "--avoid keeps out the words of several files" with scenarios {
  with_list(small_bank, () => {
    write_file("old", "# Last year\nNectar\nnectar  Again\nwalrus\n")
    write_file("may/answers.txt", "POLLEN  Gold pollen\n")
    write_file("empty", "")
    expect run_command("list out --avoid old --avoid empty --avoid may/answers.txt")
      == printed(["1 answer, 2 starter letters", "warning: the clue on line 5 gives away MEADOW"])
  })
}

test "avoiding words is the same as commenting out their lines" with scenarios {
  set_time_limit(120s)
  (options, size) = each(("", 6), ("--rows 2,3,2", 60))
  lines = bank_list.lines()[1..=size]
  with_list(lines.join("\n"), () => {
    is_avoided = List.filled_by(size, at => at % 3 == 0)
    write_file(
      "old",
      List.filled_by(size, at => if is_avoided[at] { "{lines[at]}\n" } else { "" }).join(""),
    )
    write_file(
      "edited",
      List
        .filled_by(size, at => if is_avoided[at] { "#{lines[at]}\n" } else { "{lines[at]}\n" })
        .join(""),
    )
    ran = run_command("list a --avoid old {options}")
    expect ran.exit_code == 0 and ran == run_command("edited b {options}")
    for output in SavedFile.all { expect saved("a/{output.file}") == saved("b/{output.file}") }
  })
}

test "an avoided word's line is still checked" with scenarios {
  with_list("summer  Time of year\nautumn  Time of year\nnectar\n", () => {
    write_file("old", "autumn\nnectar\n")
    expect run_command("list out --avoid old")
      == refusal(1, ["line 2: AUTUMN has the same clue as line 1", "line 3: NECTAR has no clue"])
  })
}

test "each bad word to avoid is named with its file and line" with scenarios {
  with_list(small_bank, () => {
    write_file("a", "# Old\nbee nectar\n")
    write_file("b", "nectar\n\nbeehive\n")
    expect run_command("list out --avoid a --avoid b") == refusal(1, [
      "a: line 2: \"bee\" isn't a word of six letters",
      "b: line 3: \"beehive\" isn't a word of six letters",
    ])

    expect run_command("list out --avoid x") == refusal(2, ["\"x\": no such file or folder"])

    write_file("old.txt", "# May\nnectar\n\nbeehive  Home\n")
    expect run_command("list out --avoid old.txt")
      == refusal(1, ["old.txt: line 4: \"beehive\" isn't a word of six letters"])
    expect has_saved_nothing()
  })
}

test "a word is avoided only if it's the first on its line, and has its accents" with scenarios {
  with_list("pollen  Gold dust\néclair  Eclair, a cream pastry\n", () => {
    write_file("old.txt", "ECLAIR\npollen éclair\n")
    expect run_command("list out --avoid old.txt")
      == printed(["1 answer, 2 starter letters", "warning: the clue on line 2 gives away ÉCLAIR"])

    expect saved("out/answers.txt") == "ÉCLAIR  Eclair, a cream pastry\n"
  })
}

test "a run that avoids every word is refused" with scenarios {
  with_list(small_bank, () => {
    // A theme word would be left, since it's used even if it's avoided.
    choice = each(Choice.all.filter(choice => choice != :themed))
    expect run_command("list out --avoid list {choice.options(theme: "nectar", avoided: "nectar")}")
      == refusal(1, ["no word is left: every word of the list is avoided"])
  })
}

test "avoided words don't count toward the rows" with scenarios {
  with_list(small_bank, () => {
    write_file("old", "nectar")
    expect run_command("list out --avoid old --rows 3")
      == refusal(1, ["those rows take 3 words, and the list has 2 after --avoid"])
    expect has_saved_nothing()
  })
}

test "too few words are counted after --avoid, even if it kept none out" with scenarios {
  with_list(small_bank, () => {
    write_file("empty", "")
    expect run_command("list out --avoid empty --count 4")
      == refusal(1, ["that count takes 4 words, and the list has 3 after --avoid"])
  })
}

test "one month's answers are kept out of the next" with scenarios {
  with_list(small_bank, () => {
    write_file("old.txt", "# Last year\nNectar\nnectar  Again\nwalrus\n")
    expect run_command("list may --rows 1 --theme Pollen,POLLEN")
      == printed(["1 answer, 2 starter letters", "warning: the clue on line 3 gives away POLLEN"])

    expect run_command("list june --count 1 --avoid may/answers.txt --avoid old.txt")
      == printed(["1 answer, 2 starter letters", "warning: the clue on line 5 gives away MEADOW"])

    expect run_command("list june --avoid june/answers.txt")
      == refusal(2, ["answers.txt would be saved over the words to avoid in june/answers.txt"])
  })
}
