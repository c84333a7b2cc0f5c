// What the command accepts as a list, and how it refuses the rest.
import server/scenarios { run_command, write_file }
import ../main { has_saved_nothing, printed, refusal, saved, solve_saved, with_list }

test "a bad list is refused" with scenarios {
  with_list("", () => {
    expect run_command("list out") == refusal(1, ["the list has no words"])
    expect run_command("x out") == refusal(2, ["\"x\": no such file or folder"])

    write_file("list", "nectar\npollen\n")
    expect run_command("list out")
      == refusal(1, ["line 1: NECTAR has no clue", "line 2: POLLEN has no clue"])
    expect has_saved_nothing()
  })
}

test "a heading row is a word and its clue, and a # after a clue is part of it" with scenarios {
  with_list("Answer\tClue\nnectar\tSweet drink  # no answer yet\n", () => {
    expect run_command("list out")
      == printed(["2 answers, 2 starter letters", "warning: the clue on line 2 gives away ANSWER"])

    expect saved("out/answers.txt").lines().sorted()
      == ["ANSWER  Clue", "NECTAR  Sweet drink # no answer yet"]
  })
}

test "two words with one clue are refused, and nothing is saved" with scenarios {
  with_list("summer  Time of year\nautumn  Time of year\nnectar  Sweet drink\n", () => {
    expect run_command(each("list out", "list out --rows 1"))
      == refusal(1, ["line 2: AUTUMN has the same clue as line 1"])
    expect has_saved_nothing()
  })
}

test "a repeated clue is named among the other mistakes" with scenarios {
  list = "# Trees\nbee  Honey tree\nlinden  Honey tree\nnectar  Sweet drink\nacacia  HONEY   TREE\n"
  with_list(list, () => {
    expect run_command("list out --rows 1") == refusal(1, [
      "line 2: \"bee\" isn't a word of six letters",
      "line 5: ACACIA has the same clue as line 3",
    ])
  })
}

test "two clues that differ only in their kind of apostrophe are refused" with scenarios {
  with_list("summer  Keeper's joy\nautumn  Keeper\u{2019}s joy\nnectar  Sweet drink\n", () => {
    expect run_command("list out") == refusal(1, ["line 2: AUTUMN has the same clue as line 1"])
  })
}

test "a word processor's quotes, dash and ellipsis don't make another clue" with scenarios {
  list = "summer  The \"long\" days - and nights...\nnectar  Sweet drink\n"
    + "autumn  the \u{201c}long\u{201d} days \u{2013} and nights\u{2026}\n"
  with_list(list, () => {
    expect run_command("list out --count 1")
      == refusal(1, ["line 3: AUTUMN has the same clue as line 1"])
  })
}

test "an accent or an apostrophe makes another clue, and each is printed as typed" with scenarios {
  list = "summer  Keeper's rosé\nautumn  Keeper\u{2019}s rose\nnectar  Keepers rose\n"
  with_list(list, () => {
    expect run_command("list out") == printed(["3 answers, 0 starter letters"])
    expect solve_saved(list).size == 3
  })
}

test "a question mark makes another clue" with scenarios {
  with_list("summer  Time of year\nautumn  Time of year?\nnectar  Sweet drink\n", () => {
    expect run_command("list out") == printed(["3 answers, 0 starter letters"])
  })
}
