// The words that `--theme` puts in.
import server/scenarios { run_command, write_file }
import ../main {
  SavedFile, has_saved_nothing, printed, refusal, saved, small_bank, solve_saved, with_list,
}
import ../samples { bank_list }

test "a theme word is in the comb, however it's typed" with scenarios {
  theme = each("Pollen,POLLEN", "'pollen, pollen'", "pollen --theme Pollen")
  with_list(small_bank, () => {
    expect run_command("list out --rows 1 --seed {each(1..=3)} --theme {theme}")
      == printed(["1 answer, 2 starter letters", "warning: the clue on line 3 gives away POLLEN"])
  })
}

test "the order of the theme words makes no difference" with scenarios {
  with_list(bank_list, () => {
    options = "--rows 2,3,2"
    expect run_command("list out {options} --theme apiary,\u{fb02}ower").exit_code == 0
    expect Set.of(solve_saved(bank_list)).has_all(Set.of(["APIARY", "FLOWER"]))

    _ = run_command(
      "list b {options} {each("--theme flower,apiary,flower", "--theme flower --theme apiary")}"
    )
    expect saved("b/key.svg") == saved("out/key.svg")
  })
}

test "a theme word is used even if it's avoided" with scenarios {
  with_list(
    "pollen  It goes with nectar\nnectar  Sweet nec\u{ad}tar, which goes with pollen\n",
    () => {
      write_file("old", "POLLEN  Gold dust\nNECTAR  Sweet drink\n")
      expect run_command("list out --avoid old --theme nectar")
        == printed(["1 answer, 2 starter letters", "warning: the clue on line 2 gives away NECTAR"])
    },
  )
}

test "a theme word that isn't six letters is a bad option" with scenarios {
  with_list(small_bank, () => {
    ran = run_command(
      "list out --theme={each("bee", "nectar,", "", "nectar,beehive", "nec\u{ad}tar")}"
    )
    expect ran.exit_code == 2
      and ran.stderr.contains("--theme")
      and ran.stderr.contains("six letters")
  })
}

test "each theme word that isn't in the list is named, before any lack of room" with scenarios {
  with_list(small_bank, () => {
    expect run_command("list out --rows 1 --theme nectar,apiary,pollen")
      == refusal(1, ["theme word APIARY isn't in the list"])
    expect run_command("list out --avoid list --theme waggle,apiary,Waggle")
      == refusal(1, ["theme word APIARY isn't in the list", "theme word WAGGLE isn't in the list"])
    expect run_command("list out --rows 2 --theme nectar,meadow,pollen,Nectar")
      == refusal(1, ["there are 3 theme words, and room for 2"])
  })
}

const june_answers = "garden,hornet,pistil,insect,glands,season,stings,acacia,orange,labels,golden,"
  + "stamen,varroa,robber,badger,emerge,mentor,summer,stores"

test "theme words that fill the rows give the comb that a list of just those words gives"
    with scenarios {
  with_list(bank_list, () => {
    write_file(
      "short",
      bank_list.lines().filter(line => june_answers.contains(line[..6])).join("\n"),
    )
    expect run_command("short plain --rows 3,4,5,4,3").exit_code == 0
    expect run_command("list out --rows 3,4,5,4,3 --theme {june_answers}")
      == printed(["19 answers, 0 starter letters"])
    for output in SavedFile.all {
      expect saved("out/{output.file}") == saved("plain/{output.file}")
    }
  })
}

const sticky_list = "pollen  Gold dust\nflower  Bloom\nmeadow  Field\nsticky  Like honey\n"

test "rows are refused if a theme word can't be in them" with scenarios {
  with_list(sticky_list, () => {
    expect run_command("list out --rows 2 --theme sticky")
      == refusal(1, ["these words can't fill those rows; add words, or ask for a smaller comb"])
  })
}

test "a reader can solve a comb of --count answers, with its theme words" with scenarios {
  set_time_limit(120s)
  with_list(bank_list, () => {
    expect run_command("list out --count 7 --theme apiary,waggle,buzzed").exit_code == 0
    answers = solve_saved(bank_list)
    expect answers.size == 7 and Set.of(answers).has_all(Set.of(["APIARY", "WAGGLE", "BUZZED"]))

    write_file("list", bank_list.replace("full of", "with"))
    _ = run_command("list mended --count 7 --theme buzzed,waggle,apiary")
    expect saved("mended/key.svg") == saved("out/key.svg").replace("full of", "with")
  })
}

test "another word joins two theme words that share no letter" with scenarios {
  list = """
    pollen  Gold pollen
    flower  Bloom
    waggle  The waggle dance
    guards  Door guards
    meadow  Green meadow
    sticky  Like honey
    """
  with_list(list, () => {
    expect run_command("list out --count 3 --theme sticky,flower")
      == printed(["3 answers, 2 starter letters", "warning: the clue on line 4 gives away GUARDS"])
  })
}

test "if no comb of that count is found, the theme words with no place are named" with scenarios {
  advice = "answers; add words, or try another count or seed"
  with_list(sticky_list, () => {
    expect run_command("list out --count 4") == refusal(1, ["found no comb of 4 {advice}"])
    expect run_command("list out --count 3 --theme sticky,flower")
      == refusal(1, ["found no place for theme word STICKY", "found no comb of 3 {advice}"])

    expect run_command("list out --count 2 --theme sticky,flower") == refusal(1, [
      "found no place for theme word FLOWER",
      "found no place for theme word STICKY",
      "found no comb of 2 {advice}",
    ])

    expect has_saved_nothing()
  })
}
