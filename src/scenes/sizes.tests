// Combs of `--rows`, of `--count` or of the whole list, and those that can't be made.
import server/scenarios { run_command, write_file }
import ../main { has_saved_nothing, refusal, small_bank, solve_saved, with_list }
import ../samples { bank_list }

test "a word that fits nowhere is named" with scenarios {
  with_list("nectar Drink\nfizzly Sparkling\ndrones Males\n", () => {
    expect run_command("list out")
      == refusal(1, ["found no place where FIZZLY shares a letter with the comb"])
    expect has_saved_nothing()
  })
}

test "--rows picks words for a regular comb" with scenarios {
  with_list(bank_list, () => {
    expect run_command("list out --rows 3,4,3 --seed {each(1..=3)}").exit_code == 0
    expect solve_saved(bank_list).size == 10
  })
}

test "rows that can't be filled are refused" with scenarios {
  with_list("nectar Drink\nfizzly Sparkling\n", () => {
    expect run_command("list out --rows 2,2147483647")
      == refusal(1, ["those rows take 2147483649 words, and the list has 2"])
    expect run_command("list out --rows 2")
      == refusal(1, ["these words can't fill those rows; add words, or ask for a smaller comb"])
    expect run_command("list out --rows 0").exit_code == 2
  })
}

test "a count below 1, or with --rows, is a bad option" with scenarios {
  with_list(small_bank, () => {
    ran = run_command("list out --count {each("0", "-1", "two", "1 --rows 1")}")
    expect ran.exit_code == 2 and ran.stderr.contains("--count")
    expect has_saved_nothing()
  })
}

test "a count that can't be met is refused" with scenarios {
  with_list(small_bank, () => {
    write_file("old", "nectar")
    expect run_command("list out --count 2 --theme nectar,meadow,pollen,Nectar")
      == refusal(1, ["there are 3 theme words, and room for 2"])
    expect run_command("list out --count 9223372036854775807")
      == refusal(1, ["that count takes 9223372036854775807 words, and the list has 3"])
    expect run_command("list out --count 3 --avoid old")
      == refusal(1, ["that count takes 3 words, and the list has 2 after --avoid"])
    expect has_saved_nothing()
  })
}
