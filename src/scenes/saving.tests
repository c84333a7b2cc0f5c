// Runs that could harm a file: two at once, or one that would save over its input.
import server/scenarios { check_concurrent, read_file, run_command, write_file }
import ../main { SavedFile, pair_list, refusal, saved, small_bank, with_list }

test "two runs at once leave a puzzle with its own key and answers" with scenarios {
  with_list(pair_list, () => {
    write_file("other", "meadow Field")
    check_concurrent("list out --seed 1", each("list out --seed 2", "other out"))
  })
}

test "the list is never saved over" with scenarios {
  output = each(SavedFile.all)
  name = "out/{output.file}"
  culprit = if output is :answers { "answers.txt" } else { "a picture" }
  with_list("", () => {
    write_file(name, pair_list)
    expect run_command("{name} out")
      == refusal(2, ["{culprit} would be saved over the list of words"])
    expect saved(name) == pair_list
    expect SavedFile.all.all(other => other == output or read_file("out/{other.file}") is none)
  })
}

test "a file of words to avoid is never saved over" with scenarios {
  with_list(small_bank, () => {
    write_file("old", "")
    write_file("june/answers.txt", "MEADOW  Green meadow\n")
    expect run_command("list june --avoid old --avoid ./june/answers.txt")
      == refusal(2, ["answers.txt would be saved over the words to avoid in ./june/answers.txt"])
    expect saved("june/answers.txt") == "MEADOW  Green meadow\n"

    write_file("june/key.svg", "")
    expect run_command("list june --avoid june/key.svg")
      == refusal(2, ["a picture would be saved over the words to avoid in june/key.svg"])
  })
}
