// These tests run the real main on a simulated machine.
import server/scenarios { CommandResult, run_command }

fn with_list(list: Str, scene: fn()) {
  scenarios.run(main, autostart: false, files: [("list", list)], scene)
}

fn refusal(exit_code: u8, message: Str) -> CommandResult {
  CommandResult { exit_code, stderr: "honeycomb: {message}\n" }
}

test "two words make a puzzle" with scenarios {
  with_list("nectar Drink\npollen Dust\n", () => {
    expect run_command("list") == CommandResult { stdout: "2 answers, 2 starter letters\n" }
  })
}

test "a bad list is refused" with scenarios {
  with_list("", () => {
    expect run_command("list") == refusal(1, "the list has no words")
  })
}

test "each bad line has a message" with scenarios {
  with_list("nectar\npollen\n", () => {
    expect run_command("list")
      == refusal(1, "line 1: NECTAR has no clue\nhoneycomb: line 2: POLLEN has no clue")
  })
}

test "a missing list is reported" with scenarios {
  with_list("", () => {
    expect run_command("x") == refusal(2, "\"x\": no such file or folder")
  })
}

test "a word that fits nowhere is named" with scenarios {
  with_list("nectar Drink\nfizzly Sparkling\ndrones Males\n", () => {
    expect run_command("list")
      == refusal(1, "found no place where FIZZLY shares a letter with the comb")
  })
}
