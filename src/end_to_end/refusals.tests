// A setup or a command line with a mistake in it is refused, with exit code 2.
import server/scenarios { CommandResult, run_command }
import ../main { with_tool }
import ../samples { sod }

fn refusal(message: Str) -> CommandResult {
  CommandResult { exit_code: 2, stderr: "shocktube: {message}\n" }
}

test "a setup that can't be used is refused" with scenarios {
  with_tool(() => {
    expect run_command("x") == refusal("\"x\": no such file or folder")
    expect run_command("", input: sod + "gamma 0.9") == refusal("line 5: gamma must be above 1")
    expect run_command("", input: sod + "region 1 2 density 1 velocity -1e200 pressure 1")
      == refusal("the waves at 1 don't fit in 64-bit numbers")
  })
}

test "a setup that isn't text, or a wrong option, is refused" with scenarios {
  with_tool(() => {
    scenarios.write_file("binary", concat([sod, [u8(0xff)]]))
    expect run_command("binary") == refusal("the setup isn't UTF-8 text")
    result = run_command("--profiles sod")
    expect (result.exit_code, result.stdout) == (2, "")
  })
}

test "too many digits are refused" with scenarios {
  with_tool(() => {
    expect run_command("", input: sod + "digits 11")
      == refusal("line 5: digits must be a whole number from 3 to 10")
  })
}

test "a canvas that is too small is refused" with scenarios {
  with_tool(() => {
    expect run_command("", input: sod + "plot density\ncanvas 64 2")
      == refusal("line 6: a canvas has 10 to 200 columns and 3 to 100 rows, in whole numbers")
  })
}

test "a history outside the tube is refused" with scenarios {
  with_tool(() => {
    expect run_command("", input: sod + "history pressure 1.01")
      == refusal("line 5: the position is outside the tube, which runs from 0 to 1")
  })
}

test "a plot's time is refused by its line, wherever the time line comes" with scenarios {
  with_tool(() => {
    expect run_command("", input: sod.replace("ends", "plot density 0.21\nends"))
      == refusal("line 3: a plot's time must be from 0 to 0.2")
    expect run_command("", input: sod + "plot density 0.1\nplot density -0.02\n")
      == refusal("line 6: a plot's time must be from 0 to 0.2")
    expect run_command("", input: sod + "plot pressure 0.2\nplot density 0.1 0.2\n")
      == refusal("line 6: expected \"plot QUANTITY [TIME]\"")
  })
}
