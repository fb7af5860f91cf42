// These tests run the real main on a simulated machine.
import server/scenarios { CommandResult, run_command, start_command }
import ./samples { sod }

fn with_tool(scene: fn()) {
  scenarios.run(main, autostart: false, files: [("sod", sod)], scene)
}

fn refusal(message: Str) -> CommandResult {
  CommandResult { exit_code: 2, stderr: "shocktube: {message}\n" }
}

test "the waves of Sod's tube are named" with scenarios {
  with_tool(() => {
    expect run_command("sod").stdout.starts_with("""
      Tube from 0 (wall) to 1 (wall), 200 cells, gamma 1.4, Courant number 0.8

      Waves, from left to right. A range runs from a wave's left side to its right.
        wave           starts at                 speed             density      velocity        pressure
        rarefaction 1        0.5  -1.1832 to -0.070273        1 to 0.42632  0 to 0.92745    1 to 0.30313
        contact 2            0.5               0.92745  0.42632 to 0.26557       0.92745         0.30313
        shock 3              0.5                1.7522    0.26557 to 0.125  0.92745 to 0  0.30313 to 0.1

      The exact solution holds until time 0.28536, when shock 3 reaches the right end.
      """)
  })
}

test "the setup can come from standard input" with scenarios {
  with_tool(() => { expect run_command("", input: sod) == run_command("sod") })
}

test "a setup that can't be used is refused" with scenarios {
  with_tool(() => {
    expect run_command("x") == refusal("\"x\": no such file or folder")
    expect run_command("", input: sod + "gamma 0.9") == refusal("line 5: gamma must be above 1")
    expect run_command("", input: sod + "region 1 2 density 1 velocity -1e200 pressure 1")
      == refusal("the waves at 1 don't fit in 64-bit numbers")
  })
}

test "a reader that goes away ends the tool with 141" with scenarios {
  with_tool(() => {
    process = start_command("sod")
    process.close_output()
    expect process.wait_for_exit(1m) == 141
  })
}
