// These tests run the real main on a simulated machine. So do those in end_to_end/, which has a
// file for each subject.
import server/scenarios { run_command, start_command }
import ./samples { sod }

pub fn with_tool(scene: fn()) {
  scenarios.run(main, autostart: false, files: [("sod", sod)], scene)
}

pub fn expect_report(input: Str, exit_code: Int, report: Str) {
  with_tool(() => {
    result = run_command("", input: input)
    expect (result.exit_code, result.stdout) == (exit_code, report)
    expect result.stderr.contains("stopped") == (exit_code == 1)
  })
}

// The ending starts a section.
pub fn expect_ending(arguments: Str, input: Str, exit_code: Int, ending: Str) {
  with_tool(() => {
    result = run_command(arguments, input: input)
    expect result.exit_code == exit_code
    expect result.stdout.last_bytes(ending.size + 2) == "\n\n{ending}"
  })
}

test "the setup can come from standard input" with scenarios {
  with_tool(() => { expect run_command("", input: sod) == run_command("sod") })
}

test "a reader that goes away ends the tool with 141" with scenarios {
  with_tool(() => {
    process = start_command("sod")
    process.close_output()
    expect process.wait_for_exit(1m) == 141
  })
}
