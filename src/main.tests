// These tests run the real main on a simulated machine.
import server/scenarios { CommandResult, run_command }

fn with_file(contents: [u8], scene: fn()) {
  scenarios.run(main, autostart: false, files: [("in", contents)], scene)
}

fn refusal(message: Str) -> CommandResult {
  CommandResult { exit_code: 2, stderr: "walkcheck: {message}\n" }
}

test "a file that can't be read gets no verdict" with scenarios {
  with_file([0xff], () => {
    expect run_command("x") == refusal("x: no such file or folder")
    expect run_command("in") == refusal("in: the file isn't UTF-8")
  })
}

test "a mistake is reported with its place, and gets no verdict" with scenarios {
  with_file("cores 1\ntable root level 1 = empty\nbarier\n", () => {
    expect run_command("in") == refusal("in:3: a line can't begin with 'barier'")
    expect run_command("-", input: "cores 1") == refusal("-: there's no table")
  })
}
