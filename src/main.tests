// These tests run the real main on a simulated machine.
import server/scenarios { CommandResult, check_all_or_nothing, check_concurrent, run_command }

const no_model = "trainer: there's no model in that folder, so make one with `trainer init`\n"

fn with_tool(scene: fn()) { scenarios.run(main, autostart: false, scene) }

// Runs a command that has to succeed, and returns what it printed.
fn output_of(arguments: Str, input: Str = "") -> Text {
  result = run_command(arguments, input: input)
  expect result.exit_code == 0
  result.stdout
}

test "a model keeps its settings" with scenarios {
  with_tool(() => {
    expect run_command("init m") == CommandResult {
      stderr: "journal: model wasn't in m, so a new empty one was created there\n",
    }

    expect output_of("status m")
      == "events 0\nslots 262144\nrate 0.1\ndecay 1000\ncurrent-rate 0.1\n"
    expect output_of("init n --slots 10 --rate 2 --decay 5") == ""
    expect output_of("status n") == "events 0\nslots 10\nrate 2\ndecay 5\ncurrent-rate 2\n"
  })
}

test "settings that are out of range make no model" with scenarios {
  option =
    each("--slots 0", "--slots 67108865", "--rate 0", "--rate nan", "--rate 1001", "--decay 0")
  with_tool(() => {
    expect run_command("init m {option}").exit_code == 2
    expect run_command("status m") == CommandResult { exit_code: 3, stderr: no_model }
  })
}

test "init never replaces a model" with scenarios {
  with_tool(() => {
    _ = output_of("init m --slots 8")
    expect run_command("init m --slots 9")
      == CommandResult { exit_code: 3, stderr: "trainer: there's already a model in that folder\n" }
    expect output_of("status m").contains("slots 8\n")
  })
}

test "whatever fails, init makes a whole model or none" with scenarios {
  with_tool(() => check_all_or_nothing("init m --slots 8", reads: ["status m"]))
}

test "of two inits at once, one wins" with scenarios {
  with_tool(() => {
    check_concurrent("init m --slots 8", "init m --slots 9", reads: ["status m"], busy: ["busy"])
  })
}
