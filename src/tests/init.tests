// Making a model with init.
import server/scenarios {
  CommandResult, check_all_or_nothing, check_concurrent, power_loss, read_file_bytes, run_command,
  write_file,
}
import ../main { with_tool }
import ./helpers {
  Kind, contents_of, event_count, long_event, no_losses, no_model, output_of, unbroken_weights,
  with_model,
}

const unmeasured = "{no_losses}bad-lines 0\n"

test "a model keeps its settings" with scenarios {
  with_tool(() => {
    expect run_command("init m") == CommandResult {}
    expect output_of("status m")
      == "events 0\nslots 262144\nrate 0.1\ndecay 1000\ncurrent-rate 0.1\nmethod plain\n{unmeasured}"
    expect output_of("init n --slots 10 --rate 2 --decay 5") == ""
    expect output_of("status n")
      == "events 0\nslots 10\nrate 2\ndecay 5\ncurrent-rate 2\nmethod plain\n{unmeasured}"
  })
}

test "settings that are out of range make no model" with scenarios {
  option =
    each("--slots 0", "--slots 67108865", "--rate 0", "--rate nan", "--rate 1001", "--decay 0")
  with_tool(() => {
    expect run_command("init m {option}").exit_code == 2
    expect run_command("status m") == CommandResult { exit_code: 3, stderr: no_model }
  })
}

test "an adaptive model has the usual defaults, and can't be given a decay" with scenarios {
  options = each("--adaptive --decay 1000", "--decay 1 --adaptive", "--adaptive --decay 0")
  with_tool(() => {
    result = run_command("init m {options}")
    expect (result.exit_code, result.stdout) == (2, "") and result.stderr.contains("decay")
    expect read_file_bytes("m/model.0") is none and read_file_bytes("m/model.1") is none

    _ = output_of("init m --adaptive")
    expect output_of("status m")
      == "events 0\nslots 262144\nrate 0.1\nmethod adaptive\n{unmeasured}"
    expect output_of("weights m") == "bias 0\n"
  })
}

test "init never replaces a model" with scenarios {
  with_tool(() => {
    _ = output_of("init m --slots 8")
    expect run_command("init m --slots 9")
      == CommandResult { exit_code: 3, stderr: "trainer: there's already a model in that folder\n" }
    expect output_of("status m").contains("slots 8\n")
  })
}

test "of two inits at once, one wins" with scenarios {
  with_tool(() => {
    check_concurrent("init m --slots 8", "init m --slots 9", reads: ["status m"], busy: ["busy"])
  })
}

test "whatever fails, init makes a whole model or none" with scenarios {
  with_tool(() => check_all_or_nothing("init m --slots 8", reads: ["status m"]))
}

test "whatever fails in init, the commands agree on whether there's a model" with scenarios {
  with_tool(() => {
    _ = simulate(() => run_command("init m --slots 8"))
    power_loss()
    if run_command("status m").exit_code == 0 {
      expect run_command("train m").exit_code == 0
    } else {
      for command in ["status m", "train m"] {
        result = run_command(command)
        expect result.exit_code == 3 and result.stderr.ends_with(no_model)
      }

      expect run_command("init m --slots 8") == CommandResult {}
    }
  })
}

test "init prints nothing if it succeeds, wherever an earlier one was cut short" with scenarios {
  size = each(15..195)  // These are the bytes of the record that init writes.
  with_tool(() => {
    _ = output_of("init m --slots 8")
    log = contents_of("m/model.0")
    write_file("m/model.0", log[..size])
    expect run_command("init m --slots 8") == CommandResult {}
  })
}

// No later command would say so, as the bytes have gone by then.
test "an init that's refused still says what it removed from the log" with scenarios {
  with_model(() => {
    _ = output_of("train m", long_event(0))
    log = contents_of("m/model.0")
    write_file("m/model.0", log[..500])
    result = run_command("init m")
    expect result.exit_code == 3 and result.stderr.starts_with("journal: ")
    expect result.stderr.ends_with("\ntrainer: there's already a model in that folder\n")
  })
}

test "init makes a model in a folder that has one called from" with scenarios {
  with_tool(() => {
    _ = output_of("init spam/from")
    _ = output_of("init spam")
    expect event_count("spam") == 0
  })
}

fn files_of(folder: Str) -> List<List<u8>?> {
  [read_file_bytes("{folder}/model.0"), read_file_bytes("{folder}/model.1")]
}

// The names are those that the log library looks for when it makes a log, and an ordinary one.
test "a model inside a folder makes no difference to init, and is left alone" with scenarios {
  set_time_limit(120s)
  name = each(
    "subject",
    "from",
    "from/from",
    "from/store/begun",
    "store~",
    "model~.0",
    "model~.1",
    "model.end",
    "model.through",
  )
  folder = each("spam", "spam/", "./spam", "/here/spam", ".", "from")
  was_interrupted = each(false, true)
  inner = "{folder.trim_suffix("/")}/{name}"
  with_tool(() => {
    _ = output_of("init {inner} --slots 8")
    _ = output_of("train {inner}", "0 b=1\n")
    inner_files = files_of(inner)
    if was_interrupted {
      for file in ["model.0", "model.1"] { write_file("{folder.trim_suffix("/")}/{file}", "") }
    }

    for command in ["status", "train"] {
      expect run_command("{command} {folder}") == CommandResult { exit_code: 3, stderr: no_model }
    }

    _ = output_of("init {folder} {Kind.plain.options()}")
    _ = output_of("train {folder} --snapshot-bytes 1", long_event(0))
    expect output_of("weights {folder}") == unbroken_weights([long_event(0)])
    expect run_command("init {folder}").exit_code == 3
    expect files_of(inner) == inner_files and event_count(inner) == 1
  })
}

test "whatever fails, init beside a model called from makes a whole model or none" with scenarios {
  with_tool(() => {
    _ = output_of("init m/from --slots 8")
    check_all_or_nothing("init m --slots 8", reads: ["status m", "status m/from"])
  })
}

test "init says so if a model inside the folder has the name of one of its files" with scenarios {
  name = each("model.0", "model.1")
  with_tool(() => {
    _ = output_of("init m/{name} --slots 8")
    expect run_command("init m") == CommandResult {
      exit_code: 3,
      stderr: "trainer: the folder has a folder called {name}, but a model needs that name for a file\n",
    }
  })
}
