// A model's folder that has lost a file, or isn't a folder at all.
import server/scenarios { CommandResult, read_file_bytes, remove_file, run_command, write_file }
import ../main { with_tool }
import ./helpers {
  event_count, long_event, lost_file, output_of, train_past_a_snapshot, unbroken_weights,
  with_model,
}

test "every command says which file a folder has lost, and changes nothing" with scenarios {
  (lost, kept) = each(("model.0", "model.1"), ("model.1", "model.0"))
  has_snapshot = each(false, true)
  with_model(() => {
    if has_snapshot { _ = train_past_a_snapshot() }
    remove_file("m/{lost}")
    contents = read_file_bytes("m/{kept}")
    for command in ["status", "weights", "score", "train", "init"] {
      expect run_command("{command} m", input: "1 a=1\n") == lost_file(lost)
    }

    expect read_file_bytes("m/{lost}") is none and read_file_bytes("m/{kept}") == contents
  })
}

test "training doesn't go back to an old log when the newer file is lost" with scenarios {
  with_model(() => {
    write_file("m/model.0", train_past_a_snapshot())  // As if a crash came before it was emptied.
    expect event_count() == 3

    remove_file("m/model.1")
    expect run_command("train m", input: "1 a=1\n") == lost_file("model.1")
  })
}

test "an empty file can stand in for the unused one" with scenarios {
  with_model(() => {
    _ = train_past_a_snapshot()
    write_file("m/model.0", "")
    _ = output_of("train m", long_event(3))
    expect output_of("weights m") == unbroken_weights([0, 1, 2, 3].map(long_event))
  })
}

test "an empty file in place of the one in use isn't taken for a new folder" with scenarios {
  command = each("status", "train", "init")
  with_model(() => {
    _ = train_past_a_snapshot()
    write_file("m/model.1", "")
    result = run_command("{command} m")
    expect result.exit_code == 3 and result.stderr.contains("damaged")
  })
}

test "every command says so if the model's path isn't a folder" with scenarios {
  command = each("init", "status", "weights", "score", "train")
  path = each("plain", "plain/", "plain/m")
  with_tool(() => {
    write_file("plain", "mine")
    expect run_command("{command} {path}") == CommandResult {
      exit_code: 3,
      stderr: "trainer: that path isn't a folder, since it's a file or leads through one\n",
    }

    expect read_file_bytes("plain") == "mine".bytes
  })
}
