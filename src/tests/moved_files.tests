// A model's folder or files being moved while train has them open.
import io
import sim
import server/scenarios {
  main_host, read_file_bytes, remove_file, run_command, start_command, wait, write_file,
}
import ./helpers {
  contents_of, event_count, kill_a_trainer_in_a_sync, long_event, lost_file, most_operations,
  output_of, train_past_a_snapshot, unbroken_weights, with_model,
}

fn rename(from: Path, to: Path) {
  main_host().run_function(() => io.rename(from, to) catch _ { panic("it can be renamed") })
}

fn moved_file(name: Str) -> Text {
  "trainer: training stopped, because {name} or its folder was renamed, removed or replaced\n"
}

test "a trainer whose folder is moved stops, and doesn't ask for a new model" with scenarios {
  with_model(() => {
    trainer = start_command("train m")
    trainer.type_text("1 a=1\n")
    wait(1s)
    rename("m", "moved")
    wait(1s)
    trainer.type_text("0 b=1\n?\n")
    expect (trainer.wait_for_exit(1m), trainer.stdout()) == (3, "")
    expect trainer.stderr() == moved_file("model.0")
    expect output_of("weights moved") == unbroken_weights(["1 a=1"])
  })
}

test "train stops if its spare file is restored from a backup, and loses nothing" with scenarios {
  with_model(() => {
    backup = train_past_a_snapshot()
    trainer = start_command("train m --snapshot-bytes 1")
    wait(1s)
    rename("m/model.0", "m/model.0~")  // This is what `cp -b` does.
    write_file("m/model.0", backup)
    trainer.type_text(long_event(3))
    trainer.close_input()
    expect (trainer.wait_for_exit(1m), trainer.stderr()) == (3, moved_file("model.0"))
    expect output_of("weights m") == unbroken_weights([0, 1, 2].map(long_event))
  })
}

test "train stops if its spare file is written over between saves" with scenarios {
  with_model(() => {
    backup = train_past_a_snapshot()
    trainer = start_command("train m")
    wait(1s)
    main_host().run_function(() => {
      io.open_to_write("m/model.0").write_at(0, backup) catch _ { panic("it can be written") }
    })

    trainer.type_text("{long_event(3)}?\n")
    expect (trainer.wait_for_exit(1m), trainer.stderr()) == (3, moved_file("model.0"))
    expect output_of("weights m") == unbroken_weights([0, 1, 2].map(long_event))
  })
}

type Move = renamed | removed | replaced | replaced_and_kept

// The replacement is a copy, so only the file's identity shows that it isn't the same one.
fn move_file(name: Str, move: Move) {
  contents = contents_of("m/{name}")
  if move is :renamed | :replaced_and_kept {
    rename("m/{name}", "m/{name}~")
  } else {
    remove_file("m/{name}")
  }

  if move is :replaced | :replaced_and_kept { write_file("m/{name}", contents) }
}

// A file is spare until a snapshot in it is complete, and that takes the dashes out of its header.
fn is_spare(path: Str) -> Bool {
  contents = contents_of(path)
  contents.is_empty() or contents.starts_with("\n-")
}

// Each save here takes a snapshot, and after a crash, so does opening the model.
test "whenever a file is moved, train confirms only what's in the folder" with scenarios {
  set_time_limit(120s)
  (name, move, has_crashed) = (each("model.0", "model.1"), each(Move.all), each(false, true))
  operation = each(1..=most_operations)
  lines = [0, 1, 2, 3].map(long_event)
  with_model(() => {
    if has_crashed {
      kill_a_trainer_in_a_sync()
    } else {
      _ = output_of("train m", lines[..2].join(""))
    }

    (result, was_spare) = sim.pause_at_file_operation(
      operation,
      1m,
      () => run_command("train m --snapshot-bytes 1", input: "?\n{lines[2]}?\n{lines[3]}"),
      _ => {
        for file in ["model.0", "model.1"] { write_file("before/{file}", contents_of("m/{file}")) }

        was_spare = is_spare("m/{name}")
        move_file(name, move)
        was_spare
      },
    )

    if operation == most_operations { expect was_spare is none }  // So none was left out.
    if was_spare is none { return }

    if result.exit_code != 0 {
      expect result.exit_code == 3
      expect result.stderr.ends_with(moved_file(name)) or result == lost_file(name)
    }

    // Only a file that's replaced before train opens it can be trained any further.
    saved = event_count("before")
    confirmed = if result.exit_code == 0 { 4 } else { 1 + result.stdout.lines().size }
    if confirmed > saved { expect result.exit_code == 0 and event_count() == 4 }

    if was_spare == true {
      if read_file_bytes("m/{name}") is none { write_file("m/{name}", "") }
      expect event_count() >= saved
      expect output_of("weights m") == unbroken_weights(lines[..event_count()])
    }
  })
}
