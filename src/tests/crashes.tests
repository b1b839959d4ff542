// What train leaves after a kill, a power loss or a disk failure.
import server/scenarios {
  check_all_or_nothing, power_loss, run_command, set_disk_fault, start_command, wait,
}
import ./helpers {
  Kind, contents_of, event_count, kill_a_trainer_in_a_sync, long_event, output_of, report_of,
  unbroken_weights, with_model, with_model_of,
}

test "an event is saved as soon as its line is whole" with scenarios {
  with_model(() => {
    trainer = start_command("train m")
    trainer.type_text("1 a=1\n0 b=1")
    wait(1s)
    power_loss()
    expect event_count() == 1
  })
}

// The other file has only a header.
fn log_in_use() -> Text {
  if contents_of("m/model.0").size > 64 { "m/model.0" } else { "m/model.1" }
}

test "whatever fails, an event is learned whole or not at all" with scenarios {
  snapshot_bytes = each(1, 1_000_000)
  with_model_of(each(Kind.all), () => {
    _ = output_of("train m", long_event(0))
    old_log = log_in_use()
    check_all_or_nothing(
      "train m --after 1 --snapshot-bytes {snapshot_bytes}",
      input: long_event(1),
      reads: ["status m", "weights m"],
      // If the old log can't be emptied after a snapshot, it stays, but it's never replayed.
      ignored_files: [old_log],
    )
  })
}

test "whatever fails, the weights are those of an unbroken run" with scenarios {
  set_time_limit(120s)
  lines = [0, 1, 2, 3].map(long_event)
  with_model(() => {
    exit_code = simulate(() => {
      trainer = start_command("train m --snapshot-bytes 1")
      for line in lines {
        trainer.type_text(line)
        wait(100ms)
      }

      trainer.close_input()
      trainer.wait_for_exit(1m)
    })

    power_loss()
    survivors = event_count()
    if exit_code == 0 { expect survivors == lines.size }
    expect output_of("weights m") == unbroken_weights(lines[..survivors])

    _ = output_of("train m --after 0", lines.join(""))
    expect output_of("weights m") == unbroken_weights(lines)
    expect event_count() == lines.size
  })
}

// The second event's name is long enough to make a snapshot of either kind due.
test "whatever fails, status and weights print what an unbroken run leaves" with scenarios {
  set_time_limit(120s)
  kind = each(Kind.all)
  lines = [long_event(0), "1 a=-3 {"d".repeat(800)}=200\n", long_event(2)]
  with_model_of(kind, () => {
    _ = simulate(() => run_command("train m --snapshot-bytes 1", input: lines.join("?\n")))
    power_loss()
    _ = output_of("init unbroken {kind.options()}")
    _ = output_of("train unbroken", lines[..event_count()].join(""))
    expect report_of("m") == report_of("unbroken")

    for folder in ["m", "unbroken"] { _ = output_of("train {folder} --after 0", lines.join("")) }
    expect report_of("m") == report_of("unbroken") and event_count() == lines.size
  })
}

test "a full disk is reported, and training can go on later" with scenarios {
  with_model(() => {
    set_disk_fault(:full)
    expect run_command("train m", input: long_event(0)).exit_code == 3
    set_disk_fault(:ok)
    expect event_count() == 0
    _ = output_of("train m", long_event(0))
    expect output_of("weights m") == unbroken_weights([long_event(0)])
  })
}

test "whatever fails while a crash is being recovered from, nothing saved is lost" with scenarios {
  set_time_limit(120s)
  lines = [0, 1, 2].map(long_event)
  with_model(() => {
    kill_a_trainer_in_a_sync()
    result = simulate(() => run_command("train m --after 0", input: lines.join("")))
    power_loss()
    survivors = event_count()
    expect survivors >= if result.exit_code == 0 { 3 } else { 1 }
    expect output_of("weights m") == unbroken_weights(lines[..survivors])
  })
}

test "with no room to recover from a crash, train answers nothing and loses nothing"
    with scenarios {
  with_model(() => {
    kill_a_trainer_in_a_sync()
    set_disk_fault(:full)
    result = run_command("train m", input: "?\n")
    expect (result.exit_code, result.stdout) == (3, "")
    expect result.stderr.ends_with("trainer: the disk has no room to recover the log\n")

    set_disk_fault(:ok)
    _ = output_of("train m", long_event(2))
    expect output_of("weights m") == unbroken_weights([0, 1, 2].map(long_event))
  })
}
