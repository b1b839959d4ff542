// Scores, from the score command and from the questions among train's events.
import server/scenarios {
  CommandResult, check_concurrent, power_loss, run_command, start_command, wait, write_file,
}
import ./helpers { Kind, event_count, output_of, unbroken_weights, with_model, with_model_of }

// After `1 a=2 b=-1`, these have the margins 0.75, 0.25 and 0.
const unlabeled = "a=1\n\nb=1"

const scores = "0.679178699175393\n0.5621765008857981\n0.5\n"

test "each line gets a score, and the model stays as it was" with scenarios {
  with_model(() => {
    _ = output_of("train m", "1 a=2 b=-1\n")
    write_file("questions", unlabeled)
    expect run_command("score m", input: unlabeled) == CommandResult { stdout: scores }
    expect run_command("score m questions") == CommandResult { stdout: scores }
    expect event_count() == 1
  })
}

test "a line is scored as soon as it arrives" with scenarios {
  with_model(() => {
    scorer = start_command("score m")
    scorer.type_text("a=1\n")
    wait(1s)
    expect scorer.stdout() == "0.5\n"
  })
}

test "a model can be scored while it's trained, even during a snapshot" with scenarios {
  training = "train m --snapshot-bytes 1"
  event = "1 {"a".repeat(1000)}=1\n"
  with_model_of(each(Kind.all), () => {
    if each(true, false) {
      check_concurrent(training, "score m", ["weights m"], first_input: event, second_input: "\n")
    } else {
      check_concurrent("score m", training, ["weights m"], first_input: "\n", second_input: event)
    }
  })
}

test "a question among the events is answered by the model of that moment" with scenarios {
  input = "? a=1\n1 a=2 b=-1\n? a=1\n ?\n?\tb=1\n1 a=1\n"
  with_model(() => {
    expect run_command("train m", input: input)
      == CommandResult { stdout: "0.5\n{scores}", stderr: "learned 2 events, 2 in all\n" }
    expect output_of("weights m") == unbroken_weights(["1 a=2 b=-1", "1 a=1"])
  })
}

test "whatever fails, an answer means that the events before it are saved" with scenarios {
  with_model(() => {
    result = simulate(() => run_command("train m", input: "1 a=1\n?\n0 b=1\n?\n"))
    power_loss()
    expect event_count() >= result.stdout.lines().size
  })
}

test "an answer that can't be printed stops training, with the events before it saved"
    with scenarios {
  with_model(() => {
    trainer = start_command("train m", has_piped_output: true)
    trainer.close_output()
    trainer.type_text("1 a=1\n?\n0 b=1\n")
    expect trainer.wait_for_exit(1m) == 2
    power_loss()
    expect output_of("weights m") == unbroken_weights(["1 a=1"])
  })
}
