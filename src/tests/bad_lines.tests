// Bad lines, with and without --skip-bad. How a resumed run counts them is in resuming.tests.
import server/scenarios {
  CommandResult, check_concurrent, power_loss, run_command, start_command, wait,
}
import ./helpers { bad_line_count, event_count, output_of, with_model, with_model_of }

const bad_value = "the value must be a number from -1e20 to 1e20"

test "a bad line stops training, and only the lines before it are learned" with scenarios {
  (rest, message) = each(
    ("0 a=1 b c\n1 a=1\n", `line 2, field 3 "b": a feature must be name=value`),
    ("spam a=1\n1 a=1\n", `line 2, field 1 "spam": the label must be 0 or 1`),
    ("0 a=1 b=0.2", "line 2 has no newline, so it may have been cut short"),
  )
  with_model(() => {
    expect run_command("train m", input: "1 a=1\n{rest}")
      == CommandResult { exit_code: 1, stderr: "trainer: {message}\n" }
    expect output_of("weights m") == "bias 0.25\n10 0.25\n"
  })
}

test "a bad line stops scoring" with scenarios {
  with_model(() => {
    expect run_command("score m", input: "a=1\na=1 =2\na=1\n") == CommandResult {
      exit_code: 1,
      stdout: "0.5\n",
      stderr: "trainer: line 2, field 2 \"=2\": the name is empty\n",
    }
  })
}

test "a question's fields are counted from its question mark" with scenarios {
  with_model(() => {
    expect run_command("train m", input: "? a=1 b\n").stderr
      == "trainer: line 1, field 3 \"b\": a feature must be name=value\n"
    expect run_command("train m", input: "?a=1\n").stderr
      == "trainer: line 1, field 1 \"?a=1\": the label must be 0 or 1\n"
  })
}

test "a bad field can't send commands to the terminal" with scenarios {
  with_model(() => {
    expect not run_command("train m", input: "1 \u{1b}[2J\n").stderr.has(0x1b)
  })
}

test "a long bad field is cut short in its message" with scenarios {
  (command, label) = each(("score m", "a=1"), ("train m", "1"), ("train m --skip-bad", "1"))
  with_model(() => {
    result = run_command(command, input: "{label} price={"x".repeat(1_000_000)}\n")
    expect result.stderr.lines()[0]
      == "trainer: line 1, field 2 \"price={"x".repeat(194)}...\": {bad_value}"
  })
}

test "--skip-bad goes on past bad lines, and status counts them" with scenarios {
  with_model_of(:adaptive, () => {
    expect run_command(
      "train m --skip-bad",
      input: "1 price=200 ad=1\n0 lunch=1 price=NULL\n? price=50\n? price=\n\nspam ad=1\n"
        + "0 price=400\n? ad=1\n",
    )
      == CommandResult {
        stdout: "0.5694257213599629\nnone\n0.5517503202569886\n",
        stderr: "trainer: line 2, field 3 \"price=NULL\": {bad_value}\n"
          + "trainer: line 4, field 2 \"price=\": {bad_value}\n"
          + "trainer: line 6, field 1 \"spam\": the label must be 0 or 1\n"
          + "learned 2 events, 2 in all\n",
      }

    expect output_of("status m")
      == "events 2\nslots 16\nrate 0.5\nmethod adaptive\nmeasured 2\n"
        + "loss 0.817348\nrecent-loss 0.817348\nbaseline-loss 0.693147\nbad-lines 3\n"
    expect output_of("weights m")
      == "bias -0.015861570199050268\n0 0.22360679774997896 1\n1 -0.015861570199050268 400\n"

    expect run_command("train m", input: "1 ad=1\n? ad=x\n1 gift=1\n")
      == CommandResult { exit_code: 1, stderr: "trainer: line 2, field 2 \"ad=x\": {bad_value}\n" }
    expect run_command("train m --skip-bad", input: "1 gift=1e21\n0 new=1\n1 gift=2")
      == CommandResult {
        exit_code: 1,
        stderr: "trainer: line 1, field 2 \"gift=1e21\": {bad_value}\n"
          + "trainer: line 3 has no newline, so it may have been cut short\n",
      }

    expect output_of("status m")
      == "events 4\nslots 16\nrate 0.5\nmethod adaptive\nmeasured 4\n"
        + "loss 0.750096\nrecent-loss 0.750096\nbaseline-loss 0.693147\nbad-lines 4\n"
  })
}

test "score has no --skip-bad" with scenarios {
  with_model(() => { expect run_command("score m --skip-bad").exit_code == 2 })
}

test "a line that's left out gets its usual message, and a question gets none" with scenarios {
  (line, answer) = each(
    ("\u{feff}? a\r\n", "none\n"),
    (" \t?\ta=1 =2\n", "none\n"),
    ("? ?\n", "none\n"),
    ("?a=1\n", "none\n"),
    ("?? a=1\n", "none\n"),
    ("a? b=1\n", ""),
    ("1 ?\n", ""),
    ("1 \u{1b}[2J\n", ""),
    ("0 {"a".repeat(5000)}\n", ""),
  )
  with_model(() => {
    message = run_command("train m", input: line).stderr
    expect run_command("train m --skip-bad", input: "{line}?\n")
      == CommandResult { stdout: "{answer}0.5\n", stderr: "{message}learned 0 events, 0 in all\n" }
    expect bad_line_count() == 1
  })
}

test "a last line with no newline is neither left out nor answered" with scenarios {
  last = each("1 a=1", "1 a=", "? a=1", "? a=")
  with_model(() => {
    expect run_command("train m --skip-bad", input: "\n{last}") == CommandResult {
      exit_code: 1,
      stderr: "trainer: line 2 has no newline, so it may have been cut short\n",
    }

    expect (event_count(), bad_line_count()) == (0, 0)
  })
}

test "on a live feed, a bad line is counted and answered as soon as it arrives" with scenarios {
  (line, answer) = each(("1 a\n", ""), ("? a\n", "none\n"))
  with_model(() => {
    trainer = start_command("train m --skip-bad")
    trainer.type_text(line)
    wait(1s)
    expect trainer.stdout() == answer
    power_loss()
    expect bad_line_count() == 1
  })
}

test "whatever fails, none means that the lines up to it are saved" with scenarios {
  with_model(() => {
    result = simulate(() => run_command("train m --skip-bad", input: "1 a=1\n? a\n0 b=1\n? b\n"))
    power_loss()
    answers = result.stdout.lines().size
    expect answers <= event_count() <= answers + 1 and bad_line_count() == event_count()
  })
}

test "two trainers at once lose no count" with scenarios {
  with_model(() => {
    check_concurrent(
      "train m --skip-bad",
      "train m --skip-bad",
      reads: ["status m"],
      busy: ["busy"],
      first_input: "x\n",
      second_input: "1 a=1\nx\nx\n",
    )
  })
}
