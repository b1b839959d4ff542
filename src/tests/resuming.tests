// Finishing an interrupted input with --after.
import server/scenarios { CommandResult, power_loss, run_command, start_command, wait }
import ../main { with_tool }
import ./helpers {
  Kind, bad_line_count, event_count, long_event, output_of, report_of, unbroken_weights, with_model,
  with_model_of,
}

test "--after skips what has been learned, and refuses a gap" with scenarios {
  with_model(() => {
    _ = output_of("train m", "1 a=1\n0 b=1\n")
    expect run_command("train m --after 3", input: "1 c=1\n") == CommandResult {
      exit_code: 2,
      stderr: "trainer: --after is 3, but the model is only at 2\n",
    }

    expect run_command("train m --after 1", input: "\n0 b=1\n1 c=1\n")
      == CommandResult { stderr: "learned 1 event, 3 in all\n" }
    expect run_command("train m --after 0", input: "1 a=1\n")
      == CommandResult { stderr: "learned 0 events, 3 in all\n" }
    expect output_of("weights m") == unbroken_weights(["1 a=1\n", "0 b=1\n", "1 c=1\n"])
  })
}

test "--after skips the questions among the events that it skips" with scenarios {
  with_model(() => {
    _ = output_of("train m", "1 a=2 b=-1\n")
    expect output_of("train m --after 0", "? a=1\n1 a=2 b=-1\n? b=1\n") == "0.5\n"
  })
}

test "with --skip-bad, a question that's left out or skipped gets none" with scenarios {
  input = "? price=1\n? ad=x\n1 ad=1\n?price=1\n? ad=1\n"
  with_tool(() => {
    _ = output_of("init m --slots 16 --rate 0.5")
    _ = output_of("train m", "1 price=1\n0 lunch=1\n")
    expect output_of("train m --skip-bad", input)
      == "0.5545451142191999\nnone\nnone\n0.6168694328294448\n"
    expect output_of("train m --skip-bad --after 2", input)
      == "none\nnone\nnone\n0.6168694328294448\n"
    expect output_of("train m --after 2", "? price=1\n1 ad=1\n? ad=1\n") == "0.6168694328294448\n"
    expect output_of("status m")
      == "events 3\nslots 16\nrate 0.5\ndecay 1000\ncurrent-rate 0.49925168329229447\nmethod plain\n"
        + "measured 3\nloss 0.742609\nrecent-loss 0.742609\nbaseline-loss 0.636514\nbad-lines 2\n"
  })
}

// A killed run can leave an event written but not synced, which the next run only skips.
test "whatever fails, a resumed run that finishes has saved what it skipped" with scenarios {
  set_time_limit(120s)
  with_model(() => {
    _ = simulate(() => run_command("train m", input: long_event(0)))
    _ = output_of("train m --after 0", long_event(0))
    power_loss()
    expect output_of("weights m") == unbroken_weights([long_event(0)])
  })
}

test "whatever fails, a run and its resumption give every answer between them" with scenarios {
  set_time_limit(120s)
  input = "? a=1\n1 a=1\n? a=1\n1 a=1\n? a=1\n"
  with_model(() => {
    _ = output_of("init unbroken {Kind.plain.options()}")
    answers = output_of("train unbroken", input).lines().map(line => "{line}\n")

    first = simulate(() => run_command("train m", input: input)).stdout
    power_loss()
    saved = event_count()
    expect answers.join("").starts_with(first) and first.lines().size >= saved
    expect output_of("train m --after 0", input) == answers[saved..].join("")
  })
}

const dirty_lines: List<Text> = [
  "x\n", "? x\n", "1 a=1\n", "x\n", "0 b=1\n", "? x\n", "\n", "x\n", "1 c=1\n", "x\n", "x\n",
]

test "wherever a run stopped, resuming it counts each bad line once" with scenarios {
  (earlier, events, bad) = each(("", 0, 0), ("1\nx\nx\n", 1, 2), ("x\nx\nx\n", 0, 3))
  stop = each(0..=dirty_lines.size)
  with_model(() => {
    _ = output_of("train m --skip-bad", earlier)
    _ = output_of("train m --skip-bad", dirty_lines[..stop].join(""))
    for _ in 0..2 {
      _ = output_of("train m --skip-bad --after {events}", dirty_lines.join(""))
      expect (event_count(), bad_line_count()) == (events + 3, bad + 7)
    }
  })
}

test "an input's first bad lines aren't taken for the last ones of the input before"
    with scenarios {
  with_model(() => {
    _ = output_of("train m --skip-bad", "1\nx\nx\n")
    for _ in 0..2 {
      _ = output_of("train m --skip-bad --after 1", "x\n")
      expect bad_line_count() == 3
    }

    _ = output_of("train m --skip-bad --after 0", "1\nx\nx\nx\n")
    expect bad_line_count() == 3
    _ = output_of("train m --skip-bad", "x\n")
    expect bad_line_count() == 4
  })
}

test "a run that's killed before its first line is resumed as a new input" with scenarios {
  with_model(() => {
    _ = output_of("train m --skip-bad", "x\n")
    _trainer = start_command("train m --skip-bad")
    wait(1s)
    power_loss()
    _ = output_of("train m --skip-bad --after 0", "y\n")
    expect bad_line_count() == 2
  })
}

test "a run that a bad line stopped can be finished with --skip-bad" with scenarios {
  input = "1 a=1\n? a\n0 b=1\nx\n"
  with_model(() => {
    expect run_command("train m", input: input).exit_code == 1
    expect output_of("train m --skip-bad --after 0", input) == "none\n"
    expect (event_count(), bad_line_count()) == (2, 2)

    // Without the option, a bad line stops a run even among the events that it skips.
    expect run_command("train m --after 0", input: input).exit_code == 1
    expect bad_line_count() == 2
  })
}

test "--after doesn't count the bad questions among the events that it skips" with scenarios {
  input = "? a\n1 a=2 b=-1\n? b\n? b=1\n"
  with_model(() => {
    expect output_of("train m --skip-bad", input) == "none\nnone\n0.5\n"
    expect run_command("train m --skip-bad --after 0", input: input) == CommandResult {
      stdout: "none\nnone\n0.5\n",
      stderr: "trainer: line 1, field 2 \"a\": a feature must be name=value\n"
        + "trainer: line 3, field 2 \"b\": a feature must be name=value\n"
        + "learned 0 events, 1 in all\n",
    }

    expect bad_line_count() == 2
  })
}

// The long name makes a snapshot of either kind due.
test "whatever fails, a run with bad lines and its resumption are like an unbroken run"
    with scenarios {
  set_time_limit(120s)
  kind = each(Kind.all)
  earlier = "1\nx\n"
  lines: List<Text> = ["? x\n", "1 {"d".repeat(1200)}=2\n", "x\n", "? x\n", "0 a=1\n", "x\n"]
  with_model_of(kind, () => {
    _ = output_of("train m --skip-bad", earlier)
    first = simulate(() => {
      run_command("train m --skip-bad --snapshot-bytes 1", input: lines.join(""))
    })

    power_loss()
    (events, bad) = (event_count() - 1, bad_line_count() - 1)
    if first.exit_code == 0 { expect (events, bad) == (2, 4) }
    _ = output_of("init unbroken {kind.options()}")
    _ = output_of("train unbroken --skip-bad", earlier + lines[..events + bad].join(""))
    expect report_of("m") == report_of("unbroken")

    expect output_of("train m --skip-bad --after 1", lines.join("")) == "none\nnone\n"
    _ = output_of("train unbroken --skip-bad", lines[events + bad..].join(""))
    expect report_of("m") == report_of("unbroken") and bad_line_count() == 5
  })
}
