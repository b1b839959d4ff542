// These tests run the real main on a simulated machine.
import io
import sim
import model/hashing { slot_of }
import server/scenarios {
  CommandResult, main_host, power_loss, read_file_bytes, remove_file, run_command, start_command,
  wait, write_file,
}
import ./tests/helpers {
  Kind, contents_of, event_count, kill_a_trainer_in_a_sync, long_event, lost_file, most_operations,
  no_losses, output_of, small_decay, small_rate, small_slots, train_past_a_snapshot,
  unbroken_weights, with_model, with_model_of,
}

pub fn with_tool(scene: fn()) { scenarios.run(main, autostart: false, scene) }

test "every command says which file a folder has lost, and changes nothing" with scenarios {
  (lost, kept) = each(("model.0", "model.1"), ("model.1", "model.0"))
  has_snapshot = each(false, true)
  with_model(() => {
    if has_snapshot { _ = train_past_a_snapshot() }
    remove_file("m/{lost}")
    contents = read_file_bytes("m/{kept}")
    for command in ["status", "weights", "score", "train", "init"] {
      expect run_command("{command} m", input: "1 a=1\n") == lost_file(lost)
    }

    expect read_file_bytes("m/{lost}") is none and read_file_bytes("m/{kept}") == contents
  })
}

test "training doesn't go back to an old log when the newer file is lost" with scenarios {
  with_model(() => {
    write_file("m/model.0", train_past_a_snapshot())  // As if a crash came before it was emptied.
    expect event_count() == 3

    remove_file("m/model.1")
    expect run_command("train m", input: "1 a=1\n") == lost_file("model.1")
  })
}

test "an empty file can stand in for the unused one" with scenarios {
  with_model(() => {
    _ = train_past_a_snapshot()
    write_file("m/model.0", "")
    _ = output_of("train m", long_event(3))
    expect output_of("weights m") == unbroken_weights([0, 1, 2, 3].map(long_event))
  })
}

test "an empty file in place of the one in use isn't taken for a new folder" with scenarios {
  command = each("status", "train", "init")
  with_model(() => {
    _ = train_past_a_snapshot()
    write_file("m/model.1", "")
    result = run_command("{command} m")
    expect result.exit_code == 3 and result.stderr.contains("damaged")
  })
}

type Word = a | b | c | price  // price shares a slot with b.
data Term { word: Word, value: i8 }
type Terms = List<Term> where it.size <= 3

type Step =
  | event(is_positive: Bool, Terms)
  | question(Terms)
  | blank
  | bad(is_question: Bool, Terms)
  | unspaced_question(Terms)

type Steps = List<Step> where it.size <= 10

fn features_text(terms: [Term]) -> Text {
  terms.map(term => " {term.word.name}={F64(term.value) / 64.0}").join("")
}

// The model in m, worked out from README.md alone. It shares only the hash with the program.
type SlowModel {
  kind: Kind,
  count: Int = 0,
  bias: F64 = 0.0,
  bias_sum: F64 = 0.0,
  weights: [F64; small_slots] = [0.0; small_slots],
  scales: [F64; small_slots] = [0.0; small_slots],
  sums: [F64; small_slots] = [0.0; small_slots],
  outcomes: List<(F64, Bool)> = [],  // each event's score and label
  bad_lines: Int = 0,
}

// A plain model's slots and values, or an adaptive model's slots and their x.
fn SlowModel.inputs(self, terms: [Term]) -> List<(Int, F64)> {
  values = terms.map(term => (Int(slot_of(term.word.name, small_slots)), F64(term.value) / 64.0))
  if @kind is :plain { return values }

  var xs = [0.0; small_slots], slots = List<Int>()
  for (slot, value) in values {
    xs[slot] += value
    slots.push_unique(slot)
  }

  slots.filter(slot => xs[slot] != 0.0).map(slot => (slot, xs[slot]))
}

fn SlowModel.score(self, terms: [Term]) -> F64 {
  var margin = @bias
  for (slot, x) in @inputs(terms) {
    margin += @weights[slot] * if @kind is :plain { x } else { x / max(@scales[slot], x.abs()) }
  }

  1.0 / (1.0 + (-margin).exp())
}

fn SlowModel.learn(edit self, is_positive: Bool, terms: [Term]) {
  @outcomes.push((@score(terms), is_positive))
  error = F64(Int(is_positive)) - @score(terms)
  match @kind {
    :plain => {
      step = small_rate / (1.0 + F64(@count) / F64(small_decay)).sqrt() * error
      @bias += step
      for (slot, value) in @inputs(terms) { @weights[slot] += step * value }
    }
    :adaptive => {
      @bias_sum += error * error
      @bias += small_rate * error / (1.0 + @bias_sum).sqrt()
      for (slot, x) in @inputs(terms) {
        @scales[slot] = max(@scales[slot], x.abs())
        d = error * (x / @scales[slot])
        @sums[slot] += d * d
        @weights[slot] += small_rate * d / (1.0 + @sums[slot]).sqrt()
      }
    }
  }

  @count += 1
}

fn SlowModel.printed(self) -> Text {
  var printed = "bias {@bias}\n"
  for slot, weight in @weights {
    if @kind is :plain and weight != 0.0 { printed.add("{slot} {weight}\n") }
    if @scales[slot] != 0.0 { printed.add("{slot} {weight} {@scales[slot]}\n") }
  }

  printed
}

fn mean_loss(outcomes: [(F64, Bool)]) -> Text {
  var total = 0.0
  for (score, is_positive) in outcomes {
    total -= max(if is_positive { score } else { 1.0 - score }, 1e-15).ln()
  }

  (total / F64(outcomes.size)).to_fixed(6)
}

// The last lines of `status`. With so few events, the recent loss is the mean.
fn SlowModel.figures(self) -> Text {
  if @count == 0 {
    return "method {@kind.name}\n{no_losses}bad-lines {@bad_lines}\n"
  }

  share = F64(@outcomes.count(outcome => outcome.1)) / F64(@count)
  loss = mean_loss(@outcomes)
  baseline = mean_loss(@outcomes.map(outcome => (share, outcome.1)))
  "method {@kind.name}\nmeasured {@count}\nloss {loss}\nrecent-loss {loss}\n"
    + "baseline-loss {baseline}\nbad-lines {@bad_lines}\n"
}

// Gives a command its input a few bytes at a time. It stops early if the command does.
fn run_slowly(arguments: Str, input: Str, chunk_size: Int) -> CommandResult {
  process = start_command(arguments)
  for chunk in input.bytes.chunks(chunk_size) {
    process.type_bytes(chunk)
    wait(10ms)
  }

  process.close_input()
  exit_code = process.wait_for_exit(1m) else panic("it ends with its input")
  CommandResult { exit_code, stdout: process.stdout(), stderr: process.stderr() }
}

type ChunkSize = Int where 3 <= it <= 200

test "a resumed run agrees with a slow model, however its input arrives" (
  kind: Kind,
  done: Steps,
  rest: Steps,
  chunk_size: ChunkSize,
  ends_badly: Bool,
  skips_bad: Bool,
) with scenarios {
  set_time_limit(120s)
  var slow = SlowModel { kind }, lines = List<Text>(), answers = ""
  for at, step in done + rest {
    match step {
      :event(is_positive, terms) => {
        lines.push("{Int(is_positive)}{features_text(terms)}\r\n")
        slow.learn(is_positive, terms)

        // The questions before a skipped event are passed over.
        if at < done.size {
          answers = if skips_bad { "none\n".repeat(answers.lines().size) } else { "" }
        }
      }
      :question(terms) => {
        lines.push("?{features_text(terms)}\n")
        answers.add("{slow.score(terms)}\n")
      }
      :bad(is_question, terms) if skips_bad => {
        lines.push("{if is_question { "?" } else { "1" }}{features_text(terms)} price=NULL\n")
        slow.bad_lines += 1
        if is_question { answers.add("none\n") }
      }
      :unspaced_question(terms) if skips_bad => {
        lines.push("?price=1{features_text(terms)}\n")
        slow.bad_lines += 1
        answers.add("none\n")
      }
      :blank | :bad(_, _) | :unspaced_question(_) => lines.push(" \n")
    }
  }

  (option, last_line, fault) = if skips_bad {
    (" --skip-bad", "? a", " has no newline")
  } else {
    ("", "? a\n", ", field 2 ")
  }

  ending = if ends_badly { last_line } else { "" }
  questions =
    rest.filter_map(step => if step is :question(terms) { some(copy terms) } else { none })
  with_model_of(kind, () => {
    _ = output_of("train m{option}", lines[..done.size].join(""))
    resumed = run_slowly(
      "train m --after 0 --snapshot-bytes 1{option}",
      "\u{feff}" + lines.join("") + ending,
      chunk_size,
    )
    expect (resumed.exit_code, resumed.stdout) == (Int(ends_badly), answers)
    messages = resumed.stderr.lines()
    expect messages.size == slow.bad_lines + 1
    expect messages[slow.bad_lines].starts_with("trainer: line {lines.size + 1}{fault}")
      == ends_badly

    power_loss()
    expect (event_count(), output_of("weights m")) == (slow.count, slow.printed())
    expect output_of("status m").ends_with(slow.figures())
    expect run_slowly(
      "score m",
      questions.map(terms => "{features_text(terms)}\n").join(""),
      chunk_size,
    ) == CommandResult { stdout: questions.map(terms => "{slow.score(terms)}\n").join("") }
  })
}

test "a trainer whose folder is moved stops, and doesn't ask for a new model" with scenarios {
  with_model(() => {
    trainer = start_command("train m")
    trainer.type_text("1 a=1\n")
    wait(1s)
    rename("m", "moved")
    wait(1s)
    trainer.type_text("0 b=1\n?\n")
    expect (trainer.wait_for_exit(1m), trainer.stdout()) == (3, "")
    expect trainer.stderr() == moved_file("model.0")
    expect output_of("weights moved") == unbroken_weights(["1 a=1"])
  })
}

fn rename(from: Path, to: Path) {
  main_host().run_function(() => io.rename(from, to) catch _ { panic("it can be renamed") })
}

fn moved_file(name: Str) -> Text {
  "trainer: training stopped, because {name} or its folder was renamed, removed or replaced\n"
}

test "train stops if its spare file is restored from a backup, and loses nothing" with scenarios {
  with_model(() => {
    backup = train_past_a_snapshot()
    trainer = start_command("train m --snapshot-bytes 1")
    wait(1s)
    rename("m/model.0", "m/model.0~")  // This is what `cp -b` does.
    write_file("m/model.0", backup)
    trainer.type_text(long_event(3))
    trainer.close_input()
    expect (trainer.wait_for_exit(1m), trainer.stderr()) == (3, moved_file("model.0"))
    expect output_of("weights m") == unbroken_weights([0, 1, 2].map(long_event))
  })
}

type Move = renamed | removed | replaced | replaced_and_kept

// The replacement is a copy, so only the file's identity shows that it isn't the same one.
fn move_file(name: Str, move: Move) {
  contents = contents_of("m/{name}")
  if move is :renamed | :replaced_and_kept {
    rename("m/{name}", "m/{name}~")
  } else {
    remove_file("m/{name}")
  }

  if move is :replaced | :replaced_and_kept { write_file("m/{name}", contents) }
}

// A file is spare until a snapshot in it is complete, and that takes the dashes out of its header.
fn is_spare(path: Str) -> Bool {
  contents = contents_of(path)
  contents.is_empty() or contents.starts_with("\n-")
}

// Each save here takes a snapshot, and after a crash, so does opening the model.
test "whenever a file is moved, train confirms only what's in the folder" with scenarios {
  set_time_limit(120s)
  (name, move, has_crashed) = (each("model.0", "model.1"), each(Move.all), each(false, true))
  operation = each(1..=most_operations)
  lines = [0, 1, 2, 3].map(long_event)
  with_model(() => {
    if has_crashed {
      kill_a_trainer_in_a_sync()
    } else {
      _ = output_of("train m", lines[..2].join(""))
    }

    (result, was_spare) = sim.pause_at_file_operation(
      operation,
      1m,
      () => run_command("train m --snapshot-bytes 1", input: "?\n{lines[2]}?\n{lines[3]}"),
      _ => {
        for file in ["model.0", "model.1"] { write_file("before/{file}", contents_of("m/{file}")) }

        was_spare = is_spare("m/{name}")
        move_file(name, move)
        was_spare
      },
    )

    if operation == most_operations { expect was_spare is none }  // So none was left out.
    if was_spare is none { return }

    if result.exit_code != 0 {
      expect result.exit_code == 3
      expect result.stderr.ends_with(moved_file(name)) or result == lost_file(name)
    }

    // Only a file that's replaced before train opens it can be trained any further.
    saved = event_count("before")
    confirmed = if result.exit_code == 0 { 4 } else { 1 + result.stdout.lines().size }
    if confirmed > saved { expect result.exit_code == 0 and event_count() == 4 }

    if was_spare == true {
      if read_file_bytes("m/{name}") is none { write_file("m/{name}", "") }
      expect event_count() >= saved
      expect output_of("weights m") == unbroken_weights(lines[..event_count()])
    }
  })
}

test "train stops if its spare file is written over between saves" with scenarios {
  with_model(() => {
    backup = train_past_a_snapshot()
    trainer = start_command("train m")
    wait(1s)
    main_host().run_function(() => {
      io.open_to_write("m/model.0").write_at(0, backup) catch _ { panic("it can be written") }
    })

    trainer.type_text("{long_event(3)}?\n")
    expect (trainer.wait_for_exit(1m), trainer.stderr()) == (3, moved_file("model.0"))
    expect output_of("weights m") == unbroken_weights([0, 1, 2].map(long_event))
  })
}

test "every command says so if the model's path isn't a folder" with scenarios {
  command = each("init", "status", "weights", "score", "train")
  path = each("plain", "plain/", "plain/m")
  with_tool(() => {
    write_file("plain", "mine")
    expect run_command("{command} {path}") == CommandResult {
      exit_code: 3,
      stderr: "trainer: that path isn't a folder, since it's a file or leads through one\n",
    }

    expect read_file_bytes("plain") == "mine".bytes
  })
}
