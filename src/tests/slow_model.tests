// Compares the program with a slow, simple model, on generated input.
import model/hashing { slot_of }
import server/scenarios { CommandResult, power_loss, start_command, wait }
import ./helpers {
  Kind, event_count, no_losses, output_of, small_decay, small_rate, small_slots, with_model_of,
}

type Word = a | b | c | price  // price shares a slot with b.

data Term { word: Word, value: i8 }

type Terms = List<Term> where it.size <= 3

type Step =
  | event(is_positive: Bool, Terms)
  | question(Terms)
  | blank
  | bad(is_question: Bool, Terms)
  | unspaced_question(Terms)

type Steps = List<Step> where it.size <= 10

fn features_text(terms: [Term]) -> Text {
  terms.map(term => " {term.word.name}={F64(term.value) / 64.0}").join("")
}

// The model in m, worked out from README.md alone. It shares only the hash with the program.
type SlowModel {
  kind: Kind,
  count: Int = 0,
  bias: F64 = 0.0,
  bias_sum: F64 = 0.0,
  weights: [F64; small_slots] = [0.0; small_slots],
  scales: [F64; small_slots] = [0.0; small_slots],
  sums: [F64; small_slots] = [0.0; small_slots],
  outcomes: List<(F64, Bool)> = [],  // each event's score and label
  bad_lines: Int = 0,
}

// A plain model's slots and values, or an adaptive model's slots and their x.
fn SlowModel.inputs(self, terms: [Term]) -> List<(Int, F64)> {
  values = terms.map(term => (Int(slot_of(term.word.name, small_slots)), F64(term.value) / 64.0))
  if @kind is :plain { return values }

  var xs = [0.0; small_slots], slots = List<Int>()
  for (slot, value) in values {
    xs[slot] += value
    slots.push_unique(slot)
  }

  slots.filter(slot => xs[slot] != 0.0).map(slot => (slot, xs[slot]))
}

fn SlowModel.score(self, terms: [Term]) -> F64 {
  var margin = @bias
  for (slot, x) in @inputs(terms) {
    margin += @weights[slot] * if @kind is :plain { x } else { x / max(@scales[slot], x.abs()) }
  }

  1.0 / (1.0 + (-margin).exp())
}

fn SlowModel.learn(edit self, is_positive: Bool, terms: [Term]) {
  @outcomes.push((@score(terms), is_positive))
  error = F64(Int(is_positive)) - @score(terms)
  match @kind {
    :plain => {
      step = small_rate / (1.0 + F64(@count) / F64(small_decay)).sqrt() * error
      @bias += step
      for (slot, value) in @inputs(terms) { @weights[slot] += step * value }
    }
    :adaptive => {
      @bias_sum += error * error
      @bias += small_rate * error / (1.0 + @bias_sum).sqrt()
      for (slot, x) in @inputs(terms) {
        @scales[slot] = max(@scales[slot], x.abs())
        d = error * (x / @scales[slot])
        @sums[slot] += d * d
        @weights[slot] += small_rate * d / (1.0 + @sums[slot]).sqrt()
      }
    }
  }

  @count += 1
}

fn SlowModel.printed(self) -> Text {
  var printed = "bias {@bias}\n"
  for slot, weight in @weights {
    if @kind is :plain and weight != 0.0 { printed.add("{slot} {weight}\n") }
    if @scales[slot] != 0.0 { printed.add("{slot} {weight} {@scales[slot]}\n") }
  }

  printed
}

fn mean_loss(outcomes: [(F64, Bool)]) -> Text {
  var total = 0.0
  for (score, is_positive) in outcomes {
    total -= max(if is_positive { score } else { 1.0 - score }, 1e-15).ln()
  }

  (total / F64(outcomes.size)).to_fixed(6)
}

// The last lines of `status`. With so few events, the recent loss is the mean.
fn SlowModel.figures(self) -> Text {
  if @count == 0 {
    return "method {@kind.name}\n{no_losses}bad-lines {@bad_lines}\n"
  }

  share = F64(@outcomes.count(outcome => outcome.1)) / F64(@count)
  loss = mean_loss(@outcomes)
  baseline = mean_loss(@outcomes.map(outcome => (share, outcome.1)))
  "method {@kind.name}\nmeasured {@count}\nloss {loss}\nrecent-loss {loss}\n"
    + "baseline-loss {baseline}\nbad-lines {@bad_lines}\n"
}

// Gives a command its input a few bytes at a time. It stops early if the command does.
fn run_slowly(arguments: Str, input: Str, chunk_size: Int) -> CommandResult {
  process = start_command(arguments)
  for chunk in input.bytes.chunks(chunk_size) {
    process.type_bytes(chunk)
    wait(10ms)
  }

  process.close_input()
  exit_code = process.wait_for_exit(1m) else panic("it ends with its input")
  CommandResult { exit_code, stdout: process.stdout(), stderr: process.stderr() }
}

type ChunkSize = Int where 3 <= it <= 200

test "a resumed run agrees with a slow model, however its input arrives" (
  kind: Kind,
  done: Steps,
  rest: Steps,
  chunk_size: ChunkSize,
  ends_badly: Bool,
  leaves_out_bad: Bool,
) with scenarios {
  set_time_limit(120s)
  var slow = SlowModel { kind }, lines = List<Text>(), answers = ""
  for at, step in done + rest {
    match step {
      :event(is_positive, terms) => {
        lines.push("{Int(is_positive)}{features_text(terms)}\r\n")
        slow.learn(is_positive, terms)

        // The questions before a skipped event are skipped too.
        if at < done.size {
          answers = if leaves_out_bad { "none\n".repeat(answers.lines().size) } else { "" }
        }
      }
      :question(terms) => {
        lines.push("?{features_text(terms)}\n")
        answers.add("{slow.score(terms)}\n")
      }
      :bad(is_question, terms) if leaves_out_bad => {
        lines.push("{if is_question { "?" } else { "1" }}{features_text(terms)} price=NULL\n")
        slow.bad_lines += 1
        if is_question { answers.add("none\n") }
      }
      :unspaced_question(terms) if leaves_out_bad => {
        lines.push("?price=1{features_text(terms)}\n")
        slow.bad_lines += 1
        answers.add("none\n")
      }
      :blank | :bad(_, _) | :unspaced_question(_) => lines.push(" \n")
    }
  }

  (option, last_line, fault) = if leaves_out_bad {
    (" --skip-bad", "? a", " has no newline")
  } else {
    ("", "? a\n", ", field 2 ")
  }

  ending = if ends_badly { last_line } else { "" }
  questions =
    rest.filter_map(step => if step is :question(terms) { some(copy terms) } else { none })
  with_model_of(kind, () => {
    _ = output_of("train m{option}", lines[..done.size].join(""))
    resumed = run_slowly(
      "train m --after 0 --snapshot-bytes 1{option}",
      "\u{feff}" + lines.join("") + ending,
      chunk_size,
    )
    expect (resumed.exit_code, resumed.stdout) == (Int(ends_badly), answers)
    messages = resumed.stderr.lines()
    expect messages.size == slow.bad_lines + 1
    expect messages[slow.bad_lines].starts_with("trainer: line {lines.size + 1}{fault}")
      == ends_badly

    power_loss()
    expect (event_count(), output_of("weights m")) == (slow.count, slow.printed())
    expect output_of("status m").ends_with(slow.figures())
    expect run_slowly(
      "score m",
      questions.map(terms => "{features_text(terms)}\n").join(""),
      chunk_size,
    ) == CommandResult { stdout: questions.map(terms => "{slow.score(terms)}\n").join("") }
  })
}
