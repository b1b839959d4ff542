// Runs each command, and turns its failure into a message and an exit code.
pub module

import io
import model/logistic { Model }
import storage/store
import ./messages
import ./options { Command, Train }
import ./parsing { BadLine }
import ./scoring
import ./training

fn loss_text(loss: F64?) -> Text { loss?.to_fixed(6) else "none" }

fn status(loaded: store.Loaded) -> Text {
  model = loaded.model
  method_lines = match model.settings.method {
    :plain(decay) => "decay {decay}\ncurrent-rate {model.plain_rate(decay)}\nmethod plain"
    :adaptive => "method adaptive"
  }

  """
    events {model.event_count}
    slots {model.settings.slots}
    rate {model.settings.rate}
    {method_lines}
    measured {model.losses.count}
    loss {loss_text(model.losses.mean())}
    recent-loss {loss_text(model.losses.recent())}
    baseline-loss {loss_text(model.losses.baseline())}
    bad-lines {loaded.tally.total}

    """
}

// Each number is printed in the fewest digits that read back as the same bits.
fn print_weights(model: Model) {
  io.with_stdout(add => {
    add("bias {model.bias}\n")
    match model.settings.method {
      :plain(_) => for slot, weight in model.weights {
        if weight != 0.0 { add("{slot} {weight}\n") }
      }
      :adaptive => for slot, scale in model.scales {
        if scale != 0.0 { add("{slot} {model.weights[slot]} {scale}\n") }
      }
    }
  })
}

fn train(folder: Path, options: Train) {
  claim before training.train(_, _, after, leaves_out_bad) {
    after == options.after and leaves_out_bad == options.skip_bad
  }

  claim if succeeds { training.train returned _ }

  reader = io.reader_or_stdin(options.file?.path())
  var opened = store.open(folder, options.snapshot_bytes)
  known = opened.model.event_count
  _ = training.train(reader, edit opened, options.after, options.skip_bad)

  total = opened.model.event_count
  messages.print_learned(total - known, total)
}

fn dispatch(command: Command) {
  match command {
    :init(folder, init) => store.create(folder.path(), init.settings())
    :train(folder, options) => train(folder.path(), options)
    :score(folder, options) => {
      scoring.score(io.reader_or_stdin(options.file?.path()), store.load(folder.path()).model)
    }
    :status(folder) => io.write_stdout(status(store.load(folder.path())))
    :weights(folder) => print_weights(store.load(folder.path()).model)
  }
}

fn report(exit_code: u8, message: Str) -> u8 {
  messages.print(message)
  exit_code
}

pub fn run(command: Command) -> u8 {
  dispatch(command) catch e {
    return match e {
      BadLine(line) => report(1, messages.for_bad_line(line))
      training.Gap(gap) => report(2, messages.for_gap(gap.after, gap.known))
      io.Error(failure) => report(2, messages.for_io_failure(failure))
      store.Failure(failure) => report(3, messages.for_store_failure(failure))
    }
  }

  0
}
