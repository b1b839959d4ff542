// Runs each command, and turns its failure into a message and an exit code.
pub module

import io
import model/logistic { Model }
import storage/store
import ./input { BadLine }
import ./messages
import ./options { Command, Train }
import ./scoring
import ./training

fn loss_text(loss: F64?) -> Text { loss?.to_fixed(6) else "none" }

fn status(loaded: store.Loaded) -> Text {
  model = loaded.model
  method_lines = match model.settings.method {
    :plain(decay) => "decay {decay}\ncurrent-rate {model.rate()}\nmethod plain"
    :adaptive => "method adaptive"
  }

  """
    events {model.event_count}
    slots {model.settings.slots}
    rate {model.settings.rate}
    {method_lines}
    measured {model.losses.count}
    loss {loss_text(model.losses.mean())}
    recent-loss {loss_text(model.losses.recent())}
    baseline-loss {loss_text(model.losses.baseline())}
    bad-lines {loaded.tally.total}

    """
}

// Each number is printed in the fewest digits that read back as the same bits.
fn print_weights(model: Model) {
  io.with_stdout(add => {
    add("bias {model.bias}\n")
    match model.settings.method {
      :plain(_) => for slot, weight in model.weights {
        if weight != 0.0 { add("{slot} {weight}\n") }
      }
      :adaptive => for slot, scale in model.scales {
        if scale != 0.0 { add("{slot} {model.weights[slot]} {scale}\n") }
      }
    }
  })
}

fn train(folder: Path, options: Train) {
  claim before training.train(_, _, after, leaves_out_bad) {
    after == options.after and leaves_out_bad == options.skip_bad
  }

  claim if succeeds { training.train returned _ }

  reader = io.reader_or_stdin(options.file?.path())
  var opened = store.open(folder, options.snapshot_bytes)
  known = opened.model.event_count
  _ = training.train(reader, edit opened, options.after, options.skip_bad)

  total = opened.model.event_count
  io.print_error(
    "learned {(total - known).with_noun("event", "events")}, {total.with_commas()} in all"
  )
}

fn dispatch(command: Command) {
  match command {
    :init(folder, init) => store.create(folder.path(), init.settings())
    :train(folder, options) => train(folder.path(), options)
    :score(folder, options) => {
      scoring.score(io.reader_or_stdin(options.file?.path()), store.load(folder.path()).model)
    }
    :status(folder) => io.write_stdout(status(store.load(folder.path())))
    :weights(folder) => print_weights(store.load(folder.path()).model)
  }
}

fn describe_failure(failure: store.Failure) -> Text {
  match failure {
    :not_folder => "that path isn't a folder, since it's a file or leads through one"
    :no_model => "there's no model in that folder, so make one with `trainer init`"
    :exists => "there's already a model in that folder"
    :busy => "the model is busy in another process"
    :name_taken(name) => {
      "the folder has a folder called {name}, but a model needs that name for a file"
    }
    :lost_file(name) => {
      "the folder has lost {name}, which may have had the latest events. You can make an empty "
        + "{name} to go on with what's left, but that works only if the other file holds the "
        + "model. Otherwise you need to restore the folder from a backup"
    }
    :moved_file(name) => {
      "training stopped, because {name} or its folder was renamed, removed or replaced"
    }
    :disk(message) => message
  }
}

fn describe_io_failure(failure: io.Error) -> Text {
  if failure.reason is not :changed { return failure.text() }
  "\"{failure.path}\": the file changed while it was read"
}

fn report(exit_code: u8, message: Str) -> u8 {
  messages.print(message)
  exit_code
}

pub fn run(command: Command) -> u8 {
  dispatch(command) catch e {
    return match e {
      BadLine(line) => report(1, line.message())
      training.Gap(gap) => report(2, "--after is {gap.after}, but the model is only at {gap.known}")
      io.Error(failure) => report(2, describe_io_failure(failure))
      store.Failure(failure) => report(3, describe_failure(failure))
    }
  }

  0
}
