// Runs each command, and turns its failure into a message and an exit code.
pub module

import io
import system
import model/logistic { Model, Settings }
import storage/store
import ./options { Command }

fn status(model: Model) -> Text {
  """
    events {model.event_count}
    slots {model.settings.slots}
    rate {model.settings.rate}
    decay {model.settings.decay}
    current-rate {model.rate()}

    """
}

fn dispatch(command: Command) {
  match command {
    :init(folder, init) => {
      store.create(folder.path(), Settings {
        slots: init.slots,
        rate: init.rate,
        decay: init.decay,
      })
    }
    :status(folder) => io.write_stdout(status(store.load(folder.path())))
  }
}

fn describe(failure: store.Failure) -> Text {
  match failure {
    :no_model => "there's no model in that folder, so make one with `trainer init`"
    :exists => "there's already a model in that folder"
    :busy => "the model is busy in another process"
    :disk(message) => message
  }
}

fn report(exit_code: u8, message: Str) -> u8 {
  io.report(exit_code, "trainer: {system.unquoted_line(message)}")
}

pub fn run(command: Command) -> u8 {
  dispatch(command) catch e {
    return match e {
      io.Error(failure) => report(2, failure.text())
      store.Failure(failure) => report(3, describe(failure))
    }
  }

  0
}
