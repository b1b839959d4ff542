// Keeps a model in a folder, as a write-ahead log that begins with a snapshot.
pub module

import error
import model/logistic { Model, Settings }
import server/wal
import ./records

const log_name = "model"

pub type Failure = no_model | exists | busy | disk(error.Error)

fn failure_of(take e: error.Error) -> Failure {
  match e.cause {
    :missing => :no_model
    :busy => :busy
    else => :disk(e)
  }
}

// Makes a model that has learned nothing. It never replaces one.
pub fn create(folder: Path, settings: Settings) fails Failure {
  var state: Model? = none
  var log = wal.open_blocking(
    folder,
    log_name,
    record => records.replay(edit state, record),
  ) catch e {
    fail failure_of(e)
  }

  if state is not none { fail Failure.exists }
  log.append(records.snapshot_record(Model.new(settings))) catch e { fail Failure.disk(e) }
}

// Replays the log without changing it.
pub fn load(folder: Path) -> Model fails Failure {
  var state: Model? = none
  wal.read(folder, log_name, record => records.replay(edit state, record)) catch e {
    fail failure_of(e)
  }

  state else fail Failure.no_model
}
