// The records of a model's log, and how replaying them rebuilds the model.
import bytes { Bytes }
import model/events { Event }
import model/logistic { Model, trained_on }

// A log is a snapshot, followed by the batches of events that have been learned since.
type Record = snapshot(Model) | batch(List<Event>)

Record is Bytes { is_saved = true }

pub fn snapshot_record(model: Model) -> List<u8> { bytes.encode(Record.snapshot(model)) }

pub fn batch_record(batch: [Event]) -> List<u8> { bytes.encode(Record.batch(batch)) }

// Returns false if the record makes no sense here. `state` is none until the snapshot.
pub fn replay(edit state: Model?, record: [u8]) -> Bool {
  claim result or identical(state, old state)

  match bytes.try_decode<Record>(record) else return false {
    :snapshot(model) => state = model
    :batch(batch) => {
      edit model = state else return false
      model.learn_all(batch)
    }
  }

  true
}

// The central proof. Whatever the model was at its snapshot, and whichever batches were logged
// after it, replay gives the very bits that learning those events without a break does.
pub fn replay_is_exact(start: Model, batches: [List<Event>]) -> Model? {
  claim result is some(model)
    and identical(model, trained_on(start, batches.flat_map(batch => batch)))

  var state: Model? = none
  if not replay(edit state, snapshot_record(start)) { return none }
  for at, batch in batches {
    invariant state is some(model)
      and identical(model, trained_on(start, batches[..at].flat_map(each => each)))

    proof logistic.batching_is_ignored(start, batches[..at].flat_map(each => each), batch)
    if not replay(edit state, batch_record(batch)) { return none }
  }

  state
}
