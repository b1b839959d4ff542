// The records of a model's log, and how replaying them rebuilds the model.
import bytes { Bytes }
import model/events { Event }
import model/logistic { Model, trained_on }

// A log is a snapshot, followed by the batches of events that have been learned since.
pub type Record = snapshot(Model) | batch(List<Event>)

Record is Bytes { is_saved = true }

pub fn snapshot_record(model: Model) -> List<u8> {
  claim identical(bytes.try_decode<Record>(result), some(Record.snapshot(model)))

  bytes.encode(Record.snapshot(model))
}

pub fn batch_record(batch: [Event]) -> List<u8> {
  claim bytes.try_decode<Record>(result) is some(:batch(saved)) and identical(saved, batch)

  bytes.encode(Record.batch(batch))
}

// The model that a log stands for, which is none until its snapshot.
pub spec fn replayed(log: [Record]) -> Model? {
  last = log.last() else return none
  match last {
    :snapshot(model) => model
    :batch(batch) => trained_on(try replayed(log[..log.size - 1]), batch)
  }
}

// A model that's being rebuilt from its log.
pub type Replay {
  pub readonly model: Model? = none,
  pub readonly log: ProofOnly<List<Record>> = proof_only([]),  // the records so far
}
  claim identical(@model, replayed(@log))

pub fn Replay.new() -> Replay {
  claim result.log.is_empty()

  Replay {}
}

// Returns false if the record makes no sense here.
pub fn Replay.apply(edit self, record: [u8]) -> Bool {
  spec decoded = bytes.try_decode<Record>(record)
  claim result
    == (decoded is some(:snapshot(_)) or (decoded is not none and (old @model) is not none))
  claim if result { decoded is some(next) and identical(@log, old @log + [next]) }
  claim result or identical(self, old self)

  next = bytes.try_decode<Record>(record) else return false
  spec longer = @log + [next]
  match take next {
    :snapshot(model) => @model = model
    :batch(batch) => {
      edit model = @model else return false
      model.learn_all(batch)
    }
  }

  @log = proof_only(longer)
  true
}

// The central proof. Whatever the model was at its snapshot, and whichever batches were logged
// after it, replay gives the very bits that learning those events without a break does.
pub fn replay_is_exact(start: Model, batches: [List<Event>]) -> Model? {
  claim result is some(model)
    and identical(model, trained_on(start, batches.flat_map(batch => batch)))

  var replay = Replay.new()
  if not replay.apply(snapshot_record(start)) { return none }
  for at, batch in batches {
    invariant replay.model is some(model)
      and identical(model, trained_on(start, batches[..at].flat_map(each => each)))

    proof logistic.batching_is_ignored(start, batches[..at].flat_map(each => each), batch)
    if not replay.apply(batch_record(batch)) { return none }
  }

  replay.model
}
