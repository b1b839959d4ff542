// The records of a model's log, and how replaying them rebuilds the model.
import bytes { Bytes }
import model/bad_lines { Tally }
import model/events { Event }
import model/logistic { Model, trained_on }

// A log is a snapshot, followed by the batches of events that have been learned since. Once a
// bad line has been counted, each record also has the tally as it stands after that record.
pub type Record =
  | snapshot(Model)
  | batch(List<Event>)
  | tallied_snapshot(Model, Tally)
  | tallied_batch(List<Event>, Tally)

Record is Bytes { is_saved = true }

fn Record.tally(self) -> Tally {
  match self {
    :snapshot(_) | :batch(_) => Tally {}
    :tallied_snapshot(_, tally) | :tallied_batch(_, tally) => tally
  }
}

pub fn snapshot_record(model: Model, tally: Tally) -> List<u8> {
  claim bytes.try_decode<Record>(result) is some(record)
    and record is :snapshot(saved) | :tallied_snapshot(saved, _)
    and identical(saved, model)
    and record.tally() == tally

  record: Record = if tally == Tally {} {
    :snapshot(model)
  } else {
    :tallied_snapshot(model, tally)
  }

  bytes.encode(record)
}

pub fn batch_record(batch: [Event], tally: Tally) -> List<u8> {
  claim bytes.try_decode<Record>(result) is some(record)
    and record is :batch(saved) | :tallied_batch(saved, _)
    and identical(saved, batch)
    and record.tally() == tally

  record: Record = if tally == Tally {} { :batch(batch) } else { :tallied_batch(batch, tally) }
  bytes.encode(record)
}

// The model that a log stands for, which is none until its snapshot.
pub spec fn replayed(log: [Record]) -> Model? {
  last = log.last() else return none
  match last {
    :snapshot(model) | :tallied_snapshot(model, _) => model
    :batch(batch) | :tallied_batch(batch, _) => trained_on(try replayed(log[..log.size - 1]), batch)
  }
}

pub spec fn last_tally(log: [Record]) -> Tally { log.last()?.tally() else Tally {} }

// A model that's being rebuilt from its log.
pub type Replay {
  pub readonly model: Model? = none,
  pub readonly tally: Tally = Tally {},
  pub readonly log: ProofOnly<List<Record>> = proof_only([]),  // the records so far
}
  claim identical(@model, replayed(@log)) and @tally == last_tally(@log)

pub fn Replay.new() -> Replay {
  claim result.log.is_empty()

  Replay {}
}

// Returns false if the record makes no sense here.
pub fn Replay.apply(edit self, record: [u8]) -> Bool {
  spec decoded = bytes.try_decode<Record>(record)
  spec is_snapshot = decoded is some(:snapshot(_) | :tallied_snapshot(_, _))
  claim result == (is_snapshot or (decoded is not none and (old @model) is not none))
  claim if result { decoded is some(next) and identical(@log, old @log + [next]) }
  claim result or identical(self, old self)

  next = bytes.try_decode<Record>(record) else return false
  spec longer = @log + [next]
  tally = next.tally()
  match take next {
    :snapshot(model) | :tallied_snapshot(model, _) => @model = model
    :batch(batch) | :tallied_batch(batch, _) => {
      edit model = @model else return false
      model.learn_all(batch)
    }
  }

  @tally = tally
  @log = proof_only(longer)
  true
}

// The central proof. Whatever the model was at its snapshot, and whichever batches were logged
// after it, replay gives the very bits that learning those events without a break does, and the
// tally that was saved last.
pub fn replay_is_exact(start: Model, tally: Tally, batches: [(List<Event>, Tally)]) -> Replay? {
  claim result is some(replay)
    and replay.model is some(model)
    and identical(model, trained_on(start, batches.flat_map(batch => batch.0)))
    and replay.tally == (batches.last()?.1 else tally)

  var replay = Replay.new()
  if not replay.apply(snapshot_record(start, tally)) { return none }
  for at, batch in batches {
    invariant replay.model is some(model)
      and identical(model, trained_on(start, batches[..at].flat_map(each => each.0)))
    invariant replay.tally == (batches[..at].last()?.1 else tally)

    proof logistic.batching_is_ignored(start, batches[..at].flat_map(each => each.0), batch.0)
    if not replay.apply(batch_record(batch.0, batch.1)) { return none }
  }

  replay
}
