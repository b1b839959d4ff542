// The records of a model's log, and how replaying them rebuilds the model.
import bytes { Bytes }
import model/bad_lines { Tally }
import model/events { Event }
import model/logistic { Model, trained_on }

// A log is a snapshot, followed by the batches of events that have been learned since.
pub type Content = snapshot(Model) | batch(List<Event>)

// What one record says. The tally is as it stands after that record.
pub data Entry { content: Content, tally: Tally }

// How an entry is saved. An empty tally is left off, so that a build from before --skip-bad can
// still open a model that has counted no bad line. Only the next three functions know of this.
pub type Record =
  | snapshot(Model)
  | batch(List<Event>)
  | tallied_snapshot(Model, Tally)
  | tallied_batch(List<Event>, Tally)

Record is Bytes { is_saved = true }

fn decode(record: [u8]) -> Entry? {
  claim (result is none) == (bytes.try_decode<Record>(record) is none)

  saved = try bytes.try_decode<Record>(record)
  match take saved {
    :snapshot(model) => Entry { content: :snapshot(model), tally: Tally {} }
    :batch(batch) => Entry { content: :batch(batch), tally: Tally {} }
    :tallied_snapshot(model, tally) => Entry { content: :snapshot(model), tally }
    :tallied_batch(batch, tally) => Entry { content: :batch(batch), tally }
  }
}

pub fn snapshot_record(model: Model, tally: Tally) -> List<u8> {
  claim decode(result) is some(entry)
    and entry.content is :snapshot(saved)
    and identical(saved, model)
    and entry.tally == tally

  record: Record = if tally == Tally {} {
    :snapshot(model)
  } else {
    :tallied_snapshot(model, tally)
  }

  bytes.encode(record)
}

pub fn batch_record(batch: [Event], tally: Tally) -> List<u8> {
  claim decode(result) is some(entry)
    and entry.content is :batch(saved)
    and identical(saved, batch)
    and entry.tally == tally

  record: Record = if tally == Tally {} { :batch(batch) } else { :tallied_batch(batch, tally) }
  bytes.encode(record)
}

// The model that a log stands for, which is none until its snapshot.
pub spec fn replayed(log: [Entry]) -> Model? {
  last = log.last() else return none
  match last.content {
    :snapshot(model) => model
    :batch(batch) => trained_on(try replayed(log[..log.size - 1]), batch)
  }
}

pub spec fn last_tally(log: [Entry]) -> Tally { log.last()?.tally else Tally {} }

// A model that's being rebuilt from its log.
pub type Replay {
  pub readonly model: Model? = none,
  pub readonly tally: Tally = Tally {},
  pub readonly log: ProofOnly<List<Entry>> = proof_only([]),  // the entries so far
}
  claim identical(@model, replayed(@log)) and @tally == last_tally(@log)

pub fn Replay.new() -> Replay {
  claim result.log.is_empty()

  Replay {}
}

// Returns false if the record makes no sense here.
pub fn Replay.apply(edit self, record: [u8]) -> Bool {
  spec decoded = decode(record)
  spec is_snapshot = decoded is some(entry) and entry.content is :snapshot(_)
  claim result == (is_snapshot or (decoded is not none and (old @model) is not none))
  claim if result { decoded is some(next) and identical(@log, old @log + [next]) }
  claim result or identical(self, old self)

  next = decode(record) else return false
  spec longer = @log + [next]
  Entry { content, tally } = take next
  match take content {
    :snapshot(model) => @model = model
    :batch(batch) => {
      edit model = @model else return false
      model.learn_all(batch)
    }
  }

  @tally = tally
  @log = proof_only(longer)
  true
}

// The central proof. Whatever the model was at its snapshot, and whichever batches were logged
// after it, replay gives the very bits that learning those events without a break does, and the
// tally that was saved last.
pub fn replay_is_exact(start: Model, tally: Tally, batches: [(List<Event>, Tally)]) -> Replay? {
  claim result is some(replay)
    and replay.model is some(model)
    and identical(model, trained_on(start, batches.flat_map(batch => batch.0)))
    and replay.tally == (batches.last()?.1 else tally)

  var replay = Replay.new()
  if not replay.apply(snapshot_record(start, tally)) { return none }
  for at, batch in batches {
    invariant replay.model is some(model)
      and identical(model, trained_on(start, batches[..at].flat_map(each => each.0)))
    invariant replay.tally == (batches[..at].last()?.1 else tally)

    proof logistic.batching_is_ignored(start, batches[..at].flat_map(each => each.0), batch.0)
    if not replay.apply(batch_record(batch.0, batch.1)) { return none }
  }

  replay
}
