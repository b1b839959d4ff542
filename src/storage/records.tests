import model/events { parse_labeled }
import model/logistic { Settings }

fn new_model() -> Model { Model.new(Settings { slots: 8, rate: 0.5, decay: 10 }) }

fn bits_of(model: Model) -> List<u64> { [model.bias.bits()] + model.weights.map(w => w.bits()) }

test "a snapshot and the later batches give the same bits as an unbroken run" (
  earlier: List<Event>,
  batches: List<List<Event>>,
) {
  var model = new_model()
  model.learn_all(earlier)
  replayed = replay_is_exact(model, batches) else panic("a record was refused")

  for batch in batches { model.learn_all(batch) }
  expect replayed == model and bits_of(replayed) == bits_of(model)
}

test "a batch needs a snapshot before it" {
  var replay = Replay.new()
  expect not replay.apply(batch_record([parse_labeled("1 a=1")]))
  expect replay.model is none
}

test "no part of a record is replayed by itself" {
  record = batch_record([parse_labeled("1 a=1 b=2"), parse_labeled("0 c=3")])
  var replay = Replay.new()
  expect replay.apply(snapshot_record(new_model()))
  expect not replay.apply(record[..each(0..record.size)])
  expect replay.model == new_model()
}
