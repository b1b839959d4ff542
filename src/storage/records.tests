import codec
import model/events { parse_labeled }
import model/logistic { Settings }

fn new_model() -> Model {
  Model.new(Settings { slots: 8, rate: 0.5, method: :plain(10) })
}

fn bits_of(model: Model) -> List<u64> { [model.bias.bits()] + model.weights.map(w => w.bits()) }

test "a snapshot and the later batches give the same bits as an unbroken run" (
  earlier: List<Event>,
  tally: Tally,
  batches: List<(List<Event>, Tally)>,
) {
  var model = new_model()
  model.learn_all(earlier)
  replay = replay_is_exact(model, tally, batches) else panic("a record was refused")
  replayed = replay.model else panic("it has a snapshot")

  for (batch, _) in batches { model.learn_all(batch) }
  expect replay.tally == (batches.last()?.1 else tally)
  expect replayed == model and bits_of(replayed) == bits_of(model)
}

test "a batch needs a snapshot before it" {
  var replay = Replay.new()
  expect not replay.apply(batch_record([parse_labeled("1 a=1")], Tally { total: each(0, 1) }))
  expect replay.model is none and replay.tally == Tally {}
}

test "no part of a record is replayed by itself" {
  tally = Tally { total: each(0, 1) }
  record = batch_record([parse_labeled("1 a=1 b=2"), parse_labeled("0 c=3")], tally)
  var replay = Replay.new()
  expect replay.apply(snapshot_record(new_model(), Tally {}))
  expect not replay.apply(record[..each(0..record.size)])
  expect replay.model == new_model() and replay.tally == Tally {}
}

// Saved models are made of such bytes, and a new build has to read them as the last one did.
test "records keep their layout" {
  batch = [parse_labeled("1 a=2 b=-1"), parse_labeled("0")]
  var model = new_model()
  model.learn_all(batch)
  expect codec.hex(batch_record(batch, Tally {}))
    == "c1f8c5a202d16d49dc01a202df3094914161e200000000000000404162e2000000000000f0bf0060"
  expect codec.hex(snapshot_record(model, Tally {}))
    == "c12ea1880e13981c27418e68c782e79b82c4e4e9840000e432755cd8f402e2000000000000e03fc1"
      + "d9ec0a0802f1080000000000000000000000000000d0bf000000000000e03f000000000000000000"
      + "00000000000000000000000000000000000000000000000000000000000000e20000000000000000"
      + "f100f100e2601e3a1c767092bf847714822e2d9645e401e29ad24ac02d4ee83fe29ad24ac02d4ef8"
      + "3f02"

  var adaptive = Model.new(Settings { slots: 1, rate: 0.5, method: :adaptive })
  adaptive.learn_all(batch[..1])
  expect codec.hex(snapshot_record(adaptive, Tally {}))
    == "c12ea1880e13981c27418e68c782e79b82c4e4e9840000e432755cd8f402e2000000000000e03fc0"
      + "8c3f0101f101d9edbfc5259fcc3fe2000000000000d03ff101000000000000f03ff1010000000000"
      + "00d03fe2d9edbfc5259fcc3f847714822e2d9645e401e2ef39fafe422ee63fe2ef39fafe422ee63f"
      + "01"
}

test "records with a tally keep their layout" {
  tally = Tally { total: 5, since_event: 3, leading: 2 }
  model = Model.new(Settings { slots: 1, rate: 0.5, method: :plain(10) })
  expect codec.hex(batch_record([parse_labeled("0")], tally))
    == "c299cba102d16d49dc006083c7442d96dcd3020503"
  expect codec.hex(snapshot_record(model, tally))
    == "c240f7880e13981c27418e68c782e79b82c4e4e9840000e432755cd8f402e2000000000000e03fc1"
      + "d9ec0a0100f1010000000000000000e20000000000000000f100f100e20000000000000000847714"
      + "822e2d9645e400e20000000000000000e200000000000000000083c7442d96dcd3020503"
}

// The first model above, as it was saved before there were losses.
const first_snapshot_hex =
  "c12ea1840e13981c274182c483e4324836d8f4e2000000000000e03f0a0802f10800000000000000"
    + "00000000000000d0bf000000000000e03f0000000000000000000000000000000000000000000000"
    + "0000000000000000000000000000000000e2601e3a1c767092bf"

test "a snapshot in the first layout goes on learning with the same bits" (later: List<Event>) {
  var replay = Replay.new(), unbroken = new_model()
  expect replay.apply(codec.from_hex(first_snapshot_hex) else panic("it's hex"))
  expect replay.apply(batch_record(later, Tally {}))
  unbroken.learn_all([parse_labeled("1 a=2 b=-1"), parse_labeled("0")] + later)

  model = replay.model else panic("it has a snapshot")
  expect model.settings == unbroken.settings and bits_of(model) == bits_of(unbroken)
  expect (model.event_count, model.losses.count) == (2 + later.size, later.size)
}
