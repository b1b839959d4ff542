import codec
import system { FakeDisk }
import model/events { parse_labeled }

with Fs, Disk, FileInfo, FileControl = FakeDisk.new()

const settings = Settings { slots: 8, rate: 0.5, method: :plain(10) }

fn log_bytes() -> Int { Fs.files.values().sum(file => file.size) }

test "the files always replay to the model and the tally that are in memory" (
  batches: List<(List<Event>, Tally?)>,
) {
  chosen = each(settings, Settings { ..settings, method: :adaptive })
  create("m", chosen)
  var store = open("m", snapshot_bytes: each(1, 1 << 20)), expected = Model.new(chosen)
  for (batch, changed) in batches {
    tally = changed else store.tally
    store.learn(batch, tally)
    expected.learn_all(batch)
    expect store.model == expected and store.tally == tally

    loaded = load("m")
    expect loaded.tally == tally
    expect records.snapshot_record(loaded.model, tally) == records.snapshot_record(expected, tally)
  }
}

test "snapshots keep the log from growing" {
  create("m", settings)
  var store = open("m", snapshot_bytes: 1000)
  long_event = parse_labeled("1 {"a".repeat(5000)}=1")
  for _ in 0..200 { store.learn([long_event], Tally {}) }
  expect log_bytes() < 200_000
  expect load("m").model.event_count == 200
}

test "opening a model that isn't there creates nothing" {
  expect open("m", snapshot_bytes: 1000) fails :no_model
  expect Fs.files.is_empty()
}

// A real model.1, less the zeros that follow it. It has a snapshot after one event, and two
// batches.
const sample_hex =
  "0a0a0a0a0a0a0a0a0a0a0a0a0a0a0a0a0a0a0a0a0a0a0a0a0a0a0a0a0a0a0a0a0a0a0a0a0a0a0a0a0a0a0a0a"
    + "0a0a32333039303039393630202332203230310a0a31333338393636323132203020c12ea1840e13981c2741"
    + "82c483e4324836d8f4e2000000000000e03ffb4a0801f1080000000000000000000000000000000000000000"
    + "0000000000000000000000000000000000000000000000000000d03f00000000000000000000000000000000"
    + "e2000000000000d03f0a0a323138343231333439362031200a0a313635373937303533332032303120c1f8c5"
    + "a102d16d49dc00a102df3094914162e200000000000000400a0a333336373737343331312032343520c1f8c5"
    + "a102d16d49dc01a102df3094914163e2000000000000f0bf0a0a31383337353936393337203d3238390a"

const sample_record_ends = [201, 245, 289]

fn sample_log() -> List<u8> { codec.from_hex(sample_hex) else panic("it's hex") }

// What the sample's first `count` events leave.
fn sample_model(count: Int) -> Model {
  lines: List<Text> = ["1 {"a".repeat(500)}=1", "0 b=2", "1 c=-1"]
  var model = Model.new(settings)
  model.learn_all(lines[..count].map(line => parse_labeled(line)))
  model
}

// The sample is from before there were losses, so the event in its snapshot was never measured.
fn is_sample(found: Model, expected: Model) -> Bool {
  (found.settings, found.event_count) == (expected.settings, expected.event_count)
    and (found.bias, found.weights) == (expected.bias, expected.weights)
    and found.losses.count == expected.event_count - 1
}

// Puts `log` in a folder, and expects `load` and `open` both to give this model, or to refuse it.
fn expect_log_gives(log: [u8], expected: Model?) {
  Fs.write_file("m/model.0", "\n{"-".repeat(62)}\n")
  Fs.write_file("m/model.1", log)
  if expected is some(model) {
    expect is_sample(load("m").model, model) and load("m").tally == Tally {}
    expect is_sample(open("m", snapshot_bytes: 1000).model, model)
  } else {
    expect load("m") fails :disk(_)
    expect open("m", snapshot_bytes: 1000) fails :disk(_)
    expect Fs.files["m/model.1"] == log
  }
}

test "a folder that an earlier build saved still opens" {
  expect_log_gives(sample_log(), sample_model(3))
}

test "a changed byte in any record is noticed" {
  var log = sample_log()
  at = each(0..log.size)
  log[at] ^= 1
  expect_log_gives(log, if at < sample_record_ends[2] { none } else { sample_model(3) })
}

// A cut after the snapshot looks like a crash.
test "a log that's cut short gives the events before the cut, if it has its snapshot" {
  log = sample_log()
  size = each(0..log.size)
  count = sample_record_ends.count(end => end <= size)
  expect_log_gives(log[..size], if count == 0 { none } else { sample_model(count) })
}
