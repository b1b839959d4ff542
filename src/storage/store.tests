import system { FakeDisk }
import model/events { parse_labeled }

with Fs, Disk, FileInfo, FileControl = FakeDisk.new()

const settings = Settings { slots: 8, rate: 0.5, decay: 10 }

fn log_bytes() -> Int { Fs.files.values().sum(file => file.size) }

test "the files always replay to the model that's in memory" (batches: List<List<Event>>) {
  create("m", settings)
  var store = open("m", snapshot_bytes: each(1, 1 << 20)), expected = Model.new(settings)
  for batch in batches {
    store.learn(batch)
    expected.learn_all(batch)
    expect store.model == expected
    expect records.snapshot_record(load("m")) == records.snapshot_record(expected)
  }
}

test "snapshots keep the log from growing" {
  create("m", settings)
  var store = open("m", snapshot_bytes: 1000)
  long_event = parse_labeled("1 {"a".repeat(5000)}=1")
  for _ in 0..200 { store.learn([long_event]) }
  expect log_bytes() < 200_000
  expect load("m").event_count == 200
}

test "opening a model that isn't there creates nothing" {
  expect open("m", snapshot_bytes: 1000) fails :no_model
  expect Fs.files.is_empty()
}
