// What the tests of several subjects share.
import model/events { parse_labeled }
import model/logistic { Model, Settings }
import server/scenarios {
  CommandResult, kill, read_file_bytes, run_command, set_disk_fault, start_command, wait,
}
import ../main { with_tool }

// The settings of the small model that most tests use.
pub const small_slots = 16
pub const small_rate = 0.5
pub const small_decay = 3

pub type Kind = plain | adaptive

// The options that make a small model of this kind.
pub fn Kind.options(self) -> Text {
  method = match self {
    :plain => "--decay {small_decay}"
    :adaptive => "--adaptive"
  }

  "--slots {small_slots} --rate {small_rate} {method}"
}

// Runs a test on a machine that has a small, new model in m.
pub fn with_model_of(kind: Kind, scene: fn()) {
  with_tool(() => {
    _ = output_of("init m {kind.options()}")
    scene()
  })
}

pub fn with_model(scene: fn()) { with_model_of(:plain, scene) }

// Runs a command that has to succeed, and returns what it printed.
pub fn output_of(arguments: Str, input: Str = "") -> Text {
  result = run_command(arguments, input: input)
  expect result.exit_code == 0
  result.stdout
}

// Reads a file that has to be there.
pub fn contents_of(path: Str) -> List<u8> { read_file_bytes(path) else panic("the file is there") }

pub fn event_count(folder: Str = "m") -> Int {
  count = output_of("status {folder}").lines()[0].trim_prefix("events ").to_int()
  count else panic("status begins with the count")
}

pub fn bad_line_count() -> Int {
  count = output_of("status m").lines().last()?.trim_prefix("bad-lines ").to_int()
  count else panic("status ends with the count")
}

// All that can be seen of a model.
pub fn report_of(folder: Str) -> Text {
  output_of("status {folder}") + output_of("weights {folder}")
}

// What `weights m` should print after these lines, worked out in memory with no log.
pub fn unbroken_weights(lines: [Text]) -> Text {
  settings = Settings { slots: small_slots, rate: small_rate, method: :plain(small_decay) }
  var model = Model.new(settings)
  model.learn_all(lines.map(line => parse_labeled(line)))

  var printed = "bias {model.bias}\n"
  for slot, weight in model.weights {
    if weight != 0.0 { printed.add("{slot} {weight}\n") }
  }

  printed
}

pub const no_model = "trainer: there's no model in that folder, so make one with `trainer init`\n"

pub const no_losses = "measured 0\nloss none\nrecent-loss none\nbaseline-loss none\n"

// How every command ends if the folder has lost this file.
pub fn lost_file(name: Str) -> CommandResult {
  CommandResult {
    exit_code: 3,
    stderr: "trainer: the folder has lost {name}, which may have had the latest events. You can "
      + "make an empty {name} to go on with what's left, but that works only if the other file "
      + "holds the model. Otherwise you need to restore the folder from a backup\n",
  }
}

// The long names make the log outgrow the last snapshot, so that another is due.
pub fn long_event(i: Int) -> Text { "{i % 2} a=0.{i}7 b{i}=-1.3 {"c".repeat(400)}=0.1\n" }

// Leaves three events in m, of which a snapshot has moved two from model.0 to model.1. Returns what
// model.0 held before that.
pub fn train_past_a_snapshot() -> List<u8> {
  _ = output_of("train m", long_event(0))
  old_log = contents_of("m/model.0")
  _ = output_of("train m --snapshot-bytes 1", long_event(1))
  _ = output_of("train m", long_event(2))
  old_log
}

// Leaves long_event(0) saved, and long_event(1) written but not synced.
pub fn kill_a_trainer_in_a_sync() {
  trainer = start_command("train m")
  trainer.type_text(long_event(0))
  wait(1s)
  set_disk_fault(:slow(10s))
  trainer.type_text(long_event(1))
  wait(1s)
  kill()
  set_disk_fault(:ok)
}

// A test that pauses a command at each of its file operations in turn counts up to this. It has to
// be more than any such run makes, and the test of moved files, whose runs are the longest, checks
// that.
pub const most_operations = 260
