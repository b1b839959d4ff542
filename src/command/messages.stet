// What the commands say on standard error, apart from the complaints about options that cli words.
import io
import system
import model/events { Problem }
import storage/store
import ./parsing { BadLine }

// Tells the user what's wrong.
pub fn print(message: Str) { Log.line("trainer: {system.unquoted_line(message)}") }

pub fn print_learned(count: Int, total: Int) {
  io.print_error("learned {count.with_noun("event", "events")}, {total.with_commas()} in all")
}

const max_shown_bytes = 200

fn shown_text(field: [u8]) -> Text {
  if field.size <= max_shown_bytes { return field.utf8_lossy() }
  "{field[..max_shown_bytes].trim_partial_char().utf8_lossy()}..."
}

table for_problem(problem: Problem) -> Str {
  :bad_label      => "the label must be 0 or 1"
  :no_equals_sign => "a feature must be name=value"
  :no_name        => "the name is empty"
  :bad_value      => "the value must be a number from -1e20 to 1e20"
}

pub fn for_bad_line(line: BadLine) -> Text {
  match line.reason {
    :field(field) => {
      shown = shown_text(field.text)
      "line {line.number}, field {field.number} \"{shown}\": {for_problem(field.problem)}"
    }
    :no_newline => "line {line.number} has no newline, so it may have been cut short"
  }
}

pub fn for_gap(after: Int, known: Int) -> Text {
  "--after is {after}, but the model is only at {known}"
}

pub fn for_io_failure(failure: io.Error) -> Text {
  if failure.reason is not :changed { return failure.text() }
  "\"{failure.path}\": the file changed while it was read"
}

pub fn for_store_failure(failure: store.Failure) -> Text {
  match failure {
    :not_folder => "that path isn't a folder, since it's a file or leads through one"
    :no_model => "there's no model in that folder, so make one with `trainer init`"
    :exists => "there's already a model in that folder"
    :busy => "the model is busy in another process"
    :name_taken(name) => {
      "the folder has a folder called {name}, but a model needs that name for a file"
    }
    :lost_file(name) => {
      "the folder has lost {name}, which may have had the latest events. You can make an empty "
        + "{name} to go on with what's left, but that works only if the other file holds the "
        + "model. Otherwise you need to restore the folder from a backup"
    }
    :moved_file(name) => {
      "training stopped, because {name} or its folder was renamed, removed or replaced"
    }
    :no_room_to_recover => "the disk has no room to recover the log"
    :not_saved(cause) => "saving failed: {cause}"
    :disk(cause) => cause
  }
}
