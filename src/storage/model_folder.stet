// The names in a model's folder, and the checks on it that come before its log is opened.
import io
import ./store { Failure }

pub const log_name = "model"
pub const log_files: List<Text> = ["{log_name}.0", "{log_name}.1"]

// It's none if there's no such file.
fn file_size(folder: Path, name: Str) -> Int? {
  stat = io.stat("{folder}/{name}") catch e { fail Failure.disk(e.text()) }
  if stat?.kind == :folder { fail Failure.name_taken(name) }
  stat?.size
}

fn is_written(folder: Path, name: Str) -> Bool { (file_size(folder, name) else 0) > 0 }

// A folder that can't be opened for another reason, as when it's missing, is left to the log.
fn check_is_not_a_file(folder: Path) {
  _ = io.Folder.open_to_read(folder) catch e {
    if e.reason is :not_folder { fail Failure.not_folder }
    return
  }
}

// The log makes both of its files before it writes to either. If one has gone, opening the log
// would make it again, and might then replay an old snapshot that a crash had left in the other.
fn check_no_file_is_lost(folder: Path) {
  for i in 0..2 {
    other = log_files[1 - i]
    if is_written(folder, log_files[i]) and file_size(folder, other) is none {
      fail Failure.lost_file(other)
    }
  }
}

// Refuses a folder that no command can use. One that's missing or has no model is allowed.
pub fn check(folder: Path) {
  check_is_not_a_file(folder)
  check_no_file_is_lost(folder)
}

pub fn has_written_file(folder: Path) -> Bool { log_files.any(name => is_written(folder, name)) }
