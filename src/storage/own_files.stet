// Notices when a model's files are no longer the ones that its log has open.
import io
import ./store { Failure }

// It's held open, so that no new file can be given its identity.
type OwnFile { name: Text, path: Path, held: io.File }

fn OwnFile.new(folder: Path, name: Str) -> OwnFile fails Failure {
  path: Path = "{folder}/{name}"
  held = io.open(path) catch e {
    fail if e.reason is :missing { Failure.moved_file(name) } else { Failure.disk(e.text()) }
  }

  OwnFile { name, path, held }
}

// Fails unless its name still leads to it.
fn OwnFile.checked_size(self) -> Int fails Failure {
  // A link that can't be followed is described itself.
  (ours, named) = (@held.stat(), io.stat(@path) catch _ { io.stat_no_follow(@path) }) catch e {
    fail Failure.disk(e.text())
  }

  if named is some(found) and found.is_same_file(ours) { return ours.size }
  fail Failure.moved_file(@name)
}

pub type OwnFiles { files: List<OwnFile> }

pub fn OwnFiles.new(folder: Path, names: [Text]) -> OwnFiles fails Failure {
  OwnFiles { files: names.map(name => OwnFile(folder, name)) }
}

pub fn OwnFiles.check_in_place(self) fails Failure {
  for file in @files { _ = file.checked_size() }
}

// What to report when the log has failed. A moved file makes it fail too, with a message about the
// disk that would mislead the user, so any move is reported in place of that failure.
pub fn OwnFiles.real_cause(self, take log_failure: Failure) -> Failure {
  @check_in_place() catch failure { return failure }
  log_failure
}

// Also notices a file that's written over between saves, as by `cp`, if that changes its size.
pub type SaveChecker { pub readonly own: OwnFiles, sizes: List<Int> }

// Notes the sizes as they are now, so the log has to have finished recovering.
pub fn SaveChecker.new(take own: OwnFiles) -> SaveChecker fails Failure {
  sizes = own.files.map(file => file.checked_size())
  SaveChecker { own, sizes }
}

pub fn SaveChecker.check_before_save(self) fails Failure {
  for i, file in @own.files {
    if file.checked_size() != @sizes[i] { fail Failure.moved_file(file.name) }
  }
}

pub fn SaveChecker.check_after_save(edit self) fails Failure {
  for i, file in @own.files { @sizes[i] = file.checked_size() }
}
