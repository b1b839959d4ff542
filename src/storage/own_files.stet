// Notices when a model's files are no longer the ones that its log has open.
import io
import ./store { Failure }

// It's held open, so that no new file can be given its identity.
type OwnFile { name: Text, path: Path, held: io.File, size: Int }

fn OwnFile.new(folder: Path, name: Str) -> OwnFile fails Failure {
  path: Path = "{folder}/{name}"
  held = io.open(path) catch e {
    fail if e.reason is :missing { Failure.moved_file(name) } else { Failure.disk(e.text()) }
  }

  OwnFile { name, path, held, size: 0 }
}

// Returns its size, if its name still leads to it.
fn OwnFile.find(self) -> Int fails Failure {
  // A link that can't be followed is described itself.
  (ours, named) = (@held.stat(), io.stat(@path) catch _ { io.stat_no_follow(@path) }) catch e {
    fail Failure.disk(e.text())
  }

  if named is some(found) and found.is_same_file(ours) { return ours.size }
  fail Failure.moved_file(@name)
}

pub type OwnFiles { files: List<OwnFile> }

pub fn OwnFiles.new(folder: Path, names: [Text]) -> OwnFiles fails Failure {
  OwnFiles { files: names.map(name => OwnFile(folder, name)) }
}

pub fn OwnFiles.check_in_place(self) fails Failure {
  for file in @files { _ = file.find() }
}

// Between saves, a change of size means that a file was replaced by writing over it, as `cp` does.
pub fn OwnFiles.check_before_save(self) fails Failure {
  for file in @files {
    if file.find() != file.size { fail Failure.moved_file(file.name) }
  }
}

pub fn OwnFiles.check_after_save(edit self) fails Failure {
  for edit file in @files { file.size = file.find() }
}
