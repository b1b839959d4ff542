// Notices when a model's files are no longer the ones that its log has open. The log only looks up
// the name of the file that it appends to, and would take a snapshot into the other wherever it is.
import io
import system { Disk, Fs, OpenFile }
import ./store { Failure }

// It's held open, so that no new file can be given its identity.
type OwnFile { name: Text, path: Path, held: io.File, size: Int }

fn OwnFile.new(folder: Path, name: Str) -> OwnFile fails Failure {
  path: Path = "{folder}/{name}"
  held = io.open(path) catch e {
    fail if e.reason is :missing { Failure.moved_file(name) } else { Failure.disk(e.text()) }
  }

  OwnFile { name, path, held, size: 0 }
}

// Returns its size, if its name still leads to it.
fn OwnFile.find(self) -> Int fails Failure {
  // A link that can't be followed is described itself.
  (ours, named) = (@held.stat(), io.stat(@path) catch _ { io.stat_no_follow(@path) }) catch e {
    fail Failure.disk(e.text())
  }

  if named is some(found) and found.is_same_file(ours) { return ours.size }
  fail Failure.moved_file(@name)
}

pub type OwnFiles { files: List<OwnFile> }

pub fn OwnFiles.new(folder: Path, names: [Text]) -> OwnFiles fails Failure {
  OwnFiles { files: names.map(name => OwnFile(folder, name)) }
}

pub fn OwnFiles.check_in_place(self) fails Failure {
  for file in @files { _ = file.find() }
}

// Between saves, a change of size means that a file was replaced by writing over it, as `cp` does.
pub fn OwnFiles.check_before_save(self) fails Failure {
  for file in @files {
    if file.find() != file.size { fail Failure.moved_file(file.name) }
  }
}

pub fn OwnFiles.check_after_save(edit self) fails Failure {
  for edit file in @files { file.size = file.find() }
}

// A snapshot goes into the spare file, and then the log empties the other. If the spare is moved
// meanwhile, this disk refuses to go on, so the other keeps the model.
pub OwnFiles is Disk {
  fn write_at(self, f: OpenFile, at: Int, data: [u8]) -> Disk.write_at {
    @check_in_place() catch _ { return :failed(:missing) }
    Disk.write_at(f, at, data)
  }

  fn resize(self, f: OpenFile, size: Int) -> Disk.resize {
    @check_in_place() catch _ { return :failed(:missing) }
    Disk.resize(f, size)
  }

  fn truncate_and_reopen(self, f: OpenFile, size: Int) -> Disk.truncate_and_reopen {
    @check_in_place() catch _ { return :failed(:missing) }
    Disk.truncate_and_reopen(f, size)
  }

  forward open, open_like, open_to_change, open_above, save_target, draft, draft_in_turn, draft_like
  forward create_to_replace, publish, copy_range, read_at, read_at_yielding, sync, sync_yielding
  forward reserve, size, stat_file, lock, is_locked, sync_parent, unlink, keep_open, free_space
  forward close, real_path
}

// Opening a log also uses Fs, but not to write to either file, so those calls go straight through.
pub data PlainFs {}

pub PlainFs is Fs {
  forward begin, read, write, list, list_with_stat, stat_path, prefetch, mkdir, mkdir_above, rename
  forward remove
}
