// The providers that store.stet gives the log library, server/wal, to make up for what it does.
//
// Look at each of them when the toolchain changes. They depend on how that library uses the disk,
// and have to list every operation of the ports that they wrap, which are experimental.
import system { At, Disk, FileAccess, Fs, LogRecord, OpenFile, OpenMode }
import ./own_files { OwnFiles }

// The library only looks up the name of the file that it appends to. It would put a snapshot in the
// spare wherever that had been moved, and then empty the other. This disk refuses to write once
// either has moved, so the other keeps the model.
pub data CheckedDisk { files: read OwnFiles }

pub CheckedDisk is Disk {
  fn write_at(self, f: OpenFile, at: Int, data: [u8]) -> Disk.write_at {
    @files.check_in_place() catch _ { return :failed(:missing) }
    Disk.write_at(f, at, data)
  }

  fn resize(self, f: OpenFile, size: Int) -> Disk.resize {
    @files.check_in_place() catch _ { return :failed(:missing) }
    Disk.resize(f, size)
  }

  fn truncate_and_reopen(self, f: OpenFile, size: Int) -> Disk.truncate_and_reopen {
    @files.check_in_place() catch _ { return :failed(:missing) }
    Disk.truncate_and_reopen(f, size)
  }

  forward open, open_like, open_to_change, open_above, save_target, draft, draft_in_turn, draft_like
  forward create_to_replace, publish, copy_range, read_at, read_at_yielding, sync, sync_yielding
  forward reserve, size, stat_file, lock, is_locked, sync_parent, unlink, keep_open, free_space
  forward close, real_path
}

// Opening a log also uses Fs, and Stet warns that this goes around a disk that's provided alone. It
// doesn't write to either file that way, so these calls go straight through.
pub data PlainFs {}

pub PlainFs is Fs {
  forward begin, read, write, list, list_with_stat, stat_path, prefetch, mkdir, mkdir_above, rename
  forward remove
}

// The library won't make a log in a folder that has one of these, which it takes for what's left of
// a server's unfinished move or restore. Here they're the user's own, such as another model.
const server_names: List<Text> = [
  "from/model.0", "from/store/begun", "store~", "model~.0", "model~.1",
]

// The disk for init, on which `folder` has none of those names.
pub data WithoutServerNames { folder: Path }

// Leaves out what only affects a path's spelling, such as a second slash.
fn names_in(path: Str) -> List<Str> { path.split('/').filter(name => name is not "" | ".") }

fn WithoutServerNames.hides(self, path: Path) -> Bool {
  server_names.any(name => names_in("{@folder.display()}/{name}") == names_in(path.display()))
}

pub WithoutServerNames is Disk {
  fn open(self, at: At, mode: OpenMode, access: FileAccess) -> Disk.open {
    if at is :path(path) and @hides(path) { :failed(:missing) } else { Disk.open(at, mode, access) }
  }

  forward open_like, open_to_change, open_above, save_target, draft, draft_in_turn, draft_like
  forward create_to_replace, publish, copy_range, read_at, read_at_yielding, write_at, sync
  forward sync_yielding, resize, reserve, truncate_and_reopen, size, stat_file, lock, is_locked
  forward sync_parent, unlink, keep_open, free_space, close, real_path
}

// The library prints notes on what it finds in a folder. This holds them back, since they're no
// news if init goes on to make a model.
pub type HeldNotes { lines: List<LogLine> = [] }

pub fn HeldNotes.new() -> HeldNotes { HeldNotes {} }

pub HeldNotes is Log {
  fn line(edit self, s: LogLine) { @lines.push(s) }
  fn record(edit self, r: LogRecord) { @lines.push(r.text()) }

  forward is_enabled
}

pub fn HeldNotes.print(self) {
  for line in @lines { Log.line(line) }
}
