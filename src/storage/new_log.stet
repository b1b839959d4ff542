// The disk and the standard error that the log library is given while init makes a model.
import system { At, Disk, FileAccess, LogRecord, OpenMode }

// The library won't make a log in a folder that has one of these, which it takes for what's left of
// a server's unfinished move or restore. Here they're the user's own, such as another model.
const server_names: List<Text> = [
  "from/model.0", "from/store/begun", "store~", "model~.0", "model~.1",
]

// A disk on which `folder` has none of those names.
pub data WithoutServerNames { folder: Path }

// Leaves out what only affects a path's spelling, such as a second slash.
fn names_in(path: Str) -> List<Str> { path.split('/').filter(name => name is not "" | ".") }

fn WithoutServerNames.hides(self, path: Path) -> Bool {
  server_names.any(name => names_in("{@folder.display()}/{name}") == names_in(path.display()))
}

pub WithoutServerNames is Disk {
  fn open(self, at: At, mode: OpenMode, access: FileAccess) -> Disk.open {
    if at is :path(path) and @hides(path) { :failed(:missing) } else { Disk.open(at, mode, access) }
  }

  forward open_like, open_to_change, open_above, save_target, draft, draft_in_turn, draft_like
  forward create_to_replace, publish, copy_range, read_at, read_at_yielding, write_at, sync
  forward sync_yielding, resize, reserve, truncate_and_reopen, size, stat_file, lock, is_locked
  forward sync_parent, unlink, keep_open, free_space, close, real_path
}

// Holds back the library's notes, which are no news if init goes on to make a model.
pub type HeldNotes { lines: List<LogLine> = [] }

pub fn HeldNotes.new() -> HeldNotes { HeldNotes {} }

pub HeldNotes is Log {
  fn line(edit self, s: LogLine) { @lines.push(s) }
  fn record(edit self, r: LogRecord) { @lines.push(r.text()) }

  forward is_enabled
}

pub fn HeldNotes.print(self) {
  for line in @lines { Log.line(line) }
}
