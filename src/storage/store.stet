// Keeps a model in a folder, as a write-ahead log that begins with a snapshot.
pub module

import backoff
import error
import system { Disk, Fs }
import model/bad_lines { Tally }
import model/events { Event }
import model/logistic { Model, Settings, trained_on }
import server/wal
import ./model_folder { log_files, log_name }
import ./own_files { OwnFiles, SaveChecker }
import ./records { Entry, Replay, last_tally, replayed }
import ./wal_workarounds { CheckedDisk, HeldNotes, PlainFs, WithoutServerNames }

pub type Failure =
  | not_folder
  | no_model
  | exists
  | busy
  | name_taken(name: Text)
  | lost_file(name: Text)
  | moved_file(name: Text)
  | no_room_to_recover
  | not_saved(cause: Text)
  | disk(cause: Text)  // in the words of the log library or the system

fn opening_failure(e: error.Error) -> Failure {
  if e.cause is :busy { :busy } else { :disk(e.operator_message()) }
}

fn saving_failure(e: error.Error) -> Failure { :not_saved(e.operator_message()) }

spec fn is_applied_once(record: [u8], answer: Bool) -> Bool {
  Replay.apply.calls.size == 1
    and every Replay.apply(_, applied) returned is_accepted {
      applied == record and is_accepted == answer
    }
}

// Whether `replay` is just as the last record left it.
spec fn is_all_replayed(replay: Replay) -> Bool {
  if Replay.apply called {
    last Replay.apply(latest, _) returned _ and identical(latest, replay)
  } else {
    replay.log.is_empty()
  }
}

fn open_log(folder: Path) -> (wal.BlockingLog, Replay) {
  claim if succeeds { is_all_replayed(result.1) }

  var replay = Replay.new()
  log = wal.open_blocking(folder, log_name, record => {
    claim is_applied_once(record, result)

    replay.apply(record)
  }) catch e {
    fail opening_failure(e)
  }

  (log, replay)
}

// Makes a model that has learned nothing. It never replaces one.
pub fn create(folder: Path, settings: Settings) fails Failure {
  claim before wal.BlockingLog.append(_, record) {
    record == records.snapshot_record(Model.new(settings), Tally {})
      and any open_log returned (_, found) { found.model is none }
  }

  claim if succeeds { wal.BlockingLog.append returned _ }

  // Having no model is no reason to fail, and a save that fails is reported as one.
  claim if fails failure {
    failure is not :no_model and (wal.BlockingLog.append never called or failure is :not_saved(_))
  }

  model_folder.check(folder)
  var notes = HeldNotes()
  with Log = edit notes, Fs = PlainFs {}, Disk = WithoutServerNames { folder } {
    var (log, replay) = open_log(folder)
    if replay.model is not none { fail Failure.exists }
    log.append(records.snapshot_record(Model.new(settings), Tally {})) catch e {
      fail saving_failure(e)
    }
  } catch failure {
    notes.print()
    fail failure
  }
}

fn read_log(folder: Path) -> Replay {
  claim if succeeds { is_all_replayed(result) }

  var replay = Replay.new()
  wal.read(folder, log_name, record => {
    claim is_applied_once(record, result)

    replay.apply(record)
  })

  replay
}

pub data Loaded { model: Model, tally: Tally }

// Replays the log without changing it or holding up a trainer. If that takes a snapshot meanwhile,
// the read has to start again.
pub fn load(folder: Path) -> Loaded fails Failure {
  claim never uses files except [files.read]
  claim if succeeds {
    last read_log returned found
      and identical(some(result.model), replayed(found.log))
      and result.tally == last_tally(found.log)
  }

  model_folder.check(folder)
  replay = backoff.retry(
    () => read_log(folder),
    should_retry: e => e.cause is :busy,
    max_attempts: 100,
    first_delay: 1ms,
    max_delay: 100ms,
  ) catch e {
    fail if e.cause is :missing { Failure.no_model } else { opening_failure(e) }
  }

  model = replay.model else fail Failure.no_model
  Loaded { model, tally: replay.tally }
}

// A model that's open for training. While it is, no other process can train that model.
pub unique type Store {
  log: wal.BlockingLog,
  checker: SaveChecker,
  pub readonly model: Model,
  pub readonly tally: Tally,
  saved: ProofOnly<List<Entry>>,  // the entries that were replayed, and then those appended
}
  // The model is never ahead of the log, or behind it.
  claim identical(some(@model), replayed(@saved)) and @tally == last_tally(@saved)

// After a crash, opening a log can copy it from one file to the other, so its writes are checked.
fn open_own_log(folder: Path, files: OwnFiles) -> (wal.BlockingLog, Replay) fails Failure {
  with Fs = PlainFs {}, Disk = CheckedDisk { files } { open_log(folder) } catch failure {
    fail files.real_cause(failure)
  }
}

// Finishes recovering from a crash. Otherwise we could report events as learned that a power
// failure would still take away.
fn repair(edit log: wal.BlockingLog, files: OwnFiles) fails Failure {
  is_repaired = with Disk = CheckedDisk { files } { log.repair() }
  if not is_repaired { fail files.real_cause(:no_room_to_recover) }
}

// A snapshot is due when the log has grown by `snapshot_bytes`, or by the size of the last snapshot
// if that's more.
pub fn open(folder: Path, snapshot_bytes: Int) -> Store fails Failure {
  claim if succeeds {
    any open_log returned (_, found) {
      identical(some(result.model), replayed(found.log)) and result.tally == last_tally(found.log)
    }
  }

  claim if succeeds { last wal.BlockingLog.repair returned true }
  claim never uses files except [files.read, wal.open_blocking, wal.BlockingLog.repair]

  model_folder.check(folder)

  // Opening a log creates it, which a mistyped folder mustn't do.
  if not model_folder.has_written_file(folder) { fail Failure.no_model }

  files = OwnFiles(folder, log_files)
  var (log, replay) = open_own_log(folder, files)
  model = replay.model else fail Failure.no_model
  repair(edit log, files)
  log.set_checkpoint_size(snapshot_bytes)
  checker = SaveChecker(files)
  Store { log, checker, model, tally: replay.tally, saved: proof_only(replay.log) }
}

// Claims can't name the calls of `put`, so they name this.
fn put_record(put: fn([u8]), record: [u8]) { put(record) }

// Saves the events, with the tally that follows them, and then learns them. They're one record, so
// they cost one sync, and a crash keeps all of them or none.
pub fn Store.learn(edit self, batch: [Event], tally: Tally) fails Failure {
  claim if succeeds {
    identical(@model, trained_on(old @model, batch)) and @tally == tally
  }

  // If it fails, it has still learned just what the log took.
  claim if fails {
    if wal.BlockingLog.append returned _ {
      identical(@model, trained_on(old @model, batch)) and @tally == tally
    } else {
      identical(@model, old @model) and @tally == old @tally
    }
  }

  // What's learned or counted is logged, and just once.
  claim if succeeds and (batch.size > 0 or tally != old @tally) {
    wal.BlockingLog.append returned _
  }

  claim before wal.BlockingLog.append(_, record) { record == records.batch_record(batch, tally) }
  claim wal.BlockingLog.append.calls.size <= 1

  // A snapshot takes the place of the whole log, so it has to have this batch too.
  claim before put_record(_, record) {
    wal.BlockingLog.append returned _
      and record == records.snapshot_record(trained_on(old @model, batch), tally)
  }

  // A batch only counts as saved if both files were the folder's own before it, and after it.
  claim before wal.BlockingLog.append(_, _) { SaveChecker.check_before_save returned _ }
  claim if succeeds {
    after wal.BlockingLog.append(_, _) returned _ { SaveChecker.check_after_save returned _ }
  }

  // Only the disk or a moved file can refuse a batch. The model is open and ours, so it's never
  // missing or busy.
  claim if fails {
    wal.BlockingLog.append failed _
      or SaveChecker.check_before_save failed _
      or SaveChecker.check_after_save failed _
  }

  claim if fails failure { failure is :not_saved(_) | :disk(_) | :moved_file(_) }

  if batch.is_empty() and tally == @tally { return }
  @checker.check_before_save()
  @log.append(records.batch_record(batch, tally)) catch e {
    fail @checker.own.real_cause(saving_failure(e))
  }

  @saved = proof_only(@saved + [Entry { content: :batch(batch), tally }])
  @tally = tally
  @model.learn_all(batch)
  with Disk = CheckedDisk { files: @checker.own } {
    @log.checkpoint_if_due(put => {
      claim put_record.calls.size == 1

      put_record(put, records.snapshot_record(@model, @tally))
    })
  }

  @checker.check_after_save()
}
