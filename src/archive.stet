// Moves the readings into numbered CSV files, so that keeping all of them doesn't fill memory.
import io
import logging
import tasks
import ./engine
import ./readings { format_level, format_time }
import ./state { Batch }

const readings_per_file = 10_000
const interval = 1m

type Archive {
  folder: Path,
  file_size: Size,
  last_saved: (Size, Size)? = none,  // a file's number, and how many readings it had
}

// Runs until it's canceled.
pub fn run(folder: Path) {
  var archive = Archive { folder, file_size: readings_per_file }
  loop {
    archive.catch_up() catch e {
      if not tasks.is_canceled() { logging.error("can't file the readings", [("error", "{e}")]) }
    }

    if tasks.sleep(interval) is not :woke { return }
  }
}

// The newest file is written again as it grows. Its readings leave the state only once it's full
// and on disk, so after a crash at any point it's just written once more.
fn Archive.catch_up(edit self) {
  loop {
    batch = engine.unfiled(@file_size)
    size = batch.entries.size
    if size > 0 and @last_saved != (batch.number, size) {
      save(@folder, batch)
      @last_saved = (batch.number, size)
    }

    if size < @file_size { return }
    engine.close_batch(batch.number, size)
  }
}

fn save(folder: Path, batch: Batch) {
  var text = "time,zone,monitor,level\n"
  for entry in batch.entries {
    reading = entry.reading
    text.add(
      "{format_time(reading.time)},{entry.zone},{reading.monitor},{format_level(reading.level)}\n"
    )
  }

  io.make_folders(folder)
  name = batch.number.zero_pad(6)
  path: Path = "{folder}/{name}.csv"

  // If the state was restored from a backup, or lost, the file may have readings that it lacks.
  if io.exists(path) and not text.bytes.starts_with(io.read(path)) { set_aside(path, folder, name) }
  io.save(path, text)
}

fn set_aside(path: Path, folder: Path, name: Str) {
  var count = 1
  while io.exists("{folder}/{name}-earlier-{count}.csv") { count += 1 }
  io.rename_new(path, "{folder}/{name}-earlier-{count}.csv")
  logging.warn("set aside a file of readings that the saved state lacks", [("file", "{path}")])
}
