import error
import sim
import system { FakeDisk, FakeEnv }
import server/state_machine
import ./engine { Engine }
import ./readings { Reading, Second }
import ./state { State }

with Fs, Disk, FileInfo, FileControl = FakeDisk.new(), Env = FakeEnv.new()

// Sends a reading for each of the seconds, and files them two at a time.
fn record_and_file(seconds: [Second]) {
  var archive = Archive { folder: "readings", file_size: 2 }
  for time in seconds {
    reading = Reading { monitor: "a", time, level: 0.5 }
    _ = state_machine.execute(Engine, :record("north", reading)) catch state.Refusal(_) { :done }
    archive.catch_up()
  }
}

// `folder` holds the saved state.
fn run_server(folder: Path, seconds: [Second]) {
  with Engine = state_machine.new() {
    state_machine.run(
      Engine,
      folder,
      State.new,
      execute: engine.execute,
      look_up: engine.look_up,
      serve: () => record_and_file(seconds) catch e { fail error.other("{e}") },
      precheck: engine.precheck,
    )
  }
}

fn file_of(seconds: [Int]) -> Text {
  "time,zone,monitor,level\n" + seconds.map(n => "1970-01-01T00:00:0{n}Z,north,a,0.5\n").join("")
}

test "whatever fails, each reading ends up in exactly one file" {
  simulate(() => sim.with_crashes(() => {
    run_server("state", [1, 2, 3, 4, 5]) catch _ {}
  }))

  Disk.restart(Sim.below(9))
  run_server("state", [1, 2, 3, 4, 5])  // A monitor might send them again after a restart.

  names = io.list_names("readings").filter(name => name.ends_with(".csv")).sorted()
  expect names == ["000001.csv", "000002.csv", "000003.csv"]
  expect names.map(name => io.read("readings/{name}").utf8_lossy())
    == [file_of([1, 2]), file_of([3, 4]), file_of([5])]
}

test "a start on a new state keeps the files of the one that was lost" {
  run_server("lost", [1, 2, 3])
  run_server("new", [4])
  files = io.list_names("readings").map(name => io.read("readings/{name}").utf8_lossy())
  expect files.sorted() == [file_of([1, 2]), file_of([3]), file_of([4])]
}

// A start on the state that an earlier run left, or else on a new one.
data Run { runs_back: Few, readings: Few }
type Few = Int where 0 <= it <= 3
type Runs = List<Run> where it.size <= 5

fn copy_state(from: Path, to: Path) {
  io.make_folders(to)
  for name in io.list_names(from) { io.copy_file("{from}/{name}", "{to}/{name}") }
}

test "whichever backup the server starts on, a reading that was filed stays in a file" (
  runs: Runs,
) {
  io.make_folders("readings")
  var sent = 0
  for at, run in runs {
    earlier = at - 1 - run.runs_back
    if earlier >= 0 { copy_state("state-{earlier}", "state-{at}") }
    run_server("state-{at}", List.filled_by(run.readings, i => sent + i))
    sent += run.readings

    files = io.list_names("readings").map(name => io.read("readings/{name}").utf8_lossy())
    for time in 0..sent {
      expect files.any(file => file.contains(readings.format_time(time)))
    }
  }
}
