import error
import sim
import system { FakeDisk }
import server/state_machine
import ./engine { Engine }
import ./readings { Reading }
import ./state { State }

with Fs, Disk, FileInfo, FileControl = FakeDisk.new()

// Sends five readings, as their monitor might again after a restart, and files them two at a time.
fn record_and_file() {
  var archive = Archive { folder: "readings", file_size: 2 }
  for time in 1..=5 {
    reading = Reading { monitor: "a", time, level: 0.5 }
    _ = state_machine.execute(Engine, :record("north", reading)) catch state.Refusal(_) { :done }
    archive.catch_up()
  }
}

fn run_server() {
  with Engine = state_machine.new() {
    state_machine.run(
      Engine,
      "state",
      State.new,
      execute: engine.execute,
      look_up: engine.look_up,
      serve: () => record_and_file() catch e { fail error.other("{e}") },
      precheck: engine.precheck,
    )
  }
}

fn file_of(seconds: [Int]) -> Text {
  "time,zone,monitor,level\n" + seconds.map(n => "1970-01-01T00:00:0{n}Z,north,a,0.5\n").join("")
}

test "whatever fails, each reading ends up in exactly one file" {
  simulate(() => sim.with_crashes(() => {
    run_server() catch _ {}
  }))

  Disk.restart(Sim.below(9))
  run_server()

  names = io.list_names("readings").filter(name => name.ends_with(".csv")).sorted()
  expect names == ["000001.csv", "000002.csv", "000003.csv"]
  expect names.map(name => io.read("readings/{name}").utf8_lossy())
    == [file_of([1, 2]), file_of([3, 4]), file_of([5])]
}
