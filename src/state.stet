// Everything that's saved, and the commands that change it. A restart runs the logged commands
// again, so each command carries all that it depends on.
import bytes { Bytes }
import server/state_machine
import ./readings { Name, Reading }
import ./tracks { Sample, Track }

pub shared port Engine = state_machine.Machine<State, Command, Query, Answer, Refusal, Lines>

pub type State { tracks: Map<Name, Track> = Map() }
pub State is Bytes

pub type Command = record(Reading)
pub Command is Bytes

pub type Answer = done
pub type Refusal = stale
pub type Query = monitors
pub type Lines = List<Text>

pub fn State.new() -> State { State {} }

pub fn State.execute(edit self, command: Command) -> Answer fails Refusal {
  match command {
    :record(reading) => @record(reading)
  }

  :done
}

fn State.record(edit self, reading: Reading) fails Refusal {
  if @tracks.get(reading.monitor) is some(known) and known.has_reached(reading.time) { fail :stale }
  edit track = @tracks.get_or_insert(reading.monitor, Track.new())
  track.add(Sample { time: reading.time, level: reading.level })
}

pub fn State.look_up(self, query: Query) -> Lines {
  match query {
    :monitors => @tracks.filter_map((monitor, track) => {
      latest = try track.samples.last()
      "{monitor} time={readings.format_time(latest.time)} level={readings.format_level(latest.level)}"
    })
  }
}
