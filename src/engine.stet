// The commands and queries that reach the saved state. A restart runs the logged commands again, so
// each command carries all that it depends on.
import bytes { Bytes }
import server/state_machine
import ./readings { Name, Reading }
import ./state { Refusal, State }
import ./tracks { Sample }

pub shared port Engine = state_machine.Machine<State, Command, Query, Answer, Refusal, View>

pub type Command = record(zone: Name, reading: Reading)
pub Command is Bytes

pub type Answer = done

pub fn execute(edit state: State, command: Command) -> Answer fails Refusal {
  match command {
    :record(zone, reading) => state.record(zone, reading)
  }

  :done
}

// Keeps the commands that would change nothing out of the log.
pub fn precheck(state: State, command: Command) fails Refusal {
  match command {
    :record(_, reading) => if state.is_stale(reading) { fail :stale }
  }
}

// Each query is answered by the view of the same name.
pub type Query = latest(zone: Name, monitor: Name)
pub type View = latest(Sample?)

pub fn look_up(state: State, query: Query) -> View {
  match query {
    :latest(zone, monitor) => :latest(state.zones.get(zone)?.tracks.get(monitor)?.samples.last())
  }
}

pub fn latest_sample(zone: Name, monitor: Name) -> Sample? {
  :latest(sample) = state_machine.look_up(Engine, :latest(zone, monitor))
  sample
}
