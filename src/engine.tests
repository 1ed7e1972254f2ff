// Compares the engine's rules with a slow model, which keeps every reading and shares no code with
// them.
import codec
import ./exposure { Rules }
import ./readings { Concentration }
import ./shifts { Shift }

// A "day" begins with two short shifts, and is long enough for them to be summed up.
const day = 400
const shift_seconds = 12
const hold = 3
const window = 4

// A step of 2,400 mg/m³ for a whole short shift is an eight-hour average of 1 mg/m³.
const step_units = 2_400 * 1_000_000
const limit_units = 1_000_000

type Monitor = a | b | c
type Step = hear(Monitor, Skew, Steps) | pass(Pause) | next_day | resume | restart

type Skew = Int where -4 <= it <= 2
type Steps = Int where 0 <= it <= 3
type Pause = Int where 1 <= it <= 5

data Heard { monitor: Monitor, time: Int, units: Int }

data Model {
  now: Int = day,
  heard: List<Heard> = [],
  is_stopped: Bool = false,
  was_over_in: Int? = none,
}

fn Model.shift_start(self) -> Int? {
  if @now % day < 2 * shift_seconds { @now - @now % day % shift_seconds } else { none }
}

fn Model.level(self, second: Int) -> Int? {
  Monitor.all
    .filter_map(monitor => {
      latest = try @heard.last_where(each => each.monitor == monitor and each.time <= second)
      if second - latest.time < hold { latest.units } else { none }
    })
    .max()
}

fn Model.measured(self, from: Int, through: Int) -> List<Int> {
  List.filled_by(through + 1 - from, i => @level(from + i)).filter_map(level => level)
}

fn Model.is_over(self) -> Bool {
  start = @shift_start() else return false
  var last = @now
  while last >= start and @level(last) is none { last -= 1 }
  if last < start { return false }

  recent = @measured(max(start, last - window + 1), last)
  future = List.filled(start + shift_seconds - 1 - @now, recent.sum() / recent.size)
  known = @measured(start, @now) + future
  known.sum() * shift_seconds > limit_units * 8 * 3_600 * known.size
}

fn Model.conditions(self) -> Conditions {
  shift = @shift_start().map(start => Shift { start, end: start + shift_seconds })
  limit = Concentration.units(limit_units)
  Conditions {
    now: @now,
    shift,
    rules: Rules { limit, hold_seconds: hold, recent_seconds: window },
  }
}

// Returns none if the command is refused.
fn submit(edit state: State, command: Command) -> Answer? {
  precheck(state, command) catch _ { return none }
  execute(edit state, command) catch _ { return none }
}

fn take_step(edit state: State, edit model: Model, step: Step) {
  match step {
    :hear(monitor, skew, steps) => {
      heard = Heard { monitor, time: model.now + skew, units: steps * step_units }
      is_new = model.heard.all(each => each.monitor != monitor or each.time < heard.time)
      if is_new { model.heard.push(heard) }
      level = Concentration.units(heard.units)
      reading = Reading { monitor: monitor.name, time: heard.time, level }
      expect (submit(edit state, :record("z", reading)) is not none) == is_new
    }
    :pass(seconds) => model.now += seconds
    :next_day => model.now += day - model.now % day
    :resume => {
      may_resume = model.is_stopped and not model.is_over()
      if may_resume { model.is_stopped = false }
      answer = submit(edit state, :resume("z", model.conditions(), "ann", "swept"))
      expect (answer is not none) == may_resume
    }
    :restart => state = bytes.try_decode<State>(bytes.encode(state)) else panic("it didn't load")
  }
}

fn review_both(edit state: State, edit model: Model) {
  over_in = if model.is_over() { model.shift_start() } else { none }
  has_crossed = over_in is not none and over_in != model.was_over_in
  model.was_over_in = over_in
  if has_crossed { model.is_stopped = true }

  answer = submit(edit state, :review("z", model.conditions()))
  expect (answer is some(:decided(_))) == has_crossed
  expect state.zones["z"].is_stopped == model.is_stopped
}

test "the engine agrees with the model" (steps: List<Step>) {
  var state = State.new(), model = Model {}
  for step in steps {
    take_step(edit state, edit model, step)
    review_both(edit state, edit model)

    zone = state.zones["z"]
    if model.shift_start() is some(start) {
      tally = (zone.outlook(model.conditions()) else panic("a shift has an outlook")).so_far
      measured = model.measured(start, model.now)
      expect tally.measured == measured.size and tally.dose == measured.sum()
    }

    for shift, ending in zone.finished_shifts {
      measured = model.measured(shift.start, shift.end - 1)
      expect ending.so_far.measured == measured.size and ending.so_far.dose == measured.sum()
    }
  }
}

// A state with version 1 of Zone. Zone z read 0.08 at second 0, and its shift was then lengthened
// from eight hours to ten, so it has both open, and a notice for each.
const version_1 = "855a033566d674eed45cf100a102c579d7df832774447cd8c641611a80380100417a62417a852f16"
  + "844264671aacecd082241ff46119a08c0060a202241ff4611980700019a08c0001624161819aafa1"
  + "02447cd8c61a8038010000a204766b86c4d8c6d7df01c1b6e1830b04c99deeeb1a8038011a803801"
  + "1950c300417a02c1b6e1830b04c99deeeb1a8038011aa086011950c301417a"

test "a state that an earlier build saved keeps its crossing, and has one record of its shift" {
  saved = codec.from_hex(version_1) else panic("it isn't hex")
  var state = bytes.try_decode<State>(saved) else panic("it didn't load")
  shift = Shift { start: 0, end: 36_000 }
  rules = Rules { limit: 0.05, hold_seconds: 60, recent_seconds: 300 }
  state.move_shifts(Moves {
    by_old_shift: Map.of_pairs([(Shift { start: 0, end: 28_800 }, shift)]),
  })

  expect state.review("z", Conditions { now: 2, shift, rules }) is none
  expect state.zones["z"].is_stopped and state.events.size == 2

  _ = state.review("z", Conditions { now: 40_000, shift: none, rules })
  expect state.zones["z"].finished_shifts.keys() == [shift]
  expect state.zones["z"].finished_shifts[shift].so_far.measured == 60
}
