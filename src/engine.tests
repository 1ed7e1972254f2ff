// Compares the engine's rules with a slow model, which keeps every reading and shares no code with
// them.
import codec
import ./exposure { Outlook, Rules }
import ./readings { Concentration }
import ./reports
import ./shifts { Shift }

// A "day" begins with two short shifts, and is long enough for them to be summed up.
const day = 400
const shift_seconds = 12

// A step of 2,400 mg/m³ for a whole short shift is an eight-hour average of 1 mg/m³.
const step_units = 2_400 * 1_000_000

type Monitor = a | b | c
type Place = north | south
type Supervisor = ann | bob  // Bob orders the pauses.

type Step =
  | hear(Monitor, Skew, Steps)
  | pass(Wait)
  | near_summing_up
  | next_day
  | long_pause
  | resume(Place, Supervisor)
  | pause(Place, Wait)
  | restart
  | move(Monitor)
  | change(Settings)
  | order(Action, Monitor)

type Skew = Int where -4 <= it <= 2
type Steps = Int where 0 <= it <= 3
type Wait = Int where 1 <= it <= 5

// The longest hold carries a reading into the next day.
table Hold | seconds: Int {
  shortest | 1
  short    | 3
  long     | 7
  longest  | 500
}

data Settings { half_limits: Halves, hold: Hold, window: Window, silence: Silence }
type Halves = Int where 0 <= it <= 5
type Window = Int where 1 <= it <= 13
type Silence = Int where 1 <= it <= 6

fn Settings.limit_units(self) -> Int { @half_limits * 500_000 }

data Heard { place: Place, monitor: Monitor, time: Int, units: Int }
data Figures { measured: Int, missing: Int, dose: Int, recent: Int?, projection: Int? }

// The model knows a shift by its start.
data Area {
  is_stopped: Bool = false,
  notified: Set<Int> = Set(),
  seen: Set<Int> = Set(),
  summaries: Map<Int, Figures> = Map(),
  events: List<Event> = [],
  silent: Set<Monitor> = Set(),
  is_unwatched: Bool = false,
}

data Model {
  settings: Settings,
  now: Int = day,
  started_at: Int = day,
  places: List<Place> = [:north, :north, :south],  // by monitor
  heard: List<Heard> = [],
  areas: List<Area> = [Area {}, Area {}],  // by place
}

fn Model.shift_start(self) -> Int? {
  if @now % day < 2 * shift_seconds { @now - @now % day % shift_seconds } else { none }
}

fn Model.held(self, place: Place, monitor: Monitor, second: Int) -> Int? {
  latest = try @heard.last_where(
    each => each.place == place and each.monitor == monitor and each.time <= second
  )
  if second - latest.time < @settings.hold.seconds { latest.units } else { none }
}

// When the monitor was withdrawn or restored there, by the history.
fn Model.times_of(self, action: Action, place: Place, monitor: Monitor) -> List<Int> {
  @areas[Int(place)].events
    .filter(
      event => event.decision is :service_change(order, _)
        and order.action == action
        and order.monitor == monitor.name
    )
    .map(event => Int(event.time))
}

fn Model.is_withdrawn(self, place: Place, monitor: Monitor) -> Bool {
  @times_of(:withdraw, place, monitor).size > @times_of(:restore, place, monitor).size
}

fn Model.is_left_out(self, place: Place, monitor: Monitor, second: Int) -> Bool {
  @times_of(:withdraw, place, monitor).count(time => time < second)
    > @times_of(:restore, place, monitor).count(time => time <= second)
}

fn Model.level(self, place: Place, second: Int) -> Int? {
  Monitor.all
    .filter(monitor => not @is_left_out(place, monitor, second))
    .filter_map(monitor => @held(place, monitor, second))
    .max()
}

fn Model.monitors(self, place: Place) -> List<Monitor> {
  Monitor.all.filter(monitor => @places[Int(monitor)] == place)
}

fn Model.in_service(self, place: Place) -> List<Monitor> {
  @monitors(place).filter(monitor => not @is_withdrawn(place, monitor))
}

fn Model.live(self, place: Place) -> List<Monitor> {
  @in_service(place).filter(monitor => @held(place, monitor, @now) is not none)
}

fn Model.measured(self, place: Place, from: Int, through: Int) -> List<Int> {
  List.filled_by(through + 1 - from, i => @level(place, from + i)).filter_map(level => level)
}

fn Model.figures(self, place: Place, start: Int) -> Figures {
  through = min(@now, start + shift_seconds - 1)
  past = @measured(place, start, through)
  missing = through + 1 - start - past.size
  if past.is_empty() {
    return Figures { measured: 0, missing, dose: 0, recent: none, projection: none }
  }

  var last = through
  while @level(place, last) is none { last -= 1 }
  window = @measured(place, max(start, last - @settings.window + 1), last)
  recent = window.sum() / window.size
  known = past + List.filled(start + shift_seconds - 1 - through, recent)
  projection = (known.sum() * shift_seconds).ceil_div(8 * 3_600 * known.size)
  Figures { measured: past.size, missing, dose: past.sum(), recent, projection }
}

fn Model.current(self, place: Place) -> Figures? { @figures(place, try @shift_start()) }

fn Model.conditions(self, monitors: [Name]) -> Conditions {
  shift = @shift_start().map(start => Shift { start, end: start + shift_seconds })
  rules = Rules {
    limit: Concentration.units(@settings.limit_units()),
    hold_seconds: @settings.hold.seconds,
    recent_seconds: @settings.window,
    silent_seconds: @settings.silence,
  }

  Conditions(@now, shift, rules, monitors)
}

fn Model.conditions_in(self, place: Place) -> Conditions {
  names: List<Name> = @monitors(place).map(monitor => monitor.name)
  @conditions(names)
}

fn Model.add_event(edit self, place: Place, decision: Decision) -> Answer {
  number = @areas.sum(area => area.events.size) + 1
  event = Event { number, zone: place.name, time: @now, decision }
  @areas[Int(place)].events.push(event)
  :decided(event)
}

// The pause that's in force, by the history: the last one, if no resumption has followed.
fn Model.pause_in(self, place: Place) -> Pause? {
  latest =
    try @areas[Int(place)].events.last_where(event => event.decision is :pause(_) | :resumption(_))
  if latest.decision is :pause(pause) { pause } else { none }
}

fn Model.work(self, place: Place) -> zones.Work {
  if @areas[Int(place)].is_stopped { return :stopped }
  if @pause_in(place) is none { :allowed } else { :paused }
}

fn Model.begin_pause(edit self, place: Place, pause: Pause) -> Answer? {
  if @work(place) is :allowed { @add_event(place, :pause(pause)) } else { none }
}

fn Model.end_pause(edit self, place: Place) -> Answer? {
  pause = try @pause_in(place)
  if @work(place) is :stopped or @now < pause.until { return none }
  @resume(place, pause.supervisor, "pause ended")
}

fn Model.resume(edit self, place: Place, supervisor: Str, reason: Reason) -> Answer? {
  if @work(place) is :allowed { return none }
  figures = @current(place)
  if figures?.projection is some(units) and units > @settings.limit_units() { return none }
  if @live(place).is_empty() or @live(place) != @in_service(place) { return none }
  if @work(place) is :stopped and @pause_in(place) is some(pause) {
    if @now < pause.until and supervisor != pause.supervisor { return none }
  }

  edit area = @areas[Int(place)]
  area.is_stopped = false
  area.notified.clear()
  recent = figures?.recent.map(units => Concentration.units(units))
  @add_event(place, :resumption(events.Resumption { supervisor, reason, recent }))
}

// Returns the notice, if there is one.
fn Model.review(edit self, place: Place) -> Answer? {
  start = try @shift_start()
  figures = @figures(place, start)
  projection = try figures.projection
  limit = @settings.limit_units()
  edit area = @areas[Int(place)]
  if projection <= limit or not area.notified.add(start) { return none }
  area.is_stopped = true
  stop = events.Stop {
    projection: Concentration.units(projection),
    limit: Concentration.units(limit),
    recent: Concentration.units(try figures.recent),
  }

  @add_event(place, :stop(stop))
}

fn Model.change_service(edit self, monitor: Monitor, order: Order) -> Answer? {
  place = @places[Int(monitor)]
  if @is_withdrawn(place, monitor) != (order.action is :restore) { return none }
  if order.action is :withdraw {
    if @live(place).all(other => other == monitor) { return none }
    @areas[Int(place)].silent.swap_remove(monitor)
  }

  @areas[Int(place)].is_unwatched = false
  level = @held(place, monitor, @now).map(units => Concentration.units(units))
  @add_event(place, :service_change(order, level))
}

// Returns the news, if there is any.
fn Model.check(edit self, monitor: Monitor) -> Answer? {
  place = @places[Int(monitor)]
  if @is_withdrawn(place, monitor) { return none }
  if @areas[Int(place)].silent.has(monitor) {
    if not @live(place).has(monitor) { return none }
    @areas[Int(place)].silent.swap_remove(monitor)
    return @add_event(place, :heard(monitor.name))
  }

  bounds = [try @shift_start(), @started_at] + @times_of(:restore, place, monitor)
  for ago in 0..@settings.silence {
    if bounds.any(bound => @now - ago < bound) { return none }
    if @held(place, monitor, @now - ago) is not none { return none }
  }

  @areas[Int(place)].silent.add(monitor)
  last = @heard.last_where(each => each.place == place and each.monitor == monitor)?.time
  @add_event(place, :silence(monitor.name, last))
}

// Returns the news, if there is any.
fn Model.check_unwatched(edit self, place: Place) -> Answer? {
  was_unwatched = @areas[Int(place)].is_unwatched
  @areas[Int(place)].is_unwatched = @in_service(place).is_empty()
  if was_unwatched or not @in_service(place).is_empty() {
    none
  } else {
    @add_event(place, :unwatched)
  }
}

fn Model.sum_up(edit self, place: Place) {
  if @shift_start() is some(start) { @areas[Int(place)].seen.add(start) }
  for start in @areas[Int(place)].seen.keys() {
    if @now < start + shift_seconds + 300 or @areas[Int(place)].summaries.has(start) { continue }
    figures = @figures(place, start)
    @areas[Int(place)].summaries[start] = figures
  }
}

// Returns none if the command is refused.
fn submit(edit state: State, command: Command) -> Answer? {
  precheck(state, command) catch _ { return none }
  execute(edit state, command) catch _ { return none }
}

fn take_step(edit state: State, edit model: Model, step: Step) {
  match step {
    :hear(monitor, skew, steps) => {
      place = model.places[Int(monitor)]
      heard = Heard { place, monitor, time: model.now + skew, units: steps * step_units }
      is_new = model.heard.all(each => each.monitor != monitor or each.time < heard.time)
      if is_new { model.heard.push(heard) }
      level = Concentration.units(heard.units)
      reading = Reading { monitor: monitor.name, time: heard.time, level }
      expect (submit(edit state, :record(place.name, reading)) is not none) == is_new
    }
    :pass(seconds) => model.now += seconds
    :near_summing_up => model.now += max(shift_seconds + 299 - model.now % day, 0)
    :next_day => model.now += day - model.now % day
    :long_pause => model.now += 233 * day  // Nearly 26 hours, after which readings are forgotten.
    :resume(place, supervisor) => {
      command: Command = :resume(place.name, model.conditions_in(place), supervisor.name, "swept")
      expect submit(edit state, command) == model.resume(place, supervisor.name, "swept")
    }
    :pause(place, seconds) => {
      pause = Pause { until: model.now + seconds, supervisor: "bob", reason: "wall" }
      answer = submit(edit state, :begin_pause(place.name, model.now, pause))
      expect answer == model.begin_pause(place, pause)
    }
    :order(action, monitor) => {
      place = model.places[Int(monitor)]
      order = Order { action, monitor: monitor.name, supervisor: "ann", reason: "due" }
      answer = submit(edit state, :change_service(place.name, model.conditions_in(place), order))
      expect answer == model.change_service(monitor, order)
    }
    :restart => {
      state = bytes.try_decode<State>(bytes.encode(state)) else panic("it didn't load")
      model.started_at = model.now
    }
    :move(monitor) => {
      edit place = model.places[Int(monitor)]
      place = if place is :north { :south } else { :north }
      for each in Place.all {
        monitors = model.conditions_in(each).monitors
        if monitors.is_empty() { continue }  // It has left the site file.
        answer = submit(edit state, :check_unwatched(each.name, model.now, monitors))
        expect (answer else :done) == (model.check_unwatched(each) else :done)
      }
    }
    :change(settings) => model.settings = settings
  }
}

fn review_both(edit state: State, edit model: Model, place: Place) {
  answer = submit(edit state, :review(place.name, model.conditions(monitors: [])))
  expect (answer else :done) == (model.review(place) else :done)
  model.sum_up(place)
}

fn check_both(edit state: State, edit model: Model, monitor: Monitor) {
  place = model.places[Int(monitor)]
  command: Command =
    :check_monitor(place.name, monitor.name, model.conditions(monitors: []), model.started_at)
  expect (submit(edit state, command) else :done) == (model.check(monitor) else :done)
}

fn end_pause_in_both(edit state: State, edit model: Model, place: Place) {
  answer = submit(edit state, :end_pause(place.name, model.conditions_in(place)))
  expect answer == model.end_pause(place)
}

fn figures_of(outlook: Outlook) -> Figures {
  Figures {
    measured: outlook.so_far.measured,
    missing: outlook.so_far.missing,
    dose: outlook.so_far.dose,
    recent: outlook.recent?.units,
    projection: outlook.projection()?.units,
  }
}

fn compare(state: State, model: Model, place: Place) {
  area = model.areas[Int(place)]
  :status(found) = look_up(state, :status(place.name, model.conditions_in(place))) else wrong_view()
  expect found.work == model.work(place)
  until = model.pause_in(place)?.until
  expect found.until == if (until else 0) > model.now { until } else { none }
  expect found.live == model.live(place).size and found.in_service == model.in_service(place).size
  expect found.outlook.map(outlook => figures_of(outlook)) == model.current(place)

  :history(some(past)) = look_up(state, :history(place.name)) else wrong_view()
  expect past.events == area.events
  summaries = past.shifts.map((shift, ending) => (Int(shift.start), figures_of(ending)))
  expect Map.of_pairs(summaries) == area.summaries
}

fn follow(settings: Settings, steps: List<Step>) {
  var state = State.new(), model = Model { settings }
  for step in steps + [:next_day] {
    take_step(edit state, edit model, step)
    for place in Place.all { review_both(edit state, edit model, place) }
    for monitor in Monitor.all { check_both(edit state, edit model, monitor) }
    for place in Place.all { end_pause_in_both(edit state, edit model, place) }
    for place in Place.all { compare(state, model, place) }
  }
}

test "the engine agrees with the model" (settings: Settings, steps: List<Step>) {
  follow(settings, steps)
}

// One second in north. Steps that are drawn freely seldom leave a monitor with cover.
data Beat {
  a: Steps?,
  b: Steps?,
  skew: Skew,
  order: (Action, Bool)?,
  is_resumed: Bool,
  is_b_away: Bool,
}

test "the engine agrees with the model while monitors go in and out of service" (
  settings: Settings,
  beats: List<Beat>,
) {
  var steps = List<Step>()
  for beat in beats {
    if beat.a is some(level) { steps.push(:hear(:a, beat.skew, level)) }
    if beat.b is some(level) { steps.push(:hear(:b, 0, level)) }
    if beat.order is some((action, is_a)) {
      steps.push(:order(action, if is_a { :a } else { :b }))
    }

    if beat.is_b_away { steps += [:move(:b), :move(:b)] }
    if beat.is_resumed { steps.push(:resume(:north, :ann)) }
    steps.push(:pass(1))
  }

  follow(settings, steps)
}

// One second in north. Steps that are drawn freely seldom leave both monitors live as a pause ends.
data PauseBeat { levels: (Steps, Steps)?, pause: Wait?, resumed_by: Supervisor? }

test "the engine agrees with the model while a zone is paused" (
  settings: Settings,
  beats: List<PauseBeat>,
) {
  var steps = List<Step>()
  for beat in beats {
    if beat.levels is some((a, b)) { steps += [:hear(:a, 0, a), :hear(:b, 0, b)] }
    if beat.resumed_by is some(supervisor) { steps.push(:resume(:north, supervisor)) }
    if beat.pause is some(seconds) { steps.push(:pause(:north, seconds)) }
    steps.push(:pass(1))
  }

  follow(settings, steps)
}

// One second, after which the clock goes back by `rewind` and catches up again.
data Tick { heard: Steps?, is_resumed: Bool, rewind: Rewind }
type Rewind = Int where 0 <= it <= 30

test "going over the same seconds again gives no notice, and lets nobody back in" (
  settings: Settings,
  ticks: List<Tick>,
) {
  // The model isn't told that the clock went back. North's one monitor is a.
  var state = State.new(), model = Model { settings, places: [:north, :south, :south] }
  var last_over = 0
  for tick in ticks {
    if tick.heard is some(steps) { take_step(edit state, edit model, :hear(:a, 0, steps)) }
    review_both(edit state, edit model, :north)
    if tick.is_resumed { take_step(edit state, edit model, :resume(:north, :ann)) }

    is_over = model.current(:north)?.projection is some(units) and units > settings.limit_units()
    if is_over { last_over = model.now }
    for now in model.now - tick.rewind..=model.now {
      conditions = Model { settings, now }.conditions(monitors: ["a"])
      expect submit(edit state, :review("north", conditions)) is none | some(:done)
      if now <= last_over {
        expect submit(edit state, :resume("north", conditions, "ann", "swept")) is none
      }
    }

    model.now += 1
  }
}

// A state with version 1 of Zone. Zone z read 0.08 at second 0, and its shift was then lengthened
// from eight hours to ten, so it has both open, and a notice for each.
const version_1 = "855a033566d674eed45cf100a102c579d7df832774447cd8c641611a80380100417a62417a852f16"
  + "844264671aacecd082241ff46119a08c0060a202241ff4611980700019a08c0001624161819aafa1"
  + "02447cd8c61a8038010000a204766b86c4d8c6d7df01c1b6e1830b04c99deeeb1a8038011a803801"
  + "1950c300417a02c1b6e1830b04c99deeeb1a8038011aa086011950c301417a"

test "a state that an earlier build saved keeps its crossing, and has one record of its shift" {
  var state = load(version_1)
  shift = Shift { start: 0, end: 36_000 }
  rules = Rules { limit: 0.05, hold_seconds: 60, recent_seconds: 300 }
  state.move_shifts(Moves { offered: [shift] })
  expect state.review("z", Conditions(now: 2, shift, rules, monitors: [])) is none
  expect state.zones["z"].is_stopped and state.events.size == 2 and state.unlogged == 0

  _ = state.review("z", Conditions(now: 40_000, shift: none, rules, monitors: []))
  expect state.zones["z"].finished_shifts.keys() == [shift]
  expect state.zones["z"].finished_shifts[shift].so_far.measured == 60
}

// A state with version 1 of State. Zones a and b each read 0.08 at second 10, and were resumed at
// 20 for the reason "...". In the next shift, a read 0.08 at 28,810 and dipped to 0.01 at 28,820.
const state_version_1 =
  "865a033566d674eed4fee55cf100a602c579d7df832774447cd8c641611a8038010a416183277444"
    + "7cd8c64161191027144161832774447cd8c641611a803801198a704161832774447cd8c641611910"
    + "271994704161832774447cd8c641621a8038010a4162832774447cd8c64162191027144162644161"
    + "8700002f168442646714901aacecd0026060a202241ff461198070001900e1198070199470016241"
    + "61819aafa402447cd8c61a8038010a191027141a803801198a7019102719947041628700002f1684"
    + "42646714901aacecd0026060a102241ff461198070001400624162819aafa202447cd8c61a803801"
    + "0a191027140005a504766b86c4d8c6d7df01c1b6e1830b04c99deeeb1a8038011a8038011950c30a"
    + "416102c10582830b040e24baa619102743616e6e432e2e2e14416103c1b6e1830b04c99deeeb1a80"
    + "38011a8038011950c3198a70416104c1b6e1830b04c99deeeb1a8038011a8038011950c30a416205"
    + "c10582830b040e24baa619102743616e6e432e2e2e144162"

fn load(hex: Str) -> State {
  saved = codec.from_hex(hex) else panic("it isn't hex")
  bytes.try_decode<State>(saved) else panic("it didn't load")
}

// The conditions under which that state was saved.
fn saved_conditions(now: Second) -> Conditions {
  start = now - now % 28_800
  rules = Rules { limit: 0.05, hold_seconds: 60, recent_seconds: 1 }
  Conditions(now, shift: Shift { start, end: start + 28_800 }, rules, monitors: [])
}

test "a zone that an earlier build resumed is stopped again only by the dust since then" {
  var state = load(state_version_1)
  expect state.review("b", saved_conditions(19)) is none
  state.record("b", Reading { monitor: "b", time: 21, level: 0.08 })
  expect state.review("b", saved_conditions(21)) is not none
}

test "a zone that an earlier build left in a dip has had its notice for that shift alone" {
  var state = load(state_version_1)
  state.record("a", Reading { monitor: "a", time: 28_821, level: 0.08 })
  expect state.zones["a"].is_over(saved_conditions(28_821))
  expect state.review("a", saved_conditions(28_821)) is none

  state.record("a", Reading { monitor: "a", time: 57_600, level: 0.08 })
  expect state.review("a", saved_conditions(57_600)) is not none
}

test "a reason that an earlier build saved stays in the history, though it has no letter" {
  past = load(state_version_1).history("b") else panic("no history")
  expect reports.history_lines("b", past)[1]
    == `RESUME 5 zone=b time=1970-01-01T00:00:20Z recent=0.01 by="ann" reason="..."`
}

// A state with version 2 of Zone. At second 10, zone a was stopped, ann paused b until 70, and b1
// was withdrawn. At 500, b2 was reported silent.
const zone_version_2 =
  "8700005a033566d674eed4fee55cf10200a402c579d7df832774447cd8c64261311a8038010a4161"
    + "832774447cd8c64261321a8038010a4161832774447cd8c64262311910270a4162832774447cd8c6"
    + "4262321910270a41626441618b00002f1684425f471a4e6467149009a31aacecd034e902a102241f"
    + "f46119807000606000a102241ff461198070000ae00164426131819aafa102447cd8c61a8038010a"
    + "426132819aafa102447cd8c61a8038010a6041628b00002f1684425f471a4e6467149009a31aacec"
    + "d034e90260606242623182a433d6890a6000a102241ff4611980700000830e24fa9bbaa643616e6e"
    + "18464477616c6c0064426231819aafa102447cd8c61910270a426232819aafa102447cd8c6191027"
    + "0a6242623282f8bb60bd0a19f4010004a404766b86c4d8c6d7df01c1b6e1830b04c99deeeb1a8038"
    + "011a8038011950c30a416102c109a3830e24fa9bbaa643616e6e18464477616c6c0a416203c24f0f"
    + "840e242774baa69bea43616e6e42623143647565c0399c1910270a416204c2ff264262320a19f401"
    + "4162"

test "a state from before shifts kept their earlier hours has all that it had" {
  var state = load(zone_version_2)
  expect state.review("a", saved_conditions(11)) is none and state.zones["a"].is_stopped
  b = state.zones["b"]
  expect b.pause?.until == 70 and b.is_withdrawn("b1") and b.outages.keys() == ["b2"]

  _ = state.review("a", saved_conditions(30_000))
  expect state.zones["a"].finished_shifts.values().map(ending => ending.so_far.measured) == [60]
}

// Commands that an earlier build logged, and the state that it saved after them. Zone a was stopped
// by a1, a2 was withdrawn, the shift was lengthened to ten hours, and a1 left the site file.
const logged_commands =
  "65c2fc014161832774447cd8c64261311a8038010ac2b6504161842f27434146b246c784dd0d5050"
    + "a980eeeb01183c18781950c3600a82241ff46119807000c377394161842f27434146b246c784dd0d"
    + "5050a980eeeb01183c18781950c3624261314261320a82241ff46119807000840e242774baa69bea"
    + "43616e6e42613243647565c0399cc114d9822c9bc1f66282241ff4611980700082241ff46119a08c"
    + "00a102241ff46119a08c00c3c23c41611461426132"

const zone_version_3 =
  "8700005a033566d674eed4fee55cf10200a102c579d7df832774447cd8c64261311a8038010a4161"
    + "6241618c00002f167b2f84425f471a4e6467398609a31aacecd034e903a102cb05eaa082241ff461"
    + "19a08c00a102241ff4611980700001606242613282a433d6890a6000a102cb05eaa082241ff46119"
    + "a08c00a102241ff461198070000ae00162426131819aafa102447cd8c61a8038010a600003a30476"
    + "6b86c4d8c6d7df01c1b6e1830b04c99deeeb1a8038011a8038011950c30a416102c24f0f840e2427"
    + "74baa69bea43616e6e42613243647565c0399ce00a416103c0f568144161"

test "the commands that an earlier build logged give the very state that it saved" {
  logged = codec.from_hex(logged_commands) else panic("it isn't hex")
  commands = bytes.try_decode<List<Command>>(logged) else panic("they didn't load")
  var state = State.new()
  for command in commands { expect submit(edit state, command) is not none }

  expect state == load(zone_version_3) and codec.hex(bytes.encode(state)) == zone_version_3
  expect state.events.size == 3 and state.zones["a"].has_notice(Shift { start: 0, end: 36_000 })
}

test "a notice and its acknowledgment aren't refused when memory is short" (
  conditions: Conditions,
) {
  expect not may_grow(:review("north", conditions)) and not may_grow(:acknowledge(1))
  expect not may_grow(:close_batch(1, 1)) and not may_grow(:end_pause("north", conditions))
  expect may_grow(:record("north", Reading { monitor: "n1", time: 0, level: 0 }))
}
