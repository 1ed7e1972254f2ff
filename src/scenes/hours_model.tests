// Any change of the hours, against a slow model that shares no code with the server.
import server/scenarios { wait }
import ../readings { Level }
import ./harness {
  TestSite, ask, clock_at, history, nine_o_clock, one_monitor, pass_to, read_clock, report,
  set_clock, with_site,
}
import ./hours { change_hours, two_shifts, wrong_shifts }

with scenarios

// The day is cut at these hours, and each piece is either a shift or time off.
type Hour = Int where 0 <= it < 24
data Cut { hour: Hour, is_worked: Bool }
data Roster { first: Hour, others: List<Cut> } where others.size <= 3

// A shift's times are in minutes from the first midnight.
data Minutes { from: Int, to: Int }

// Returns the shifts of the days that a test can reach, in order.
fn Roster.shifts(self) -> List<Minutes> {
  var cuts: List<Cut> = [Cut { hour: @first, is_worked: true }]
  cuts.extend(@others)
  cuts.sort_by(cut => cut.hour)
  cuts.dedup_by(cut => cut.hour)
  var shifts = List<Minutes>()
  for day in -4..9 {
    for i, cut in cuts {
      end = cuts.get(i + 1)?.hour else (cuts[0].hour + 24)
      if not cut.is_worked { continue }
      shifts.push(Minutes { from: (day * 24 + cut.hour) * 60, to: (day * 24 + end) * 60 })
    }
  }

  shifts
}

fn Roster.hours(self) -> Text {
  @shifts()
    .filter(shift => 0 <= shift.from < 24 * 60)
    .map(shift => "{(shift.from / 60).zero_pad(2)}:00-{(shift.to / 60 % 24).zero_pad(2)}:00")
    .join(" ")
}

fn Minutes.has(self, minute: Int) -> Bool { @from <= minute < @to }

fn Minutes.shared_with(self, other: Minutes) -> Int {
  List.filled_by((@to - @from) / 60, i => @from + i * 60).count(minute => other.has(minute))
}

// A crew's shift stays the same one, whatever becomes of its hours. `had` is the hours that it can
// go back to, oldest first.
data Crew {
  hours: Minutes,
  had: List<Minutes> = [],
  is_summed_up: Bool = false,
  has_notice: Bool = false,
}

// The zone's level never changes, so only the shift's length decides its projection.
data Diary {
  level: Level,
  shifts: List<Minutes>,
  now: Int = 6 * 60,
  crews: List<Crew> = [],
  is_stopped: Bool = false,
  notices: Int = 0,
  records: List<Minutes> = [],
}

fn Diary.current(self) -> Minutes? { @shifts.first_where(shift => shift.has(@now)) }

fn Diary.is_over(self) -> Bool {
  @current() is some(shift) and @level.units * (shift.to - shift.from) > 50_000 * 8 * 60
}

fn Diary.change(edit self, roster: Roster) {
  @shifts = roster.shifts()
  var parted = List<Minutes>()
  for edit crew in @crews {
    was = crew.hours
    if @records.has(was) { crew.had.clear() }
    crew.had.push(was)
    if crew.had.last_where(hours => @shifts.has(hours)) is some(back) {
      crew.hours = back
      if crew.is_summed_up { continue }
      parted += @shifts.filter(next => back.to <= next.from < was.to and next.from <= @now)
      continue
    }

    var most = 0
    for shift in @shifts {
      if was.shared_with(shift) <= most { continue }
      most = was.shared_with(shift)
      crew.hours = shift
    }
  }

  for hours in parted { @begin(hours) }
}

fn Diary.begin(edit self, hours: Minutes) {
  if @crews.all(crew => crew.hours != hours or crew.is_summed_up) { @crews.push(Crew { hours }) }
}

fn Diary.end_crossing(edit self) {
  for edit crew in @crews { crew.has_notice = false }
}

fn Diary.review(edit self) {
  if @current() is some(hours) {
    @begin(hours)
    if @is_over() and not @crews.any(crew => crew.hours == hours and crew.has_notice) {
      @notices += 1
      @is_stopped = true
      for edit crew in @crews {
        if crew.hours == hours and not crew.is_summed_up { crew.has_notice = true }
      }
    }
  }

  for edit crew in @crews {
    if crew.is_summed_up or @now < crew.hours.to + 5 { continue }
    crew.is_summed_up = true
    @records.push_unique(crew.hours)
  }
}

fn Minutes.heading(self) -> Text {
  start_time = readings.format_time(nine_o_clock + (@from - 9 * 60) * 60)
  end_time = readings.format_time(nine_o_clock + (@to - 9 * 60) * 60)
  "SHIFT zone=north start={start_time} end={end_time}"
}

fn shift_headings() -> List<Text> {
  history(:shifts).map(line => "{line.cut_text(" eight_hour").0}")
}

fn Diary.check(self) {
  expect history(:stops).size == @notices
  expect ask("STATUS").contains("work=stopped") == @is_stopped
  expect shift_headings().sorted() == @records.map(hours => hours.heading()).sorted()
}

// Two minutes after its end a shift isn't summed up yet, and after thirty it is.
table Delay | minutes: Int {
  short     | 2
  long      | 30
}

table Air    | level: Level {
  dusty      | 0.08
  thick      | 0.5
  borderline | 0.045
}

// Time passes, for an hour or to the shift's end and then a little more. Then come the changes:
// a new file, and a return to one from that many files ago.
data Turn { is_to_end: Bool, delay: Delay, is_resumed: Bool, roster: Roster?, back: Back? = none }
type Back = Int where 1 <= it <= 3
type Turns = List<Turn> where it.size <= 4

test "however the hours change, a shift has one record and a crossing has one notice" (
  air: Air,
  first: Roster,
  turns: Turns,
) {
  with_site(TestSite { ..one_monitor, hours: first.hours(), hold_seconds: 86_400 }, () => {
    var diary = Diary { level: air.level, shifts: first.shifts() }, files: List<Roster> = [first]
    wait(2s)
    last_turn = Turn { is_to_end: true, delay: :long, is_resumed: false, roster: none }
    report("n1", read_clock(), air.level)
    wait(2s)
    diary.review()

    for turn in turns + [last_turn] {
      hour = if turn.is_to_end and diary.current() is some(shift) {
        shift.to
      } else {
        diary.now + 60
      }

      diary.now = hour - hour % 60 + turn.delay.minutes
      set_clock((diary.now - 9 * 60) * 60)
      report("n1", read_clock(), air.level)
      wait(2s)
      diary.review()
      diary.check()

      if turn.is_resumed and diary.is_stopped and not diary.is_over() {
        expect ask("RESUME north swept") == "OK\n"
        diary.is_stopped = false
        diary.end_crossing()
      }

      done = files.size
      if turn.roster is some(roster) { files.push(roster) }
      if turn.back is some(steps) { files.push(files[max(files.size - 1 - steps, 0)]) }
      for roster in files[done..] {
        change_hours(roster.hours(), hold_seconds: 86_400)
        diary.change(roster)
        diary.review()
        diary.check()
      }
    }
  })
}

// This knows nothing of what a change does to a shift. The wrong file has one shift or two, whose
// hours may be anywhere in the day, and it may be followed by a second wrong one.
test "any edit that's undone before a shift is summed up leaves it its one record" {
  set_time_limit(120s)
  with_site(one_monitor.with_hours(two_shifts), () => {
    second = Cut { hour: each(0..8) * 3, is_worked: each(false, true) }
    slip = Roster { first: each(0..6) * 4 + 1, others: [second] }
    wait(2s)
    pass_to(clock_at(each("09:00", "14:02")))
    change_hours(slip.hours())
    if each(false, true) { change_hours(wrong_shifts) }

    // Hours that are long over have a shift summed up at once.
    if not shift_headings().is_empty() { return }
    change_hours(two_shifts)
    for time_of_day in ["15:00", "22:10"] { pass_to(clock_at(time_of_day)) }
    for hours in [Minutes { from: 6 * 60, to: 14 * 60 }, Minutes { from: 14 * 60, to: 22 * 60 }] {
      expect shift_headings().count(heading => heading == hours.heading()) == 1
    }
  })
}
