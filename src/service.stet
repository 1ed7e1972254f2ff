// When one monitor has been out of service in one zone.
import bytes { Bytes }
import ./readings { Level, Second }

// The monitor is left out of the seconds between these two, and counts in both of them.
pub data Absence { withdrawn_at: Second, restored_at: Second }

pub type Service {
  pub readonly withdrawn_at: Second? = none,  // none while it's in service
  pub readonly absences: List<Absence> = [],  // those that have ended
}

pub Service is Bytes

pub fn Service.new() -> Service { Service {} }

pub fn Service.leaves_out(self, second: Int) -> Bool {
  (@withdrawn_at is some(time) and time < second) or @was_absent(second)
}

fn Service.was_absent(self, second: Int) -> Bool {
  @absences.any(absence => absence.withdrawn_at < second < absence.restored_at)
}

// The time of its last restoration, or 0 if it has had none.
pub fn Service.restored_at(self) -> Second { @absences.last()?.restored_at else 0 }

pub fn Service.withdraw(edit self, time: Second) {
  proved require @withdrawn_at is none
  claim @withdrawn_at == time and @absences == old @absences

  @withdrawn_at = time
}

pub fn Service.restore(edit self, time: Second) {
  proved require @withdrawn_at is not none
  claim @withdrawn_at is none and @restored_at() == time
  claim every second: Int {
    @leaves_out(second)
      == ((old self).leaves_out(second) and (second < time or (old self).was_absent(second)))
  }

  withdrawn_at = @withdrawn_at.take() else panic("it's withdrawn")
  @absences.push(Absence { withdrawn_at, restored_at: time })
}

pub fn Service.is_restored_after(self, time: Int) -> Bool {
  @absences.any(absence => absence.restored_at > time)
}

// Moves each later restoration back to `time`.
pub fn Service.restore_by(edit self, time: Int) {
  require time >= 0
  claim @withdrawn_at == old @withdrawn_at and @restored_at() == min((old self).restored_at(), time)
  claim every second: Int {
    @was_absent(second) == ((old self).was_absent(second) and second < time)
  }

  claim if not (old self).is_restored_after(time) { identical(self, old self) }

  for edit absence in @absences { absence.restored_at = min(absence.restored_at, time) }
}

// Takes out the levels that don't count. The first of `levels` is that of second `from`.
pub fn Service.leave_out(self, edit levels: [Level?], from: Second) {
  claim every i in 0..levels.size {
    levels[i] == if @leaves_out(from + i) { none } else { (old levels)[i] }
  }

  for absence in @absences {
    clear(edit levels, absence.withdrawn_at + 1 - from, absence.restored_at - from)
  }

  if @withdrawn_at is some(time) { clear(edit levels, time + 1 - from, levels.size) }
}

// `start..end` may reach outside the list.
fn clear(edit levels: [Level?], start: Int, end: Int) {
  claim every i in 0..levels.size {
    levels[i] == if start <= i < end { none } else { (old levels)[i] }
  }

  for i in max(start, 0)..min(end, levels.size) { levels[i] = none }
}
