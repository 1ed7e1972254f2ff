// Lets a fault that keeps happening be logged once a minute, so that it can't flood the log.

pub type Throttle { allowed_at: MonotonicTime? = none }

pub fn Throttle.new() -> Throttle { Throttle {} }

pub fn Throttle.allow(edit self) -> Bool {
  now = Clock.monotonic()
  if @allowed_at is some(last) and now - last < 1m { return false }
  @allowed_at = now
  true
}
