// How releases are dated, and when they expire. Every node has the same schedule and the true tick.

pub data Renewal { period: Size, lifetime: Size } where 1 <= period < lifetime

// If releases last forever, they all have the date 0.
pub type Schedule = forever | expiring(Renewal)

// The date of endorsements whose collection begins at this tick.
pub fn Schedule.date_at(self, now: Size) -> Size {
  claim result <= now
  claim if self is :expiring(renewal) {
    result % renewal.period == 0 and now < result + renewal.period
  }

  if self is :expiring(renewal) { now - now % renewal.period } else { 0 }
}

// The first tick at which a release with this date is expired.
pub fn Schedule.expiry(self, date: Size) -> Int? {
  if self is :expiring(renewal) { date + renewal.lifetime } else { none }
}

pub fn Schedule.has_expired(self, date: Size, now: Size) -> Bool {
  claim result == (self is :expiring(renewal) and now - date >= renewal.lifetime)

  @expiry(date) is some(tick) and tick <= now
}
