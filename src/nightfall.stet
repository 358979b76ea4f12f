// When each day's raids happen.
import settings
import time

// The time of day, as a duration since midnight UTC.
pub data Nightfall { after_midnight: Duration } where 0s <= after_midnight < 24h

pub fn from_settings() -> Nightfall {
  at = settings.parsed("NIGHTFALL", text => time.TimeOfDay.parse(text), "a time such as 03:00")
  Nightfall {
    after_midnight: if at is some(given) {
      Duration.from_ms(given.ms_since_midnight())
    } else {
      3h
    },
  }
}

// A Moment ends 18,000 years to each side of 1970, and there's no next night there.
const ages = 17_000 * 365 * 24h

// Returns the first nightfall that's later than `now`.
pub fn Nightfall.after(self, now: Moment) -> Moment {
  require Moment.epoch() - ages < now < Moment.epoch() + ages
  claim now < result <= now + 24h
  claim result - result.round_down(24h) == @after_midnight

  today = now.round_down(24h) + @after_midnight
  if today > now { today } else { today + 24h }
}

pub fn next_after(now: Moment) -> Moment { settings.Given<Nightfall>.get().after(now) }

test "the next night is always in the future, and at most a day off" {
  (night, midnight) = (Nightfall { after_midnight: 3h }, Moment.epoch() + 48h)
  expect night.after(midnight) == midnight + 3h
  expect night.after(midnight + 3h - 1ms) == midnight + 3h
  expect night.after(midnight + 3h) == midnight + 27h
  expect Nightfall { after_midnight: 0s }.after(midnight) == midnight + 24h
}
