// What a gauge read, and when.
import ./heights { Height }

pub data Reading { height: Height, time: Moment }

// An older reading says little about the river now, so no warning gives it.
pub fn Reading.is_recent(self, now: Moment) -> Bool { now < @time + 24h }

test "a reading is recent until it's 24 hours old" {
  reading = Reading { height: 9, time: Moment.epoch() }
  expect reading.is_recent(Moment.epoch() + each(0s, 24h - 1s))
  expect not reading.is_recent(Moment.epoch() + 24h)
}
