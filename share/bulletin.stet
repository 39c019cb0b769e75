// What a forecaster has posted for a gauge, as anyone may read it.
import ./heights { Height }

// `height` is none for an all clear.
pub data Bulletin {
  key number: Int,
  height: Height?,
  expected: Moment?,
  message: Text,
  posted: Moment,
}
