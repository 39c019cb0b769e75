// The ways in which a revised forecast asks every village again, even if no landmark changes. The
// server goes by this, and the desk uses it to tell a forecaster beforehand.
import unicode
import ./heights { Height }

pub data Prediction { height: Height, expected: Moment? = none, advice: Text = "" }

pub type Worsening = rise(from: Height, to: Height) | new_advice | first_time | earlier_time

pub fn between(last: Prediction, next: Prediction) -> List<Worsening> {
  claim every way: Worsening {
    result.has(way) == match way {
      :rise(from, to) => from == last.height and to == next.height and from < to
      :new_advice =>
        not next.advice.is_blank() and unicode.trim(next.advice) != unicode.trim(last.advice)
      :first_time => last.expected is none and next.expected is not none
      :earlier_time => last.expected is some(was) and next.expected is some(now) and now < was
    }
  }

  var ways = List<Worsening>()
  if next.height > last.height { ways.push(:rise(last.height, next.height)) }
  if not next.advice.is_blank() and unicode.trim(next.advice) != unicode.trim(last.advice) {
    ways.push(:new_advice)
  }

  match (last.expected, next.expected) {
    (none, some(_)) => ways.push(:first_time)
    (some(was), some(now)) if now < was => ways.push(:earlier_time)
    else => {}
  }

  ways
}
