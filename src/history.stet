// What a village has been told, revision by revision, who was rung, and who acknowledged it.
import server/backend { User }
import ../share/heights { Height }
import ../share/outlook { Outlook }
import ./access
import ./acknowledgments
import ./acknowledgments { Acknowledgment }
import ./landmarks
import ./phone_calls
import ./phone_calls { NotedCall }
import ./state { Revision, State }
import ./warning { Warning }

pub type Event =
  | warned(Height)
  | forecast_revised(Height)
  | evidence_changed(Height)
  | readings_changed(Height)
  | all_clear

// `was` is none for a landmark that the revision before didn't have.
pub data Change { landmark: Text, was: Outlook?, now: Outlook }

pub data Entry {
  key number: Int,
  event: Event,
  issued: Moment,
  asked_afresh: Bool,
  changes: List<Change>,
  calls: List<NotedCall>,
  given: List<Acknowledgment>,
}

// `next` is what to pass as `before` for the older entries, if there are any.
pub data HistoryPage { entries: List<Entry>, next: Text? }

const page_size = 20

export query page(
  user: User?,
  db: State,
  village_id: Text,
  before: Text?,
) -> HistoryPage by anyone {
  claim if succeeds and access.is_outsider(db, user, village_id) {
    every entry in result.entries {
      acknowledgments.are_unnamed(entry.given) and phone_calls.are_unnamed(entry.calls)
    }
  }

  caller = access.reader(user)
  newest_first = db.revisions.all().under(village_id).reversed()
  found = newest_first.page(before else "", page_size, ((_, number), revision) => {
    last = db.revisions.get((village_id, number - 1))?.warning
    Entry {
      number,
      event: event_of(last, revision),
      issued: revision.issued,
      asked_afresh: revision.counts_from == number,
      changes: revision.warning.map(next => changes(db, village_id, number, last, next)) else [],
      calls: phone_calls.noted_for(db, caller, village_id, number),
      given: acknowledgments.given_for(db, caller, village_id, number, :everyone),
    }
  })

  HistoryPage { entries: found.items, next: found.next }
}

fn event_of(last: Warning?, next: Revision) -> Event {
  warning = next.warning else return :all_clear
  earlier = last else return :warned(warning.height)
  if next.is_by_reading {
    :readings_changed(warning.height)
  } else if earlier.bulletin == warning.bulletin {
    :evidence_changed(warning.height)
  } else {
    :forecast_revised(warning.height)
  }
}

// The worst come first.
fn changes(db: State, village_id: Str, number: Int, last: Warning?, next: Warning) -> List<Change> {
  next.marks
    .map((id, now) => Change {
      landmark: landmarks.find(db, village_id, id).name_in(number),
      was: last?.marks.get(id),
      now,
    })
    .filter(change => change.was != change.now)
    .sorted_by(change => -Int(change.now))
}
