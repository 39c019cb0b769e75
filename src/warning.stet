// A forecast as it's restated for one village, and when its landmarks call for a fresh
// acknowledgment. share/worsening.stet has the other reasons to ask again.
import ../share/heights { Height }
import ../share/outlook { Outlook }

// `bulletin` is the forecast's number, and `marks` has each landmark's outlook by its id.
pub data Warning { bulletin: Int, height: Height, marks: Map<Text, Outlook> }

// A landmark that a warning doesn't mention wasn't affected by it.
pub fn Warning.mark(self, landmark_id: Str) -> Outlook {
  @marks.get(landmark_id) else :previously_dry
}

// `last` is none if the village wasn't under a warning.
pub fn landmarks_ask_afresh(last: Warning?, next: Warning) -> Bool {
  claim result == (last is none or (last is some(known) and not is_covered(next, known)))

  earlier = last else return true
  next.marks.any((id, outlook) => outlook.is_worse_than(earlier.mark(id)))
}

// ## What's proved

// Someone who has read `known` would find no worse landmark in `next`.
pub spec fn is_covered(next: Warning, known: Warning) -> Bool {
  every id, outlook in next.marks {
    outlook == :previously_dry or (known.marks.get(id) is some(told) and Int(told) >= Int(outlook))
  }
}

pub proof fn an_added_landmark_asks_again(last: Warning, next: Warning, id: Text) {
  spec is_affected = next.marks.has(id) and next.marks.get(id) != some(:previously_dry)
  spec was_affected = last.marks.has(id) and last.marks.get(id) != some(:previously_dry)
  claim if is_affected and not was_affected { landmarks_ask_afresh(last, next) }
}

// Each revision is compared only with the one before. The harm would be for a run of them to leave
// an acknowledgment standing for something worse than its giver read.
pub proof fn danger_never_creeps_in(read: Warning, last: Warning, next: Warning) {
  claim if is_covered(last, read) and not landmarks_ask_afresh(last, next) {
    is_covered(next, read)
  }
}
