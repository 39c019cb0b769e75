// A village's volunteers. Anyone can offer to be one, and a coordinator decides.
import calls { Seen }
import server/backend { Staff, Tx, User }
import ./access
import ./account
import ./state { State }
import ./villages

pub type Standing = state.Standing

// What someone saw when they chose to remove a volunteer, or decided on an offer.
pub data Place { village_id: Text, user_id: Text, standing: Standing }

pub data Volunteer { place: Place, name: Text, is_me: Bool, may_remove: Bool }
pub data Offer { place: Place, name: Text, email: Text, village: Text }

pub fn approved_ids(db: State, village_id: Str) -> List<Text> {
  claim every id: Text {
    result.has(id) == (db.volunteers.row((village_id, id)) == some(:approved))
  }

  db.volunteers.all()
    .under(village_id)
    .keys()
    .map(key => copy key.1)
    .filter(id => db.is_volunteer(village_id, id))
}

pub fn villages_of(db: State, user_id: Str, standing: Standing) -> List<villages.Village> {
  db.volunteers
    .all_with_key(it => it.user, user_id)
    .keys()
    .filter(key => db.volunteers.get(key) == standing)
    .filter_map(((id, _)) => villages.listed(db, id, try db.villages.get(id)))
}

// Someone who may not see a village's names gets only their own offer.
export query list(user: User, db: State, village_id: Text) -> List<Volunteer> {
  claim if succeeds and access.is_outsider(db, user, village_id) {
    every volunteer in result { volunteer.place.user_id == user.id }
  }

  caller = access.reader(user)
  sees_all = caller.may_in(db, village_id, :see_names)
  db.volunteers.all()
    .under(village_id)
    .map(row => Place { village_id, user_id: row.key().1, standing: row.value() })
    .filter(place => place.user_id == caller.id or sees_all)
    .map(place => Volunteer {
      place,
      name: account.name_of(db, place.user_id),
      is_me: place.user_id == caller.id,
      may_remove: caller.may_remove_volunteer(place.user_id),
    })
    .sorted_by(volunteer => copy volunteer.name)
}

// Anyone can type any name, so the coordinator is shown the address, which has been confirmed.
export query offers(_: Staff) -> List<Offer> {
  db = state.database.state()
  var waiting = List<Offer>()
  for row in db.volunteers.all() {
    if row.value() is :approved { continue }
    (village_id, user_id) = row.key()
    waiting.push(Offer {
      place: Place { village_id, user_id, standing: :offered },
      name: account.name_of(db, user_id),
      email: state.database.members().get(user_id)?.name else "",
      village: villages.find(db, village_id).name,
    })
  }

  waiting
}

export mutation offer(edit db: State, edit tx: Tx, village_id: Text) {
  _ = villages.find(db, village_id)
  key = (village_id, tx.user_id)
  if not db.volunteers.has(key) { db.volunteers.insert(key, :offered) }
}

// A coordinator can also add someone who hasn't offered, such as a person whom they've invited.
export mutation approve(_: Staff, edit db: State, edit tx: Tx, village_id: Text, user_id: Text) {
  enlist(edit db, tx, village_id, user_id)
}

export mutation accept_offer(_: Staff, edit db: State, edit tx: Tx, seen: Seen<Place>) {
  Place { village_id, user_id, .. } = seen.value
  standing = db.volunteers.get((village_id, user_id))
    else fail calls.invalid("That offer has been withdrawn or declined.")
  seen.check_unchanged(Place { village_id, user_id, standing })
  enlist(edit db, tx, village_id, user_id)
}

fn enlist(edit db: State, tx: Tx, village_id: Str, user_id: Str) {
  _ = villages.find(db, village_id)
  member = tx.members.get(user_id) else fail calls.not_found("That person has no account.")
  if member.disabled { fail calls.invalid("That person's account is disabled.") }
  db.volunteers.put((village_id, user_id), :approved)
}

export mutation remove(edit db: State, edit tx: Tx, seen: Seen<Place>) {
  Place { village_id, user_id, .. } = seen.value
  if not access.writer(tx).may_remove_volunteer(user_id) {
    fail calls.forbidden("Only a coordinator can remove someone else.")
  }

  standing = db.volunteers.get((village_id, user_id)) else return
  seen.check_unchanged(Place { village_id, user_id, standing })
  db.volunteers.remove((village_id, user_id))
}

// A village mustn't seem to have a volunteer who can no longer sign in.
pub fn remove_everywhere(edit db: State, user_id: Str) {
  for key in db.volunteers.all_with_key(it => it.user, user_id).keys() { db.volunteers.remove(key) }
}
