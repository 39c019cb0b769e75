// Who may see and do what. Queries and mutations ask these functions, and don't test the user
// themselves. An export that takes `Staff` is only for coordinators, and needs nothing from here.
import calls
import server/backend { Tx, User }
import server/private_rows { Private }
import ./roles { Role }
import ./state { Phone, State }

// Whoever is asking. A visitor's id is empty.
pub data Caller { id: Text, role: Role }

pub fn reader(user: User?) -> Caller {
  Caller { id: user?.id else "", role: roles.with_rank(user?.role else 0) }
}

// A mutation asks as the person whom its change is made for, which is who the rules go by.
pub fn writer(tx: Tx) -> Caller { Caller { id: tx.user_id, role: roles.with_rank(tx.role) } }

pub table Action | refusal: Str {
  see_names      | "Only this village's volunteers can see that."
  survey         | "Only this village's volunteers can change its landmarks and reports."
  acknowledge    | "Only this village's volunteers can acknowledge its warning."
  forecast       | "Only a forecaster can do that."
  coordinate     | "Only a coordinator can do that."
}

// The first row that matches wins.
table permits(action: Action, role: Role, is_volunteer: Bool) -> Bool {
  :acknowledge            | _            | _    => is_volunteer
  _                       | :coordinator | _    => true
  :forecast or :see_names | :forecaster  | _    => true
  :see_names or :survey   | _            | true => true
  _                       | _            | _    => false
}

// Anyone can join, so joining alone has to allow nothing.
claim every action: Action { not permits(action, :member, is_volunteer: false) }

// Whether their role alone lets them do this.
pub fn Caller.may(self, action: Action) -> Bool { permits(action, @role, is_volunteer: false) }

pub fn Caller.may_in(self, db: State, village_id: Str, action: Action) -> Bool {
  permits(action, @role, is_volunteer: db.is_volunteer(village_id, @id))
}

pub fn Caller.check(self, action: Action) {
  if not @may(action) { fail calls.forbidden(action.refusal) }
}

pub fn Caller.check_in(self, db: State, village_id: Str, action: Action) {
  if not @may_in(db, village_id, action) { fail calls.forbidden(action.refusal) }
}

// Whether this is someone who mustn't learn who volunteers in a village, or what they've noted.
pub spec fn is_outsider(db: State, user: User?, village_id: Text) -> Bool {
  (user?.role else 0) < Role.forecaster.rank()
    and db.volunteers.row((village_id, user?.id else "")) != some(:approved)
}

// People can step down, and a coordinator can remove anyone.
pub fn Caller.may_remove_volunteer(self, user_id: Str) -> Bool {
  user_id == @id or @may(:coordinate)
}

pub fn Caller.may_withdraw(self, db: State, village_id: Str, report: state.Report) -> Bool {
  @may(:coordinate) or (report.author_id == @id and @may_in(db, village_id, :survey))
}

// Whether they may change the name and the directions, which say what place a landmark is.
pub fn Caller.may_redefine(self, db: State, village_id: Str, landmark_id: Str) -> Bool {
  @may(:coordinate)
    or (@may_in(db, village_id, :survey) and not db.has_reports(village_id, landmark_id))
}

// This is the only way to look inside a saved phone number, as main.stet claims.
pub fn phone(caller: Caller, stored: Private<Phone>) -> Phone? {
  claim if result is not none { stored.owner == caller.id or caller.role != :member }

  if stored.owner != caller.id and not caller.may(:forecast) { return none }
  copy (try stored.read(private_rows.read_as(stored.owner)))
}
