// The numbers that forecasters ring when a warning hasn't been acknowledged.
import calls { Edit }
import server/backend { Tx, User }
import server/private_rows { Private }
import ./access
import ./access { Caller }
import ./state { State }

pub type Phone = state.Phone

// This is none if they have no number, or if the caller may not see it.
pub fn of_user(db: State, caller: Caller, user_id: Str) -> Phone? {
  access.phone(caller, try db.phones.get(user_id))
}

export query mine(user: User, db: State) -> Phone? { of_user(db, access.reader(user), user.id) }

export mutation set_mine(edit db: State, edit tx: Tx, change: Edit<Phone?>) -> Phone? {
  phone = change.over(of_user(db, access.writer(tx), tx.user_id))
  match phone {
    some(number) => db.phones.put(tx.user_id, Private(tx.user_id, number))
    none => db.phones.remove(tx.user_id)
  }

  phone
}
