// Who may see and do what. Queries and mutations ask these functions, and don't test the user
// themselves. An export that takes `Staff` is only for coordinators, and needs nothing from here.
import server/backend { User }
import ./roles { Role }

// Whoever is asking. A visitor has no id.
pub data Caller { id: Text, role: Role }

pub fn reader(user: User?) -> Caller {
  Caller { id: user?.id else "", role: roles.with_rank(user?.role else 0) }
}

pub type Action = forecast | coordinate

// The first row that matches wins.
table permits(action: Action, role: Role) -> Bool {
  _         | :coordinator => true
  :forecast | :forecaster  => true
  _         | _            => false
}

pub fn Caller.may(self, action: Action) -> Bool { permits(action, @role) }
