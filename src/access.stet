// Who may do what. Everyone who is signed in may read the whole register, so these are all about
// changing it. The page is sent their answers, so it offers only what the server would allow.
import server/backend { User }
import ../share/roles { Role }

pub type Action = change_settings | add_client | administer

table role_may(role: Role, action: Action) -> Bool {
  :admin     | _                => true
  :developer | :change_settings => true
  :manager   | :add_client      => true
  _          | _                => false
}

pub fn may(user: User, action: Action) -> Bool { role_may(roles.with_rank(user.role), action) }
