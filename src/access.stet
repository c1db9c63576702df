// Who may do what. An export that takes `Staff` is only for managers, and the rest ask here.
import server/backend { User }
import ./roles { Role }

pub fn is_manager(user: User) -> Bool { user.role >= Role.manager.rank() }
