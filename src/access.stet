// Who may do what. Everyone who was invited may read the whole league, so this is about changes.
import server/backend { User }
import ./roles { Role }

pub fn is_checker(user: User) -> Bool { user.role >= Role.checker.rank() }
pub fn is_coordinator(user: User) -> Bool { user.role >= Role.coordinator.rank() }
