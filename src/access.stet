// Who may see and do what. An export that takes `Staff` has already refused everyone else.
import calls
import server/backend { Staff }
import ./roles { Role }

pub fn is_adviser(staff: Staff) -> Bool { staff.role >= Role.adviser.rank() }

pub fn check_adviser(staff: Staff) {
  if not is_adviser(staff) { fail calls.forbidden("Only the adviser can do that.") }
}
