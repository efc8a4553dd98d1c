// Who may see and do what. An export that takes `Staff` has already refused everyone else.
import calls
import server/backend { Staff }
import server/private_rows { Private }
import ./roles { Role }
import ./rows { Review, Spread, Student }
import ./state { State }

pub fn is_adviser(staff: Staff) -> Bool { staff.role >= Role.adviser.rank() }

pub fn check_adviser(staff: Staff) {
  if not is_adviser(staff) { fail calls.forbidden("Only the adviser can do that.") }
}

// This is the only way to look inside an offer or a student, as a claim in main.stet says.
pub fn open<T>(staff: Staff, stored: Private<T>) -> read T {
  from stored

  claim if succeeds { staff.role >= Role.editor.rank() }

  if staff.role < Role.editor.rank() { fail calls.forbidden("Only yearbook staff can see that.") }
  stored.read(private_rows.read_as(stored.owner)) else panic("the reader is its owner's")
}

// Returns every student, by id.
pub fn students(db: State, staff: Staff) -> Map<Text, Student> {
  var found = Map<Text, Student>()
  for row in db.students.all() { found[row.key()] = open(staff, row.value()) }
  found
}

pub fn student(db: State, staff: Staff, id: Str) -> Student {
  stored = db.students.get(id) else fail calls.not_found("That student is no longer on the roster.")
  open(staff, stored)
}

pub fn spread(db: State, _staff: Staff, id: Str) -> Spread {
  db.spreads.get(id) else fail calls.not_found("That spread has been cut.")
}

pub fn review(db: State, _staff: Staff, code: Str) -> Review {
  if not db.offers.has(code) { fail calls.not_found("That offer has been deleted.") }
  db.reviews.get(code) else Review {}
}
