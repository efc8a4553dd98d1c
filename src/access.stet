// Who may see and do what. An export that takes `Staff` has already refused everyone else.
import calls
import server/backend { Staff }
import server/private_rows { Private }
import ./book { Book, Mention, Photo }
import ./roles { Role }
import ./rows { Offer, Review, Spread, Student }
import ./state { State }

pub fn is_adviser(staff: Staff) -> Bool { staff.role >= Role.adviser.rank() }

pub fn check_adviser(staff: Staff) {
  if not is_adviser(staff) { fail calls.forbidden("Only the adviser can do that.") }
}

// This is the only way to look inside an offer or a student, as a claim in main.stet says.
pub fn open<T>(staff: Staff, stored: Private<T>) -> read T {
  from stored

  claim if succeeds { staff.role >= Role.editor.rank() }

  if staff.role < Role.editor.rank() { fail calls.forbidden("Only yearbook staff can see that.") }
  stored.read(private_rows.read_as(stored.owner)) else panic("the reader is its owner's")
}

// Returns every student, by id.
pub fn students(db: State, staff: Staff) -> Map<Text, Student> {
  var found = Map<Text, Student>()
  for row in db.students.all() { found[row.key()] = open(staff, row.value()) }
  found
}

pub fn student(db: State, staff: Staff, id: Str) -> Student {
  stored = db.students.get(id) else fail calls.not_found("That student is no longer on the roster.")
  open(staff, stored)
}

pub fn spread(db: State, _staff: Staff, id: Str) -> Spread {
  db.spreads.get(id) else fail calls.not_found("That spread has been cut.")
}

pub fn review(db: State, _staff: Staff, code: Str) -> Review {
  if not db.offers.has(code) { fail calls.not_found("That offer has been deleted.") }
  db.reviews.get(code) else Review {}
}

pub fn photo(db: State, staff: Staff, code: Str) -> Photo {
  stored = db.offers.get(code) else fail calls.not_found("That offer has been deleted.")
  offer = open(staff, stored)
  Photo { code, offer, review: review(db, staff, code), mentions: mentions(db, code, offer) }
}

// The family's names come first. A match at any later position is a student whom the staff added.
fn mentions(db: State, code: Str, offer: Offer) -> List<Mention> {
  var found = List<Mention>()
  for position, typed in offer.names {
    found.push(Mention { position, typed, matched: db.matches.get((code, position)) })
  }

  for row in db.matches.all().under(code) {
    (_, position) = row.key()
    if position >= offer.names.size {
      found.push(Mention { position, typed: none, matched: row.value() })
    }
  }

  found
}

pub fn book(db: State, staff: Staff) -> Book {
  Book {
    students: students(db, staff),
    spreads: db.spreads.all().to_map(),
    photos: db.offers.all().keys().map(code => photo(db, staff, code)),
  }
}
