// Confirming who is in a photo.
import calls
import server/backend { Staff }
import ./access
import ./namesakes
import ./rows { Match }
import ./state { State }

// The one match has been saved, and all else is as it was.
spec fn adds_only(key: (Text, Int), matched: Match, before: State, after: State) -> Bool {
  (before.matches.row(key) else matched) == matched
    and after.matches.row(key) == some(matched)
    and after.matches.differs_only_at(before.matches, key)
    and identical(after, State { ..before, matches: after.matches })
}

// Says who the name at `position` is, or with none, that it isn't a student's. This never replaces
// a match, since that could cost a student their only appearance with no warning.
export mutation confirm(
  staff: Staff,
  edit db: State,
  code: Text,
  position: Int,
  student_id: Text?,
) {
  claim if succeeds {
    adds_only((code, position), Match.of(student_id), old db, db)
  }

  photo = access.photo(db, staff, code)
  if not (0 <= position < photo.offer.names.size) { fail calls.not_found("There's no such name.") }

  chosen = Match.of(student_id)
  if student_id is some(id) { _ = access.student(db, staff, id) }
  if db.matches.get((code, position)) is some(earlier) and earlier != chosen {
    typed = photo.offer.names[position]
    fail calls.invalid("“{typed}” has just been matched differently. Undo that match to change it.")
  }

  db.matches.put((code, position), chosen)
}

// Adds a student who is in the picture, but whom the family didn't name.
export mutation add_student(staff: Staff, edit db: State, code: Text, student_id: Text) {
  claim if succeeds {
    any at: Int { adds_only((code, at), :student(student_id), old db, db) }
  }

  (photo, _) = (access.photo(db, staff, code), access.student(db, staff, student_id))
  if photo.students().has(student_id) {
    names = namesakes.shown_names(access.students(db, staff))
    fail calls.invalid("{names[student_id]} is already in this photo.")
  }

  position = (photo.mentions.map(it => it.position).max() else 0) + 1
  db.matches.put((code, position), :student(student_id))
}
