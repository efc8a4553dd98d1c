// The changes that can take a student out of the book, and the warning that comes before each.
import calls { Seen }
import server/backend { Staff }
import ./access
import ./counting
import ./rows { Match, Review }
import ./state { State }

// A photo is given by its code, and a spread by its id. `student_id` is who the name was seen to be
// matched to, or none if it was marked as not a student's.
pub type Removal =
  | drop(code: Text)
  | take_back(code: Text)
  | unmatch(code: Text, position: Int, student_id: Text?)
  | cut(spread_id: Text)

pub data LostStudent { key id: Text, name: Text, grade: Int }

// `unplaced` has the codes of the photos that would come off a spread.
pub data Warning { lost: List<LostStudent>, unplaced: List<Text> }

// This makes the very change that `remove` would, on a copy, so the two can't disagree.
export query warning(staff: Staff, db: State, removal: Removal) -> Warning {
  var trial = copy db

  // allow(lost-edit): This is a dry run.
  carry_out(edit trial, staff, removal)
}

// A refusal undoes the change, so it's only saved if its effect is the one that the person saw.
export mutation remove(staff: Staff, edit db: State, removal: Removal, seen: Seen<Warning>) {
  effect = carry_out(edit db, staff, removal)
  seen.check_unchanged(
    effect,
    message: "The book has changed since you looked. Check who would be left out, and try again.",
  )
}

fn carry_out(edit db: State, staff: Staff, removal: Removal) -> Warning {
  before = access.book(db, staff)
  match removal {
    :drop(code) =>
      db.reviews.put(code, Review { ..access.review(db, staff, code), place: :dropped })
    :take_back(code) => take_back(edit db, staff, code)
    :unmatch(code, position, student_id) => unmatch(edit db, code, position, student_id)
    :cut(spread_id) => cut(edit db, staff, spread_id)
  }

  after = access.book(db, staff)
  lost = counting.who_is_lost(before.photos, after.photos).map(id => {
    LostStudent { id, name: before.students[id].name(), grade: before.students[id].grade }
  })

  still_placed = Set.of(after.placed_codes())
  Warning {
    lost: lost.sorted_by(student => (student.name[..], student.id[..])),
    unplaced: before.placed_codes().filter(code => not still_placed.has(code)),
  }
}

fn take_back(edit db: State, staff: Staff, code: Str) {
  review = access.review(db, staff, code)
  if review.place is not :spread(_) { fail calls.invalid("That photo is no longer on a spread.") }
  db.reviews.put(code, Review { ..review, place: :queue })
}

fn unmatch(edit db: State, code: Str, position: Int, student_id: Text?) {
  if db.matches.get((code, position)) != some(Match.of(student_id)) {
    fail calls.invalid("Someone else has just changed that match.")
  }

  db.matches.remove((code, position))
}

// The spread's photos go back to the queue, with their matches.
fn cut(edit db: State, staff: Staff, spread_id: Str) {
  access.check_adviser(staff)
  _ = access.spread(db, staff, spread_id)
  for code in db.reviews.all_with_key(it => it.spread, spread_id).keys() {
    _ = db.reviews.update(code, review => { review.place = :queue })
  }

  if db.photos_on(spread_id) != 0 { panic("each of its photos has just been moved") }
  db.spreads.remove(spread_id)
}
