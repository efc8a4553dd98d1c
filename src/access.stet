// Who may see and do what. An export that takes `Staff` has already refused everyone else.
import calls
import server/backend { Staff }
import server/private_rows { Private }
import ./book { Book, Mention, Photo }
import ./counting { appears_in }
import ./roles { Role }
import ./rows { Offer, Review, Spread, Student }
import ./state { State }

pub fn is_adviser(staff: Staff) -> Bool { staff.role >= Role.adviser.rank() }

pub fn check_adviser(staff: Staff) {
  if not is_adviser(staff) { fail calls.forbidden("Only the adviser can do that.") }
}

// This is the only way to look inside an offer or a student, as a claim in main.stet says.
pub fn open<T>(staff: Staff, stored: Private<T>) -> read T {
  from stored

  claim if succeeds { staff.role >= Role.editor.rank() }

  if staff.role < Role.editor.rank() { fail calls.forbidden("Only yearbook staff can see that.") }
  stored.read(private_rows.read_as(stored.owner)) else panic("the reader is its owner's")
}

// Returns every student, by id.
pub fn students(db: State, staff: Staff) -> Map<Text, Student> {
  claim if succeeds {
    every id: Text { result.has(id) == (db.students.row(id) is not none) }
  }

  claim if succeeds {
    every id, found in result {
      db.students.row(id) is some(stored) and found == open(staff, stored)
    }
  }

  var found = Map<Text, Student>()
  for row in db.students.all() { found[row.key()] = open(staff, row.value()) }
  found
}

pub fn student(db: State, staff: Staff, id: Str) -> Student {
  stored = db.students.get(id) else fail calls.not_found("That student is no longer on the roster.")
  open(staff, stored)
}

pub fn spread(db: State, _staff: Staff, id: Str) -> Spread {
  db.spreads.get(id) else fail calls.not_found("That spread has been cut.")
}

pub fn review(db: State, _staff: Staff, code: Str) -> Review {
  if not db.offers.has(code) { fail calls.not_found("That offer has been deleted.") }
  db.reviews.get(code) else Review {}
}

spec fn is_saved_mention(it: Mention, db: State, code: Text, names: [Text]) -> Bool {
  it.typed == names.get(it.position)
    and it.matched == db.matches.row((code, it.position))
    and (it.typed is not none or it.matched is not none)
}

// There's one mention for each name that was typed and each match that's saved, and no others.
spec fn are_saved(found: [Mention], db: State, code: Text, names: [Text]) -> Bool {
  found.all_distinct(it => it.position)
    and found.all(it => is_saved_mention(it, db, code, names))
    and every position: Int {
      if 0 <= position < names.size or db.matches.row((code, position)) is not none {
        found.any(it => it.position == position)
      }
    }
}

// The photo is a saved offer, with its own place and all of its matches.
pub spec fn is_saved(found: Photo, db: State) -> Bool {
  db.offers.row(found.code) is not none
    and found.review == (db.reviews.row(found.code) else Review {})
    and are_saved(found.mentions, db, found.code, found.offer.names)
}

pub fn photo(db: State, staff: Staff, code: Str) -> Photo {
  claim if succeeds { result.code == code and is_saved(result, db) }
  claim if succeeds {
    db.offers.row(code) is some(saved) and result.offer == open(staff, saved)
  }

  stored = db.offers.get(code) else fail calls.not_found("That offer has been deleted.")
  offer = open(staff, stored)
  Photo { code, offer, review: review(db, staff, code), mentions: mentions(db, code, offer) }
}

// The family's names come first. A match at any other position is a student whom the staff added.
fn mentions(db: State, code: Str, offer: Offer) -> List<Mention> {
  claim are_saved(result, db, code, offer.names)

  var found = List<Mention>()
  for position, typed in offer.names {
    invariant found.size == position
    invariant every i, it in found {
      it.position == i and is_saved_mention(it, db, code, offer.names)
    }

    found.push(Mention { position, typed, matched: db.matches.get((code, position)) })
  }

  for row in db.matches.all().under(code) {
    invariant found.all_distinct(it => it.position)
    invariant found.all(it => is_saved_mention(it, db, code, offer.names))
    invariant every i in 0..offer.names.size { i < found.size and found[i].position == i }
    invariant every it in found {
      0 <= it.position < offer.names.size or not _rest.rows_left().has((code, it.position))
    }

    invariant every at: Int {
      db.matches.row((code, at)) is none
        or _rest.rows_left().has((code, at))
        or found.any(it => it.position == at)
    }

    (_, position) = row.key()
    if not (0 <= position < offer.names.size) {
      found.push(Mention { position, typed: none, matched: row.value() })
    }
  }

  found
}

pub fn book(db: State, staff: Staff) -> Book {
  claim succeeds or staff.role < Role.editor.rank()

  // Every saved offer is in the book once.
  claim if succeeds { result.photos.map(it => it.code) == db.codes() }
  claim if succeeds { result.photos.all_distinct(it => it.code) }
  claim if succeeds {
    every it in result.photos { is_saved(it, db) }
  }

  claim if succeeds {
    every id: Text {
      result.students.has(id) == (db.students.row(id) is not none)
        and result.spreads.get(id) == db.spreads.row(id)
    }
  }

  // So counting its photos is counting the saved rows.
  claim if succeeds {
    every id: Text {
      result.photos.count(it => appears_in(it, id)) == db.count_for(id)
        and result.photos.any(it => appears_in(it, id)) == db.is_in_book(id)
    }
  }

  photos = db.offers.all().keys().map(code => photo(db, staff, code))
  prove every id: Text {
    photos.count(it => appears_in(it, id)) == db.count_for(id)
      and photos.any(it => appears_in(it, id)) == db.is_in_book(id)
  } by {
    counts_agree(photos, db, id)
  }

  Book { students: students(db, staff), spreads: db.spreads.all().to_map(), photos }
}

pub proof fn matches_agree(found: Photo, db: State, id: Text) {
  require is_saved(found, db)

  claim found.mentions.any(it => it.matched == some(:student(id)))
    == db.is_confirmed(found.code, id)
  claim appears_in(found, id) == db.shows(found.code, id)
}

proof fn counts_agree(photos: [Photo], db: State, id: Text) {
  require photos.map(it => it.code) == db.codes()
  require every it in photos { is_saved(it, db) }

  claim photos.count(it => appears_in(it, id)) == db.count_for(id)
  claim photos.any(it => appears_in(it, id)) == db.is_in_book(id)

  // The counts agree because each photo does.
  prove every it in photos { appears_in(it, id) == db.shows(it.code, id) } by {
    matches_agree(it, db, id)
  }
}
