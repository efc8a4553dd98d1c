// The steps that placing.stet and removing.stet move photos with, and the record of a move. No step
// gives a warning, so a change that could take a photo off the spreads belongs in removing.stet.
import calls
import server/backend { Staff }
import ./access
import ./book { Photo }
import ./rows { Place, Review }
import ./state { State }

pub spec fn free_slots(db: State, spread_id: Str) -> Int {
  spread = db.spreads.row(spread_id) else return 0
  spread.slots - db.photos_on(spread_id)
}

pub spec fn has_come(db: State, code: Str) -> Bool { db.reviews.row(code)?.is_handed_in else false }

// Every other photo is as it was, and so are the matches, the spreads and all the rest.
pub spec fn changes_only(code: Str, before: State, after: State) -> Bool {
  after.reviews.differs_only_at(before.reviews, code)
    and identical(after, State { ..before, reviews: after.reviews })
}

// The two photos have each other's places, and all that `reviews` says is otherwise as it was.
pub spec fn are_exchanged(first: Text, second: Text, before: State, after: State) -> Bool {
  every code: Text {
    source = if code == first { second } else if code == second { first } else { code }
    after.place_of(code) == before.place_of(source)
      and has_come(after, code) == has_come(before, code)
  }
}

// ## Steps

// Refuses the call if the photo isn't where it was seen. The refusal gives the photo's occasion,
// unless `called` has other words for it.
pub fn check_place(db: State, staff: Staff, code: Str, seen: Place, called: Str? = none) {
  claim succeeds == (db.offers.has(code) and db.place_of(code) == seen)

  review = access.review(db, staff, code)
  if review.place != seen {
    photo = called else "“{access.photo(db, staff, code).offer.occasion}”"
    fail calls.invalid("Someone else has just moved {photo}. It's {whereabouts(db, review)}.")
  }
}

pub fn whereabouts(db: State, review: Review) -> Text {
  match review.place {
    :queue => "in the queue"
    :spread(id) => "on “{db.spreads.get(id)?.title else "a spread"}”"
    :dropped => "with the dropped photos"
  }
}

pub fn take_slot(edit db: State, code: Str, review: Review, spread_id: Str) {
  claim succeeds
    == (old db.spreads.row(spread_id) is some(wanted)
      and old db.photos_on(spread_id) < wanted.slots)
  claim if succeeds { db.reviews.row(code)?.place == some(:spread(spread_id)) }
  claim if fails { identical(db.reviews, old db.reviews) }

  spread = db.spreads.get(spread_id) else fail calls.invalid("That spread has been cut.")
  if db.photos_on(spread_id) >= spread.slots {
    fail calls.invalid(
      "The last slot on “{spread.title}” has been taken, so this photo stays {whereabouts(db, review)}."
    )
  }

  db.reviews.put(code, review.moved_to(:spread(spread_id)))
}

// Gives each photo the other's place. If one is waiting, that's a swap, and needs its warning.
pub fn exchange(edit db: State, first: Text, second: Text) {
  claim are_exchanged(first, second, old db, db)
  claim identical(db, State { ..old db, reviews: db.reviews })
  claim every id: Text { db.photos_on(id) == old db.photos_on(id) }

  (one, other) = (db.reviews.get(first) else Review {}, db.reviews.get(second) else Review {})
  if not has_slot(db, one.place) or not has_slot(db, other.place) {
    panic("every placed photo has a slot")
  }

  db.reviews.put(first, one.moved_to(other.place))
  db.reviews.put(second, other.moved_to(one.place))
}

fn has_slot(db: State, place: Place) -> Bool {
  :spread(id) = place else return true
  db.spreads.get(id) is some(spread) and db.photos_on(id) <= spread.slots
}

// ## Undoing a move

// One photo's move, which the page sends back to undo it. `number` is its place among that photo's
// moves. `sent_at` is the offer's time, since a deleted offer's code can be given to a new one.
pub data Move { code: Text, occasion: Text, sent_at: Moment, from: Place, to: Place, number: Int }

// It's the last move that anyone has made of that very offer.
pub spec fn Move.is_latest(self, db: State, staff: Staff) -> Bool {
  db.offers.row(@code) is some(saved)
    and access.open(staff, saved) returns offer
    and offer.sent_at == @sent_at
    and db.place_of(@code) == @to
    and (db.reviews.row(@code)?.moves else 0) == @number
}

pub spec fn Move.can_be_undone(self, db: State, staff: Staff) -> Bool {
  @is_latest(db, staff) and if @from is :spread(id) { free_slots(db, id) > 0 } else { true }
}

// The photo is back with the tick that it had, and every match and all else is as it was.
pub spec fn Move.is_undone(self, before: State, after: State) -> Bool {
  after.place_of(@code) == @from
    and has_come(after, @code) == has_come(before, @code)
    and changes_only(@code, before, State { ..after, heeded: before.heeded })
}

// The answer has where the photo really was and is, and is none just if it has stayed.
pub spec fn tells_move(
  answer: Move?,
  code: Text,
  before: State,
  after: State,
  staff: Staff,
) -> Bool {
  move = answer else return after.place_of(code) == before.place_of(code)
  move.code == code
    and move.from == before.place_of(code)
    and move.from != move.to
    and move.is_latest(after, staff)
}

// Returns the move that this change has made. It's none if someone else had already made it.
pub fn move_since(db: State, before: Photo) -> Move? {
  after = db.reviews.get(before.code) else Review {}
  if after.place == before.review.place { return none }
  Move {
    code: before.code,
    occasion: before.offer.occasion,
    sent_at: before.offer.sent_at,
    from: before.review.place,
    to: after.place,
    number: after.moves,
  }
}

// Puts a photo back where it was before this move. That may take it off a spread, so it's one of
// the removals, and needs its warning.
pub fn undo(edit db: State, staff: Staff, move: Move) {
  claim succeeds == move.can_be_undone(old db, staff)
  claim if succeeds { move.is_undone(old db, db) } else { identical(db, old db) }

  photo = access.photo(db, staff, move.code)
  review = photo.review
  if photo.offer.sent_at != move.sent_at { fail calls.not_found("That offer has been deleted.") }
  if review.place != move.to or review.moves != move.number {
    fail calls.invalid("It has been moved since, and is now {whereabouts(db, review)}.")
  }

  if move.from is :spread(id) {
    take_slot(edit db, move.code, review, id)
  } else {
    db.reviews.put(move.code, review.moved_to(move.from))
  }
}
