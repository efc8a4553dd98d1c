// Moving photos in the ways that cost nobody an appearance. The other ways are in removing.stet.
import calls
import server/backend { Staff }
import ./access
import ./book { Photo }
import ./roles { Role }
import ./rows { Place, Review }
import ./state { State }

spec fn free_slots(db: State, spread_id: Str) -> Int {
  spread = db.spreads.row(spread_id) else return 0
  spread.slots - db.photos_on(spread_id)
}

// Every member of staff has that rank.
spec fn may_move(db: State, staff: Staff, code: Str) -> Bool {
  staff.role >= Role.editor.rank() and db.offers.has(code)
}

spec fn has_come(db: State, code: Str) -> Bool { db.reviews.row(code)?.is_handed_in else false }

// Every other photo is as it was, and so are the matches, the spreads and all the rest.
spec fn changes_only(code: Str, before: State, after: State) -> Bool {
  after.reviews.differs_only_at(before.reviews, code)
    and identical(after, State { ..before, reviews: after.reviews })
}

// The two photos have each other's places, and all that `reviews` says is otherwise as it was.
pub spec fn are_exchanged(first: Text, second: Text, before: State, after: State) -> Bool {
  every code: Text {
    source = if code == first { second } else if code == second { first } else { code }
    after.place_of(code) == before.place_of(source)
      and has_come(after, code) == has_come(before, code)
  }
}

// One photo's move, which the page sends back to undo it. `number` is its place among that photo's
// moves. `sent_at` is the offer's time, since a deleted offer's code can be given to a new one.
pub data Move { code: Text, occasion: Text, sent_at: Moment, from: Place, to: Place, number: Int }

// It's the last move that anyone has made of that very offer.
pub spec fn Move.is_latest(self, db: State, staff: Staff) -> Bool {
  db.offers.row(@code) is some(saved)
    and access.open(staff, saved) returns offer
    and offer.sent_at == @sent_at
    and db.place_of(@code) == @to
    and (db.reviews.row(@code)?.moves else 0) == @number
}

pub spec fn Move.can_be_undone(self, db: State, staff: Staff) -> Bool {
  @is_latest(db, staff) and if @from is :spread(id) { free_slots(db, id) > 0 } else { true }
}

// The photo is back with the tick that it had, and every match and all else is as it was.
pub spec fn Move.is_undone(self, before: State, after: State) -> Bool {
  after.place_of(@code) == @from
    and has_come(after, @code) == has_come(before, @code)
    and changes_only(@code, before, State { ..after, heeded: before.heeded })
}

// The answer has where the photo really was and is, and is none just if it has stayed.
pub spec fn tells_move(
  answer: Move?,
  code: Text,
  before: State,
  after: State,
  staff: Staff,
) -> Bool {
  move = answer else return after.place_of(code) == before.place_of(code)
  move.code == code
    and move.from == before.place_of(code)
    and move.from != move.to
    and move.is_latest(after, staff)
}

// Returns the move that this change has made. It's none if someone else had already made it.
pub fn move_since(db: State, before: Photo) -> Move? {
  after = db.reviews.get(before.code) else Review {}
  if after.place == before.review.place { return none }
  Move {
    code: before.code,
    occasion: before.offer.occasion,
    sent_at: before.offer.sent_at,
    from: before.review.place,
    to: after.place,
    number: after.moves,
  }
}

// `from` is the spread that the editor saw the photo on, or none if they saw it in the queue.
export mutation place(staff: Staff, edit db: State, code: Text, from: Text?, to: Text) -> Move? {
  spec is_as_seen = old db.place_of(code) == if from is some(id) { :spread(id) } else { :queue }
  claim succeeds == (may_move(old db, staff, code) and is_as_seen and free_slots(old db, to) > 0)
  claim if succeeds { tells_move(result, code, old db, db, staff) }
  claim if fails { identical(db, old db) } else { changes_only(code, old db, db) }
  claim if succeeds {
    db.place_of(code) == :spread(to) and has_come(db, code) == has_come(old db, code)
  }

  photo = access.photo(db, staff, code)
  review = photo.review
  seen: Place = if from is some(id) { :spread(id) } else { :queue }
  if review.place != seen {
    fail calls.invalid("Someone else has just moved that photo. It's {whereabouts(db, review)}.")
  }

  take_slot(edit db, code, review, to)
  move_since(db, photo)
}

// Changes are made one at a time, so when two editors reach for a last slot, one of them is first.
// They get it, and the other's photo stays in the queue. Nothing calls this, which is only proved.
pub fn last_slot_goes_to_one(
  edit db: State,
  editors: (Staff, Staff),
  codes: (Text, Text),
  to: Text,
) -> ProofOnly<Bool> fails nothing {
  proved require free_slots(db, to) == 1 and codes.0 != codes.1
  proved require may_move(db, editors.0, codes.0) and db.place_of(codes.0) == :queue
  proved require db.offers.has(codes.1) and db.place_of(codes.1) == :queue
  claim result

  _ = place(editors.0, edit db, codes.0, none, to) catch _ { return proof_only(false) }
  _ = place(editors.1, edit db, codes.1, none, to) catch _ {
    return proof_only(db.place_of(codes.0) == :spread(to) and db.place_of(codes.1) == :queue)
  }

  proof_only(false)
}

fn take_slot(edit db: State, code: Str, review: Review, spread_id: Str) {
  claim succeeds
    == (old db.spreads.row(spread_id) is some(wanted)
      and old db.photos_on(spread_id) < wanted.slots)
  claim if succeeds { db.reviews.row(code)?.place == some(:spread(spread_id)) }
  claim if fails { identical(db.reviews, old db.reviews) }

  spread = db.spreads.get(spread_id) else fail calls.invalid("That spread has been cut.")
  if db.photos_on(spread_id) >= spread.slots {
    fail calls.invalid(
      "The last slot on “{spread.title}” has been taken, so this photo stays {whereabouts(db, review)}."
    )
  }

  db.reviews.put(code, review.moved_to(:spread(spread_id)))
}

// A photo, and the spread that it was seen on.
pub data Spot { code: Text, spread_id: Text }

spec fn Spot.is_as_seen(self, db: State) -> Bool {
  db.offers.has(@code) and db.place_of(@code) == :spread(@spread_id)
}

// The two photos trade spreads, which takes no free slot.
export mutation trade(staff: Staff, edit db: State, first: Spot, second: Spot) {
  claim succeeds
    == (first.is_as_seen(old db)
      and second.is_as_seen(old db)
      and first.spread_id != second.spread_id)
  claim if fails {
    identical(db, old db)
  } else {
    are_exchanged(first.code, second.code, old db, db)
  }

  claim identical(db, State { ..old db, reviews: db.reviews })

  // No spread gains or loses a photo, and nobody's count changes.
  claim every id: Text { db.photos_on(id) == old db.photos_on(id) }
  claim every id: Text { db.count_for(id) == old db.count_for(id) }

  if first.spread_id == second.spread_id { fail calls.invalid("They're on the same spread.") }
  check_place(db, staff, first.code, :spread(first.spread_id))
  check_place(db, staff, second.code, :spread(second.spread_id))
  exchange(edit db, first.code, second.code)
}

// Gives each photo the other's place. If one is waiting, that's a swap, and needs its warning.
pub fn exchange(edit db: State, first: Text, second: Text) {
  claim are_exchanged(first, second, old db, db)
  claim identical(db, State { ..old db, reviews: db.reviews })
  claim every id: Text { db.photos_on(id) == old db.photos_on(id) }

  (one, other) = (db.reviews.get(first) else Review {}, db.reviews.get(second) else Review {})
  if not has_slot(db, one.place) or not has_slot(db, other.place) {
    panic("every placed photo has a slot")
  }

  db.reviews.put(first, one.moved_to(other.place))
  db.reviews.put(second, other.moved_to(one.place))
}

fn has_slot(db: State, place: Place) -> Bool {
  :spread(id) = place else return true
  db.spreads.get(id) is some(spread) and db.photos_on(id) <= spread.slots
}

// Refuses the call if the photo isn't where it was seen, and says which photo that is.
pub fn check_place(db: State, staff: Staff, code: Str, seen: Place) {
  claim succeeds == (db.offers.has(code) and db.place_of(code) == seen)

  review = access.review(db, staff, code)
  if review.place != seen {
    occasion = access.photo(db, staff, code).offer.occasion
    fail calls.invalid("Someone else has just moved “{occasion}”. It's {whereabouts(db, review)}.")
  }
}

fn whereabouts(db: State, review: Review) -> Text {
  match review.place {
    :queue => "in the queue"
    :spread(id) => "on “{db.spreads.get(id)?.title else "a spread"}”"
    :dropped => "with the dropped photos"
  }
}

// Drops these waiting photos, or none of them if any has left the queue.
export mutation drop_waiting(_staff: Staff, edit db: State, codes: List<Text>) {
  claim succeeds == codes.all(code => old db.offers.has(code) and old db.place_of(code) == :queue)
  claim identical(db, State { ..old db, reviews: db.reviews })
  claim every code: Text {
    db.place_of(code)
        == (if succeeds and codes.has(code) { :dropped } else { old db.place_of(code) })
      and has_come(db, code) == has_come(old db, code)
  }

  // Nobody's count changes.
  claim every id: Text { db.count_for(id) == old db.count_for(id) }

  gone = codes.count(code => {
    not db.offers.has(code) or (db.reviews.get(code)?.place else :queue) != :queue
  })

  if gone > 0 {
    photos = gone.with_noun("photo that you picked has", "photos that you picked have")
    fail calls.invalid("{photos} left the queue, so none were dropped.")
  }

  for code in codes {
    db.reviews.put(code, (db.reviews.get(code) else Review {}).moved_to(:dropped))
  }
}

// Puts a dropped photo back in the queue.
export mutation restore(staff: Staff, edit db: State, code: Text) -> Move? {
  claim succeeds == (may_move(old db, staff, code) and old db.place_of(code) is not :spread(_))
  claim if succeeds { tells_move(result, code, old db, db, staff) }
  claim if succeeds {
    db.place_of(code) == :queue and changes_only(code, old db, db)
  }

  claim has_come(db, code) == has_come(old db, code)

  photo = access.photo(db, staff, code)
  review = photo.review
  if review.place is :spread(_) {
    fail calls.invalid("Someone else has just placed that photo. It's {whereabouts(db, review)}.")
  }

  db.reviews.put(code, review.moved_to(:queue))
  move_since(db, photo)
}

// Puts a photo back where it was before this move. That may take it off a spread, so it's one of
// the removals, and needs its warning.
pub fn undo(edit db: State, staff: Staff, move: Move) {
  claim succeeds == move.can_be_undone(old db, staff)
  claim if succeeds { move.is_undone(old db, db) } else { identical(db, old db) }

  photo = access.photo(db, staff, move.code)
  review = photo.review
  if photo.offer.sent_at != move.sent_at { fail calls.not_found("That offer has been deleted.") }
  if review.place != move.to or review.moves != move.number {
    fail calls.invalid("It has been moved since, and is now {whereabouts(db, review)}.")
  }

  if move.from is :spread(id) {
    take_slot(edit db, move.code, review, id)
  } else {
    db.reviews.put(move.code, review.moved_to(move.from))
  }
}

export mutation set_handed_in(staff: Staff, edit db: State, code: Text, is_handed_in: Bool) {
  claim succeeds == old db.offers.has(code)
  claim if succeeds {
    has_come(db, code) == is_handed_in and changes_only(code, old db, db)
  }

  claim db.place_of(code) == old db.place_of(code)

  db.reviews.put(code, Review { ..access.review(db, staff, code), is_handed_in })
}
