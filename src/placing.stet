// The changes that cost nobody an appearance, and so need no warning: placing, trading, dropping
// several waiting photos, restoring and ticking "Picture handed in". The rest are in removing.stet.
import calls
import server/backend { Staff }
import ./access
import ./moves { Move, are_exchanged, changes_only, free_slots, has_come, tells_move }
import ./roles { Role }
import ./rows { Place, Review }
import ./state { State }

// Every member of staff has that rank.
spec fn may_move(db: State, staff: Staff, code: Str) -> Bool {
  staff.role >= Role.editor.rank() and db.offers.has(code)
}

// `from` is the spread that the editor saw the photo on, or none if they saw it in the queue.
export mutation place(staff: Staff, edit db: State, code: Text, from: Text?, to: Text) -> Move? {
  spec is_as_seen = old db.place_of(code) == if from is some(id) { :spread(id) } else { :queue }
  claim succeeds == (may_move(old db, staff, code) and is_as_seen and free_slots(old db, to) > 0)
  claim if succeeds { tells_move(result, code, old db, db, staff) }
  claim if fails { identical(db, old db) } else { changes_only(code, old db, db) }
  claim if succeeds {
    db.place_of(code) == :spread(to) and has_come(db, code) == has_come(old db, code)
  }

  photo = access.photo(db, staff, code)
  moves.check_place(db, staff, code, Place.of(from), called: "that photo")
  moves.take_slot(edit db, code, photo.review, to)
  moves.move_since(db, photo)
}

// Changes are made one at a time, so when two editors reach for a last slot, one of them is first.
// They get it, and the other's photo stays in the queue. Nothing calls this, which is only proved.
pub fn last_slot_goes_to_one(
  edit db: State,
  editors: (Staff, Staff),
  codes: (Text, Text),
  to: Text,
) -> ProofOnly<Bool> fails nothing {
  proved require free_slots(db, to) == 1 and codes.0 != codes.1
  proved require may_move(db, editors.0, codes.0) and db.place_of(codes.0) == :queue
  proved require db.offers.has(codes.1) and db.place_of(codes.1) == :queue
  claim result

  _ = place(editors.0, edit db, codes.0, none, to) catch _ { return proof_only(false) }
  _ = place(editors.1, edit db, codes.1, none, to) catch _ {
    return proof_only(db.place_of(codes.0) == :spread(to) and db.place_of(codes.1) == :queue)
  }

  proof_only(false)
}

// A photo, and the spread that it was seen on.
pub data Spot { code: Text, spread_id: Text }

spec fn Spot.is_as_seen(self, db: State) -> Bool {
  db.offers.has(@code) and db.place_of(@code) == :spread(@spread_id)
}

// The two photos trade spreads, which takes no free slot.
export mutation trade(staff: Staff, edit db: State, first: Spot, second: Spot) {
  claim succeeds
    == (first.is_as_seen(old db)
      and second.is_as_seen(old db)
      and first.spread_id != second.spread_id)
  claim if fails {
    identical(db, old db)
  } else {
    are_exchanged(first.code, second.code, old db, db)
  }

  claim identical(db, State { ..old db, reviews: db.reviews })

  // No spread gains or loses a photo, and nobody's count changes.
  claim every id: Text { db.photos_on(id) == old db.photos_on(id) }
  claim every id: Text { db.count_for(id) == old db.count_for(id) }

  if first.spread_id == second.spread_id { fail calls.invalid("They're on the same spread.") }
  moves.check_place(db, staff, first.code, :spread(first.spread_id))
  moves.check_place(db, staff, second.code, :spread(second.spread_id))
  moves.exchange(edit db, first.code, second.code)
}

// Drops these waiting photos, or none of them if any has left the queue.
export mutation drop_waiting(_staff: Staff, edit db: State, codes: List<Text>) {
  claim succeeds == codes.all(code => old db.offers.has(code) and old db.place_of(code) == :queue)
  claim identical(db, State { ..old db, reviews: db.reviews })
  claim every code: Text {
    db.place_of(code)
        == (if succeeds and codes.has(code) { :dropped } else { old db.place_of(code) })
      and has_come(db, code) == has_come(old db, code)
  }

  // Nobody's count changes.
  claim every id: Text { db.count_for(id) == old db.count_for(id) }

  gone = codes.count(code => {
    not db.offers.has(code) or (db.reviews.get(code)?.place else :queue) != :queue
  })

  if gone > 0 {
    photos = gone.with_noun("photo that you picked has", "photos that you picked have")
    fail calls.invalid("{photos} left the queue, so none were dropped.")
  }

  for code in codes {
    db.reviews.put(code, (db.reviews.get(code) else Review {}).moved_to(:dropped))
  }
}

// Puts a dropped photo back in the queue.
export mutation restore(staff: Staff, edit db: State, code: Text) -> Move? {
  claim succeeds == (may_move(old db, staff, code) and old db.place_of(code) is not :spread(_))
  claim if succeeds { tells_move(result, code, old db, db, staff) }
  claim if succeeds {
    db.place_of(code) == :queue and changes_only(code, old db, db)
  }

  claim has_come(db, code) == has_come(old db, code)

  photo = access.photo(db, staff, code)
  review = photo.review
  if review.place is :spread(_) {
    whereabouts = moves.whereabouts(db, review)
    fail calls.invalid("Someone else has just placed that photo. It's {whereabouts}.")
  }

  db.reviews.put(code, review.moved_to(:queue))
  moves.move_since(db, photo)
}

export mutation set_handed_in(staff: Staff, edit db: State, code: Text, is_handed_in: Bool) {
  claim succeeds == old db.offers.has(code)
  claim if succeeds {
    has_come(db, code) == is_handed_in and changes_only(code, old db, db)
  }

  claim db.place_of(code) == old db.place_of(code)

  db.reviews.put(code, Review { ..access.review(db, staff, code), is_handed_in })
}
