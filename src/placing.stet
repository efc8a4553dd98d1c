// Putting photos on spreads.
import calls
import server/backend { Staff }
import ./access
import ./rows { Review }
import ./state { State }

// `from` is the spread that the editor saw the photo on, or none if they saw it in the queue.
export mutation place(staff: Staff, edit db: State, code: Text, from: Text?, to: Text) {
  review = access.review(db, staff, code)
  seen: rows.Place = if from is some(id) { :spread(id) } else { :queue }
  if review.place != seen {
    fail calls.invalid("Someone else has just moved that photo. It's {whereabouts(db, review)}.")
  }

  take_slot(edit db, code, review, to)
}

// Changes are made one at a time, so the second of two editors finds that the last slot has gone.
fn take_slot(edit db: State, code: Str, review: Review, spread_id: Str) {
  claim succeeds
    == (old db.spreads.row(spread_id) is some(wanted)
      and old db.photos_on(spread_id) < wanted.slots)
  claim if succeeds { db.reviews.row(code)?.place == some(:spread(spread_id)) }
  claim if fails { identical(db.reviews, old db.reviews) }

  spread = db.spreads.get(spread_id) else fail calls.invalid("That spread has been cut.")
  if db.photos_on(spread_id) >= spread.slots {
    fail calls.invalid(
      "The last slot on “{spread.title}” has been taken, so this photo stays {whereabouts(db, review)}."
    )
  }

  db.reviews.put(code, Review { ..review, place: :spread(spread_id) })
}

fn whereabouts(db: State, review: Review) -> Text {
  match review.place {
    :queue => "in the queue"
    :spread(id) => "on “{db.spreads.get(id)?.title else "a spread"}”"
    :dropped => "with the dropped photos"
  }
}

// Puts a dropped photo back in the queue.
export mutation restore(staff: Staff, edit db: State, code: Text) {
  review = access.review(db, staff, code)
  if review.place is :spread(_) {
    fail calls.invalid("Someone else has just placed that photo. It's {whereabouts(db, review)}.")
  }

  db.reviews.put(code, Review { ..review, place: :queue })
}

export mutation set_handed_in(staff: Staff, edit db: State, code: Text, is_handed_in: Bool) {
  db.reviews.put(code, Review { ..access.review(db, staff, code), is_handed_in })
}
