// A removal is any change that could take a student out of the book, even a swap or an undo, which
// can bring students in too. Each is asked about by `warning`, and then made by `remove`.
import calls { Seen }
import server/backend { Staff }
import ./access
import ./book { Photo }
import ./counting { Difference }
import ./moves { Move }
import ./named_students { NamedStudent, are_same, by_name }
import ./roles { Role }
import ./rows { Match }
import ./state { State }

// The incoming photo was seen in the queue, and the outgoing one on the spread.
pub data Swap { incoming: Text, outgoing: Text, spread_id: Text }

// A photo is given by its code, and a spread by its id. `student_id` is who the name was seen to be
// matched to, or none if it was marked as not a student's.
pub type Removal =
  | drop(code: Text)
  | take_back(code: Text)
  | unmatch(code: Text, position: Int, student_id: Text?)
  | cut(spread_id: Text)
  | swap(Swap)
  | undo(Move)

// `unplaced` has the codes of the photos that would come off a spread. Only a swap or an undo has
// gains.
pub data Warning { lost: List<NamedStudent>, unplaced: List<Text>, gained: List<NamedStudent> = [] }

// ## What the claims mean

// Whether the student would then appear in this photo. It shares no code with what it checks.
spec fn would_show(db: State, removal: Removal, code: Text, student_id: Text) -> Bool {
  if removal is :swap(swap) and code == swap.incoming { return db.is_confirmed(code, student_id) }
  if removal is :undo(move) and code == move.code {
    return move.from is :spread(_) and db.is_confirmed(code, student_id)
  }

  db.shows(code, student_id) and match removal {
    :undo(_) => true
    :drop(removed) | :take_back(removed) => code != removed
    :swap(swap) => code != swap.outgoing
    :cut(spread_id) => db.place_of(code) != :spread(spread_id)
    :unmatch(removed, position, _) => any at: Int {
      db.matches.row((code, at)) == some(:student(student_id))
        and (code != removed or at != position)
    }
  }
}

spec fn would_lose(db: State, removal: Removal, student_id: Text) -> Bool {
  db.is_in_book(student_id) and not any code: Text { would_show(db, removal, code, student_id) }
}

spec fn would_gain(db: State, removal: Removal, student_id: Text) -> Bool {
  not db.is_in_book(student_id) and match removal {
    :swap(swap) => db.is_confirmed(swap.incoming, student_id)
    :undo(move) => move.from is :spread(_) and db.is_confirmed(move.code, student_id)
    else => false
  }
}

// It changes the appearances that it's meant to, and no others.
spec fn is_done(removal: Removal, before: State, after: State) -> Bool {
  every code: Text, id: Text {
    after.shows(code, id) == would_show(before, removal, code, id)
  }
}

spec fn Warning.names(self, student_id: Text) -> Bool { @lost.any(it => it.id == student_id) }

spec fn Warning.gains(self, student_id: Text) -> Bool { @gained.any(it => it.id == student_id) }

// The warning has each student who'd leave the book or come into it, once, and nobody else.
pub spec fn Warning.is_right(self, db: State, removal: Removal) -> Bool {
  @lost.all_distinct(it => it.id) and @gained.all_distinct(it => it.id) and every id: Text {
    @names(id) == would_lose(db, removal, id) and @gains(id) == would_gain(db, removal, id)
  }
}

spec fn Swap.is_as_seen(self, db: State) -> Bool {
  db.offers.has(@incoming)
    and db.offers.has(@outgoing)
    and db.place_of(@incoming) == :queue
    and db.place_of(@outgoing) == :spread(@spread_id)
}

// Those two photos have moved, and nothing else has changed but the record of the warning.
spec fn Swap.is_made(self, before: State, after: State) -> Bool {
  moves.are_exchanged(@incoming, @outgoing, before, after)
    and identical(after, State { ..before, reviews: after.reviews, heeded: after.heeded })
}

// Whether there's something to remove, and this person may remove it.
spec fn is_possible(db: State, staff: Staff, removal: Removal) -> Bool {
  staff.role >= Role.editor.rank() and match removal {
    :drop(code) => db.offers.has(code)
    :take_back(code) => db.offers.has(code) and db.place_of(code) is :spread(_)
    :unmatch(code, position, student_id) =>
      db.matches.row((code, position)) == some(Match.of(student_id))
    :cut(spread_id) => staff.role >= Role.adviser.rank() and db.spreads.has(spread_id)
    :swap(swap) => swap.is_as_seen(db)
    :undo(move) => move.can_be_undone(db, staff)
  }
}

// ## Asking, and going ahead

// This makes the very change that `remove` would, on a copy, so the two can't disagree.
export query warning(staff: Staff, db: State, removal: Removal) -> Warning {
  claim succeeds or not is_possible(db, staff, removal)
  claim if succeeds { result.is_right(db, removal) }

  var trial = copy db

  // allow(lost-edit): This is a dry run.
  carry_out(edit trial, staff, removal)
}

// A refusal undoes the change, so it's only saved if its effect is the one that the person saw.
// Returns the move, if this was to drop a photo or take one back.
export mutation remove(
  staff: Staff,
  edit db: State,
  removal: Removal,
  seen: Seen<Warning>,
) -> Move? {
  // However the removal is done, nobody leaves the book or comes into it whom the person wasn't
  // shown, and all of those who were shown do.
  claim if succeeds {
    every id: Text {
      seen.value.gains(id) == (db.is_in_book(id) and not old db.is_in_book(id))
        and seen.value.names(id) == (old db.is_in_book(id) and not db.is_in_book(id))
    }
  }

  // It goes ahead if the warning is still the one that was seen, and does just what it's meant to.
  claim if warning(staff, old db, removal) returns shown and seen.value == shown { succeeds }
  claim if succeeds {
    seen.value.is_right(old db, removal) and is_done(removal, old db, db)
  }

  // The store's rule goes by this record.
  claim if succeeds {
    every id: Text {
      db.heeded.has_just_named(id, since: old db.heeded) == seen.value.names(id)
    }
  }

  // Nothing stops a swap but a photo that has moved, or a change in its gains or losses.
  claim if removal is :swap(swap) and staff.role >= Role.editor.rank() {
    succeeds == (swap.is_as_seen(old db) and seen.value.is_right(old db, removal))
  }

  claim if succeeds and removal is :swap(swap) { swap.is_made(old db, db) }
  claim if succeeds and removal is :swap(_) {
    every id: Text { db.photos_on(id) == old db.photos_on(id) }
  }

  // An undo moves only that photo, and only if nobody has moved it since.
  claim if succeeds and removal is :undo(move) {
    move.can_be_undone(old db, staff) and move.is_undone(old db, db)
  }

  // The page is told of the move that Z would undo.
  claim if succeeds {
    match removal {
      :drop(code) | :take_back(code) => moves.tells_move(result, code, old db, db, staff)
      else => result is none
    }
  }

  moving: Photo? = match removal {
    :drop(code) | :take_back(code) => access.photo(db, staff, code)
    else => none
  }

  effect = carry_out(edit db, staff, removal)
  if removal is :swap(_) {
    prove if seen.value.is_right(old db, removal) {
      every id: Text {
        seen.value.names(id) == effect.names(id) and seen.value.gains(id) == effect.gains(id)
      }
    }

    check_same_students(seen.value, effect)
  } else {
    seen.check_unchanged(
      effect,
      message: "The book has changed since you looked. Check who would be left out, and try again.",
    )
  }

  db.heeded.record(seen.value.lost.map(student => student.id))
  moves.move_since(db, try moving)
}

// This goes by ids, so correcting a student's name or grade doesn't stop a swap.
fn check_same_students(seen: Warning, effect: Warning) {
  if not are_same(seen.lost, effect.lost) {
    fail calls.invalid("Who this swap would leave out has changed, so nothing was done.")
  }

  if not are_same(seen.gained, effect.gained) {
    fail calls.invalid("Who this swap would bring in has changed, so nothing was done.")
  }
}

fn carry_out(edit db: State, staff: Staff, removal: Removal) -> Warning {
  claim succeeds or not is_possible(old db, staff, removal)
  claim if succeeds {
    result.is_right(old db, removal) and is_done(removal, old db, db)
  }

  claim if succeeds and removal is :swap(swap) {
    swap.is_as_seen(old db)
      and swap.is_made(old db, db)
      and every id: Text { db.photos_on(id) == old db.photos_on(id) }
  }

  claim if succeeds and removal is :undo(move) {
    move.can_be_undone(old db, staff) and move.is_undone(old db, db)
  }

  before = access.book(db, staff)
  change(edit db, staff, removal)
  after = access.book(db, staff)
  Difference { lost, gained } = counting.difference(before.photos, after.photos)
  prove every id: Text { lost.has(id) == would_lose(old db, removal, id) }
  still_placed = Set.of(after.placed_codes())
  Warning {
    lost: by_name(lost, before.students),
    unplaced: before.placed_codes().filter(code => not still_placed.has(code)),
    gained: by_name(gained, before.students),
  }
}

// ## The removals themselves

fn change(edit db: State, staff: Staff, removal: Removal) {
  claim succeeds or not is_possible(old db, staff, removal)
  claim if succeeds { is_done(removal, old db, db) }
  claim if succeeds and removal is :swap(swap) {
    swap.is_as_seen(old db)
      and swap.is_made(old db, db)
      and every id: Text { db.photos_on(id) == old db.photos_on(id) }
  }

  claim if succeeds and removal is :undo(move) {
    move.can_be_undone(old db, staff) and move.is_undone(old db, db)
  }

  match removal {
    :drop(code) => db.reviews.put(code, access.review(db, staff, code).moved_to(:dropped))
    :take_back(code) => take_back(edit db, staff, code)
    :unmatch(code, position, student_id) => unmatch(edit db, code, position, student_id)
    :cut(spread_id) => cut(edit db, staff, spread_id)
    :swap(swap) => swap_photos(edit db, staff, swap)
    :undo(move) => moves.undo(edit db, staff, move)
  }
}

fn take_back(edit db: State, staff: Staff, code: Str) {
  review = access.review(db, staff, code)
  if review.place is not :spread(_) { fail calls.invalid("That photo is no longer on a spread.") }
  db.reviews.put(code, review.moved_to(:queue))
}

fn swap_photos(edit db: State, staff: Staff, swap: Swap) {
  moves.check_place(db, staff, swap.incoming, :queue)
  moves.check_place(db, staff, swap.outgoing, :spread(swap.spread_id))
  moves.exchange(edit db, swap.incoming, swap.outgoing)
}

fn unmatch(edit db: State, code: Str, position: Int, student_id: Text?) {
  if db.matches.get((code, position)) != some(Match.of(student_id)) {
    fail calls.invalid("Someone else has just changed that match.")
  }

  db.matches.remove((code, position))
}

// The spread's photos go back to the queue, with their matches.
fn cut(edit db: State, staff: Staff, spread_id: Str) {
  claim succeeds == (staff.role >= Role.adviser.rank() and old db.spreads.has(spread_id))
  claim if succeeds {
    every code: Text {
      was = old db.place_of(code)
      db.place_of(code) == if was == :spread(spread_id) { :queue } else { was }
    }
  }

  access.check_adviser(staff)
  _ = access.spread(db, staff, spread_id)
  codes = db.reviews.all_with_key(it => it.spread, spread_id).keys()
  for done, code in codes {
    invariant every other: Text {
      db.place_of(other) == if codes[..done].has(other) { :queue } else { old db.place_of(other) }
    }

    _ = db.reviews.update(code, review => { review = review.moved_to(:queue) })
  }

  if db.photos_on(spread_id) != 0 { panic("each of its photos has just been moved") }
  db.spreads.remove(spread_id)
}
