// What the server saves, and the rules that every change has to follow.
import server/members
import server/private_rows { Private }
import server/saved_state
import server/store
import ./heeded { Heeded }
import ./roles { Role }
import ./rows { Match, Offer, PersonName, Place, Review, School, Spread, Student }

// The owner of every private row.
pub const yearbook_staff = "staff"

pub data SpreadIndexes { page: store.Index<Int> }

pub SpreadIndexes is store.Indexes<Text, Spread> {
  fn add_keys(edit self, _id: Text, spread: Spread) { @page.add_unique(spread.page) }
}

pub data ReviewIndexes { spread: store.Index<Text> }

pub ReviewIndexes is store.Indexes<Text, Review> {
  fn add_keys(edit self, _code: Text, review: Review) {
    if review.place is :spread(id) { @spread.add(id) }
  }
}

pub data MatchIndexes { student: store.Index<Text> }

pub MatchIndexes is store.Indexes<(Text, Int), Match> {
  fn add_keys(edit self, _key: (Text, Int), matched: Match) {
    if matched is :student(id) { @student.add(id) }
  }
}

pub type Offers = store.Table<Text, Private<Offer>>
pub type Matches = store.Table<(Text, Int), Match, store.InMemory, MatchIndexes>

// Offers and their reviews are kept by the photo's code, and the rest by an id.
pub type State {
  pub school: School = School {},
  pub names: store.Table<Text, PersonName> = store.Table(),  // These are the staff's.
  pub offers: Offers = store.Table(),
  pub students: store.Table<Text, Private<Student>> = store.Table(),
  pub spreads: store.Table<Text, Spread, store.InMemory, SpreadIndexes> = store.Table(),
  pub reviews: store.Table<Text, Review, store.InMemory, ReviewIndexes> = store.Table(),

  // The key is the photo's code and the name's position. A suggestion is never saved.
  pub matches: Matches = store.Table(),
  pub heeded: Heeded = Heeded(),

  // Who last invited each member, by their ids. An old invitation may have no sender on record.
  pub invited_by: store.Table<Text, Text> = store.Table(),
}

// This is for claims, which can't call `get`.
pub spec fn State.place_of(self, code: Str) -> Place { @reviews.row(code)?.place else :queue }

pub spec fn State.is_confirmed(self, code: Text, student_id: Text) -> Bool {
  any position: Int { @matches.row((code, position)) == some(:student(student_id)) }
}

// This is the spec's rule for an appearance, in terms of the saved rows alone.
pub spec fn State.shows(self, code: Text, student_id: Text) -> Bool {
  @offers.row(code) is not none
    and @place_of(code) is :spread(_)
    and @is_confirmed(code, student_id)
}

pub spec fn State.is_in_book(self, student_id: Text) -> Bool {
  any code: Text { @shows(code, student_id) }
}

// Returns each offer's code, once.
pub spec fn State.codes(self) -> [Text] { @offers.entries().map(row => row.0) }

pub spec fn State.count_for(self, student_id: Text) -> Int {
  @codes().count(code => @shows(code, student_id))
}

pub fn State.photos_on(self, spread_id: Str) -> Int {
  @reviews.count_by(it => it.spread, spread_id)
}

// The index has just the photos that are on the spread. The store counts no higher than 2^50.
// Nothing calls this, which is only proved.
pub fn counts_its_photos(db: State, spread_id: Text) -> Int {
  spec indexed = db.reviews.rows_with(it => it.spread, spread_id)
  claim every code: Text {
    indexed.has(code) == (db.place_of(code) == :spread(spread_id))
  }

  claim result == min(indexed.size(), 1 << 50) and result == db.photos_on(spread_id)

  db.reviews.count_by(it => it.spread, spread_id)
}

fn State.has_appearance(self, student_id: Text) -> Bool {
  claim result == @is_in_book(student_id)

  keys = @matches.all_with_key(it => it.student, student_id).keys()
  keys.any(key => @offers.has(key.0) and @reviews.get(key.0)?.place is some(:spread(_)))
}

// A student who stays on the roster stays in the book, unless this change's warning named them.
pub spec fn loses_nobody_unwarned(before: State, after: State) -> Bool {
  every id: Text {
    if before.students.has(id) and after.students.has(id) and before.is_in_book(id) {
      after.is_in_book(id) or after.heeded.has_just_named(id, since: before.heeded)
    }
  }
}

fn has_warned_of_each_loss(before: State, after: State) -> Bool {
  claim result == loses_nobody_unwarned(before, after)

  before.students.all().keys().all(id => {
    not after.students.has(id)
      or not before.has_appearance(id)
      or after.has_appearance(id)
      or after.heeded.has_just_named(id, since: before.heeded)
  })
}

fn is_acting_adviser(everyone: members.Members, id: Text?) -> Bool {
  member = everyone.get(id else return false) else return false
  member.role >= Role.adviser.rank() and not member.disabled
}

pub State is store.Tables

pub const database = saved_state.Database<State>.new()

// Users sign in with an email address that they've shown is theirs. Their session is in a cookie.
pub const store_options: saved_state.Options = saved_state.Options {
  members: members.Options {
    token_transport: :cookie,
    names: :confirmed_emails,
    top_role: Role.adviser.rank(),  // This lets one adviser remove another who has left.
  },
}

pub State is saved_state.Stored {
  keeps_members = true
  keeps_jobs = true
  staff_role = Role.editor.rank()

  // This runs after every change. If a rule is broken, nothing is saved.
  fn rules(before: State, after: State, edit tx: saved_state.Tx) {
    State { school, names, offers, students, spreads, reviews, matches, heeded: _, invited_by } =
      after
    is_staff = tx.role >= Role.editor.rank()
    is_adviser = tx.role >= Role.adviser.rank()

    only_own_name = names.all_changes(before.names, (member_id, _, _) => member_id == tx.user_id)
    tx.guard_rule("only an adviser can set someone else's name", only_own_name or is_adviser)

    is_vouched_for = invited_by.all().keys().all(id => {
      tx.members.get(id)?.invited != true or is_acting_adviser(tx.members, invited_by.get(id))
    })

    tx.guard_rule("an open invitation's sender is still an adviser", is_vouched_for)

    offers_stand = offers.all_changes(before.offers, (_, old_offer, new_offer) => {
      old_offer is none or (new_offer is none and is_adviser)
    })

    kept_offers =
      tx.keeps_rule("nobody rewrites an offer, and only an adviser deletes one", offers_stand)
    proved require kept_offers

    kept_form = tx.keeps_rule(
      "only an adviser changes the public form",
      is_adviser or school == before.school,
    )
    proved require kept_form

    same_roster = students.all_changes(before.students, (_, _, _) => false)
    kept_roster = tx.keeps_rule("only an adviser changes the roster", is_adviser or same_roster)
    proved require kept_roster

    same_spreads = spreads.all_changes(before.spreads, (_, _, _) => false)
    kept_spreads = tx.keeps_rule("only an adviser changes the spreads", is_adviser or same_spreads)
    proved require kept_spreads

    same_reviews = reviews.all_changes(before.reviews, (_, _, _) => false)
      and matches.all_changes(before.matches, (_, _, _) => false)
    kept_reviews =
      tx.keeps_rule("only staff match names and place photos", is_staff or same_reviews)
    proved require kept_reviews

    matches_stand = matches.all_changes(before.matches, (_, old_match, new_match) => {
      old_match is none or new_match is none
    })

    kept_matches = tx.keeps_rule("a match is never replaced", matches_stand)
    proved require kept_matches

    // Most changes take nothing away, and then there's no need to go through the roster.
    takes_nothing = offers.all_old_rows(before.offers, _ => false)
      and matches.all_old_rows(before.matches, _ => false)
      and reviews.all_changes(before.reviews, (_, old_review, new_review) => {
        old_review?.place is not some(:spread(_)) or new_review?.place is some(:spread(_))
      })

    kept_warned = tx.keeps_rule(
      "nobody loses their only appearance unwarned",
      takes_nothing or has_warned_of_each_loss(before, after),
    )
    proved require kept_warned

    // This says that the shortcut misses no loss.
    proved require tx.skips_proof or loses_nobody_unwarned(before, after)

    // An undo goes by this count, to tell whether anyone has moved the photo since.
    counts_moves = reviews.all_changes(before.reviews, (code, old_review, new_review) => {
      (earlier, later) = (old_review else Review {}, new_review else Review {})
      not offers.has(code) or later.moves >= earlier.moves + Int(later.place != earlier.place)
    })

    kept_count = tx.keeps_rule("each move of a photo is counted", counts_moves)
    proved require kept_count
  }

  // These are true of all the rows. They run after every change, and when a new release starts.
  fn invariants(before: State, after: State, edit checks: saved_state.Checks) {
    State { offers, students, spreads, reviews, matches, .. } = after

    // A spread could overflow by gaining a photo or by losing a slot, so this takes two rules.
    has_slot = reviews.all_new_values(
      before.reviews,
      review => review.place,
      place => {
        :spread(id) = place else return true
        spreads.get(id) is some(spread) and after.photos_on(id) <= spread.slots
      },
    )

    kept_has_slot = checks.keeps_rule("a photo is only placed in a free slot", has_slot)
    proved require kept_has_slot

    keeps_slots = spreads.all_changes(before.spreads, (id, _, spread) => {
      after.photos_on(id) <= (spread?.slots else 0)
    })

    kept_slots = checks.keeps_rule("a spread keeps a slot for each of its photos", keeps_slots)
    proved require kept_slots

    is_enrolled = matches.all_new_values(
      before.matches,
      matched => matched,
      matched => {
        :student(id) = matched else return true
        students.has(id)
      },
    )

    none_left = students.all_changes(before.students, (id, _, student) => {
      student is not none or matches.count_by(it => it.student, id) == 0
    })

    checks.guard_rule("a match is to a student on the roster", is_enrolled and none_left)

    // A leftover row would hold a slot for ever, or be inherited by the next offer with its code.
    has_offer = reviews.all_changes(
      before.reviews,
      (code, _, review) => review is none or offers.has(code),
    )
      and matches.all_changes(
        before.matches,
        (key, _, matched) => matched is none or offers.has(key.0),
      )

    leaves_nothing = offers.all_changes(before.offers, (code, _, offer) => {
      offer is not none or (not reviews.has(code) and matches.count_under(code) == 0)
    })

    checks.guard_rule("a place or a match belongs to an offer", has_offer and leaves_nothing)
  }
}
