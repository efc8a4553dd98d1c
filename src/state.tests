// These tests break each rule in `State.rules` on purpose. The mutations never do, so nothing else
// would notice if a rule were weakened or removed.
import server/password_reset
import ./rows { NamePart }

fn offer_of(name: Str) -> Private<Offer> {
  offer = Offer {
    occasion: "Field day",
    names: [name],
    sender: "Pat",
    contact: "",
    sent_at: Moment.epoch(),
  }

  Private(yearbook_staff, offer)
}

fn student_named(first: NamePart) -> Private<Student> {
  Private(yearbook_staff, Student { first, last: "Ng", grade: 6 })
}

// Returns the name of the rule that stops `user_id` from making this edit. Liz is matched in A,
// which is waiting, and nobody has touched N. Clubs is full with X and Y. Cy is in both of those,
// and Ada is only in X.
fn broken_rule(user_id: Str, role: Int, make_edit: fn(edit State)) -> Text? {
  var before = State {}
  for code in ["A", "N", "X", "Y"] { before.offers.insert(code, offer_of("Liz")) }
  for id in ["liz", "ada", "cy"] { before.students.insert(id, student_named(id)) }
  for (code, position, id) in [("A", 0, "liz"), ("X", 0, "ada"), ("X", 1, "cy"), ("Y", 0, "cy")] {
    before.matches.insert((code, position), :student(id))
  }

  before.spreads.insert("clubs", Spread { title: "Clubs", page: 2, slots: 2 })
  for code in ["X", "Y"] {
    before.reviews.insert(code, Review { place: :spread("clubs"), moves: 1 })
  }

  before.heeded.record(["ada", "cy"])  // This is from some earlier change.
  var after = copy before, tx = saved_state.fake_tx(user_id, Moment.epoch(), role)
  make_edit(edit after)
  saved_state.run_rules(before, after, edit tx)
  tx.broken_rule.map(error => "{error.text()}")
}

fn is_allowed(user_id: Str, role: Int = 0, make_edit: fn(edit State)) -> Bool {
  broken_rule(user_id, role, make_edit) is none
}

test "only an adviser can set someone else's name" {
  expect is_allowed("ann", current => current.names.put("ann", "Ann"))
  expect not is_allowed("bo", Role.editor.rank(), current => current.names.put("ann", "Ann"))
  expect is_allowed("bo", Role.adviser.rank(), current => current.names.put("ann", "Ann"))
}

test "an open invitation's sender is still an adviser" {
  (role, is_disabled) = (each(Role.all), each(false, true))
  var after = State {}, tx = saved_state.fake_tx("ann", Moment.epoch(), Role.adviser.rank())
  allowed = members.allowed_by_app()
  bo = members.add_account(edit tx, "bo", members.no_password(), database)
  cy = password_reset.invite(edit tx, "cy", allowed, database)
  after.invited_by.put(cy.id, bo.id)
  members.set_role(edit tx, bo.id, role.rank(), allowed, database)
  if is_disabled { members.disable(edit tx, bo.id, allowed, database) }
  saved_state.run_rules(State {}, after, edit tx)
  expect (tx.broken_rule is none) == (role is :adviser and not is_disabled)
}

test "only an adviser changes the public form" {
  expect is_allowed("ann", 5, current => current.school.is_open = false)
  expect not is_allowed("ed", each(0, 1), current => current.school.is_open = false)
}

test "nobody rewrites an offer, and only an adviser deletes one" {
  expect is_allowed("ann", 5, current => current.offers.remove("N"))
  expect not is_allowed("ed", each(0, 1), current => current.offers.remove("N"))
  expect is_allowed("", current => current.offers.put("B", offer_of("Bo")))
  expect not is_allowed("ann", each(0, 1, 5), current => current.offers.put("A", offer_of("Bo")))
}

test "only an adviser changes the roster" {
  bo = Private(yearbook_staff, Student { first: "Bo", last: "Li", grade: 6 })
  expect is_allowed("ann", 5, current => current.students.put("bo", bo))
  expect not is_allowed("ed", each(0, 1), current => current.students.put("bo", bo))
}

test "only an adviser changes the spreads" {
  band = Spread { title: "Band", page: 4, slots: 1 }
  expect is_allowed("ann", 5, current => current.spreads.put("band", band))
  expect not is_allowed("ed", each(0, 1), current => current.spreads.put("band", band))
}

test "only staff match names and place photos" {
  dropped = Review { place: :dropped, moves: 1 }
  expect is_allowed("ed", 1, current => current.reviews.put("A", dropped))
  expect not is_allowed("", current => current.reviews.put("A", dropped))
  expect is_allowed("ed", 1, current => current.matches.put(("N", 0), :not_a_student))
  expect not is_allowed("", current => current.matches.put(("N", 0), :not_a_student))
}

test "a spread never holds more photos than it has slots" {
  placed = Review { place: :spread(each("clubs", "no such spread")), moves: 1 }
  expect not is_allowed("ann", 5, current => current.reviews.put("A", placed))
  smaller = Spread { title: "Clubs", page: 2, slots: 1 }
  expect not is_allowed("ann", 5, current => current.spreads.put("clubs", smaller))
  expect not is_allowed("ann", 5, current => current.spreads.remove("clubs"))
}

test "a match is to a student on the roster" {
  expect not is_allowed("ann", 5, current => current.matches.put(("N", 0), :student("nobody")))
  expect not is_allowed("ann", 5, current => current.students.remove("liz"))
}

test "a match is never replaced" {
  other = each(Match.not_a_student, Match.student("ada"))
  expect broken_rule("ann", 5, current => current.matches.put(("A", 0), other))
    == some("a match is never replaced")
}

test "a place or a match belongs to an offer" {
  rule = some("a place or a match belongs to an offer")
  expect broken_rule("ann", 5, current => current.reviews.put("gone", Review {})) == rule
  expect broken_rule("ann", 5, current => current.matches.put(("gone", 0), :not_a_student)) == rule
  expect broken_rule("ann", 5, current => current.offers.remove("A")) == rule
  expect rule == broken_rule("ann", 5, current => {
    current.matches.remove(("Y", 0))
    current.offers.remove("Y")
  })
}

type Loss = drop | take_back | forget_review | unmatch | delete_offer

// Each of these takes Ada out of the book.
fn lose_ada(edit current: State, loss: Loss) {
  match loss {
    :drop => current.reviews.put("X", Review { place: :dropped, moves: 2 })
    :take_back => current.reviews.put("X", Review { place: :queue, moves: 2 })
    :forget_review => current.reviews.remove("X")
    :unmatch => current.matches.remove(("X", 0))
    :delete_offer => current.offers.remove("X")
  }
}

test "nobody loses their only appearance unwarned" {
  (loss, unwarned) = (each(Loss.all), some("nobody loses their only appearance unwarned"))
  expect broken_rule("ann", 5, current => lose_ada(edit current, loss)) == unwarned
  for named in ["ada", "cy"] {
    broken = broken_rule("ann", 5, current => {
      lose_ada(edit current, loss)
      current.heeded.record([named])
    })

    expect (broken == unwarned) == (named != "ada")
  }
}

test "it takes no warning if the student has another photo, or has left" {
  expect is_allowed("ed", 1, current => current.reviews.put("Y", Review {
    place: :dropped,
    moves: 2,
  }))

  expect is_allowed("ann", 5, current => {
    current.matches.remove(("X", 0))
    current.students.remove("ada")
  })
}

test "each move of a photo is counted" {
  rule = some("each move of a photo is counted")
  uncounted = each(Review { place: :dropped, moves: 1 }, Review { place: :spread("clubs") })
  expect broken_rule("ed", 1, current => current.reviews.put("Y", uncounted)) == rule
  expect broken_rule("ed", 1, current => current.reviews.remove("Y")) == rule
  expect broken_rule("ed", 1, current => current.reviews.put("A", Review { place: :dropped }))
    == rule
}
